#!/bin/sh
# Checks that a few long rows take no longer than one.
exec budgets/run.sh rows
