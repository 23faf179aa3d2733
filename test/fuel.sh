#!/bin/sh
# Checks that fuel bounds a fast loop's time.
exec budgets/run.sh fuel
