#!/bin/sh
# Checks that hostile code takes at most 64 MB to load.
exec budgets/run.sh loading
