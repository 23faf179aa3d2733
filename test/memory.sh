#!/bin/sh
# Checks what a run holds beyond its routine's memory, with and without threads.
exec budgets/run.sh memory
