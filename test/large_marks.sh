#!/bin/sh
# The same as large.sh, for the floors that have zones marked as total-only.
set -e
stet build bench/main.stet -o tmp/large_marks
tmp/large_marks marks
