#!/bin/sh
# The same as large.sh, for the floors that have limits on the shift.
set -e
stet build bench/main.stet -o tmp/large_limits
tmp/large_limits limits
