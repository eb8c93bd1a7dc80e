#!/bin/sh
# The same as large.sh, for messages that can barely hold a dot.
set -e
stet build bench/main.stet -o tmp/large_short
tmp/large_short short
