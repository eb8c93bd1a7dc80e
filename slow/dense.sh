#!/bin/sh
# The same as test/large.sh, for floors where half of the cells are dense. It takes over a minute.
set -e
stet build bench/main.stet -o tmp/dense
tmp/dense dense
