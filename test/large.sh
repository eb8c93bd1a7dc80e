#!/bin/sh
# The benchmark fails if any of its large floors breaks one of rules 1 to 5 in NOTES.md.
set -e
stet build bench/main.stet -o tmp/large
tmp/large
