#!/bin/sh
# The benchmark fails if a zone's total or a message's size is wrong on any of its large floors.
set -e
stet build bench/main.stet -o tmp/large
tmp/large
