#!/bin/sh
# Settles very large trees in a built program, which fails if one is wrong or slow.
set -e
mkdir -p tmp
stet build bench/trees.stet -o tmp/trees-check
tmp/trees-check
