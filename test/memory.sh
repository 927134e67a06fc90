#!/bin/sh
# Measures a built program, to see that a volume's memory really goes back to the system.
set -e
mkdir -p tmp
stet build bench/memory.stet -o tmp/memory-check
tmp/memory-check
