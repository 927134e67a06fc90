#!/bin/sh
# Runs the whole school through the built vector code, which the tests in Stet run a lane at a time.
# The checksum is the one that the package gave before it had any.
set -e
mkdir -p tmp
for flag in "" --no-avx512; do
  stet build bench/school.stet -o tmp/school-check $flag
  test "$(tmp/school-check 1)" = "checksum 9eaecfca66b50a87"
done
