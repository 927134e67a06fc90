#!/bin/sh
# Measures a built program, to see that memory goes back when most files leave each of many folders.
set -e
mkdir -p tmp
stet build bench/clear_out.stet -o tmp/clear-out-check

# Takes the number of folders, the files in each, and how many of those are left.
clear_out() {
  new_size=$(tmp/clear-out-check "$1" "$3")
  tmp/clear-out-check "$1" "$2" "$3" "$new_size"
}

# Each spends most of its time waiting, so they run side by side.
jobs=
for input in "52000 10 3" "52000 18 7" "52000 4 1" "1000 200 80"; do
  clear_out $input &
  jobs="$jobs $!"
done

status=0
for job in $jobs; do wait "$job" || status=1; done
exit $status
