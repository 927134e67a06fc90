#!/bin/sh
# Each of README.md's examples, and a program that makes every call, is the whole of a new project.
# Each has to be proved and released at the first try, and then print what its comments say.
#
# An importer proves the claims that it relies on again, in its own program and without
# proofs/found/, so it can fail where the package's own proof passes.
set -e
package=$PWD
work=$(mktemp -d)
trap 'rm -rf "$work"' EXIT

calls=$(sed -n 's/^| `\([A-Za-z_.]*\)(.*/\1/p' README.md)
test -n "$calls"
for call in $calls; do
  grep -q "[ .{]$call(" test/importers/every_call.txt || { echo "nothing calls $call"; exit 1; }
done

cp test/importers/every_call.txt "$work/every_call.stet"
awk -v work="$work" '
  /^```/ { file = $0 == "```stet" ? work "/example_" (++count) ".stet" : ""; next }
  file { print > file }
  END { exit count < 3 }
' README.md

for program in "$work"/*.stet; do
  project=${program%.stet}
  echo "== ${project##*/}"
  stet new "$project" tool empty
  cd "$project"
  stet add "$package" school/caseblind
  cp "$program" src/main.stet
  stet prove
  stet release
  out/main > printed.txt
  sed -n 's|^ *Console\.print(.*)  // ||p' src/main.stet | diff - printed.txt
done

# README.md also shows what `stet run` prints for the first example.
cd "$work/example_1"
stet run > printed.txt
sed -n '/^   ```text/,/^   ```$/s/^   //p' "$package/README.md" | grep -v '^```' | diff - printed.txt
