#!/bin/sh
# Proves, releases and runs a program that imports the package, in a new project. It has to prove the
# claims that it relies on again, without proofs/found/, so the package's own proofs don't cover it.
set -e
package=$PWD
work=$(mktemp -d)
trap 'rm -rf "$work"' EXIT

cd "$work"
stet new project tool empty
cd project
stet add "$package" school/caseblind
cat > src/main.stet <<END
import school/caseblind { Volume }

fn main() {
  var volume = Volume(:turkish, seed: 1)
  volume.add_file(volume.root, "a", 1)
}
END
stet prove
stet release
out/main
