#!/bin/sh
# A program that makes a volume compiles if it gives a seed, and doesn't if it leaves that out.
set -e
mkdir -p tmp

# Checks a program that passes these arguments to Volume.
compiles() {
  cat > tmp/needs_seed.stet <<END
import caseblind { Volume }

fn main() {
  volume = Volume($1)
  Console.print("{volume.list(volume.root).size}")
}
END
  stet check tmp/needs_seed.stet > tmp/needs_seed.log 2>&1
}

for arguments in ":turkish" ":turkish, caseblind.Tables([], [])"; do
  compiles "$arguments, seed: 0" || { cat tmp/needs_seed.log; exit 1; }
  if compiles "$arguments"; then
    echo "Volume($arguments) compiled with no seed"
    exit 1
  fi
  grep -q arg-count tmp/needs_seed.log || { cat tmp/needs_seed.log; exit 1; }
done

rm tmp/needs_seed.stet
