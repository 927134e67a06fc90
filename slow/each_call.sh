#!/bin/sh
# Proves and releases a new project for each call, with an empty cache, as on a new machine. What an
# importer has to prove depends on the calls that it makes. Run it from the package's folder.
set -e
package=$PWD
work=$(mktemp -d)
trap 'rm -rf "$work"' EXIT
export STET_CACHE="$work/cache"

release() {
  echo "== $1"
  cd "$work"
  rm -rf project cache
  stet new project tool empty
  cd project
  stet add "$package" school/caseblind
  printf 'import school/caseblind\n\nfn main() {\n  %b\n}\n' "$1" > src/main.stet
  stet prove
  stet release
  out/main
}

volume='volume = caseblind.Volume(:turkish, seed: 1)\n '
reads() { release "$volume _ = volume.$1"; }
edits() { release "var $volume $1"; }

release '_ = caseblind.same("I", "ı", :turkish)'
reads 'root'
reads 'find(volume.root, "a")'
reads 'resolve("a")'
reads 'path(volume.root)'
reads 'list(volume.root)'
reads 'rules(volume.root)'
reads 'preview_rules(volume.root, :english)'
reads 'preview_tree(volume.root, :english)'
reads 'plan_tree(volume.root, :english)'
edits 'volume.add_file(volume.root, "a", 1)'
edits '_ = volume.make_folder(volume.root, "a")'
edits '_ = volume.remove(volume.root, "a") catch :not_found {}'
edits 'volume.rename(volume.root, "a", volume.root, "b") catch :not_found {}'
edits 'volume.set_rules(volume.root, :english)'
edits 'volume.switch_tree(volume.root, :english)'
edits '_ = volume.settle_tree(volume.root, :english)'
