// Settles trees that are very deep, very wide, or have one very large group. Each has to give the
// right answers, and take under ten seconds with the time to make it.
import caseblind { Volume }

const folder_count = 100_000

type Wrong { what: Text }

Wrong is Shown {
  fn text(self) -> Text { "wrong: {@what}" }
}

fn check(what: Str, is_right: Bool) {
  if not is_right { fail Wrong { what } }
}

fn timed<E>(title: Str, work: fn(edit Volume) fails E) {
  start = Clock.monotonic()
  var volume = Volume(:exact, seed: 0)
  work(edit volume)
  time = Clock.monotonic() - start
  Console.print("{title.pad_end(34)}{time.ms()} ms")
  check("the time for {title}", time < 10s)
}

// Each bit of `capitals` says whether a letter is one.
fn spelling(word: [u8], capitals: Int) -> List<u8> {
  List.filled_by(word.size, i => if (capitals >> i) & 1 == 1 { word[i] - 32 } else { word[i] })
}

fn large_group(edit volume: Volume) {
  for n in 0..1 << 17 {
    volume.add_file(volume.root, spelling("abcdefghjklmnopqr", n), u64(n))
  }

  renames = volume.settle_tree(volume.root, :turkish)
  check("the number of renames", renames.size == 131_071)
  check("the last new name", renames[renames.size - 1].new_name.ends_with(" (131072)"))
}

// The files and the folders take their numbers in different places, and the low ones are taken.
fn mixed_group(edit volume: Volume) {
  for n in 2..50_000 {
    volume.add_file(volume.root, "abcdefghjklmnopq ({n}).r", u64(n))
  }

  for n in 0..1 << 17 {
    name = concat([spelling("abcdefghjklmnopq", n / 2), if n % 2 == 0 { ".r" } else { ".R" }])
    if n % 2 == 0 {
      volume.add_file(volume.root, name, u64(n))
    } else {
      _ = volume.make_folder(volume.root, name)
    }
  }

  renames = volume.settle_tree(volume.root, :turkish)
  check("the last file's name", renames[renames.size - 2].new_name.ends_with(" (115534).r"))
  check("the last folder's name", renames[renames.size - 1].new_name.ends_with(".R (65537)"))
}

// These names differ only in the I's of their extensions.
fn group_of_extensions(edit volume: Volume) {
  for n in 0..1 << 17 {
    volume.add_file(volume.root, concat(["a.", spelling("i".repeat(17), n)]), u64(n))
  }

  renames = volume.settle_tree(volume.root, :turkish)
  check("the last new name", renames[131_070].new_name == "a (131072).{"I".repeat(17)}".bytes)
}

// These differ only in the I's before their extensions, so they mustn't share a hash.
fn alike_but_apart(edit volume: Volume) {
  volume.set_rules(volume.root, :turkish)
  for n in 0..1 << 17 {
    volume.add_file(volume.root, concat(["a.", spelling("i".repeat(17), n), ".GIF"]), u64(n))
  }

  check("the number of renames", volume.settle_tree(volume.root, :turkish).is_empty())
}

fn deep_tree(edit volume: Volume) {
  var deepest = volume.root
  for _ in 0..folder_count {
    deepest = volume.make_folder(deepest, "k")
    for name in ["x", "X"] { volume.add_file(deepest, name, 0) }
  }

  check("the preview's size", volume.preview_tree(volume.root, :turkish).size == folder_count)
  check("the number of renames", volume.settle_tree(volume.root, :turkish).size == folder_count)
  check("the deepest path's size", volume.path(deepest).size == 199_999)
}

// Here it's the folders themselves that are renamed.
fn deep_clashing_folders(edit volume: Volume) {
  var deepest = volume.root
  for _ in 0..2 * folder_count {
    volume.add_file(deepest, "k", 0)
    deepest = volume.make_folder(deepest, "K")
  }

  _ = volume.settle_tree(volume.root, :turkish)
  path = volume.path(deepest)
  check("the deepest path", concat([path, "/"]) == "K (2)/".repeat(2 * folder_count).bytes)
  check("where that leads", volume.resolve(path) == :folder(deepest))
}

fn wide_tree(edit volume: Volume) {
  for n in 0..folder_count {
    folder = volume.make_folder(volume.root, "{n}")
    for name in ["x", "X"] { volume.add_file(folder, name, 0) }
  }

  renames = volume.settle_tree(volume.root, :turkish)
  check("the number of renames", renames.size == folder_count)
  for n, rename in renames {
    check("a folder's path", volume.path(rename.folder) == "{n}".bytes)
  }

  switched = renames.map(rename => rename.folder)
  volume.switch_tree(volume.root, :english, skip: switched)
  check("the skipped folders' rules", switched.all(id => volume.rules(id) is :turkish))
}

fn main() {
  timed("a large group", large_group)
  timed("a group of files and folders", mixed_group)
  timed("a group of extensions", group_of_extensions)
  timed("names that differ in their I's", alike_but_apart)
  timed("a deep tree", deep_tree)
  timed("a deep tree of clashing folders", deep_clashing_folders)
  timed("a wide tree", wide_tree)
}
