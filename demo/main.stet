// A school's folders were made under English rules, and it moves all but one to Turkish ones.
import caseblind { FolderId, Volume }

fn shown_path(volume: Volume, folder: FolderId) -> Text { "/{volume.path(folder).utf8_lossy()}" }

fn print_listing(volume: Volume, folder: FolderId) {
  names = volume.list(folder).map(entry => entry.name.utf8_lossy())
  Console.print(
    "{shown_path(volume, folder)}, under {volume.rules(folder)} rules: {names.join(", ")}"
  )
}

fn print_lookup(volume: Volume, path: Str) {
  match volume.resolve(path) {
    some(:file(number)) => Console.print("  {path} is file {number}")
    some(:folder(_)) => Console.print("  {path} is a folder")
    none => Console.print("  {path} isn't there")
  }
}

fn main() {
  var volume = Volume(:english, seed: u64(Random.below(1 << 62)))
  root = volume.root
  class = volume.make_folder(root, "Sınıf")
  for number, name in ["Işık.odt", "ışık.odt", "IŞIK (2).odt", "Millî.txt"] {
    volume.add_file(class, name, u64(number))
  }

  pictures = volume.make_folder(class, "Resim")
  volume.add_file(pictures, "İzmir.png", 4)
  volume.add_file(pictures, "izmir.png", 5)
  code = volume.make_folder(class, "kod", rules: :exact)
  volume.add_file(code, "Makefile", 6)
  volume.add_file(code, "makefile", 7)

  print_listing(volume, class)
  print_lookup(volume, "SINIF/MİLLÎ.txt")

  // Nothing changes until every clash is settled.
  volume.switch_tree(root, :turkish, skip: [code]) catch e { Console.print("Refused: {e}") }
  for clashes in volume.preview_tree(root, :turkish, skip: [code]) {
    for group in clashes.groups {
      Console.print("  {shown_path(volume, clashes.folder)}: {group}")
    }
  }

  Console.print("Settled:")
  for rename in volume.settle_tree(root, :turkish, skip: [code]) {
    change = "{rename.old_name.utf8_lossy()} is now {rename.new_name.utf8_lossy()}"
    Console.print("  {shown_path(volume, rename.folder)}: {change}")
  }

  for folder in [class, pictures, code] { print_listing(volume, folder) }
  print_lookup(volume, "SINIF/MİLLÎ.txt")
  volume.add_file(class, "IŞIK.ODT", 8) catch e { Console.print("Refused: {e}") }
}
