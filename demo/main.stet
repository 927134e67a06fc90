// A class folder was made under English rules, and a teacher switches it to Turkish ones.
import caseblind { FolderId, Volume }

fn print_listing(volume: Volume, folder: FolderId) {
  names = volume.list(folder).map(entry => entry.name.utf8_lossy())
  Console.print("Under {volume.rules(folder)} rules: {names.join(", ")}")
}

fn print_lookup(volume: Volume, path: Str) {
  match volume.resolve(path) {
    some(:file(number)) => Console.print("  {path} is file {number}")
    some(:folder(_)) => Console.print("  {path} is a folder")
    none => Console.print("  {path} isn't there")
  }
}

fn main() {
  var volume = Volume(:turkish, seed: u64(Random.below(1 << 62)))
  class = volume.make_folder(volume.root, "Sınıf", rules: :english)
  for number, name in ["Işık.odt", "İzmir.png", "ışık.odt", "izmir.png", "Millî.txt"] {
    volume.add_file(class, name, u64(number))
  }

  print_listing(volume, class)
  print_lookup(volume, "SINIF/MİLLÎ.txt")

  // Nothing changes until every clash is settled.
  volume.set_rules(class, :turkish) catch e { Console.print("Refused: {e}") }
  for clash in volume.preview_rules(class, :turkish) {
    for i, name in clash.names[1..] {
      volume.rename(class, name, class, concat(["({i + 2}) ", name]))
    }
  }

  volume.set_rules(class, :turkish)
  print_listing(volume, class)
  print_lookup(volume, "SINIF/MİLLÎ.txt")
  volume.add_file(class, "IŞIK.ODT", 5) catch e { Console.print("Refused: {e}") }
}
