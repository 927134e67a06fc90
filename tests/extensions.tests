// Under Turkish rules, an extension matches whatever its case. src/matching.tests has more pairs.
import caseblind { Clash, Volume, same }
import sim
import ../src/model
import ./helpers { names, root_with, wide_stop_tables }

test "a picture is still found once its folder is switched to Turkish rules" {
  var volume = Volume(:english, seed: 0)
  root = volume.root
  volume.add_file(root, "foto.GIF", 1)
  volume.set_rules(root, :turkish)
  expect volume.find(root, "foto.gif")?.node == :file(1)
  expect volume.add_file(root, "foto.gif", 2) fails :taken(_)
}

test "paths, adding, renaming and removing all match an extension" {
  var volume = Volume(:turkish, seed: 0)
  backup = volume.make_folder(volume.root, "Yedek.ZIP")
  volume.add_file(backup, "Resim.GIF", 1)
  expect volume.resolve("yedek.zip/RESİM.gif") == :file(1)
  expect volume.add_file(backup, "resim.gif", 2) fails :taken(holder)
    and holder == "Resim.GIF".bytes
  volume.rename(backup, "resim.gif", backup, "Resim.gif")
  expect names(volume, backup) == ["Resim.gif"]
  expect volume.remove(backup, "resim.GIF") == :file(1) and names(volume, backup).is_empty()
}

test "each part of a path has its own extension" {
  var volume = Volume(:turkish, seed: 0)
  volume.add_file(volume.make_folder(volume.root, "a.ZIP"), "SIRA", 1)
  expect volume.resolve("a.zip/sıra") == :file(1) and volume.resolve("a.zip/sira") is none
}

test "a rule change reports names that differ in their extension's case" {
  var volume = root_with(:exact, ["a.GIF", "b.txt", "a.gif"])
  groups = [Clash { names: [copy "a.GIF".bytes, copy "a.gif".bytes] }].list()
  expect volume.preview_rules(volume.root, :turkish) == groups
  expect volume.set_rules(volume.root, :turkish) fails :clashes(reported) and reported == groups
}

test "settling passes over a number that's taken in another case" {
  var volume = root_with(:exact, ["a.GIF", "a.gif", "a (2).GIF"])
  renames = volume.settle_tree(volume.root, :turkish)
  expect renames.map(rename => (rename.old_name.utf8_lossy(), rename.new_name.utf8_lossy()))
    == [("a.gif", "a (3).gif")]
  expect names(volume, volume.root) == ["a.GIF", "a (2).GIF", "a (3).gif"]
}

test "names and extensions may be long" {
  var volume = Volume(:turkish, seed: 0)
  volume.add_file(volume.root, "b".repeat(4081) + ".GIF", 1)
  expect volume.find(volume.root, "B".repeat(4081) + ".gif")?.node == :file(1)

  (capitals, smalls) = ("a." + "I".repeat(100), "a." + "i".repeat(100))
  expect same(capitals, smalls, :turkish) and not same(capitals + ".x", smalls + ".x", :turkish)
}

test "names that differ before their extensions don't share their numbers" {
  volume = root_with(:exact, ["a.ZIP.txt", "A.ZIP.txt", "a.zip.txt", "A.zip.txt"])
  expect volume.plan_tree(volume.root, :turkish).map(rename => rename.new_name.utf8_lossy())
    == ["A.ZIP (2).txt", "A.zip (2).txt"]
}

test "a plain extension is found in any mix of cases, whatever comes before it" (
  shape: List<u8>,
  seed: u64,
) {
  stem = model.one_of(model.bare_i) + model.spell(shape.first_items(100))
  letters = List.filled_by(sim.one_of([1, 3, 9, 70]), _ => sim.one_of("iiif2 ".bytes))
  mixes = List.filled_by(2, _ => letters.map(c => sim.one_of([c, c.upper_ascii()])))
  var volume = Volume(:turkish, seed: seed)
  volume.add_file(volume.root, stem + ['.'] + mixes[0], 1)
  expect volume.find(volume.root, stem + ['.'] + mixes[1])?.node == :file(1)
}

test "a Turkish word after a stop is still found by its Turkish spelling" {
  var volume = Volume(:turkish, seed: 0)
  (stored, sought) =
    each(("Ayşe.Yılmaz", "AYŞE.YILMAZ"), ("9. SINIF", "9. sınıf"), ("a.İZ", "a.iz"))
  folder = volume.make_folder(volume.root, stored)
  expect volume.resolve(sought) == :folder(folder)
}

test "the words after an ordinal are an extension" {
  expect same("1. Sıra", "1. Sira", :turkish) and not same("1 Sıra", "1 Sira", :turkish)
}

test "a preview doesn't warn of a spelling that will stop matching" {
  var volume = Volume(:english, seed: 0)
  root = volume.root
  volume.add_file(root, "IMG_0001.JPG", 1)
  expect volume.resolve("img_0001.jpg") == :file(1)
  expect volume.preview_rules(root, :turkish).is_empty()
  volume.set_rules(root, :turkish)
  expect volume.resolve("img_0001.jpg") is none
}

test "a name is still found with a character that the tables call equal to its stop" {
  var volume = Volume(:turkish, wide_stop_tables(), seed: 0)
  volume.add_file(volume.root, "a.I.GIF", 1)
  (first, last) = (each(".", "\u{ff0e}"), each(".", "\u{ff0e}"))
  expect volume.resolve("a{first}I{last}{each("GIF", "gıf", "gif")}") == :file(1)
  expect volume.resolve("a{first}i{last}GIF") is none
}
