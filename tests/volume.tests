// These tests see only what a user of the package does.
import caseblind { CaseRow, Tables, Volume }
import ./helpers { names, root_with, wide_stop_tables }

test "each part of a path is matched under its own folder's rules" {
  var volume = Volume(:turkish, seed: 0)
  class = volume.make_folder(volume.root, "Sınıf")
  english = volume.make_folder(class, "İngilizce", rules: :english)
  code = volume.make_folder(english, "Scripts", rules: :exact)
  volume.add_file(english, "Irregular.txt", 1)
  volume.add_file(code, "main.py", 2)

  expect volume.rules(class) == :turkish
  expect volume.resolve("SINIF/ingilizce/irregular.TXT") == :file(1)
  expect volume.resolve("/sınıf//İNGİLİZCE/SCRIPTS/main.py") == :file(2)
  expect volume.resolve("sınıf/") == :folder(class) and volume.resolve("") == :folder(volume.root)
  expect volume.resolve(
    each(
      "sinif",
      "sınıf/INGILIZCE",
      "sınıf/ingilizce/ırregular.txt",
      "sınıf/ingilizce/scripts/MAIN.PY",
      "sınıf/ingilizce/irregular.txt/x",
      "sınıf/..",
    )
  ) is none
}

test "a listing has the bytes that were typed, even if they aren't UTF-8" {
  var volume = Volume(:turkish, seed: 0)
  typed: List<List<u8>> = [copy "ÇAG\u{306}".bytes, [0xdd, 'Z'], copy " a\0 ".bytes]
  for name in typed { volume.add_file(volume.root, name, u64.max_value()) }
  expect volume.list(volume.root).map(entry => entry.name.list()) == typed
  expect volume.find(volume.root, "çağ")?.name == typed[0]
  expect volume.find(volume.root, [0xdd, 'z'])?.node == :file(u64.max_value())
}

test "files and folders share their names" {
  var volume = Volume(:turkish, seed: 0)
  volume.add_file(volume.root, "Arşiv", 1)
  expect volume.make_folder(volume.root, "ARŞİV") fails :taken(_)
  expect names(volume, volume.root) == ["Arşiv"]
}

test "a rule change covers one folder" {
  var volume = Volume(:turkish, seed: 0)
  inner = volume.make_folder(volume.root, "Dil")
  volume.add_file(inner, "SIR", 1)
  volume.add_file(inner, "sir", 2)
  volume.set_rules(volume.root, :english)
  expect volume.rules(inner) == :turkish and volume.resolve("DIL/sır") == :file(1)
  expect volume.set_rules(inner, :english) fails :clashes(groups)
    and groups == volume.preview_rules(inner, :english)
    and groups.size == 1
}

test "a program can add to the tables" {
  armenian = CaseRow { capitals: "ԱԲԳ", smalls: "աբգ" }
  tables = Tables(caseblind.builtin_cases + [armenian], caseblind.builtin_accents)
  expect not caseblind.same("ԱԲԳ IŞIK", "աբգ ışık", :turkish)
  expect caseblind.same("ԱԲԳ IŞIK", "աբգ ışık", :turkish, tables)

  var volume = Volume(:turkish, tables, seed: 0)
  volume.add_file(volume.make_folder(volume.root, "Բ"), "Գ", 1)
  expect volume.resolve("բ/գ") == :file(1)
}

test "a path's . and .. find nothing, even if the tables call a name equal to them" {
  var volume = Volume(:turkish, wide_stop_tables(), seed: 0)
  (plain, wide) = each((".", "\u{ff0e}"), ("..", "\u{ff0e}\u{ff0e}"))
  inner = volume.make_folder(volume.root, wide)
  volume.add_file(inner, "not\u{ff0e}txt", 1)
  volume.add_file(inner, wide, 2)

  expect volume.resolve(each(plain, "{plain}/not.txt", "{wide}/{plain}")) is none
  expect volume.resolve("{wide}/not.txt") == :file(1)
    and volume.resolve("{wide}/{wide}") == :file(2)
}

test "a move is checked under the rules of the folder that it goes to" {
  var volume = Volume(:turkish, seed: 0)
  root = volume.root
  english = volume.make_folder(root, "English", rules: :english)
  volume.add_file(english, "list", 1)
  volume.add_file(root, "LIST", 2)
  expect volume.rename(root, "lıst", english, "LIST") fails :taken(_)
  expect names(volume, root) == ["English", "LIST"]

  volume.rename(root, "lıst", english, "LIST 2")
  expect names(volume, root) == ["English"] and volume.resolve("english/list 2") == :file(2)
}

test "a folder can't be moved inside itself, even after other moves" {
  var volume = Volume(:turkish, seed: 0)
  root = volume.root
  a = volume.make_folder(root, "a")
  b = volume.make_folder(root, "b")
  c = volume.make_folder(b, "c")
  volume.rename(root, "b", a, "b")
  expect volume.rename(root, "a", each(a, b, c), "a") fails :into_itself
  expect volume.resolve("a/b/c") == :folder(c)
}

test "only an empty folder is removed, and its id then finds nothing" {
  var volume = Volume(:turkish, seed: 0)
  gone = volume.make_folder(volume.root, "Eski")
  volume.add_file(gone, "Yazı", 1)
  expect volume.remove(volume.root, "ESKİ") fails :not_empty
  expect volume.remove(gone, "YAZİ") fails :not_found
  expect volume.remove(gone, "YAZI") == :file(1)
  expect volume.remove(volume.root, "ESKİ") == :folder(gone)

  volume.add_file(volume.make_folder(volume.root, "Eski"), "Yazı", 2)
  expect volume.find(gone, "Yazı") is none
  expect volume.list(gone) fails :no_such_folder
  expect volume.add_file(gone, "x", 3) fails :no_such_folder
}

test "a folder's path has the names as typed, and follows its moves" {
  var volume = Volume(:turkish, seed: 0)
  root = volume.root
  class = volume.make_folder(root, "Sınıf")
  art = volume.make_folder(class, "Resim")
  archive = volume.make_folder(root, "Arşiv")
  expect volume.path(root).is_empty() and volume.path(art) == "Sınıf/Resim".bytes

  volume.rename(root, "SINIF", archive, "9A")
  expect volume.rename(archive, "9a", root, "ARŞİV") fails :taken(_)
  expect volume.path(art) == "Arşiv/9A/Resim".bytes

  _ = volume.remove(class, "resim")
  music = volume.make_folder(root, "Müzik")  // This is given the removed folder's position.
  expect volume.path(art) fails :no_such_folder
  expect volume.path(music) == "Müzik".bytes
}

test "extra slashes are passed over in a path, but not in a name" {
  volume = root_with(:turkish, ["Not.GIF"])
  expect volume.resolve("not.gif/") == :file(0) and volume.resolve("///") == :folder(volume.root)
  expect volume.resolve("not.gif/.") is none and volume.find(volume.root, "not.gif/") is none
}

test "most of the files of many folders can be moved into one" {
  var volume = Volume(:turkish, seed: 0)
  archive = volume.make_folder(volume.root, "Arşiv")
  folders = List.filled_by(500, k => volume.make_folder(volume.root, "{k}"))
  for k, folder in folders {
    for n in 0..10 { volume.add_file(folder, "Işık {n}.odt", u64(10 * k + n)) }
  }

  var moved = List<Text>()
  for k, folder in folders {
    for n in 3..10 {
      volume.rename(folder, "ışık {n}.odt", archive, "{k}-{n}.GIF")
      moved.push("{k}-{n}.GIF")
    }
  }

  expect names(volume, archive) == moved and moved.size == 3500
  expect volume.resolve("ARŞİV/499-9.gif") == :file(4999)
  for folder in folders {
    expect names(volume, folder) == ["Işık 0.odt", "Işık 1.odt", "Işık 2.odt"]
  }
}
