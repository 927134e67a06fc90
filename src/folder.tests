import ./builtin

const a_file = Target { kind: :file, number: 1 }

fn folder_of(rules: Rules, names: [Str]) -> Folder {
  var folder = Folder(rules, Frozen.of(builtin.compiled), 0)
  for name in names { folder.add(name, a_file) }
  folder
}

fn Folder.names(self) -> List<Text> { @blocks.addresses().map(at => @blocks.name(at).utf8_lossy()) }

fn Folder.spelling(self, name: Str) -> Text? { @blocks.name(try @find(name)).utf8_lossy() }

test "a name is kept as typed, and found by an equal one" {
  folder = folder_of(:turkish, ["Işık", "I\u{307}zmir", "işik"])
  expect folder.names() == ["Işık", "I\u{307}zmir", "işik"]
  expect folder.spelling("IŞIK") == "Işık" and folder.spelling("İŞİK") == "işik"
  expect folder.spelling("izmir") == "I\u{307}zmir" and folder.spelling("IZMIR") is none
}

test "an equal name is refused, with the spelling that's there" {
  var folder = folder_of(:turkish, ["Işık"])
  expect folder.add("ışık", a_file) fails :taken(holder) and holder == "Işık".bytes
  expect folder.names() == ["Işık"]
}

test "a name has to fit in a path and in a block" {
  var folder = folder_of(:turkish, [])
  expect folder.add(each("", ".", "..", "a/b"), a_file) fails :bad_name
  expect folder.add("x".repeat(4086), a_file) fails :name_too_long
  expect folder.add("...", a_file) succeeds
  expect folder.add("I".repeat(4085), a_file) succeeds
  expect folder.find("ı".repeat(4085)) is not none  // This spelling is too long to be stored.
}

test "a rename may change only the case, but can't take another's name" {
  var folder = folder_of(:turkish, ["ılık", "ilik"])
  folder.rename(try folder.find("ılık"), "ILIK")
  expect folder.rename(try folder.find("ılık"), "İLİK") fails :taken(holder)
    and holder == "ilik".bytes
  expect folder.names() == ["ilik", "ILIK"] and folder.size() == 2
}

test "packing keeps the rest in order, and gives the space back" {
  var folder = folder_of(:turkish, [])
  for n in 0..2000 { folder.add("Sınav {n}", a_file) }
  for n in 0..2000 {
    if n % 100 != 0 { folder.remove(try folder.find("SINAV {n}")) }
  }

  expect folder.names() == List.filled_by(20, n => "Sınav {n * 100}")
  for n in 0..2000 {
    expect (folder.find("sınav {n}") is not none) == (n % 100 == 0)
  }

  expect folder.blocks.block_count() <= 2
}

test "renaming over and over needs no more blocks" {
  var folder = folder_of(:english, ["draft 0"])
  for n in 0..2000 { folder.rename(try folder.find("DRAFT {n}"), "draft {n + 1}") }
  expect folder.names() == ["draft 2000"] and folder.blocks.block_count() <= 2
}
