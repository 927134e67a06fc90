import sim
import ./builtin

const a_file = Target { kind: :file, number: 1 }

// A volume's only folder.
type Folder { folders: Folders }

const only: Position = 0

fn folder_of(rules: Rules, names: [Str]) -> Folder {
  var folder = Folder { folders: Folders(Matcher(builtin.compiled, 0)) }
  _ = folder.folders.create(rules)
  for name in names { folder.add(name, a_file) }
  folder
}

fn Folder.add(edit self, name: Str, target: Target) {
  @folders.insert(only, name, @folders.check_free(only, name, except: none), target)
}

fn Folder.rename(edit self, place: Place, name: Str) {
  hash = @folders.check_free(only, name, except: place)
  @remove(place)
  @folders.insert(only, name, hash, a_file)
}

fn Folder.remove(edit self, place: Place) { @folders.remove(only, place) }
fn Folder.find(self, name: Str) -> Place? { @folders.find(only, name)?.place }
fn Folder.spelling(self, name: Str) -> Text? { (try @folders.find(only, name)).name.utf8_lossy() }
fn Folder.hash(self, name: Str) -> u64 { @folders.matcher.hash(name, @folders.rules(only)) }
fn Folder.preview_rules(self, rules: Rules) -> List<Clash> { @folders.preview_rules(only, rules) }
fn Folder.set_rules(edit self, rules: Rules) { @folders.set_rules(only, rules) }

fn Folder.names(self) -> List<Text> {
  @folders.records(only).list().sorted_by(record => record.order).map(r => r.name.utf8_lossy())
}

test "a name is kept as typed, and found by an equal one" {
  folder = folder_of(:turkish, ["Işık", "I\u{307}zmir", "işik"])
  expect folder.names() == ["Işık", "I\u{307}zmir", "işik"]
  expect folder.spelling("IŞIK") == "Işık" and folder.spelling("İŞİK") == "işik"
  expect folder.spelling("izmir") == "I\u{307}zmir" and folder.spelling("IZMIR") is none
}

test "an equal name is refused, with the spelling that's there" {
  var folder = folder_of(:turkish, ["Işık"])
  expect folder.add("ışık", a_file) fails :taken(holder) and holder == "Işık".bytes
  expect folder.names() == ["Işık"]
}

test "a name has to fit in a path and in a block" {
  var folder = folder_of(:turkish, [])
  expect folder.add(each("", ".", "..", "a/b"), a_file) fails :bad_name
  expect folder.add("x".repeat(4086), a_file) fails :name_too_long
  expect folder.add("...", a_file) succeeds
  expect folder.add("I".repeat(4085), a_file) succeeds
  expect folder.find("ı".repeat(4085)) is not none  // This spelling is too long to be stored.
}

test "a rename may change only the case, but can't take another's name" {
  var folder = folder_of(:turkish, ["ılık", "ilik"])
  folder.rename(try folder.find("ılık"), "ILIK")
  expect folder.rename(try folder.find("ılık"), "İLİK") fails :taken(holder)
    and holder == "ilik".bytes
  expect folder.names() == ["ilik", "ILIK"] and folder.folders.count(only) == 2
}

test "packing keeps the rest in order, and gives the space back" {
  var folder = folder_of(:turkish, [])
  for n in 0..2000 { folder.add("Sınav {n}", a_file) }
  for n in 0..2000 {
    if n % 100 != 0 { folder.remove(try folder.find("SINAV {n}")) }
  }

  expect folder.names() == List.filled_by(20, n => "Sınav {n * 100}")
  for n in 0..2000 {
    expect (folder.find("sınav {n}") is not none) == (n % 100 == 0)
  }

  expect folder.folders.arena.bytes.size <= 8192
}

// A list doesn't tell its capacity, but it only allocates if it's asked for more room than it has.
fn Folder.holds_less_than(edit self, size: Size) -> Bool {
  edit bytes = @folders.arena.bytes
  bytes.size < size and sim.bytes_allocated(() => bytes.reserve_exact(size - bytes.size)) > 0
}

test "memory is given back when most of the names are removed" {
  (count, left) = (2000, each(0, 200))
  var folder = folder_of(:turkish, [])
  for n in 0..count { folder.add("Işık ödevi {n}.odt", a_file) }
  full = folder.folders.arena.bytes.size
  for _ in 0..2 {
    folder.set_rules(:english)
    folder.set_rules(:turkish)
  }

  for n in left..count { folder.remove(try folder.find("Işık ödevi {n}.odt")) }
  expect folder.holds_less_than(full / 2)
}

fn Folders.add_named(edit self, folder: Position, name: Str) {
  @insert(folder, name, @check_free(folder, name, except: none), a_file)
}

fn Folders.remove_named(edit self, folder: Position, name: Str) {
  @remove(folder, @find(folder, name)?.place else panic("only a name that's there is removed"))
}

fn many_folders(count: Size, names: [Text]) -> Folders {
  var folders = Folders(Matcher(builtin.compiled, 0))
  for folder in 0..count {
    _ = folders.create(:exact)
    for name in names { folders.add_named(folder, name) }
  }

  folders
}

test "a clear-out gives back half of what a new volume would save, whatever its shape" (_run: u64) {
  files = 3 + Sim.below(sim.one_of([8, 60, 400]))
  name_size = 3 + Sim.below(sim.one_of([30, 300, 4000]))
  count = 60_000 / (files * (name_size + 10)) + 1
  names = List.filled_by(files, n => "{n}".pad_end(name_size))
  left = Sim.below(files * 2 / 5 + 1)

  var folders = many_folders(count, names)
  full = folders.arena.held_size()
  is_by_folder = Sim.below(2) == 0
  gone = names[left..]
  for k in 0..count * gone.size {
    (folder, n) = if is_by_folder { (k / gone.size, k % gone.size) } else { (k % count, k / count) }
    folders.remove_named(folder, gone[n])
  }

  // Any volume may keep a few kilobytes.
  expect folders.arena.held_size()
    <= (full + many_folders(count, names[..left]).arena.held_size()) / 2 + 4096
}

test "a name that comes and goes soon stops changing the arena's size" {
  var folders = many_folders(20, List.filled_by(20, n => "{n}".pad_end(100)))
  name = "x".repeat(each(10, 200))
  _ = folders.create(:exact)
  for n in 0..20 {
    folders.add_named(20, "{n}".pad_end(19))
    var sizes = List<Size>()
    for _ in 0..5 {
      folders.add_named(20, name)
      sizes.push(folders.arena.bytes.size)
      folders.remove_named(20, name)
      sizes.push(folders.arena.bytes.size)
    }

    expect sizes[4..].min() == sizes[4..].max()
  }
}

test "renaming over and over needs no more blocks" {
  var folder = folder_of(:english, ["draft 0"])
  for n in 0..2000 { folder.rename(try folder.find("DRAFT {n}"), "draft {n + 1}") }
  expect folder.names() == ["draft 2000"] and folder.folders.arena.bytes.size <= 8192
}

test "a removed folder's index is used again" {
  var folder = folder_of(:turkish, [])
  for _ in 0..3 {
    for n in 0..100 { folder.add("{n}", a_file) }
    for n in 0..100 { folder.remove(try folder.find("{n}")) }
    folder.folders.delete_empty(only)
    _ = folder.folders.create(:turkish)
  }

  expect folder.folders.indexes.size == 1
}

fn Folder.preview_text(self, rules: Rules) -> List<Text> {
  @preview_rules(rules).map(clash => "{clash}")
}

test "a preview has every group, in listing order" {
  folder = folder_of(:exact, ["ILIK", "Çay", "ilik", "c\u{327}ay", "tek", "ılık", "ÇAY", "İLİK"])
  tea = "\"Çay\" = \"c\u{327}ay\" = \"ÇAY\""
  expect folder.preview_text(:exact).is_empty()
  expect folder.preview_text(:english) == [`"ILIK" = "ilik"`, tea]
  expect folder.preview_text(:turkish) == [`"ILIK" = "ılık"`, tea, `"ilik" = "İLİK"`]
}

test "a change that would merge names is refused until they're told apart" {
  var folder = folder_of(:turkish, ["SIRA", "sira"])
  previewed = folder.preview_rules(:english)
  expect folder.set_rules(:english) fails :clashes(groups) and groups == previewed
  expect "{Error.clashes(previewed)}" == `those rules would merge "SIRA" = "sira"`
  expect folder.folders.rules(only) == :turkish and folder.spelling("sıra") == "SIRA"

  folder.remove(try folder.find("sira"))
  folder.set_rules(:english)
  expect folder.spelling("sira") == "SIRA" and folder.spelling("sıra") is none
}

test "a change rebuilds the index of every block" {
  var folder = folder_of(:english, [])
  for n in 0..1000 { folder.add("KIŞ {n}", a_file) }
  folder.set_rules(:turkish)
  for n in 0..1000 {
    expect folder.spelling("kış {n}") == "KIŞ {n}" and folder.find("kiş {n}") is none
  }
}

test "names with the same hash are still told apart" {
  (first, second) = ("(b]q54t[", "6ti~+c&^")
  var folder = folder_of(:turkish, [first, second])
  expect folder.hash(first) == folder.hash(second)  // The pair was made for this hash and seed.
  folder.set_rules(:english)
  expect folder.spelling(first) == first and folder.spelling(second) == second
  folder.remove(try folder.find(first))
  expect folder.spelling(first) is none and folder.spelling(second) == second
}
