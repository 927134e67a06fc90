import sim
import ./builtin

const a_file = Target { kind: :file, number: 1 }

// Most of these tests have one folder, which the helpers use unless they're given another.
const only: Position = 0

// Makes `count` folders that each have these files.
fn folders_with(rules: Rules, names: [Text], count: Size = 1) -> Folders {
  var folders = Folders(Matcher(builtin.compiled, 0))
  for folder in 0..count {
    _ = folders.create(rules)
    for name in names { folders.add(name, folder) }
  }

  folders
}

fn Folders.add(edit self, name: Str, folder: Position = only) {
  @insert(folder, name, @check_free(folder, name, except: none), a_file)
}

fn Folders.place_of(self, name: Str, folder: Position = only) -> Place {
  @find(folder, name)?.place else panic("a name was lost")
}

fn Folders.remove_name(edit self, name: Str, folder: Position = only) {
  @remove(folder, @place_of(name, folder))
}

fn Folders.rename(edit self, name: Str, new_name: Str) {
  place = @place_of(name)
  hash = @check_free(only, new_name, except: place)
  @remove(only, place)
  @insert(only, new_name, hash, a_file)
}

// Returns the equal name that's stored, as it was typed.
fn Folders.typed(self, name: Str) -> Text? { (try @find(only, name)).name.utf8_lossy() }

fn Folders.listed(self) -> List<Text> {
  @records(only).list().sorted_by(record => record.order).map(record => record.name.utf8_lossy())
}

fn Folders.preview_text(self, rules: Rules) -> List<Text> {
  @preview_rules(only, rules).map(clash => "{clash}")
}

test "a name is kept as typed, and found by an equal one" {
  folders = folders_with(:turkish, ["Işık", "I\u{307}zmir", "işik"])
  expect folders.listed() == ["Işık", "I\u{307}zmir", "işik"]
  expect folders.typed("IŞIK") == "Işık" and folders.typed("İŞİK") == "işik"
  expect folders.typed("izmir") == "I\u{307}zmir" and folders.typed("IZMIR") is none
}

test "an equal name is refused, with the spelling that's there" {
  var folders = folders_with(:turkish, ["Işık"])
  expect folders.add("ışık") fails :taken(holder) and holder == "Işık".bytes
  expect folders.listed() == ["Işık"]
}

test "a name has to fit in a path and in a block" {
  var folders = folders_with(:turkish, [])
  expect folders.add(each("", ".", "..", "a/b")) fails :bad_name
  expect folders.add("x".repeat(4086)) fails :name_too_long
  expect folders.add("...") succeeds
  expect folders.add("I".repeat(4085)) succeeds
  expect folders.typed("ı".repeat(4085)) is not none  // This spelling is too long to be stored.
}

test "a rename may change only the case, but can't take another's name" {
  var folders = folders_with(:turkish, ["ılık", "ilik"])
  folders.rename("ılık", "ILIK")
  expect folders.rename("ılık", "İLİK") fails :taken(holder) and holder == "ilik".bytes
  expect folders.listed() == ["ilik", "ILIK"] and folders.count(only) == 2
}

test "packing keeps the rest in order, and gives the space back" {
  var folders = folders_with(:turkish, [])
  for n in 0..2000 { folders.add("Sınav {n}") }
  for n in 0..2000 {
    if n % 100 != 0 { folders.remove_name("SINAV {n}") }
  }

  expect folders.listed() == List.filled_by(20, n => "Sınav {n * 100}")
  for n in 0..2000 {
    expect (folders.typed("sınav {n}") is not none) == (n % 100 == 0)
  }

  expect folders.arena.bytes.size <= 8192
}

// A list doesn't tell its capacity, but it only allocates if it's asked for more room than it has.
fn Folders.holds_less_than(edit self, size: Size) -> Bool {
  edit bytes = @arena.bytes
  bytes.size < size and sim.bytes_allocated(() => bytes.reserve_exact(size - bytes.size)) > 0
}

test "memory is given back when most of the names are removed" {
  (count, left) = (2000, each(0, 200))
  var folders = folders_with(:turkish, [])
  for n in 0..count { folders.add("Işık ödevi {n}.odt") }
  full = folders.arena.bytes.size
  for _ in 0..2 {
    folders.set_rules(only, :english)
    folders.set_rules(only, :turkish)
  }

  for n in left..count { folders.remove_name("Işık ödevi {n}.odt") }
  expect folders.holds_less_than(full / 2)
}

test "a clear-out gives back half of what a new volume would save, whatever its shape" (_run: u64) {
  files = 3 + Sim.below(sim.one_of([8, 60, 400]))
  name_size = 3 + Sim.below(sim.one_of([30, 300, 4000]))
  count = 60_000 / (files * (name_size + 10)) + 1
  names = List.filled_by(files, n => "{n}".pad_end(name_size))
  left = Sim.below(files * 2 / 5 + 1)

  var folders = folders_with(:exact, names, count)
  full = folders.arena.held_size()
  is_by_folder = Sim.below(2) == 0
  gone = names[left..]
  for k in 0..count * gone.size {
    (folder, n) = if is_by_folder { (k / gone.size, k % gone.size) } else { (k % count, k / count) }
    folders.remove_name(gone[n], folder)
  }

  // Any volume may keep a few kilobytes.
  expect folders.arena.held_size()
    <= (full + folders_with(:exact, names[..left], count).arena.held_size()) / 2 + 4096
}

test "a name that comes and goes soon stops changing the arena's size" {
  var folders = folders_with(:exact, List.filled_by(20, n => "{n}".pad_end(100)), count: 20)
  name = "x".repeat(each(10, 200))
  _ = folders.create(:exact)
  for n in 0..20 {
    folders.add("{n}".pad_end(19), folder: 20)
    var sizes = List<Size>()
    for _ in 0..5 {
      folders.add(name, folder: 20)
      sizes.push(folders.arena.bytes.size)
      folders.remove_name(name, folder: 20)
      sizes.push(folders.arena.bytes.size)
    }

    expect sizes[4..].min() == sizes[4..].max()
  }
}

test "renaming over and over needs no more blocks" {
  var folders = folders_with(:english, ["draft 0"])
  for n in 0..2000 { folders.rename("DRAFT {n}", "draft {n + 1}") }
  expect folders.listed() == ["draft 2000"] and folders.arena.bytes.size <= 8192
}

test "a removed folder's index is used again" {
  var folders = folders_with(:turkish, [])
  for _ in 0..3 {
    for n in 0..100 { folders.add("{n}") }
    for n in 0..100 { folders.remove_name("{n}") }
    folders.delete_empty(only)
    _ = folders.create(:turkish)
  }

  expect folders.indexes.size == 1
}

test "a preview has every group, in listing order" {
  folders =
    folders_with(:exact, ["ILIK", "Çay", "ilik", "c\u{327}ay", "tek", "ılık", "ÇAY", "İLİK"])
  tea = "\"Çay\" = \"c\u{327}ay\" = \"ÇAY\""
  expect folders.preview_text(:exact).is_empty()
  expect folders.preview_text(:english) == [`"ILIK" = "ilik"`, tea]
  expect folders.preview_text(:turkish) == [`"ILIK" = "ılık"`, tea, `"ilik" = "İLİK"`]
}

test "a change that would merge names is refused until they're told apart" {
  var folders = folders_with(:turkish, ["SIRA", "sira"])
  previewed = folders.preview_rules(only, :english)
  expect folders.set_rules(only, :english) fails :clashes(groups) and groups == previewed
  expect "{Error.clashes(previewed)}" == `those rules would merge "SIRA" = "sira"`
  expect folders.rules(only) == :turkish and folders.typed("sıra") == "SIRA"

  folders.remove_name("sira")
  folders.set_rules(only, :english)
  expect folders.typed("sira") == "SIRA" and folders.typed("sıra") is none
}

test "a change rebuilds the index of every block" {
  var folders = folders_with(:english, [])
  for n in 0..1000 { folders.add("KIŞ {n}") }
  folders.set_rules(only, :turkish)
  for n in 0..1000 {
    expect folders.typed("kış {n}") == "KIŞ {n}" and folders.typed("kiş {n}") is none
  }
}

test "names with the same hash are still told apart" {
  (first, second) = ("(b]q54t[", "6ti~+c&^")
  var folders = folders_with(:turkish, [first, second])

  // The pair was made for this hash and seed.
  expect folders.matcher.hash(first, :turkish) == folders.matcher.hash(second, :turkish)
  folders.set_rules(only, :english)
  expect folders.typed(first) == first and folders.typed(second) == second
  folders.remove_name(first)
  expect folders.typed(first) is none and folders.typed(second) == second
}
