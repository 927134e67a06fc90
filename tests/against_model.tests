// Runs random calls on a volume and on plain lists of names, and compares the two after each one.
import caseblind { Clash, Error, FolderClashes, FolderId, Node, Rename, Rules, Volume }
import sim
import ../src/model
import ../src/row_model { Part, Rows }
import ./helpers { wide_stop_row, wide_stop_tables }

// A name has a key under each of the rules. Two names are equal if their keys are.
data Name { bytes: List<u8>, keys: List<List<Part>> }
data ModelEntry { name: Name, node: Node }
data ModelFolder { rules: Rules, entries: List<ModelEntry> = [] }

type World {
  volume: Volume,
  rows: Rows?,  // With none, the volume has the built-in tables, and Unicode's data is the model.
  folders: Map<FolderId, ModelFolder>,
  ids: List<FolderId>,
}

fn World.name(self, bytes: [u8]) -> Name {
  keys = Rules.all.map(rules => {
    if rules is :exact { return bytes.map(byte => Part { code: byte }) }
    if @rows is some(rows) { return rows.fold(bytes, rules is :turkish) }
    model.fold(bytes, rules is :turkish).map(byte => Part { code: byte })
  })

  Name { bytes: bytes.list(), keys }
}

fn is_equal(a: Name, b: Name, rules: Rules) -> Bool { a.keys[Int(rules)] == b.keys[Int(rules)] }

fn ModelFolder.position(self, name: Name) -> Int? {
  @entries.find_where(entry => is_equal(entry.name, name, @rules))
}

fn ModelFolder.add(edit self, name: Name, node: Node) fails Error {
  if name.bytes.is_empty() { fail :bad_name }
  if @position(name) is some(at) { fail :taken(@entries[at].name.bytes) }
  @entries.push(ModelEntry { name, node })
}

fn ModelFolder.clashes(self, rules: Rules) -> List<Clash> {
  names = @entries.map(entry => entry.name)
  var groups = List<Clash>()
  for name in names {
    group = names.filter(other => is_equal(name, other, rules)).map(other => other.bytes)
    if group.size > 1 { groups.push_unique(Clash { names: group }) }
  }

  groups
}

fn World.holds(self, outer: FolderId, inner: FolderId) -> Bool {
  outer == inner
    or @folders[outer].entries.any(entry => entry.node is :folder(id) and @holds(id, inner))
}

fn World.tree(self, start: FolderId, skip: [FolderId]) -> List<FolderId> fails Error {
  if not @folders.has(start) or not skip.all(id => @folders.has(id)) { fail :no_such_folder }
  if skip.has(start) { return [] }
  var tree: List<FolderId> = [start]
  for entry in @folders[start].entries {
    if entry.node is :folder(inner) { tree += @tree(inner, skip) }
  }

  tree
}

fn World.take_entry(edit self, id: FolderId, name: Name) -> Node fails Error {
  edit folder = @folders.get(id) else fail :no_such_folder
  folder.entries.remove(folder.position(name) else fail :not_found).node
}

fn World.put_entry(edit self, id: FolderId, name: Name, node: Node) fails Error {
  edit folder = @folders.get(id) else fail :no_such_folder
  folder.add(name, node)
}

// Makes a call on both. They have to fail alike, and then the model is put back as it was.
fn World.both(edit self, real: fn(edit Volume) fails Error, plain: fn(edit World) fails Error) {
  before = copy @folders
  var real_error: Error? = none, plain_error: Error? = none
  real(edit @volume) catch e { real_error = e }
  plain(edit self) catch e {
    plain_error = e
    @folders = before
  }

  expect real_error == plain_error
}

// The names come from a few sets of lookalikes, so that they often clash.
fn World.any_name(self) -> Name {
  if Sim.below(30) == 0 { return @name([]) }
  padding = if Sim.below(4) == 0 { 1500 } else { 0 }  // These fill blocks, and so cause packing.
  lines = [model.bare_i, model.bare_i, model.circumflex_i, model.cedilla_s, model.word_with_i]
  stem = List.filled(padding, u8('x')) + model.one_of(sim.one_of(lines))
  @name(if Sim.below(4) == 0 { stem + ['.'] + model.one_of(model.bare_i) } else { stem })
}

// The oldest folders are favored, so that they fill up, and so is the newest, so that paths grow.
fn World.any_folder(self) -> FolderId {
  @ids[if Sim.below(4) == 0 { @ids.size - 1 } else { Sim.below(Sim.below(@ids.size) + 1) }]
}

// Returns a name that's often in this folder, and often spelled another way.
fn World.any_name_in(self, id: FolderId) -> Name {
  entries = @folders.get(id)?.entries else return @any_name()
  if entries.is_empty() or Sim.below(2) == 0 { return @any_name() }
  typed = entries[Sim.below(entries.size)].name.bytes
  @name(sim.one_of([typed, typed.lower_ascii(), typed.upper_ascii()]))
}

fn World.add_file(edit self, id: FolderId, name: Name, number: u64) {
  @both(
    (edit volume) => volume.add_file(id, name.bytes, number),
    (edit world) => world.put_entry(id, name, :file(number)),
  )
}

fn World.make_folder(edit self, id: FolderId, name: Name, rules: Rules?) {
  @both(
    (edit volume) => { _ = volume.make_folder(id, name.bytes, rules) },
    (edit world) => {
      // Only the volume knows the new id. If it made no folder, the model has to refuse too.
      node = world.volume.find(id, name.bytes)?.node else Node.file(0)
      world.put_entry(id, name, node)
      :folder(made) = node else panic("the volume made no folder")
      expect not world.ids.has(made)
      world.folders[made] = ModelFolder { rules: rules else world.folders[id].rules }
      world.ids.push(made)
    },
  )
}

fn World.any_skips(self) -> List<FolderId> { List.filled_by(Sim.below(3), _ => sim.one_of(@ids)) }

fn World.switch_tree(edit self, start: FolderId, rules: Rules, skip: [FolderId]) {
  previewed = some(@volume.preview_tree(start, rules, skip)) catch :no_such_folder { none }
  @both(
    (edit volume) => volume.switch_tree(start, rules, skip),
    (edit world) => {
      var report = List<FolderClashes>()
      for id in world.tree(start, skip) {
        groups = world.folders[id].clashes(rules)
        if groups.size > 0 { report.push(FolderClashes { folder: id, groups }) }
        world.folders[id].rules = rules
      }

      expect previewed == report
      if report.size > 0 { fail :tree_clashes(report) }
    },
  )
}

fn numbered(entry: ModelEntry, number: Int) -> List<u8> {
  (stem, extension) = entry.name.bytes.cut_last('.')
  if entry.node is :file(_) and extension is some(rest) and not stem.is_empty() {
    concat([stem, " ({number}).", rest])
  } else {
    concat([entry.name.bytes, " ({number})"])
  }
}

fn World.settle_folder(edit self, id: FolderId, rules: Rules) -> List<Rename> fails Error {
  entries = copy @folders[id].entries
  var taken = entries.map(entry => entry.name), renames = List<Rename>()
  var stayed = List<ModelEntry>(), moved = List<ModelEntry>()
  for i, entry in entries {
    if not entries[..i].any(earlier => is_equal(earlier.name, entry.name, rules)) {
      stayed.push(entry)
      continue
    }

    var number = 2, name = @name(numbered(entry, number))
    while taken.any(other => is_equal(other, name, rules)) {
      number += 1
      name = @name(numbered(entry, number))
    }

    if name.bytes.size > 4085 { fail :new_name_too_long(id, entry.name.bytes) }
    renames.push(Rename { folder: id, old_name: entry.name.bytes, new_name: name.bytes })
    moved.push(ModelEntry { name, node: entry.node })
    taken.push(name)
  }

  @folders[id] = ModelFolder { rules, entries: stayed + moved }
  renames
}

fn World.settle_tree(edit self, start: FolderId, rules: Rules, skip: [FolderId]) {
  var refusal: Error? = none
  plan = @volume.plan_tree(start, rules, skip) catch e {
    refusal = e
    []
  }

  @both(
    (edit volume) => {
      settled = volume.settle_tree(start, rules, skip) catch e {
        expect refusal == e
        fail e
      }

      expect refusal is none and settled == plan
    },
    (edit world) => {
      var renames = List<Rename>()
      for id in world.tree(start, skip) { renames += world.settle_folder(id, rules) }
      expect renames == plan
    },
  )
}

type Step =
  | add_file(u64)
  | make_folder(Rules?)
  | remove
  | rename
  | set_rules(Rules)
  | switch_tree(Rules)
  | settle_tree(Rules)

fn World.take_step(edit self, step: Step) {
  id = @any_folder()
  name = @any_name_in(id)
  match step {
    :add_file(number) => @add_file(id, name, number)
    :make_folder(rules) => @make_folder(id, name, rules)
    :remove => @both(
      (edit volume) => { _ = volume.remove(id, name.bytes) },
      (edit world) => {
        if world.take_entry(id, name) is :folder(inner) {
          if world.folders[inner].entries.size > 0 { fail :not_empty }
          _ = world.folders.swap_remove(inner)
        }
      },
    )
    :rename => {
      (to, new_name) = (@any_folder(), @any_name())
      @both(
        (edit volume) => volume.rename(id, name.bytes, to, new_name.bytes),
        (edit world) => {
          node = world.take_entry(id, name)
          if node is :folder(inner) and world.holds(inner, to) { fail :into_itself }
          world.put_entry(to, new_name, node)
        },
      )
    }
    :set_rules(rules) => @both(
      (edit volume) => volume.set_rules(id, rules),
      (edit world) => {
        edit folder = world.folders.get(id) else fail :no_such_folder
        groups = folder.clashes(rules)
        if groups.size > 0 { fail :clashes(groups) }
        folder.rules = rules
      },
    )
    :switch_tree(rules) => @switch_tree(id, rules, @any_skips())
    :settle_tree(rules) => @settle_tree(id, rules, @any_skips())
  }
}

// Walks down from the root, and resolves the path so far after each part.
fn World.check_a_path(self) {
  var path = List<u8>(), node: Node? = some(:folder(@volume.root))
  for _ in 0..8 {
    inside = if node is some(:folder(id)) { some(id) } else { none }
    name = @any_name_in(inside else @volume.root)
    path.extend("/".repeat(1 + Sim.below(2)))
    path.extend(name.bytes)
    if not name.bytes.is_empty() {
      folder = inside.map(id => @folders[id]) else ModelFolder { rules: :exact }
      node = folder.position(name).map(at => folder.entries[at].node)
    }

    expect @volume.resolve(path) == node
    if node is none { return }
  }
}

// Resolves the whole path of every entry, however deep it is, and asks for every folder's.
fn World.check_paths(self, id: FolderId, path: [u8]) {
  expect @volume.path(id) == path and @volume.resolve(path) == :folder(id)
  for entry in @folders[id].entries {
    longer = concat([path, if path.is_empty() { "" } else { "/" }, entry.name.bytes])
    expect @volume.resolve(longer) == entry.node
    if entry.node is :folder(inner) { @check_paths(inner, longer) }
  }
}

fn World.check(self) {
  for id, folder in @folders {
    listed = @volume.list(id).map(entry => (entry.name.list(), entry.node))
    expect listed == folder.entries.map(entry => (entry.name.bytes, entry.node))
    expect @volume.rules(id) == folder.rules and folder.clashes(folder.rules).is_empty()
    for (name, node) in listed { expect @volume.find(id, name)?.node == node }

    (probe, rules) = (@any_name_in(id), Rules.all[Sim.below(3)])
    expect @volume.find(id, probe.bytes)?.node == folder.position(probe).map(at => listed[at].1)
    expect @volume.preview_rules(id, rules) == folder.clashes(rules)
  }

  @check_paths(@volume.root, [])
  @check_a_path()
}

fn World.new(take volume: Volume, take rows: Rows?, rules: Rules) -> World {
  root = volume.root
  World { volume, rows, folders: Map.of_pairs([(root, ModelFolder { rules })]), ids: [root] }
}

fn World.run(edit self, steps: [Step]) {
  for step in steps {
    @take_step(step)
    @check()
  }
}

test "a volume agrees with plain lists" (rules: Rules, seed: u64, steps: [Step; 40]) {
  var world = World(Volume(rules, seed: seed), none, rules)
  world.run(steps)
}

test "a volume with supplied tables agrees too" (rules: Rules, seed: u64, steps: [Step; 30]) {
  (rows, tables) = row_model.any_rows()
  var world = World(Volume(rules, tables, seed), rows, rules)
  world.run(steps)
}

test "so does a deep tree" (seed: u64, levels: [Rules?; 6], steps: [Step; 20]) {
  var world = World(Volume(:turkish, seed: seed), none, :turkish)
  for rules in levels {
    name = world.name(model.one_of(model.word_with_i))
    world.make_folder(world.ids[world.ids.size - 1], name, rules)
  }

  world.run(steps)
}

test "so do subfolders in a large folder" (rules: Rules, seed: u64, steps: [Step; 20]) {
  var world = World(Volume(rules, seed: seed), none, rules)

  // A block holds 63 names.
  for n in 0..70 {
    name = world.name(model.one_of(model.bare_i) + "{n}".bytes)
    if n % 6 == 0 {
      world.make_folder(world.volume.root, name, rules: none)
    } else {
      world.add_file(world.volume.root, name, u64(n))
    }
  }

  world.run(steps)
}

// These often clash, with each other and with the names that settling would like to give.
fn numbered_lookalike() -> List<u8> {
  var name = sim.one_of(["i", "I", "ı", "İ", "I", "i", ".i", ".I"]).bytes.list()
  for _ in 0..Sim.below(3) {
    name.extend(sim.one_of([" (2)", " (3)", ".k", ".K", "\u{ff0e}k", ".i", ".I", "\u{ff0e}I"]))
  }

  name
}

test "so does a tree that's full of clashes" (seed: u64, targets: [Rules; 3]) {
  rows = Rows { cases: [wide_stop_row] }
  var world = World(Volume(:exact, wide_stop_tables(), seed), rows, :exact)
  for rules in targets {
    for number in 0..25 {
      (id, name) = (world.any_folder(), world.name(numbered_lookalike()))
      if Sim.below(5) == 0 {
        world.make_folder(id, name, sim.one_of(Rules.all))
      } else {
        world.add_file(id, name, u64(number))
      }
    }

    (start, skip) = (world.any_folder(), world.any_skips())
    world.switch_tree(start, rules, skip)
    world.check()
    world.settle_tree(start, rules, skip)
    world.check()
  }
}
