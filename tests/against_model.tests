// Runs random calls on a volume and on plain lists of names, and compares the two after each one.
import caseblind { Clash, Error, FolderId, Node, Rules, Volume }
import sim
import ../src/model

data ModelEntry { name: List<u8>, node: Node }
data ModelFolder { rules: Rules, entries: List<ModelEntry> = [] }
type World { volume: Volume, folders: Map<FolderId, ModelFolder>, ids: List<FolderId> }

fn is_equal(a: [u8], b: [u8], rules: Rules) -> Bool {
  if rules is :exact { return a == b }
  model.fold(a, rules is :turkish) == model.fold(b, rules is :turkish)
}

fn ModelFolder.position(self, name: [u8]) -> Int? {
  @entries.find_where(entry => is_equal(entry.name, name, @rules))
}

fn ModelFolder.add(edit self, name: [u8], node: Node) fails Error {
  if name.is_empty() { fail :bad_name }
  if @position(name) is some(at) { fail :taken(@entries[at].name) }
  @entries.push(ModelEntry { name: name.list(), node })
}

fn ModelFolder.clashes(self, rules: Rules) -> List<Clash> {
  names = @entries.map(entry => entry.name)
  var groups = List<Clash>()
  for name in names {
    group = names.filter(other => is_equal(name, other, rules))
    if group.size > 1 { groups.push_unique(Clash { names: group }) }
  }

  groups
}

fn World.holds(self, outer: FolderId, inner: FolderId) -> Bool {
  outer == inner
    or @folders[outer].entries.any(entry => entry.node is :folder(id) and @holds(id, inner))
}

fn World.take_entry(edit self, id: FolderId, name: [u8]) -> Node fails Error {
  edit folder = @folders.get(id) else fail :no_such_folder
  folder.entries.remove(folder.position(name) else fail :not_found).node
}

fn World.put_entry(edit self, id: FolderId, name: [u8], node: Node) fails Error {
  edit folder = @folders.get(id) else fail :no_such_folder
  folder.add(name, node)
}

// Makes a call on both. They have to fail alike, and then the model is put back as it was.
fn World.both(edit self, real: fn(edit Volume) fails Error, plain: fn(edit World) fails Error) {
  before = copy @folders
  var real_error: Error? = none, plain_error: Error? = none
  real(edit @volume) catch e { real_error = e }
  plain(edit self) catch e {
    plain_error = e
    @folders = before
  }

  expect real_error == plain_error
}

// The names come from a few sets of lookalikes, so that they often clash.
fn any_name() -> List<u8> {
  if Sim.below(30) == 0 { return [] }
  padding = if Sim.below(4) == 0 { 1500 } else { 0 }  // These fill blocks, and so cause packing.
  List.filled(padding, u8('x')) + model.spell([[u8(1), 1, 2, 4, 17][Sim.below(5)]])
}

fn World.any_folder(self) -> FolderId { @ids[Sim.below(Sim.below(@ids.size) + 1)] }

type Step = add_file(u64) | make_folder(Rules) | remove | rename | set_rules(Rules)

fn World.take_step(edit self, step: Step) {
  (id, name) = (@any_folder(), any_name())
  match step {
    :add_file(number) => @both(
      (edit volume) => volume.add_file(id, name, number),
      (edit world) => world.put_entry(id, name, :file(number)),
    )
    :make_folder(rules) => @both(
      (edit volume) => { _ = volume.make_folder(id, name, rules) },
      (edit world) => {
        // Only the volume knows the new id. If it made no folder, the model has to refuse too.
        node = world.volume.find(id, name)?.node else Node.file(0)
        world.put_entry(id, name, node)
        :folder(made) = node else panic("the volume made no folder")
        expect not world.ids.has(made)
        world.folders[made] = ModelFolder { rules }
        world.ids.push(made)
      },
    )
    :remove => @both(
      (edit volume) => { _ = volume.remove(id, name) },
      (edit world) => {
        if world.take_entry(id, name) is :folder(inner) {
          if world.folders[inner].entries.size > 0 { fail :not_empty }
          _ = world.folders.swap_remove(inner)
        }
      },
    )
    :rename => {
      (to, new_name) = (@any_folder(), any_name())
      @both(
        (edit volume) => volume.rename(id, name, to, new_name),
        (edit world) => {
          node = world.take_entry(id, name)
          if node is :folder(inner) and world.holds(inner, to) { fail :into_itself }
          world.put_entry(to, new_name, node)
        },
      )
    }
    :set_rules(rules) => @both(
      (edit volume) => volume.set_rules(id, rules),
      (edit world) => {
        edit folder = world.folders.get(id) else fail :no_such_folder
        groups = folder.clashes(rules)
        if groups.size > 0 { fail :clashes(groups) }
        folder.rules = rules
      },
    )
  }
}

fn World.check(self) {
  for id, folder in @folders {
    listed = @volume.list(id).map(entry => ModelEntry { name: entry.name.list(), node: entry.node })
    expect listed == folder.entries and @volume.rules(id) == folder.rules
    expect folder.clashes(folder.rules).is_empty()
    for entry in listed { expect @volume.find(id, entry.name)?.node == entry.node }

    (probe, rules) = (any_name(), Rules.all[Sim.below(3)])
    expect @volume.find(id, probe)?.node == folder.position(probe).map(at => listed[at].node)
    expect @volume.preview_rules(id, rules) == folder.clashes(rules)
  }
}

test "a volume agrees with plain lists" (rules: Rules, seed: u64, steps: [Step; 40]) {
  volume = Volume(rules, seed: seed)
  root = volume.root
  var world = World { volume, folders: Map.of_pairs([(root, ModelFolder { rules })]), ids: [root] }
  for step in steps {
    world.take_step(step)
    world.check()
  }
}
