// Grows and shrinks folders by hundreds of names, so that they outgrow a block, have their indexes
// rebuilt and are moved about in memory, and compares them with plain maps.
import caseblind { Clash, FolderId, Rules, Volume }
import random { Rng }
import ../src/model

const stems = "SIRA sıra sira SİRA SI\u{307}RA Ödev o\u{308}dev σ Σ".words().list()

const fold_of =
  Map.of(stems, stem => (copy stem.bytes, [false, true].map(t => model.fold(stem, t))))

// A name is a stem, a space, and then something that has no case.
fn key(name: [u8], rules: Rules) -> List<u8> {
  if rules is :exact { return name.list() }
  (stem, rest) = name.cut(' ')
  fold_of[stem][Int(rules is :turkish)] + (rest else panic("a name has a space"))
}

// Its map is from each name's key to the name and its number, in listing order.
type ModelFolder { id: FolderId, rules: Rules, files: Map<List<u8>, (List<u8>, u64)> = Map() }
type World { volume: Volume, folders: List<ModelFolder>, rng: Rng }

fn World.any_name(edit self) -> List<u8> {
  number = @rng.below(400)
  padding = [0, 0, 0, 20, 52, 200][number % 6] + if number % 50 == 0 { 4000 } else { 0 }
  "{stems[@rng.below(stems.size)]} {number}{"-".repeat(padding)}".into_bytes()
}

fn World.add(edit self, at: Size) {
  (name, number) = (@any_name(), @rng.next() >> @rng.below(64))
  edit folder = @folders[at]
  if folder.files.get(key(name, folder.rules)) is some((holder, _)) {
    expect @volume.add_file(folder.id, name, number) fails :taken(reported) and reported == holder
  } else {
    @volume.add_file(folder.id, name, number)
    folder.files[key(name, folder.rules)] = (name, number)
  }
}

// Removes some of a folder's files, or moves them to another folder if it has room for their names.
fn World.thin_out(edit self, at: Size, share: F64, to: Size?) {
  var gone = Set<List<u8>>(), moved = List<(List<u8>, u64)>()
  for its_key, (name, number) in copy @folders[at].files {
    if not @rng.chance(share) { continue }
    if to is some(other) and other != at {
      new_key = key(name, @folders[other].rules)
      if @folders[other].files.has(new_key) { continue }
      @volume.rename(@folders[at].id, name, @folders[other].id, name)
      @folders[other].files[new_key] = (name, number)
    } else if to is not none {
      @volume.rename(@folders[at].id, name, @folders[at].id, name)
      moved.push((name, number))
    } else {
      expect @volume.remove(@folders[at].id, name) == :file(number)
    }

    gone.add(its_key)
  }

  edit folder = @folders[at]
  folder.files.retain((its_key, _) => not gone.has(its_key))
  for file in moved { folder.files[key(file.0, folder.rules)] = file }
}

// Tries a change, removes all but the first name of each clash, and tries again.
fn World.change_rules(edit self, at: Size, rules: Rules) {
  edit folder = @folders[at]
  groups = folder.files.values().group_by(file => key(file.0, rules))
  clashes = groups.values()
    .filter(files => files.size > 1)
    .map(files => Clash { names: files.map(file => file.0) })
  expect @volume.preview_rules(folder.id, rules) == clashes
  if not clashes.is_empty() {
    expect @volume.set_rules(folder.id, rules) fails :clashes(reported) and reported == clashes
  }

  for clash in clashes {
    for name in clash.names[1..] { _ = @volume.remove(folder.id, name) }
  }

  @volume.set_rules(folder.id, rules)
  folder.rules = rules
  folder.files = Map.of_pairs(groups.map((its_key, files) => (its_key, files[0])))
}

// Empties and removes a folder, and makes another.
fn World.replace_folder(edit self, at: Size) {
  @thin_out(at, 1.0, to: none)
  expect @volume.remove(@volume.root, "{at}") == :folder(@folders[at].id)
  @folders[at].id = @volume.make_folder(@volume.root, "{at}", @folders[at].rules)
}

fn World.check(edit self) {
  probes = List.filled_by(20, _ => @any_name())
  for at, folder in @folders {
    listed = @volume.list(folder.id).map(entry => (entry.name.list(), entry.node))
    expect listed == folder.files.values().map(file => (file.0, caseblind.Node.file(file.1)))
    for (name, node) in listed { expect @volume.find(folder.id, name)?.node == node }
    for probe in probes {
      expected = folder.files.get(key(probe, folder.rules)).map(file => caseblind.Node.file(file.1))
      expect @volume.resolve(concat(["{at}/", probe])) == expected
    }
  }
}

type Which = Int where 0 <= it < 3

type Step =
  | add(Which, u8)
  | add_to_all(u8)
  | thin_out(Which, u8, Which?)
  | change(Which, Rules)
  | replace(Which)

test "large folders agree with plain maps" (seed: u64, steps: [Step; 10]) {
  var volume = Volume(:exact, seed: seed)
  folders = List.filled_by(3, at => {
    ModelFolder { id: volume.make_folder(volume.root, "{at}", Rules.all[at]), rules: Rules.all[at] }
  })

  var world = World { volume, folders, rng: random.new(seed) }
  for step in steps {
    match step {
      :add(at, count) => for _ in 0..Int(count) + 50 { world.add(at) }
      :add_to_all(count) => for n in 0..Int(count) + 150 { world.add(n % 3) }
      :thin_out(at, share, to) => world.thin_out(at, 0.2 + F64(share % 8) / 10.0, to)
      :change(at, rules) => world.change_rules(at, rules)
      :replace(at) => world.replace_folder(at)
    }

    world.check()
  }
}

// An index has just enough bytes for the orders that it can reach before it's rebuilt.
test "renames don't use up a folder's orders, however full it is" {
  (count, padding) = (each(3, 24, 63, 64, 72, 73, 144), "-".repeat(each(0, 130)))
  var volume = Volume(:turkish, seed: 0)
  root = volume.root
  for n in 0..200 { volume.add_file(root, "{n}{padding}", u64(n)) }
  for n in count..200 { _ = volume.remove(root, "{n}{padding}") }
  for n in 0..400 {
    volume.rename(root, "{n}{padding}", root, "{n + count}{padding}")
  }

  expect volume.list(root).map(entry => (entry.name.utf8_lossy(), entry.node)) == List.filled_by(
    count,
    i => ("{400 + i}{padding}", caseblind.Node.file(u64((400 + i) % count))),
  )
}
