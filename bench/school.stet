// Times each kind of call on a large school's files. Its argument is the number of rounds.
//
// The last line is a checksum of every answer, so that two builds can be compared. With 0 rounds it
// only makes up the names, which shows how much of a run's memory is the caller's own.
import caseblind { FolderId, Node, Rules, Volume }
import io
import ./school_plan { Plan, Query }

// The plan has this many times fewer lookups and pairs than a round makes.
const passes = 5

type Tally { times: Map<Text, (Duration, Int)> = Map(), checksum: u64 = 0 }

// Runs some work, which returns a checksum of its answers.
fn Tally.time<E>(edit self, title: Str, calls: Int, work: fn() -> u64 fails E) fails E {
  start = Clock.monotonic()
  @checksum = mix(@checksum, work())
  (time, earlier_calls) = @times.get(title) else (0s, 0)
  @times[title] = (time + (Clock.monotonic() - start), earlier_calls + calls)
}

fn mix(sum: u64, answer: u64) -> u64 { (sum *% 31) +% answer }

fn summary(node: Node?) -> u64 {
  match node {
    some(:file(number)) => number
    some(:folder(_)) => 1
    none => 0
  }
}

fn add_all(edit volume: Volume, plan: Plan, edit ids: List<FolderId>) -> u64 {
  var refusals: u64 = 0
  for folder in plan.folders[1..] {
    ids.push(volume.make_folder(ids[folder.parent], folder.name, folder.rules))
  }

  for number, file in plan.files {
    volume.add_file(ids[file.folder], file.text, u64(number + 2)) catch :taken(_) { refusals += 1 }
  }

  refusals
}

fn repeat<T>(items: [T], answer: fn(T) -> u64) -> u64 {
  var sum: u64 = 0
  for _ in 0..passes {
    for item in items { sum = mix(sum, answer(item)) }
  }

  sum
}

fn list_all(volume: Volume, ids: [FolderId]) -> u64 {
  var sum: u64 = 0
  for id in ids {
    for entry in volume.list(id) { sum = mix(sum, summary(entry.node) +% u64(entry.name.size)) }
  }

  sum
}

fn rename_some(edit volume: Volume, plan: Plan, ids: [FolderId]) -> u64 {
  var refusals: u64 = 0
  for (from, to) in plan.renames {
    volume.rename(ids[from.folder], from.text, ids[to.folder], to.text) catch _ { refusals += 1 }
  }

  refusals
}

fn remove_some(edit volume: Volume, plan: Plan, ids: [FolderId]) -> u64 {
  var sum: u64 = 0
  for file in plan.removals {
    sum = mix(sum, summary(volume.remove(ids[file.folder], file.text)) catch :not_found { 0 })
  }

  sum
}

fn change_all(edit volume: Volume, ids: [FolderId]) -> u64 {
  var sum: u64 = 0
  for id in ids {
    rules: Rules = if volume.rules(id) is :turkish { :english } else { :turkish }
    for clash in volume.preview_rules(id, rules) {
      for name in clash.names { sum = mix(sum, u64(name.size)) }
    }

    volume.set_rules(id, rules) catch :clashes(groups) { sum = mix(sum, u64(groups.size)) }
  }

  sum
}

fn run_round(plan: Plan, edit tally: Tally) {
  var volume = Volume(:turkish, seed: 0), ids: List<FolderId> = [volume.root]
  entries = plan.files.size + plan.folders.size
  tally.time("add", entries, () => add_all(edit volume, plan, edit ids))
  tally.time("find", passes * plan.lookups.size, () => {
    repeat(plan.lookups, query => summary(volume.find(ids[query.folder], query.text)?.node))
  })

  tally.time("resolve", passes * plan.paths.size, () => {
    repeat(plan.paths, path => summary(volume.resolve(path)))
  })

  tally.time("same", passes * plan.pairs.size, () => {
    repeat(plan.pairs, pair => u64(Int(caseblind.same(pair.a, pair.b, pair.rules))))
  })

  tally.time("list", entries, () => list_all(volume, ids))
  tally.time("rename", plan.renames.size, () => rename_some(edit volume, plan, ids))
  tally.time("remove", plan.removals.size, () => remove_some(edit volume, plan, ids))
  tally.time("change rules", entries, () => change_all(edit volume, ids))
  tally.time("list", entries, () => list_all(volume, ids))
}

fn main() {
  rounds = Env.args().first()?.to_int() else 3
  plan = Plan()
  var tally = Tally {}, total = 0s
  for _ in 0..rounds { run_round(plan, edit tally) }
  for title, (time, calls) in tally.times {
    each_ns = time.micros() * 1000 / calls
    io.print_error(
      "{title.pad_end(14)}{"{(time / rounds).ms()}".pad_start(6)} ms {each_ns} ns each"
    )
    total += time / rounds
  }

  io.print_error("a round takes {total.ms()} ms")
  Console.print("checksum {tally.checksum.hex(16)}")
}
