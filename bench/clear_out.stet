// Removes most of the files from each of many folders, as a school does at the end of a year.
//
// Given FOLDERS and FILES, it prints the bytes that a new volume takes with that many files in each
// folder. Given LEFT too, and what it printed for that many, it removes the rest. The volume then
// has to fall at least halfway to that size, and stay fast.
import caseblind { FolderId, Volume }
import ./resident

fn homework(n: Int) -> Text { "Işık ödevi {n}.odt" }

fn folder_named(volume: Volume, n: Int) -> FolderId {
  some(:folder(id)) = volume.resolve("{n}") else panic("folder {n} was lost")
  id
}

// A name that comes and goes at the edge of a block mustn't have the whole volume packed each time.
fn churn(edit volume: Volume, name: Str) {
  folder = volume.make_folder(volume.root, name)
  start = Clock.monotonic()
  for n in 0..300 {
    volume.add_file(folder, homework(n), u64(n))
    for _ in 0..10_000 {
      volume.add_file(folder, "geçici.tmp", 0)
      _ = volume.remove(folder, "geçici.tmp")
    }

    if Clock.monotonic() - start > 10s { panic("adding and removing one name is too slow") }
  }

  Console.print("churning took {(Clock.monotonic() - start).ms()} ms {name}")
}

fn clear_out(edit volume: Volume, folders: Int, files: Int, left: Int) {
  for f in 0..folders {
    folder = folder_named(volume, f)
    for n in left..files { _ = volume.remove(folder, homework(n)) }
  }

  names = List.filled_by(left, homework)
  for f in 0..folders {
    folder = folder_named(volume, f)
    if volume.list(folder).map(entry => entry.name.utf8_lossy()) != names {
      panic("folder {f} has the wrong listing")
    }

    for n, name in names {
      if volume.find(folder, name)?.node != :file(u64(n)) { panic("{f}/{name} wasn't found") }
    }
  }
}

fn main() -> u8 {
  numbers = Env.args().map(arg => arg.to_int() else panic("each argument is a number"))
  [folders, files, ..] = numbers else panic("usage: clear_out FOLDERS FILES [LEFT NEW_SIZE]")
  before = resident.now()
  var volume = Volume(:turkish, seed: 1)
  for f in 0..folders { _ = volume.make_folder(volume.root, "{f}") }
  for f in 0..folders {
    folder = folder_named(volume, f)
    for n in 0..files { volume.add_file(folder, homework(n), u64(n)) }
  }

  full = resident.once_settled() - before
  [_, _, left, new_size] = numbers else {
    Console.print("{full}")

    // The volume is used here so that it isn't dropped before it has been measured.
    return if volume.list(volume.root).size == folders { 0 } else { 1 }
  }

  churn(edit volume, "before the clear-out")
  clear_out(edit volume, folders, files, left)

  limit = (full + new_size) / 2
  cleared = resident.once_below(before + limit) - before
  churn(edit volume, "after it")
  Console.print("{full} bytes when full, {cleared} when cleared out, and {new_size} when new")
  if cleared <= limit { 0 } else { 1 }
}
