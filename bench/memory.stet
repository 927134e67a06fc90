// Fills a folder, changes its rules back and forth and empties it. The process then has to hold
// less than half of the memory that it did when the folder was full.
import caseblind { Volume }
import ./resident

const file_count = 200_000

fn main() -> u8 {
  before = resident.now()
  var volume = Volume(:turkish, seed: 0)
  root = volume.root
  for n in 0..file_count { volume.add_file(root, "Işık ödevi {n}.odt", u64(n)) }
  full = resident.now() - before
  for _ in 0..50 {
    volume.set_rules(root, :english)
    volume.set_rules(root, :turkish)
  }

  for n in 0..file_count { _ = volume.remove(root, "Işık ödevi {n}.odt") }

  emptied = resident.once_below(before + full / 2) - before

  // The volume is used here so that it isn't dropped before it has been measured.
  Console.print("{full} bytes when full, and {emptied} with {volume.list(root).size} names left")
  if emptied < full / 2 { 0 } else { 1 }
}
