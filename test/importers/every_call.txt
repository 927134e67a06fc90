// Makes every call in README.md's table. It only compiles in the project that test/importers.sh
// makes for it, so it isn't a .stet file here.
import school/caseblind { Tables, Volume }

fn main() {
  tables = Tables(caseblind.builtin_cases, caseblind.builtin_accents)
  var volume = Volume(:exact, copy tables, seed: u64(Random.below(1 << 62)))
  root = volume.root
  class = volume.make_folder(root, "9A", :exact)
  code = volume.make_folder(root, "kod")
  volume.add_file(class, "Işık.odt", 1)
  volume.add_file(root, "taslak.odt", 2)
  volume.add_file(root, "geçici.tmp", 3)
  volume.rename(root, "taslak.odt", class, "ışık.odt")
  Console.print("{volume.remove(root, "geçici.tmp") == :file(3)}")  // true
  Console.print("{volume.find(class, "ışık.odt")?.node == :file(2)}")  // true
  Console.print(volume.path(class).utf8_lossy())  // 9A

  Console.print("{volume.preview_rules(class, :turkish)[0]}")  // "Işık.odt" = "ışık.odt"
  volume.set_rules(class, :english)
  Console.print("{volume.rules(class)}")  // english

  Console.print("{volume.preview_tree(root, :turkish, [code]).size}")  // 1
  plan = volume.plan_tree(root, :turkish, [code])
  Console.print("{volume.settle_tree(root, :turkish, [code]) == plan}")  // true
  Console.print(volume.list(class)[1].name.utf8_lossy())  // ışık (2).odt
  Console.print("{volume.resolve("9a/IŞIK (2).ODT") == :file(2)}")  // true
  volume.switch_tree(code, :english, [])
  Console.print("{volume.rules(code)}")  // english

  Console.print("{caseblind.same("IŞIK", "ışık", :turkish, tables)}")  // true
}
