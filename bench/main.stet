// Times comparisons, and then each call on one folder of a million names.
import caseblind { Volume }
import unicode
import extra/timing

const folder_size = 1_000_000

fn time_comparison(title: Str, a: Str, b: Str) {
  pairs = timing.inputs(List.filled_by(16, n => ("{n}{a}", "{n}{b}")))
  report = timing.run(timing.Options { time_per_case: 200ms }, (edit bench) => {
    bench.time("by keys", pairs, ((x, y)) => unicode.name_key(x) == unicode.name_key(y))
    bench.time("english", pairs, ((x, y)) => caseblind.same(x, y, :english))
    bench.time("turkish", pairs, ((x, y)) => caseblind.same(x, y, :turkish))
  })

  Console.print("{title}\n{report.comparison_text("by keys")}")
}

fn time_each<E>(title: Str, work: fn() fails E) fails E {
  start = Clock.monotonic()
  work()
  nanoseconds = (Clock.monotonic() - start).micros() * 1000 / folder_size
  Console.print("{title.pad_end(28)}{nanoseconds} ns a name")
}

fn time_folder(before: Str, after: Str, other_before: Str, other_after: Str) {
  typed = List.filled_by(folder_size, n => "{before}{n}{after}")
  others = List.filled_by(folder_size, n => "{other_before}{n}{other_after}")
  var volume = Volume(:turkish, seed: 0)
  root = volume.root
  Console.print("Names like {typed[2027]}")
  time_each("add", () => for n, name in typed { volume.add_file(root, name, u64(n)) })
  time_each(
    "find in another case",
    () => for n, name in others {
      if volume.find(root, name)?.node != :file(u64(n)) { panic("{name} wasn't found") }
    },
  )

  time_each("list", () => if volume.list(root).size != folder_size { panic("a name was lost") })
  time_each("change rules", () => volume.set_rules(root, :exact))
  for name in others { volume.add_file(root, name, 0) }
  time_each("preview, when all clash", () => {
    if volume.preview_rules(root, :turkish).size != folder_size { panic("a clash was missed") }
  })

  for name in others { _ = volume.remove(root, name) }
  volume.set_rules(root, :turkish)
  time_each("rename", () => for name in others { volume.rename(root, name, root, name) })
  time_each("remove", () => for name in typed { _ = volume.remove(root, name) })
  Console.print("")
}

fn time_tiny_volumes() {
  names = List.filled_by(10, n => "Ödev {n}.odt")
  time_each(
    "volumes of ten names",
    () => for _ in 0..folder_size / names.size {
      var volume = Volume(:turkish, seed: 0)
      for name in names { volume.add_file(volume.root, name, 1) }
      for name in names { _ = volume.remove(volume.root, name) }
    },
  )
}

fn main() {
  time_comparison("Plain, 7 bytes", "ab.txt", "AB.TXT")
  time_comparison(
    "Plain, 32 bytes",
    "ders-notu-hafta-sonu-tekrar.odt",
    "DERS-NOTU-HAFTA-SONU-TEKRAR.ODT",
  )
  time_comparison("Plain, 241 bytes", "ders".repeat(60), "DERS".repeat(60))
  time_comparison("Turkish", "Türkçe ödev özet çözümü.odt", "TÜRKÇE ÖDEV ÖZET ÇÖZÜMÜ.ODT")
  time_comparison(
    "Combining accents",
    unicode.nfd("Türkçe ödev özet çözümü.odt"),
    "TÜRKÇE ÖDEV ÖZET ÇÖZÜMÜ.ODT",
  )
  time_comparison("Greek", "Ασκήσεις ιστορίας.odt", "ΑΣΚΉΣΕΙΣ ΙΣΤΟΡΊΑΣ.ODT")
  time_comparison("Plain, but different", "ders-notu-3.odt", "IMG_2041.JPG")
  time_comparison("Plain and different, 4,000 bytes", "ders".repeat(1000), "okul".repeat(1000))
  time_tiny_volumes()
  time_folder("ders-notu-", "-tekrar.odt", "DERS-NOTU-", "-TEKRAR.ODT")
  time_folder("Öğrenci ", " sınav kâğıdı.odt", "ÖĞRENCİ ", " SINAV KÂĞIDI.ODT")
  time_folder("Ασκήσεις ", ".odt", "ΑΣΚΉΣΕΙΣ ", ".ODT")
  time_folder("uzun-ad-".repeat(15), ".odt", "UZUN-AD-".repeat(15), ".ODT")
}
