import ./builtin
import ./model
import ./tables { AccentRow, CaseRow }

fn fold(name: Str, tables: Tables = builtin.compiled) -> Text {
  extension = Extension(name, tables, is_turkish: true)
  var reader = LetterReader(), out = List<u8>()
  loop {
    piece = extension.read(edit reader, name, tables, is_turkish: true)
    if piece.size == 0 { return model.to_utf8(out).utf8_lossy() }
    out.extend(piece.word.le_bytes()[..piece.size])
  }
}

test fold {
  ""            => ""
  "GIF"         => "gıf"
  ".GIT"        => ".gıt"
  "..GIT"       => "..git"
  "I.I.I"       => "ı.ı.i"
  "a.ZIP."      => "a.zıp."
  "I.Iıİi"      => "ı.iiii"
  "a.Iσ"        => "a.iσ"
  "a.ĮI\u{328}" => "a.ı\u{328}ı\u{328}"
  "a.I\u{305}"  => "a.i\u{305}"  // This mark isn't in the tables.
  "\u{302}.I"   => "\u{302}.i"
  "a.\u{302}I"  => "a.\u{302}i"
}

test "an extension starts at its stop, wherever that falls in a word" {
  (before, behind) = (each(1..18), each(0, 1, 7, 8, 9, 17))
  expect fold("I".repeat(before) + "." + "I".repeat(behind))
    == "ı".repeat(before) + "." + "i".repeat(behind)
}

test "a character that the tables make a stop counts as one" {
  tables = Tables(
    [CaseRow { capitals: "\u{ff0e}", smalls: "." }],  // A full-width stop.
    [AccentRow { mark: '\u{302}', class: 230, bases: ".", composed: "é" }],
  )

  (stop, folded) = each(("\u{ff0e}", "."), ("é", ".\u{302}"))
  expect fold("I{stop}I", tables) == "ı{folded}i"
  expect fold("I.I{stop}I", tables) == "ı.ı{folded}i"
  expect fold("I{stop}I.I", tables) == "ı{folded}ı.i"
  expect fold("{stop}I", tables) == "{folded}ı"
}
