// What the check in soundness.stet tells the proofs in other modules.

part of tables

internal proof fn Tables.shortcuts_are_sound(self, is_turkish: Bool, lead: u8, trail: u8) {
  claim @shortcuts_for(is_turkish).is_turkish() == is_turkish
  claim @alphabet.agrees(@shortcuts_for(is_turkish), lead, trail)
  claim @entry((Int(lead) - 0xc0) * 0x40 + Int(trail) - 0x80)
    == @alphabet.entry((Int(lead) - 0xc0) * 0x40 + Int(trail) - 0x80)
}
