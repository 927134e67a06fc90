// A hash table from the hash of a folded name to its record's address. It holds no names, so a
// search asks its caller whether a record matches. It probes linearly, and is at most half full.

const vacant = -1

type Slot { hash: u64 = 0, address: Int = vacant }

// The number of slots is a power of two.
pub type Index { slots: List<Slot>, pub readonly size: Size }

// Returns an index that can hold `room` addresses before it has to grow.
pub fn Index.new(room: Size = 0) -> Index {
  var slot_count = 2
  while slot_count < 2 * room { slot_count *= 2 }
  Index { slots: List.filled(slot_count, Slot {}), size: 0 }
}

pub inline fn Index.find(self, hash: u64, matches: fn(Size) -> Bool) -> Size? {
  var at = @home(hash)
  loop {
    slot = @slots[at]
    if slot.address == vacant { return none }
    if slot.hash == hash and matches(slot.address) { return slot.address }
    at = @wrap(at + 1)
  }
}

pub fn Index.add(edit self, hash: u64, address: Size) {
  if 2 * (@size + 1) > @slots.size { @grow() }
  @place(Slot { hash, address })
  @size += 1
}

pub fn Index.remove(edit self, hash: u64, address: Size) {
  var gap = @home(hash)
  while @slots[gap].address != address {
    if @slots[gap].address == vacant { panic("only an indexed address is removed") }
    gap = @wrap(gap + 1)
  }

  // A search stops at a gap, so each later slot whose search passes this one moves back into it.
  var at = @wrap(gap + 1)
  while @slots[at].address != vacant {
    if @wrap(at - @home(@slots[at].hash)) >= @wrap(at - gap) {
      @slots[gap] = @slots[at]
      gap = at
    }

    at = @wrap(at + 1)
  }

  @slots[gap] = Slot {}
  @size -= 1
}

fn Index.grow(edit self) {
  larger = List.filled(2 * @slots.size, Slot {})
  for slot in replace(edit @slots, larger) {
    if slot.address != vacant { @place(slot) }
  }
}

inline fn Index.place(edit self, slot: Slot) {
  var at = @home(slot.hash)
  while @slots[at].address != vacant { at = @wrap(at + 1) }
  @slots[at] = slot
}

inline fn Index.home(self, hash: u64) -> Int { @wrap(Int.wrap(hash)) }

inline fn Index.wrap(self, position: Int) -> Int { position & (@slots.size - 1) }
