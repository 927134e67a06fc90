// One list of bytes, which is handed out in runs of cache lines.
//
// A list for each block would take 24 bytes to refer to, where an Extent takes 6. That's what lets
// every folder's reference stay in the processor's cache.

part proofs/arena

pub const line_size = 64
pub const max_lines = 128

// This many bytes can be read from the start of any extent, or from any byte of it.
pub const margin = 256

pub type LineCount = Int where 0 <= it <= max_lines

// A run of lines. The low byte of `bits` says how many, and the rest is the first one's number.
pub data Extent { bits: u64 }

// An extent of no lines. It starts at the arena's first line, which is always zeros.
pub const nowhere = Extent { bits: 0 }

pub inline fn Extent.start(self) -> Size { Int(@bits >> 8) * line_size }
pub inline fn Extent.size(self) -> Size { Int(@bits & 0xff) * line_size }
pub inline fn Extent.end(self) -> Size { @start() + @size() }

// These are `start` and `end` for claims, where no number is too large.
pub spec fn Extent.low(self) -> Int { Int(@bits) / 256 * line_size }
pub spec fn Extent.high(self) -> Int { @low() + Int(@bits) % 256 * line_size }

pub spec fn are_apart(a: Extent, b: Extent) -> Bool { a.high() <= b.low() or b.high() <= a.low() }

pub spec fn is_apart_from_all(extent: Extent, others: [Extent]) -> Bool {
  every i in 0..others.size { are_apart(extent, others[i]) }
}

inline fn extent_at(start: Size, lines: LineCount) -> Extent {
  claim if start % line_size == 0 {
    result.low() == start and result.high() == start + lines * line_size
  }

  Extent { bits: (u64(start / line_size) << 8) | u64(lines) }
}

// Returns all but its last few lines, and then those lines.
pub inline fn Extent.split_last(self, lines: LineCount) -> (Extent, Extent) {
  claim result.0.low() == @low() and result.1.high() == @high()
  claim result.0.high() == result.1.low() and result.1.low() == @high() - lines * line_size

  first = extent_at(@start(), @size() / line_size - lines)
  (first, extent_at(first.end(), lines))
}

pub type Arena {
  pub bytes: List<u8> = List.filled(line_size + margin, 0),
  // The free extents of each size are linked by their first eight bytes. A start of 0 ends a list.
  first_free: [Size; max_lines + 1] = [0; max_lines + 1],
  free_size: Size = 0,
  reserved_size: Size = 0,  // How far `bytes` can grow without moving.
  peak_size: Size = 0,      // The most that it has held since it last gave memory back.
  decline: Size = 0,        // How far the size in use is below its highest since then.
  // The free extents of each size, with the first to be used again at the end.
  free: ProofOnly<List<List<Extent>>> = proof_only(range_list(0, max_lines + 1).map(_ => [])),
}

// Whether an extent is in use. The arena won't touch its bytes, or hand them out.
pub spec fn Arena.holds(self, extent: Extent) -> Bool {
  extent == nowhere or (@has_room_for(extent) and is_clear_of(@free, extent))
}

pub spec fn Arena.contents(self, extent: Extent) -> [u8] {
  if extent.high() <= @bytes.size { @bytes[extent.low()..extent.high()] } else { [] }
}

// Whether this is `before` with one extent given up for another, and all the rest left alone.
pub spec fn Arena.replaces(self, before: Arena, gone: Extent, new: Extent) -> Bool {
  @is_sound() and @holds(new) and every other: Extent {
    if before.holds(other) and are_apart(other, gone) {
      @holds(other) and are_apart(other, new) and @contents(other) == before.contents(other)
    }
  }
}

// The same, for several extents.
pub spec fn Arena.replaces_all(self, before: Arena, gone: [Extent], new: [Extent]) -> Bool {
  @is_sound() and every other: Extent {
    if before.holds(other) and is_apart_from_all(other, gone) {
      @holds(other) and is_apart_from_all(other, new) and @contents(other) == before.contents(other)
    }
  }
}

// Whether this is `before`, packed.
pub spec fn Arena.follows(self, before: Arena, moves: Moves) -> Bool {
  @is_sound()
    and moves.place_of(nowhere) == nowhere
    and (every extent: Extent {
      if before.holds(extent) {
        @holds(moves.place_of(extent))
          and @contents(moves.place_of(extent)) == before.contents(extent)
      }
    })
    and every a: Extent {
      every b: Extent {
        if before.holds(a) and before.holds(b) and are_apart(a, b) {
          are_apart(moves.place_of(a), moves.place_of(b))
        }
      }
    }
}

pub fn Arena.new() -> Arena {
  claim result.is_sound()

  Arena {}
}

pub inline fn Arena.has_free(self, lines: LineCount) -> Bool { @first_free[lines] != 0 }

// The extent's bytes may be left over from an earlier use.
pub inline fn Arena.allocate(edit self, lines: LineCount) -> Extent {
  require lines > 0
  proved require @is_sound()
  claim @replaces(old self, nowhere, result) and result.high() - result.low() == lines * line_size

  spec before = self
  @decline = max(@decline - lines * line_size, 0)
  var start = @first_free[lines]
  if start == 0 {
    start = @bytes.size - margin
    if @bytes.size + lines * line_size > @reserved_size { @reserve() }
    @bytes.grow_by(lines * line_size, 0)
    proof before.has_grown(self, extent_at(start, lines))
  } else {
    @first_free[lines] = Int(@bytes.load_le64(start))
    @free_size -= lines * line_size
    @free = proof_only(@free.with_item_at(lines, @free[lines][..@free[lines].size - 1]))
  }

  extent_at(start, lines)
}

// A list of a few megabytes grows by copying, and its old copies stay with the process. So the
// arena crosses those sizes in long steps. Room that's only reserved takes no memory.
fn Arena.reserve(edit self) {
  claim identical(self, Arena { ..old self, reserved_size: @reserved_size })

  more = if 256 << 10 <= @bytes.size < 16 << 20 { 15 * @bytes.size } else { @bytes.size }
  @bytes.reserve_exact(more)
  @reserved_size = @bytes.size + more
}

pub inline fn Arena.release(edit self, extent: Extent) {
  proved require @is_sound() and @holds(extent)
  claim @replaces(old self, extent, nowhere)

  if extent == nowhere { return }
  spec before = self
  lines = extent.size() / line_size
  @bytes.store_le64(extent.start(), u64(@first_free[lines]))
  @first_free[lines] = extent.start()
  @free_size += extent.size()
  @decline += extent.size()
  @free = proof_only(@free.with_item_at(lines, @free[lines] + [extent]))
  proof before.has_pushed(self, lines, extent)
}

// The memory that it takes. Packing alone doesn't lower this.
pub inline fn Arena.held_size(self) -> Size { max(@peak_size, @bytes.size) }

// Packing lets extents of any size use the room in the gaps. Giving back then frees that room.
pub type Upkeep = nothing | pack | pack_and_give_back

// Decides when the arena is packed, and when its memory goes back. `owners` counts those who have
// to be told where their extents went.
pub inline fn Arena.upkeep_due(self, owners: Size) -> Upkeep {
  // Either job copies the arena. Waiting for an eighth of it limits that to eight bytes for each
  // one that's gained. Less than a 4 KB page of memory isn't worth having, however small the arena.
  least_gain = @bytes.size / 8 + 4096

  // Both jobs also visit every owner, so they wait for a few bytes more for each. This one allows
  // only 2, since a volume of many small folders keeps that much after a clear-out.
  if @decline > least_gain + 2 * owners { return :pack_and_give_back }

  // Gaps may yet be used again, so they can wait for all 8 bytes that a visit rewrites.
  if @free_size <= least_gain + 8 * owners { return :nothing }

  // Rebuilding a large index leaves many gaps, though as much is in use as before. Room to grow is
  // only kept up to double, as a list's is.
  if @bytes.size - @free_size < @held_size() / 2 { :pack_and_give_back } else { :pack }
}

// Frees the memory that packing has emptied. That copies all the rest.
pub fn Arena.give_back(edit self) {
  claim identical(self, Arena {
    ..old self,
    reserved_size: @reserved_size,
    peak_size: @bytes.size,
    decline: 0,
  })

  // With a little room to spare, the next few names don't have it all copied again.
  @reserved_size = @bytes.size + @bytes.size / 64
  var smaller = List<u8>()
  smaller.reserve_exact(@reserved_size)
  smaller.extend(@bytes)
  @bytes = smaller
  (@peak_size, @decline) = (@bytes.size, 0)
}

// Closes the gaps between the extents in use. Each of those then has to be put through the result.
pub fn Arena.pack(edit self) -> Moves {
  proved require @is_sound()
  claim @follows(old self, result)

  spec before = self
  gaps = @gaps()
  var moves = List<Move>(), distance: Size = 0
  for i, gap in gaps {
    spec done = gaps[i..].first()?.low() else before.bytes.size

    invariant before.is_packed_up_to(done, @bytes, moves, distance)

    distance += gap.size()
    end = gaps.get(i + 1)?.start() else @bytes.size
    @bytes.copy_items(gap.end(), gap.end() - distance, end - gap.end())
    if end > gap.end() { moves.push(Move { start: gap.end(), distance }) }

    // No extent in use crosses a gap, so each is moved whole or not at all.
    prove every extent: Extent {
      if before.holds(extent) {
        extent.high() <= gap.low()
          or (gap.high() <= extent.low() and (extent.high() <= end or end <= extent.low()))
      }
    }
  }

  spec packed = @bytes
  @peak_size = @held_size()
  @bytes.truncate(@bytes.size - distance)
  @first_free.fill(0)
  @free_size = 0
  @free = proof_only(range_list(0, max_lines + 1).map(_ => []))

  all_moves = Moves(moves)
  proof before.is_packed(packed, self, all_moves, distance)
  all_moves
}

// Returns the free extents, in order.
fn Arena.gaps(self) -> List<Extent> {
  proved require @is_sound()
  claim every gap in result { @is_gap(gap) }
  claim every j in 0..result.size {
    every i in 0..j { result[i].high() <= result[j].low() }
  }

  var gaps = List<Extent>()
  for lines, first in @first_free {
    var start = first
    spec var left = @free[lines].size
    while start != 0 {
      invariant 0 <= left <= @free[lines].size and start == start_below(@free[lines], left)
      invariant every gap in gaps { @is_gap(gap) and @is_clear_below(gap, lines, left) }
      invariant are_all_apart(gaps)

      spec left -= 1
      proof @is_linked_at(lines, left)
      gaps.push(extent_at(start, lines))
      start = Int(@bytes.load_le64(start))
    }
  }

  gaps.sort_by_int(gap => gap.start())
  prove are_all_apart(gaps)  // So each ends before the next starts.
  gaps
}

// The bytes from `start` to the next gap were moved down by `distance`.
type Move { start: Size, distance: Size }

const page_size = 16 * line_size

// `earlier` counts the moves that start before each page, up to the page of the last one.
pub type Moves { moves: List<Move>, earlier: List<Size> }
  claim are_in_order(@moves) and start_before_pages(@moves, @earlier)
  claim every move in @moves { move.start < @earlier.size * page_size }

fn Moves.new(take moves: List<Move>) -> Moves {
  proved require are_in_order(moves)
  claim result.moves == moves

  var earlier = List<Size>()
  for i, move in moves { earlier.grow_to(move.start / page_size + 1, i) }

  Moves { moves, earlier }
}

pub spec fn Moves.place_of(self, extent: Extent) -> Extent {
  opaque

  Extent { bits: u64.wrap(Int(extent.bits) - distance_at(@moves, extent.low()) / line_size * 256) }
}

// Returns where an extent is now.
pub fn Moves.follow(self, extent: Extent) -> Extent {
  claim result == @place_of(extent)

  start = extent.start()
  var passed = @earlier.get(start / page_size) else @moves.size
  while passed < @moves.size and @moves[passed].start <= start {
    // This holds at first too, since a move before the extent's page is before the extent.
    invariant passed <= @moves.size and every i in 0..passed { @moves[i].start <= start }

    passed += 1
  }

  proof last_move_counts(@moves, extent.low(), passed)
  move = @moves.get(passed - 1) else return extent
  extent_at(start - move.distance, extent.size() / line_size)
}
