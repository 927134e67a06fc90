// What makes an arena sound, and why each of its methods keeps it so.

part of arena

pub spec fn Arena.is_sound(self) -> Bool {
  opaque

  claim if result {
    @bytes.size >= line_size + margin and every k in 0..line_size { @bytes[k] == 0 }
  }

  @bytes.size % line_size == 0
    and @bytes.size >= line_size + margin
    and (every k in 0..line_size { @bytes[k] == 0 })
    and @free.size == max_lines + 1
    and (every lines in 0..max_lines + 1 {
      @first_free[lines] == start_below(@free[lines], @free[lines].size)
        and every i in 0..@free[lines].size { @is_linked(lines, i) }
    })
    and are_separate(@free)
}

spec fn Arena.has_room_for(self, extent: Extent) -> Bool {
  line_size <= extent.low() < extent.high() <= extent.low() + max_lines * line_size
    and extent.high() + margin <= @bytes.size
}

spec fn Arena.is_linked(self, lines: Int, i: Int) -> Bool {
  require 0 <= lines < @free.size and 0 <= i < @free[lines].size

  gap = @free[lines][i]
  @has_room_for(gap)
    and gap.high() - gap.low() == lines * line_size
    and @bytes.load_le64(gap.low()) == start_below(@free[lines], i)
}

spec fn start_below(gaps: [Extent], i: Int) -> Int { gaps.get(i - 1)?.low() else 0 }

spec fn is_clear_of(free: [List<Extent>], extent: Extent) -> Bool {
  every lines in 0..free.size {
    every i in 0..free[lines].size { are_apart(extent, free[lines][i]) }
  }
}

spec fn are_separate(free: [List<Extent>]) -> Bool {
  every m in 0..free.size {
    every n in 0..free.size {
      every i in 0..free[m].size {
        every j in 0..free[n].size { (m == n and i == j) or are_apart(free[m][i], free[n][j]) }
      }
    }
  }
}

pub spec fn are_all_apart(extents: [Extent]) -> Bool {
  every i in 0..extents.size {
    every j in 0..extents.size { i == j or are_apart(extents[i], extents[j]) }
  }
}

// Whether only the values of its bytes differ.
pub spec fn Arena.has_layout_of(self, other: Arena) -> Bool {
  @bytes.size == other.bytes.size and @first_free == other.first_free and @free == other.free
}

// A write inside an extent that's in use changes nothing else.
pub proof fn Arena.is_written(self, after: Arena, extent: Extent) {
  require @is_sound() and @holds(extent) and after.has_layout_of(self)
  require every k in 0..@bytes.size {
    extent.low() <= k < extent.high() or after.bytes[k] == @bytes[k]
  }

  claim after.replaces(self, extent, extent)
}

proof fn Arena.has_grown(self, after: Arena, extent: Extent) {
  require @is_sound() and after.free == @free and after.first_free == @first_free
  require extent.low() == @bytes.size - margin and extent.high() == after.bytes.size - margin
  require extent.low() < extent.high() <= extent.low() + max_lines * line_size
  require every k in 0..@bytes.size { after.bytes[k] == @bytes[k] }
  claim after.replaces(self, nowhere, extent)
}

proof fn Arena.has_pushed(self, after: Arena, lines: LineCount, extent: Extent) {
  require @is_sound() and @free.size == max_lines + 1 and @holds(extent) and extent != nowhere
  require extent.high() - extent.low() == lines * line_size and after.bytes.size == @bytes.size
  require every k in 0..@bytes.size {
    extent.low() <= k < extent.high() or after.bytes[k] == @bytes[k]
  }

  require after.bytes.load_le64(extent.low()) == @first_free[lines]
  require after.free == @free.with_item_at(lines, @free[lines] + [extent])
  require every n in 0..max_lines + 1 {
    after.first_free[n] == if n == lines { extent.low() } else { @first_free[n] }
  }

  claim after.replaces(self, extent, nowhere)

  prove every n in 0..max_lines + 1 {
    every i in 0..@free[n].size { @is_linked(n, i) and after.is_linked(n, i) }
  }
}

proof fn Arena.is_linked_at(self, lines: Int, i: Int) {
  require @is_sound() and 0 <= lines < @free.size and 0 <= i < @free[lines].size
  claim @is_linked(lines, i)
    and @is_gap(@free[lines][i])
    and @is_clear_below(@free[lines][i], lines, i)
}

spec fn Arena.is_gap(self, gap: Extent) -> Bool {
  @has_room_for(gap) and every extent: Extent { not @holds(extent) or are_apart(extent, gap) }
}

// Whether an extent is apart from the first `count` free ones of this size, and from all larger
// ones.
spec fn Arena.is_clear_below(self, extent: Extent, lines: Int, count: Int) -> Bool {
  every n in 0..@free.size {
    every i in 0..@free[n].size {
      if n > lines or (n == lines and i < count) { are_apart(extent, @free[n][i]) }
    }
  }
}

// How far the byte that was at `at` has been moved down.
spec fn distance_at(moves: [Move], at: Int) -> Int {
  decreases moves.size

  last = moves.last() else return 0
  if last.start <= at { last.distance } else { distance_at(moves[..moves.size - 1], at) }
}

spec fn are_in_order(moves: [Move]) -> Bool {
  (every move in moves {
    move.distance % line_size == 0 and line_size + move.distance <= move.start
  })
    and every j in 0..moves.size {
      every i in 0..j { moves[i].start < moves[j].start }
    }
}

spec fn start_before_pages(moves: [Move], earlier: [Size]) -> Bool {
  every page in 0..earlier.size {
    earlier[page] <= moves.size
      and every i in 0..earlier[page] { moves[i].start < page * page_size }
  }
}

proof fn last_move_counts(moves: [Move], at: Int, passed: Int) {
  require 0 <= passed <= moves.size
    and every i in 0..moves.size { (i < passed) == (moves[i].start <= at) }
  decreases moves.size
  claim distance_at(moves, at) == (moves.get(passed - 1)?.distance else 0)

  if passed < moves.size { last_move_counts(moves[..moves.size - 1], at, passed) }
}

// The extents before `done` have been moved down, in order, and the bytes after it haven't.
spec fn Arena.is_packed_up_to(self, done: Int, bytes: [u8], moves: [Move], distance: Int) -> Bool {
  bytes.size == @bytes.size
    and distance >= 0
    and distance % line_size == 0
    and line_size + distance <= done <= bytes.size
    and (done < bytes.size or line_size + distance + margin <= done)
    and (every k in 0..bytes.size { line_size <= k < done or bytes[k] == @bytes[k] })
    and are_in_order(moves)
    and (every move in moves { move.start < done })
    and (every extent: Extent {
      if @holds(extent) and extent != nowhere and extent.low() < done {
        shift = distance_at(moves, extent.low())
        extent.high() <= done
          and shift >= 0
          and shift % line_size == 0
          and line_size <= extent.low() - shift
          and extent.high() - shift <= min(done, bytes.size - margin) - distance
          and every k in extent.low()..extent.high() { bytes[k - shift] == @bytes[k] }
      }
    })
    and every a: Extent {
      every b: Extent {
        if @holds(a) and @holds(b) and a != nowhere and a.high() <= b.low() < done {
          a.high() - distance_at(moves, a.low()) <= b.low() - distance_at(moves, b.low())
        }
      }
    }
}

proof fn Arena.is_packed(self, packed: [u8], after: Arena, moves: Moves, distance: Int) {
  require @is_sound() and @is_packed_up_to(@bytes.size, packed, moves.moves, distance)
  require after.bytes == packed[..packed.size - distance] and after.free.size == max_lines + 1
  require every lines in 0..max_lines + 1 {
    after.first_free[lines] == 0 and after.free[lines].size == 0
  }

  claim after.follows(self, moves)
}
