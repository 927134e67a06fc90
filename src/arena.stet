// One list of bytes, which is handed out in runs of cache lines.
//
// A list for each block would take 24 bytes to refer to, where an Extent takes 6. That's what lets
// every folder's reference stay in the processor's cache.

pub const line_size = 64
pub const max_lines = 128

// This many bytes can be read from the start of any extent, or from any byte of it.
pub const margin = 256

pub type LineCount = Int where 0 <= it <= max_lines

// A run of lines. The low byte of `bits` says how many, and the rest is the first one's number.
pub data Extent { bits: u64 }

// An extent of no lines. It starts at the arena's first line, which is always zeros.
pub const nowhere = Extent { bits: 0 }

pub inline fn Extent.start(self) -> Size { Int(@bits >> 8) * line_size }
pub inline fn Extent.size(self) -> Size { Int(@bits & 0xff) * line_size }
pub inline fn Extent.end(self) -> Size { @start() + @size() }

inline fn extent_at(start: Size, lines: LineCount) -> Extent {
  Extent { bits: (u64(start / line_size) << 8) | u64(lines) }
}

pub type Arena {
  pub bytes: List<u8> = List.filled(line_size + margin, 0),
  // The free extents of each size are linked by their first eight bytes. A start of 0 ends a list.
  first_free: [Size; max_lines + 1] = [0; max_lines + 1],
  free_size: Size = 0,
  reserved_size: Size = 0,  // How far `bytes` can grow without moving.
  peak_size: Size = 0,      // The most that it has held since it last gave memory back.
}

pub fn Arena.new() -> Arena { Arena {} }

// The extent's bytes may be left over from an earlier use.
pub inline fn Arena.allocate(edit self, lines: LineCount) -> Extent {
  require lines > 0

  var start = @first_free[lines]
  if start == 0 {
    start = @bytes.size - margin
    if @bytes.size + lines * line_size > @reserved_size { @reserve() }
    @bytes.grow_by(lines * line_size, 0)
  } else {
    @first_free[lines] = Int(@bytes.load_le64(start))
    @free_size -= lines * line_size
  }

  extent_at(start, lines)
}

// A list of a few megabytes grows by copying, and its old copies stay with the process. So the
// arena crosses those sizes in long steps. Room that's only reserved takes no memory.
fn Arena.reserve(edit self) {
  more = if 256 << 10 <= @bytes.size < 16 << 20 { 15 * @bytes.size } else { @bytes.size }
  @bytes.reserve_exact(more)
  @reserved_size = @bytes.size + more
}

pub inline fn Arena.release(edit self, extent: Extent) {
  if extent == nowhere { return }
  lines = extent.size() / line_size
  @bytes.store_le64(extent.start(), u64(@first_free[lines]))
  @first_free[lines] = extent.start()
  @free_size += extent.size()
}

// Whether packing would free enough to pay for the work, which includes visiting `owners`.
pub inline fn Arena.is_sparse(self, owners: Size) -> Bool {
  @free_size > @bytes.size / 8 + 8 * owners + 4096
}

// Closes the gaps between the extents in use. Each of those then has to be put through the result.
pub fn Arena.pack(edit self) -> Moves {
  var gaps = List<Extent>()
  for lines, first in @first_free {
    var start = first
    while start != 0 {
      gaps.push(extent_at(start, lines))
      start = Int(@bytes.load_le64(start))
    }
  }

  gaps.sort_by_int(gap => gap.start())
  var moves = List<Move>(), distance: Size = 0
  for i, gap in gaps {
    distance += gap.size()
    end = gaps.get(i + 1)?.start() else @bytes.size
    @bytes.copy_items(gap.end(), gap.end() - distance, end - gap.end())
    if end > gap.end() { moves.push(Move { start: gap.end(), distance }) }
  }

  @peak_size = max(@peak_size, @bytes.size)
  @bytes.truncate(@bytes.size - distance)
  @first_free.fill(0)
  @free_size = 0
  if @bytes.size < @peak_size / 2 {
    @bytes.shrink_to_fit()
    (@peak_size, @reserved_size) = (@bytes.size, @bytes.size)
  }

  Moves { moves }
}

// The bytes from `start` to the next gap were moved down by `distance`.
type Move { start: Size, distance: Size }

pub type Moves { moves: List<Move> }

// Returns where an extent is now.
pub fn Moves.follow(self, extent: Extent) -> Extent {
  passed = @moves.partition_point(move => move.start <= extent.start())
  move = @moves.get(passed - 1) else return extent
  extent_at(extent.start() - move.distance, extent.size() / line_size)
}
