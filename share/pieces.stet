// An archive is cut into pieces, numbered from 0. This keeps track of the ones that are missing.
must only panic explicitly

import ./archive { ByteCount }

// With its headers, a piece fits the 1,280 bytes that every IPv6 line carries.
pub const piece_size = 1152

pub const max_pieces = archive.max_size.ceil_div(piece_size)
const max_gaps = 4096

pub type PieceIndex = Int where 0 <= it <= max_pieces

pub fn count(size: ByteCount) -> PieceIndex { size.ceil_div(piece_size) }

// Every piece is full but the last. Returns none if the archive has no such piece.
pub fn size_of(index: PieceIndex, archive_size: ByteCount) -> Size? {
  if index < count(archive_size) {
    min(piece_size, archive_size - index * piece_size)
  } else {
    none
  }
}

// The pieces from `start` up to but not including `end`.
pub data Gap { start: PieceIndex, end: PieceIndex } where start < end

// The gaps are in order, and don't overlap.
pub type Missing { pub readonly gaps: List<Gap> = [] } where gaps.size <= max_gaps

pub fn Missing.nothing() -> Missing { Missing {} }

// `saved` bytes from the start are there already, and end with a whole piece or with the archive.
pub fn Missing.after(saved: ByteCount, size: ByteCount) -> Missing {
  (start, end) = (count(saved), count(size))
  if start < end { Missing { gaps: [Gap { start, end }] } } else { Missing {} }
}

pub fn Missing.everything(size: ByteCount) -> Missing { Missing.after(0, size) }

pub fn Missing.is_empty(self) -> Bool { @gaps.is_empty() }

pub fn Missing.count(self) -> Int { @gaps.sum(gap => gap.end - gap.start) }

// The last piece may be short.
pub fn Missing.bytes(self, size: ByteCount) -> Int {
  @gaps.sum(gap => min(gap.end * piece_size, size) - gap.start * piece_size)
}

// How many bytes there are before the first gap.
pub fn Missing.unbroken_bytes(self, size: ByteCount) -> ByteCount {
  if @gaps.first() is some(gap) { min(gap.start * piece_size, size) } else { size }
}

// Records that a piece has arrived. Returns false, and changes nothing, if the piece wasn't
// missing, or if it would make too many gaps. It's then asked for again later.
pub fn Missing.fill(edit self, index: PieceIndex) -> Bool {
  claim @count() == old @count() - if result { 1 } else { 0 }

  // Most pieces are new ones, which belong to the last gap.
  at = @gaps.find_last_where(gap => gap.start <= index) else return false
  Gap { start, end } = @gaps[at]
  if index >= end { return false }

  match (start < index, index + 1 < end) {
    (false, false) => _ = @gaps.remove(at)
    (false, true) => @gaps[at] = Gap { start: index + 1, end }
    (true, false) => @gaps[at] = Gap { start, end: index }
    (true, true) => {
      if @gaps.size >= max_gaps { return false }
      @gaps[at] = Gap { start, end: index }
      @gaps.insert(at + 1, Gap { start: index + 1, end })
    }
  }

  true
}
