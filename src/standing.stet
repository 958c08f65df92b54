// The order in which archives have their needs met. When the line is short, it's better to save
// those that can be saved than to have them all miss together.
must only panic explicitly

import /share/archive { ByteCount, Name }
import ./terms { Rank }

// `time_left` is until the archive's target, and is negative once that has passed.
pub data Standing { rank: Rank, bytes_left: ByteCount, time_left: Duration, name: Name }

fn Standing.is_late(self) -> Bool { @time_left <= 0s }

pub fn Standing.is_ahead_of(self, other: Standing) -> Bool {
  // A higher rank goes first, however late. Within a rank, one that can still be on time does.
  claim if (@rank, other.rank) is (:high, :normal) | (:high, :low) | (:normal, :low) { result }
  claim if @rank == other.rank and other.time_left < 0s < @time_left { result }

  if @rank != other.rank { return Int(@rank) < Int(other.rank) }
  if @is_late() != other.is_late() { return other.is_late() }
  if @is_late() {
    if @time_left != other.time_left { return @time_left < other.time_left }
  } else {
    // These are the bytes left per second left, cross-multiplied so that nothing is rounded.
    own = i128(@bytes_left) * other.time_left.micros()
    others = i128(other.bytes_left) * @time_left.micros()
    if own != others { return own < others }
  }

  @name < other.name
}

// Returns their positions, starting with the one that goes first.
pub fn turns(standings: [Standing]) -> List<Int> {
  claim every i in result { 0 <= i < standings.size }
  claim every i in 0..standings.size { result.has(i) }
  claim every later in 0..result.size {
    every earlier in 0..later {
      not standings[result[later]].is_ahead_of(standings[result[earlier]])
    }
  }

  var order = List.filled_by(standings.size, i => i)
  order.sort_with((a, b) => standings[a].is_ahead_of(standings[b]))
  order
}
