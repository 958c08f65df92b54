// Stored copies take turns to be read back, so that however many are sent again, the archives that
// are arriving still have the disk, the processors, and places of their own.
import cores
import semaphore { Semaphore }
import tasks
import /share/archive { Archive }
import ./allowance { LineRate }
import ./cadence
import ./vault { Finding, Vault }

// It's more than one, so that a copy that's huge or stuck doesn't hold up the rest.
const max_reading = 2

// This many keep the disk busy, while the rest take two seconds to offer again.
const max_places = 16

pub shared port Places = Semaphore
pub shared port Turns = Semaphore

// A sender that's waiting or being checked counts toward a crowd, which would slow the archives.
pub fn places(line_rate: LineRate) -> Semaphore {
  Semaphore.new((cadence.max_uncrowded(line_rate) / 2).clamp(max_reading, max_places))
}

pub fn turns() -> Semaphore { Semaphore.new(max_reading) }

// Returns none at once if too many are waiting already.
pub fn find_in_turn(vault: Vault, archive: Archive) -> Finding? {
  semaphore.with_permit(
    Places,
    timeout: 0s,
    f: () => semaphore.with_permit(
      Turns,
      // An old file may be on a slow disk, which mustn't hold up the other transfers.
      () => cores.without_blocking(() => vault.find(archive)),
    ),
  ) catch tasks.CancelReason.timed_out {
    none
  }
}
