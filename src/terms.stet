// What operators can choose about an unfinished archive.
import /share/wire { TimeLeft }

// The first goes first.
pub type Rank = high | normal | low

pub type Choice = rank(Rank) | retarget(TimeLeft) | pause | resume

// What the catalog has saved for an archive, and its transfer has to follow.
pub data Terms { due: Moment, rank: Rank = :normal, is_paused: Bool = false }
