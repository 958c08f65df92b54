// What operators can choose about an unfinished archive.

// The first goes first.
pub type Rank = high | normal | low

pub type Choice = rank(Rank)

// What the catalog has saved for an archive, and its transfer has to follow.
pub data Terms { rank: Rank }
