// What the receiver remembers about each archive across restarts.
import server/saved_state
import server/store
import /share/archive { Archive, ByteCount, Name }
import ./terms { Choice, Rank, Terms }

pub const max_unfinished = 10_000

// `due` is the archive's target, by the receiver's own clock. The first `saved` bytes of its
// partial file are complete, and have been synced.
pub data Unfinished {
  archive: Archive,
  due: Moment,
  saved: ByteCount = 0,
  yielded: Duration = 0s,
  rank: Rank = :normal,
  is_paused: Bool = false,
}

pub fn Unfinished.terms(self) -> Terms { Terms { due: @due, rank: @rank, is_paused: @is_paused } }

pub data Stored { archive: Archive, due: Moment, stored_at: Moment, yielded: Duration }

data Damage {}

data StoredIndexes { time: store.Index<Moment> }

StoredIndexes is store.Indexes<Name, Stored> {
  fn add_keys(edit self, _name: Name, row: Stored) { @time.add(row.stored_at) }
}

pub type Catalog {
  pub readonly unfinished: store.Table<Name, Unfinished> = store.Table(max_rows: max_unfinished),
  stored: store.Table<Name, Stored, store.InMemory, StoredIndexes> = store.Table(),

  // The stored archives whose files were missing or different when they were last read back.
  damaged: store.Table<Name, Damage> = store.Table(),
}

pub fn Catalog.new() -> Catalog { Catalog {} }

pub Catalog is store.Tables

pub Catalog is saved_state.Stored {
  fn rules(before: Catalog, after: Catalog, edit tx: saved_state.Tx) {
    is_kept = after.stored.all_old_rows(before.stored, _ => false)
    tx.guard_rule("a stored archive is never replaced or forgotten", is_kept)
  }
}

pub const database = saved_state.Database<Catalog>.new()

pub fn Catalog.stored_as(self, name: Name) -> Archive? { @stored.get(name)?.archive }

// The newest is first.
pub fn Catalog.latest_stored(self, count: Size) -> List<Stored> {
  @stored.all_by(it => it.time).reversed().limit(count).values()
}

pub fn Catalog.is_damaged(self, name: Name) -> Bool { @damaged.has(name) }

pub fn Catalog.all_damaged(self) -> List<Stored> {
  @damaged.all()
    .keys()
    .map(name => @stored.get(name) else panic("only a stored archive is damaged"))
}

pub fn Catalog.set_damaged(edit self, name: Name, is_damaged: Bool) {
  if is_damaged { @damaged.put(name, Damage {}) } else { @damaged.remove(name) }
}

// Returns the archive's row, or none if the catalog is full or other contents have its name. An
// archive that's offered again keeps its target, or retries would hide how late it is. One that
// takes the name from `replacing` starts afresh, apart from its rank and any pause. Whether it may
// replace that one is for `names.assign` to decide.
pub fn Catalog.begin(
  edit self,
  archive: Archive,
  due: Moment,
  replacing: Archive? = none,
) -> Unfinished? {
  // **Names.** No other unfinished archive loses its name.
  claim if succeeds and (old self).unfinished.get(archive.name) is some(earlier) {
    earlier.archive == replacing or @unfinished.get(archive.name) == earlier
  }

  var row = Unfinished { archive, due }
  match @unfinished.get(archive.name) {
    some(earlier) => {
      if earlier.archive == archive { return earlier }
      if earlier.archive != replacing { return none }
      row.rank = earlier.rank
      row.is_paused = earlier.is_paused
    }
    none => if @unfinished.size() >= max_unfinished { return none }
  }

  @unfinished.put(archive.name, row)
  row
}

// Returns false if no unfinished archive has that name.
pub fn Catalog.choose(edit self, name: Name, choice: Choice, now: Moment) -> Bool {
  edit row = @unfinished.get_to_edit(name) else return false
  match choice {
    :rank(rank) => row.rank = rank
    :retarget(time_left) => row.due = now + time_left
    :pause => row.is_paused = true
    :resume => row.is_paused = false
  }

  true
}

pub fn Catalog.record_progress(edit self, name: Name, saved: ByteCount, yielded: Duration) {
  edit row = @unfinished.get_to_edit(name) else panic("an archive has begun before it's written")
  row.saved = saved
  row.yielded = yielded
}

pub fn Catalog.discard_pieces(edit self, name: Name) -> Unfinished {
  edit row = @unfinished.get_to_edit(name) else panic("an archive has begun before it's written")
  row.saved = 0
  row
}

pub fn Catalog.abandon(edit self, name: Name) { @unfinished.remove(name) }

pub fn Catalog.finish(edit self, name: Name, now: Moment) {
  claim if succeeds { @stored_as(name) == (old self).unfinished.get(name)?.archive }

  row = copy (@unfinished.get(name) else panic("an archive has begun before it's finished"))
  @unfinished.remove(name)
  @stored.insert(name, Stored {
    archive: row.archive,
    due: row.due,
    stored_at: now,
    yielded: row.yielded,
  })
}
