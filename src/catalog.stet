// What the receiver remembers about each archive across restarts.
import server/saved_state
import server/store
import /share/archive { Archive, Name }

pub const max_unfinished = 10_000

// `due` is the archive's target, by the receiver's own clock.
pub data Unfinished { archive: Archive, due: Moment }

pub type Catalog {
  pub readonly unfinished: store.Table<Name, Unfinished> = store.Table(max_rows: max_unfinished),
}

pub Catalog is store.Tables

pub Catalog is saved_state.Stored {
  fn rules(_before: Catalog, _after: Catalog, edit _tx: saved_state.Tx) {}
}

pub const database = saved_state.Database<Catalog>.new()
