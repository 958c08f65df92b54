// Clears away an unfinished archive, when an operator asks.
import server/rules
import /share/archive { Name }
import ./catalog { database }
import ./names
import ./vault { Vault }

pub type Dropping = dropped | not_unfinished | in_use

// Forgets an unfinished archive, and frees its space.
pub fn drop_unfinished(vault: Vault, name: Name) -> Dropping {
  if not database.state().unfinished.has(name) { return :not_unfinished }
  _lock = names.lock_for_drop(name) else return :in_use
  vault.remove_partial(name)
  database.change(rules.no_caller(), (catalog, _) => catalog.abandon(name))
  :dropped
}
