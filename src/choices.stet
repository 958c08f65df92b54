// Saves the operators' choices, and passes them on to the transfers.
import server/rules
import /share/archive { Name }
import ./catalog { Catalog, database }
import ./receiver { SharedReceiver }
import ./terms { Choice }

// Returns false if no unfinished archive has that name.
pub fn choose(name: Name, choice: Choice) -> Bool {
  // A choice is done only once it has been saved and passed on.
  claim if succeeds and result {
    Catalog.choose(_, name, choice, _) returned true and pass_on_terms(name) returned _
  }

  // This has its own answer even while the disk is failing.
  if not database.state().unfinished.has(name) { return false }

  is_unfinished =
    database.change(rules.no_caller(), (catalog, tx) => catalog.choose(name, choice, tx.now))
  pass_on_terms(name)
  is_unfinished
}

// This reads the catalog afresh and doesn't wait, so of two tasks that race, neither can leave the
// transfer with older terms than those that are saved.
pub fn pass_on_terms(name: Name) {
  terms = database.state().unfinished.get(name)?.terms() else return
  SharedReceiver.follow(name, terms, Clock.now(), Clock.monotonic())
}
