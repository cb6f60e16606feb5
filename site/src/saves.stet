// Each chest's progress, for the views to read and change. A change catches up with the store, goes
// into the ledger, and is then written to the store, after which the ledger starts afresh.
import storage
import ./boards { Boards }
import ./chest { Chest }
import ./friends { listed_chests }
import ./ledger { Ledger }
import ./store
import ./warning

var ledger = Ledger(store.chests)
live other_tabs = storage.watch(store.key, on.outside_change: catch_up())

pub fn latest(chest: Chest) -> Boards { @ledger.progress(chest.id).latest_boards(chest.pair) }

pub fn best(chest: Chest) -> Boards? { @ledger.progress(chest.id).best_match(chest.pair) }

pub fn from_friends() -> List<Chest> { listed_chests(@ledger.chests) }

pub fn is_removed(chest: Chest) -> Bool { @ledger.progress(chest.id).listing().is_removed() }

pub fn record(chest: Chest, boards: Boards) {
  known = @ledger.progress(chest.id)
  if known.after(boards) == known { return }

  // A tab that was frozen may not have heard of another's save.
  catch_up()
  @ledger.record(chest.id, boards, Clock.now())
  save_everything()
}

pub fn open_link(chest: Chest) {
  catch_up()
  @ledger.open_link(chest.id, Clock.now())
  save_listing(chest.id)
}

pub fn remove_row(chest: Chest) {
  catch_up()
  @ledger.remove_row(chest.id, Clock.now())
  save_listing(chest.id)
}

pub fn dismiss_warning() {
  catch_up()
  warning.dismiss()
  repair()
}

pub fn catch_up() {
  before_a_change = store.refresh()
  if before_a_change is some(seen) { @ledger.catch_up(seen, store.chests) }
  warning.follow_the_store(before_a_change is not none)
}

// Only saving everything tells the player that storage is full, or saves what was left unsaved
// while it was.
fn save_listing(id: Str) {
  is_written = store.write_listing(id, @ledger.progress(id).listing())
  if is_written and not store.has_failed {
    @ledger = Ledger(store.chests)
  } else {
    save_everything()
  }
}

fn save_everything() {
  repair()
  if store.write_entries(@ledger.chests) { @ledger = Ledger(store.chests) }
}

// This sees that the same damage isn't found again.
fn repair() {
  if not store.is_damaged { return }
  warning.keep()
  store.set_damage_aside(@ledger.chests)
  catch_up()
}
