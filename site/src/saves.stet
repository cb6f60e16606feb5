// Keeps each chest's progress in the browser.
import json
import storage
import ./boards { Boards }
import ./chest { Chest }
import ./friends { listed_chests }
import ./ledger { Ledger }
import ./listing { Listing }
import ./progress { Progress, with_listings }
import ./salvage { Reading, read_save }

const key = "progress"
const unread_key = "progress.unread"

// A tab hears of another's writes only a while later, and the last write to a key stands. So each
// chest's listing has a key of its own, which ends in its id, and which tabs that are busy with
// other chests can't write over.
const listing_prefix = "progress.listing."

// This is set when a damaged save is replaced before the player has dismissed the warning.
const warning_key = "progress.warning"

// The slot writes, and tells the player if it can't. It's not used for reading, since once it has
// failed it stops hearing other tabs.
live slot = storage.slot(key, Map<Text, Progress>())
live other_tabs = storage.watch(key, on.outside_change: catch_up())

// What was in storage when this tab last looked.
var text = Storage.get(:local, key)
var reading = reading_of(@text, Map())
var listings = stored_listings()
live saved = with_listings(@reading.chests, @listings)
live unread_listings = @listings.filter((_, listing) => listing == Listing {}).keys()
live is_damaged = @reading.is_damaged or not @unread_listings.is_empty()

var ledger = Ledger(@saved)
pub var warns_of_damage = @is_damaged or is_warning_kept()

pub fn latest(chest: Chest) -> Boards { @ledger.progress(chest.id).latest_boards(chest.pair) }

pub fn best(chest: Chest) -> Boards? { @ledger.progress(chest.id).best_match(chest.pair) }

pub fn from_friends() -> List<Chest> { listed_chests(@ledger.chests) }

pub fn is_removed(chest: Chest) -> Bool { @ledger.progress(chest.id).in_the_list().is_removed() }

pub fn record(chest: Chest, boards: Boards) {
  known = @ledger.progress(chest.id)
  if known.after(boards) == known { return }

  // A tab that was frozen may not have heard of another's save.
  catch_up()
  @ledger.record(chest.id, boards, Clock.now())
  save_everything()
}

pub fn open_link(chest: Chest) {
  catch_up()
  @ledger.open_link(chest.id, Clock.now())
  save_listing(chest.id)
}

pub fn remove_row(chest: Chest) {
  catch_up()
  @ledger.remove_row(chest.id, Clock.now())
  save_listing(chest.id)
}

fn save_listing(id: Str) {
  listing = @ledger.progress(id).in_the_list()
  is_stored = Storage.set(:local, "{listing_prefix}{id}", json.encode(listing))
  @listings = stored_listings()

  // Only the slot can say that storage is full, or save what was left unsaved while it was.
  if is_stored and not @slot.has_failed { @ledger = Ledger(@saved) } else { save_everything() }
}

fn save_everything() {
  repair()
  @slot.set(@ledger.chests)
  if @slot.has_failed { return }
  @text = Storage.get(:local, key)
  @reading = Reading { chests: @ledger.chests }
  @ledger = Ledger(@saved)
}

pub fn dismiss_warning() {
  catch_up()
  @warns_of_damage = false
  _ = Storage.set(:local, warning_key, none)
  repair()
}

// Sets damaged text aside and saves what was kept of it, so the same damage isn't found again.
fn repair() {
  if not @is_damaged { return }
  if @warns_of_damage { _ = Storage.set(:local, warning_key, "yes") }
  for id in @unread_listings { _ = Storage.set(:local, "{listing_prefix}{id}", none) }
  if @reading.is_damaged and Storage.set(:local, unread_key, @text) {
    _ = Storage.set(:local, key, json.encode(@ledger.chests))
  }

  catch_up()
}

pub fn catch_up() {
  (text_now, listings_now) = (Storage.get(:local, key), stored_listings())
  if text_now != @text or listings_now != @listings {
    if text_now != @text { @reading = reading_of(text_now, @reading.chests) }
    @text = text_now
    @listings = listings_now
    @warns_of_damage = @is_damaged
    @ledger.catch_up(@saved)
  }

  if not @is_damaged { @warns_of_damage = is_warning_kept() }
}

// These go by the chest's id. One that can't be read comes out empty, which no sound one is.
fn stored_listings() -> Map<Text, Listing> {
  var found = Map<Text, Listing>()
  for name in Storage.keys(:local) {
    id = name.strip_prefix(listing_prefix) else continue
    stored = Storage.get(:local, name) else continue
    found[id] = json.try_decode<Listing>(stored) else Listing {}
  }

  found
}

fn is_warning_kept() -> Bool { Storage.get(:local, warning_key) is not none }

fn reading_of(text: Str?, checked: Map<Text, Progress>) -> Reading {
  read_save(text else return Reading {}, checked: checked)
}
