// Keeps each chest's progress in the browser.
import json
import storage
import ./boards { Boards }
import ./chest { Chest }
import ./friends { listed_chests }
import ./ledger { Ledger }
import ./progress { Progress }
import ./salvage { Reading, read_save }

const key = "progress"
const unread_key = "progress.unread"

// This is set when a damaged save is replaced before the player has dismissed the warning.
const warning_key = "progress.warning"

// The slot writes, and tells the player if it can't. It's not used for reading, since once it has
// failed it stops hearing other tabs.
live slot = storage.slot(key, Map<Text, Progress>())
live other_tabs = storage.watch(key, on.outside_change: catch_up())

// What was in storage when this tab last looked.
var text = Storage.get(:local, key)
var reading = reading_of(@text, Map())

var ledger = Ledger(@reading.chests)
pub var warns_of_damage = @reading.is_damaged or is_warning_kept()

pub fn latest(chest: Chest) -> Boards { @ledger.progress(chest.id).latest_boards(chest.pair) }

pub fn best(chest: Chest) -> Boards? { @ledger.progress(chest.id).best_match(chest.pair) }

pub fn from_friends() -> List<Chest> { listed_chests(@ledger.chests) }

pub fn is_removed(chest: Chest) -> Bool { @ledger.progress(chest.id).in_the_list().is_removed() }

pub fn record(chest: Chest, boards: Boards) {
  known = @ledger.progress(chest.id)
  if known.after(boards) == known { return }

  prepare()
  @ledger.record(chest.id, boards, Clock.now())
  save()
}

pub fn open_link(chest: Chest) {
  prepare()
  @ledger.open_link(chest.id, Clock.now())
  save()
}

pub fn remove_row(chest: Chest) {
  prepare()
  @ledger.remove_row(chest.id, Clock.now())
  save()
}

fn prepare() {
  // A tab that was frozen may not have heard of another's save.
  catch_up()
  repair()
}

fn save() {
  @slot.set(@ledger.chests)
  if @slot.has_failed { return }
  @text = Storage.get(:local, key)
  @reading = Reading { chests: @ledger.chests }
  @ledger = Ledger(@ledger.chests)
}

pub fn dismiss_warning() {
  catch_up()
  @warns_of_damage = false
  _ = Storage.set(:local, warning_key, none)
  repair()
}

// Sets damaged text aside and saves what was kept of it, so the same damage isn't found again.
fn repair() {
  if not @reading.is_damaged { return }
  if @warns_of_damage { _ = Storage.set(:local, warning_key, "yes") }
  if not Storage.set(:local, unread_key, @text) { return }
  if Storage.set(:local, key, json.encode(@ledger.chests)) { catch_up() }
}

pub fn catch_up() {
  now = Storage.get(:local, key)
  if now != @text {
    @text = now
    @reading = reading_of(now, @reading.chests)
    @warns_of_damage = @reading.is_damaged
    @ledger.catch_up(@reading.chests)
  }

  if not @reading.is_damaged { @warns_of_damage = is_warning_kept() }
}

fn is_warning_kept() -> Bool { Storage.get(:local, warning_key) is not none }

fn reading_of(text: Str?, checked: Map<Text, Progress>) -> Reading {
  read_save(text else return Reading {}, checked: checked)
}
