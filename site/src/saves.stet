// Keeps each chest's progress in the browser.
import json
import storage
import ./boards { Boards }
import ./chest { Chest }
import ./ledger { Ledger }
import ./progress { Progress }

const key = "progress"

// The slot writes, and tells the player if it can't. It's not used for reading, since once it has
// failed it stops hearing other tabs.
live slot = storage.slot(key, Map<Text, Progress>())
live other_tabs = storage.watch(key, on.outside_change: catch_up())

// What was in storage when this tab last looked.
var text = Storage.get(:local, key)
var ledger = Ledger(chests_in(@text))

pub fn latest(chest: Chest) -> Boards { @ledger.progress(chest.id).latest_boards(chest.pair) }

pub fn best(chest: Chest) -> Boards? { @ledger.progress(chest.id).best_match(chest.pair) }

pub fn record(chest: Chest, boards: Boards) {
  known = @ledger.progress(chest.id)
  if known.after(boards) == known { return }

  // A tab that was frozen may not have heard of another's save.
  catch_up()
  @ledger.record(chest.id, boards, Clock.now())
  @slot.set(@ledger.chests)
  if @slot.has_failed { return }
  @text = Storage.get(:local, key)
  @ledger = Ledger(@ledger.chests)
}

fn catch_up() {
  now = Storage.get(:local, key)
  if now == @text { return }
  @text = now
  @ledger.catch_up(chests_in(now))
}

fn chests_in(text: Str?) -> Map<Text, Progress> {
  json.try_decode<Map<Text, Progress>>(text else "") else Map()
}
