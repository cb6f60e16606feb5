// Keeps each chest's progress in the browser.
import storage
import ./boards { Boards }
import ./chest { Chest }
import ./progress { Progress }

live saved = storage.slot("progress", Map<Text, Progress>())

fn progress(chest: Chest) -> Progress { @saved.value.get(chest.id) else Progress {} }

pub fn latest(chest: Chest) -> Boards { Boards(chest.pair, layout: progress(chest).latest) }

pub fn best(chest: Chest) -> Boards? { progress(chest).best_match(chest.pair) }

pub fn record(chest: Chest, boards: Boards) {
  if boards == latest(chest) { return }
  @saved.change(it => it.get_or_insert(chest.id, Progress {}).record(boards))
}
