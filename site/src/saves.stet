// Keeps each chest's progress in the browser.
import storage
import ./boards { Boards }
import ./chest { Chest }
import ./progress { Progress, progress_of, record_for }

live saved = storage.slot("progress", Map<Text, Progress>())

fn progress(chest: Chest) -> Progress { progress_of(@saved.value, chest.id) }

pub fn latest(chest: Chest) -> Boards { progress(chest).latest_boards(chest.pair) }

pub fn best(chest: Chest) -> Boards? { progress(chest).best_match(chest.pair) }

pub fn record(chest: Chest, boards: Boards) {
  if progress(chest).after(boards) == progress(chest) { return }
  @saved.change(it => record_for(edit it, chest.id, boards))
}
