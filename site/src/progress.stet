// What's saved for a chest. It's only tiles, which have to pass the rules again when they're read,
// so a damaged save can't open a chest or win a ribbon.
import json { Json }
import ./boards { Boards, Layout, Pair }

pub data Progress { latest: Layout = Layout {}, best: Layout = Layout {} }
Progress is Json

pub fn Progress.latest_boards(self, pair: Pair) -> Boards { Boards(pair, layout: @latest) }

pub fn Progress.best_match(self, pair: Pair) -> Boards? {
  claim if result is some(boards) { boards.has_one_outline() and boards.pair() == pair }

  boards = Boards(pair, layout: @best)
  if boards.is_match() { boards } else { none }
}

// The progress once the boards have come to look like this.
pub fn Progress.after(self, boards: Boards) -> Progress {
  spec before = @best_match(boards.pair())
  spec is_new_best = boards.has_one_outline()
    and if before is some(best) { boards.area() < best.area() }
  claim result.best == if is_new_best { boards.layout() } else { @best }

  // Every tile comes back when the save is read.
  claim result.latest_boards(boards.pair()).layout() == boards.layout()

  // A best match is never lost or replaced by a larger one, and no smaller one is passed over.
  claim if before is some(best) and result.best_match(boards.pair()) returns now {
    now is some(kept) and kept.area() <= best.area()
  }

  claim if boards.has_one_outline() and result.best_match(boards.pair()) returns now {
    now is some(kept) and kept.area() <= boards.area()
  }

  progress = Progress { latest: boards.layout(), best: @best }
  if not boards.is_match() { return progress }
  if @best_match(boards.pair()) is some(best) and best.area() <= boards.area() { return progress }
  Progress { ..progress, best: boards.layout() }
}

// Every chest's progress is saved together, by the chest's id.
pub fn progress_of(chests: Map<Text, Progress>, id: Str) -> Progress {
  claim if chests.get(id) is some(progress) { result == progress }

  chests.get(id) else Progress {}
}

pub fn record_for(edit chests: Map<Text, Progress>, id: Str, boards: Boards) {
  claim progress_of(chests, id) == progress_of(old chests, id).after(boards)
  claim every other: Text {
    if other != id { chests.get(other) == (old chests).get(other) }
  }

  chests[id] = progress_of(chests, id).after(boards)
}
