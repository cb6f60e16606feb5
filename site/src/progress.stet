// What's saved for a chest. It's only tiles, which have to pass the rules again when they're read,
// so a damaged save can't open a chest or win a ribbon.
import json { Json }
import ./boards { Boards, Layout, Pair }

pub data Progress { latest: Layout = Layout {}, best: Layout = Layout {} }
Progress is Json

pub fn Progress.best_match(self, pair: Pair) -> Boards? {
  claim if result is some(boards) { boards.has_one_outline() and boards.pair() == pair }

  boards = Boards(pair, layout: @best)
  if boards.is_match() { boards } else { none }
}

pub fn Progress.record(edit self, boards: Boards) {
  @latest = boards.layout()
  if not boards.is_match() { return }
  if @best_match(boards.pair()) is some(best) and best.area() <= boards.area() { return }
  @best = boards.layout()
}
