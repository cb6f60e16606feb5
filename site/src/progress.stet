// What's saved for a chest. Its tiles have to pass the rules again when they're read, so a damaged
// save can't open a chest or win a ribbon.
import json { Json }
import ./boards { Boards, Layout, Pair }
import ./listing { Listing, never_opened, older_than_the_list }

// Older saves don't say when the latest move was made, and record no listing. Every chest has one
// all the same, which `listing()` gives.
pub data Progress {
  latest: Layout = Layout {},
  best: Layout = Layout {},
  moved_at: Moment? = none,
  recorded_listing: Listing? = none,
}

Progress is Json { recorded_listing as "listing" }

// A chest that hasn't been saved yet isn't listed until its link is opened.
pub const unplayed = Progress { recorded_listing: never_opened }

pub fn Progress.listing(self) -> Listing { @recorded_listing else older_than_the_list }

pub fn Progress.relisted(self, change: Listing) -> Progress {
  claim (result.latest, result.best, result.moved_at) == (@latest, @best, @moved_at)

  Progress { ..self, recorded_listing: @listing().joined_with(change) }
}

// Both maps go by the chest's id.
pub fn with_listings(
  chests: Map<Text, Progress>,
  listings: Map<Text, Listing>,
) -> Map<Text, Progress> {
  claim every id: Text {
    result.get(id)
      == if listings.get(id) is some(listing) {
        some((chests.get(id) else unplayed).relisted(listing))
      } else {
        chests.get(id)
      }
  }

  var joined = copy chests
  for id, listing in listings {
    joined[id] = (chests.get(id) else unplayed).relisted(listing)
  }

  joined
}

pub fn Progress.latest_boards(self, pair: Pair) -> Boards { Boards(pair, layout: @latest) }

pub fn Progress.best_match(self, pair: Pair) -> Boards? {
  claim if result is some(boards) { boards.has_one_outline() and boards.pair() == pair }

  boards = Boards(pair, layout: @best)
  if boards.is_match() { boards } else { none }
}

// The progress once the boards have come to look like this.
pub fn Progress.after(self, boards: Boards) -> Progress {
  spec before = @best_match(boards.pair())
  spec is_new_best = boards.has_one_outline()
    and if before is some(best) { boards.area() < best.area() }
  claim result.best == if is_new_best { boards.layout() } else { @best }
  claim result.recorded_listing == @recorded_listing

  // Every tile comes back when the save is read.
  claim result.latest_boards(boards.pair()).layout() == boards.layout()

  // A best match is never lost or replaced by a larger one, and no smaller one is passed over.
  claim if before is some(best) and result.best_match(boards.pair()) returns now {
    now is some(kept) and kept.area() <= best.area()
  }

  claim if boards.has_one_outline() and result.best_match(boards.pair()) returns now {
    now is some(kept) and kept.area() <= boards.area()
  }

  progress = Progress { ..self, latest: boards.layout() }
  if not boards.is_match() { return progress }
  if @best_match(boards.pair()) is some(best) and best.area() <= boards.area() { return progress }
  Progress { ..progress, best: boards.layout() }
}

// Joins two tabs' progress on one chest, where the other tab's move was the earlier.
pub fn Progress.joined_with(self, earlier: Progress, pair: Pair) -> Progress {
  claim result.latest == @latest and result.moved_at == @moved_at
  claim result.best == @best or result.best == earlier.best

  // Neither tab's best match is lost, or replaced by a larger one.
  claim if @best_match(pair) is some(best) { result.has_match_within(pair, best.area()) }
  claim if earlier.best_match(pair) is some(best) { result.has_match_within(pair, best.area()) }

  theirs = earlier.best_match(pair) else return self
  if @best_match(pair) is some(mine) and mine.area() <= theirs.area() { return self }
  Progress { ..self, best: earlier.best }
}

pub spec fn Progress.has_match_within(self, pair: Pair, area: Int) -> Bool {
  @best_match(pair) is some(best) and best.area() <= area
}
