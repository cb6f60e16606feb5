// Every chest's progress as this tab knows it, which is what's saved and the changes that aren't
// yet.
import ./boards { Boards, Pair }
import ./listing { Listing, opening, removal }
import ./progress { Progress, unplayed, with_listings }

// These all go by the chest's id. An unsaved move's tiles are in `chests`, and its pair is noted so
// that they can be checked.
pub type Ledger {
  pub readonly chests: Map<Text, Progress>,
  unsaved_moves: Map<Text, Pair>,
  unsaved_listings: Map<Text, Listing>,
}

pub fn Ledger.new(saved: Map<Text, Progress>) -> Ledger {
  claim result.chests == saved

  Ledger { chests: saved, unsaved_moves: Map(), unsaved_listings: Map() }
}

pub fn Ledger.progress(self, id: Str) -> Progress {
  claim if @chests.get(id) is some(progress) { result == progress }

  @chests.get(id) else unplayed
}

pub fn Ledger.record(edit self, id: Str, boards: Boards, now: Moment) {
  claim @progress(id) == Progress { ..(old self).progress(id).after(boards), moved_at: now }
  claim @unsaved_moves.get(id) == boards.pair() and @unsaved_listings == old @unsaved_listings
  claim every other: Text {
    if other != id {
      @chests.get(other) == (old @chests).get(other)
        and @unsaved_moves.get(other) == (old @unsaved_moves).get(other)
    }
  }

  @chests[id] = Progress { ..@progress(id).after(boards), moved_at: now }
  @unsaved_moves[id] = boards.pair()
}

pub fn Ledger.open_link(edit self, id: Str, now: Moment) {
  claim @has_the_same_tiles(old self)

  @relist(id, opening(@next_time(now)))
}

pub fn Ledger.remove_row(edit self, id: Str, now: Moment) {
  claim @has_the_same_tiles(old self) and @progress(id).listing().is_removed()

  @relist(id, removal(@next_time(now)))
}

spec fn Ledger.has_the_same_tiles(self, other: Ledger) -> Bool {
  every id: Text {
    @progress(id).latest == other.progress(id).latest
      and @progress(id).best == other.progress(id).best
  }
}

// A change comes after all that this tab has seen, even if the clock has been set back since.
fn Ledger.next_time(self, now: Moment) -> Moment {
  claim every _, progress in @chests {
    if progress.listing().last_change() is some(last) { result >= last + 1ms }
  }

  var time = now
  for _, progress in @chests {
    if progress.listing().last_change() is some(last) { time = max(time, last + 1ms) }
  }

  time
}

// This isn't a move, so it gives this tab's tiles no say over another's.
fn Ledger.relist(edit self, id: Str, change: Listing) {
  claim @progress(id) == (old self).progress(id).relisted(change)
  claim @unsaved_moves == old @unsaved_moves
    and @unsaved_listings.get(id) == @progress(id).listing()
  claim every other: Text {
    if other != id {
      @chests.get(other) == (old @chests).get(other)
        and @unsaved_listings.get(other) == (old @unsaved_listings).get(other)
    }
  }

  @chests[id] = @progress(id).relisted(change)
  @unsaved_listings[id] = @progress(id).listing()
}

// Takes in what other tabs have saved, and keeps this tab's unsaved moves, arrivals and removals.
// `seen` has the saved moves as this tab last saw them, and `saved` is the save as it is now.
pub fn Ledger.catch_up(edit self, seen: Map<Text, Progress>, saved: Map<Text, Progress>) {
  claim @unsaved_moves == old @unsaved_moves and @unsaved_listings == old @unsaved_listings
  claim every id: Text {
    moved = (old self).with_unsaved_moves(seen, saved).get(id)
    @chests.get(id)
      == if @unsaved_listings.get(id) is some(listing) {
        some((moved else unplayed).relisted(listing))
      } else {
        moved
      }
  }

  @chests = with_listings(@with_unsaved_moves(seen, saved), @unsaved_listings)
}

fn Ledger.with_unsaved_moves(
  self,
  seen: Map<Text, Progress>,
  saved: Map<Text, Progress>,
) -> Map<Text, Progress> {
  claim every id: Text {
    result.get(id)
      == if @unsaved_moves.get(id) is some(pair) {
        some(@caught_up(id, pair, seen, saved))
      } else {
        saved.get(id)
      }
  }

  var chests = copy saved
  for id, pair in @unsaved_moves { chests[id] = @caught_up(id, pair, seen, saved) }
  chests
}

fn Ledger.caught_up(
  self,
  id: Str,
  pair: Pair,
  seen: Map<Text, Progress>,
  saved: Map<Text, Progress>,
) -> Progress {
  spec ours = @progress(id)
  claim if ours.best_match(pair) is some(best) { result.has_match_within(pair, best.area()) }
  claim match saved.get(id) {
    none => result == ours
    some(other) => if other.best_match(pair) is some(best) {
      result.has_match_within(pair, best.area())
    }
  }

  // The later move's tiles stand.
  spec earlier = seen.get(id) else unplayed
  spec now = saved.get(id) else unplayed
  claim if (now.latest, now.moved_at) == (earlier.latest, earlier.moved_at) {
    result.latest == ours.latest
  }

  claim if saved.get(id) is some(other) and (other.moved_at, ours.moved_at) is (some(a), some(b)) {
    (if a < b { result.latest == ours.latest })
      and if a > b and other.moved_at != seen.get(id)?.moved_at { result.latest == other.latest }
  }

  // A move neither lists a chest nor takes it off the list.
  claim result.recorded_listing == (saved.get(id) else ours).recorded_listing

  mine = @progress(id)
  theirs = saved.get(id) else return mine
  joined = if is_overtaken(mine, theirs, seen.get(id) else unplayed) {
    theirs.joined_with(mine, pair)
  } else {
    mine.joined_with(theirs, pair)
  }

  Progress { ..joined, recorded_listing: theirs.recorded_listing }
}

// A move that this tab had seen came before its own, even if the clock has been set back since. One
// that has just arrived came after it, unless its time says otherwise.
fn is_overtaken(mine: Progress, theirs: Progress, seen: Progress) -> Bool {
  if (theirs.latest, theirs.moved_at) == (seen.latest, seen.moved_at) { return false }
  not ((theirs.moved_at, mine.moved_at) is (some(a), some(b)) and a < b)
}
