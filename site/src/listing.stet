// Whether a chest is in the list of friends' chests, and since when.
import json { Json }

// A chest is listed if it has `arrived_at`, which is when its link was first opened since it was
// last removed. The latest opening is kept too, since another tab may have a removal that came
// between the two, and that it couldn't save.
pub data Listing {
  arrived_at: Moment? = none,
  opened_at: Moment? = none,
  removed_at: Moment? = none,
}

Listing is Json { is_saved = true }

pub const never_opened = Listing {}

// A chest that was saved before there was a list is listed, as having come before any other.
pub const older_than_the_list = opening(Moment.epoch())

pub fn opening(time: Moment) -> Listing { Listing { arrived_at: time, opened_at: time } }

pub fn removal(time: Moment) -> Listing { Listing { removed_at: time } }

pub fn Listing.is_removed(self) -> Bool { @arrived_at is none and @removed_at is not none }

pub fn Listing.last_change(self) -> Moment? { later(later(@arrived_at, @opened_at), @removed_at) }

// Takes in an opening, a removal, or all that another tab knows.
pub fn Listing.joined_with(self, other: Listing) -> Listing {
  removed_at = later(@removed_at, other.removed_at)
  var joined = Listing { removed_at }
  joined.add_opening(@arrived_at)
  joined.add_opening(@opened_at)
  joined.add_opening(other.arrived_at)
  joined.add_opening(other.opened_at)
  joined
}

fn Listing.add_opening(edit self, opened_at: Moment?) {
  time = opened_at else return
  if @removed_at is some(removed_at) and time <= removed_at { return }
  @arrived_at = min(@arrived_at else time, time)
  @opened_at = later(@opened_at, time)
}

fn later(one: Moment?, other: Moment?) -> Moment? {
  max(one else return other, other else return one)
}

// It doesn't matter which tab saves first.
pub proof fn joins_either_way_round(one: Listing, other: Listing) {
  claim one.joined_with(other) == other.joined_with(one)
}

// Whatever came before, the latest opening or removal does what the player meant by it.
pub proof fn the_latest_change_stands(listing: Listing, now: Moment) {
  require if listing.last_change() is some(time) { time < now }
  claim listing.joined_with(removal(now)).is_removed()

  // Coming back doesn't move a row, and any other opening is a new arrival.
  claim listing.joined_with(opening(now)).arrived_at
    == (listing.joined_with(never_opened).arrived_at else now)
}
