// A pair of shapes that the page may offer, along with the match that it found for them.
import ./boards {
  Boards, Layout, Pair, match_is_whole_tiles, sides_have_one_area, swapping_keeps_the_least_area,
}
import ./search { Outcome, Search }

// The page looks for nothing larger than this.
pub const max_area = 60

// Work is counted in steps and not in seconds, so a friend's device finds the same match.
pub const quick_steps = 12_000
pub const patient_steps = 400_000
const narrow_steps = 100_000
const narrow_steps_per_try = 20_000

// Ribbons go by `first_area`, which is what the pair's first search found.
pub type Offer {
  pub readonly our_match: Boards,
  pub readonly is_proven_smallest: Bool,
  pub readonly first_area: Int,
}
  claim @our_match.has_one_outline() and @our_match.area() <= @first_area
  claim if @is_proven_smallest { @our_match.pair().needs_at_least(@our_match.area()) }

pub fn Offer.is_as_good_as(self, other: Offer) -> Bool {
  @our_match.area() <= other.our_match.area()
    and (@is_proven_smallest or not other.is_proven_smallest)
}

// Takes a later search's match and label, if they're better.
pub fn Offer.updated_by(self, later: Offer) -> Offer {
  proved require later.our_match.pair() == @our_match.pair()
  claim result.our_match.pair() == @our_match.pair() and result.first_area == @first_area
  claim result.is_as_good_as(self) and result.is_as_good_as(later)

  if @is_as_good_as(later) { self } else { Offer { ..later, first_area: @first_area } }
}

// All that the player is told of an offer.
pub spec fn Offer.verdict(self) -> (Int, Bool, Int) {
  (@our_match.area(), @is_proven_smallest, @first_area)
}

// The same offer, with its locks in the pair's order.
pub fn Offer.facing(self, pair: Pair) -> Offer {
  proved require pair == @our_match.pair() or pair == @our_match.pair().swapped()
  claim result.our_match.pair() == pair and result.verdict() == @verdict()

  if pair == @our_match.pair() { return self }
  proof sides_have_one_area(@our_match)
  proof if @is_proven_smallest {
    swapping_keeps_the_least_area(@our_match.pair(), @our_match.area())
  }

  Offer { ..self, our_match: @our_match.swapped() }
}

// A search begins with the left lock, and may fall short one way round but not the other. So it
// tries both, in an order that doesn't depend on which lock is which.
pub fn find_offer(pair: Pair, full_steps: Int = quick_steps) -> Offer? {
  claim if result is some(offer) {
    offer.our_match.pair() == pair and offer.first_area == offer.our_match.area()
  }

  first = pair.in_order()
  offer =
    find_from_the_left(first, full_steps) else try find_from_the_left(first.swapped(), full_steps)
  offer.facing(pair)
}

pub proof fn is_found_either_way_round(pair: Pair, steps: Int) {
  claim find_offer(pair, full_steps: steps)?.verdict()
    == find_offer(pair.swapped(), full_steps: steps)?.verdict()
}

// Tries each area in turn, from the smallest. Once one can't be ruled out, it only makes narrow
// searches, and what it finds is merely the best known.
fn find_from_the_left(pair: Pair, full_steps: Int) -> Offer? {
  claim if result is some(offer) {
    offer.our_match.pair() == pair and offer.first_area == offer.our_match.area()
  }

  var steps = full_steps
  for area in 1..=max_area {
    // Every smaller area has been ruled out.
    invariant pair.needs_at_least(area)

    if not is_whole_tiles(pair, area) { continue }
    match Search { pair, max_area: area }.run(edit steps) {
      :impossible => {}
      :found(layout) => return checked(pair, layout, area)
      :unsure => return checked(pair, try narrow_search(pair, area), area)
    }
  }

  none
}

// Searches for much longer, which may find a smaller match or prove this one the smallest.
pub fn Offer.improved(self, full_steps: Int = patient_steps) -> Offer {
  claim result.our_match.pair() == @our_match.pair()
    and result.our_match.area() <= @our_match.area()
  claim result.first_area == @first_area

  @updated_by(find_offer(@our_match.pair(), full_steps: full_steps) else return self)
}

fn is_whole_tiles(pair: Pair, area: Int) -> Bool {
  claim every boards: Boards {
    if boards.has_one_outline() and boards.pair() == pair and boards.area() == area { result }
  } by {
    match_is_whole_tiles(boards)
  }

  area % pair.left.size == 0 and area % pair.right.size == 0
}

// The search isn't trusted to lay tiles properly, so its layout has to pass the player's rules.
fn checked(pair: Pair, layout: Layout, least_area: Int) -> Offer? {
  proved require pair.needs_at_least(least_area)

  our_match = Boards(pair, layout: layout.centered())
  if not our_match.is_match() { return none }
  Offer {
    our_match,
    is_proven_smallest: our_match.area() <= least_area,
    first_area: our_match.area(),
  }
}

fn narrow_search(pair: Pair, least_area: Int) -> Layout? {
  tile_size = max(pair.left.size, pair.right.size)
  var used = 0
  for area in least_area..=max_area {
    if not is_whole_tiles(pair, area) { continue }
    for max_gaps in tile_size..=tile_size + 3 {
      var steps = narrow_steps_per_try
      search = Search { pair, max_area: area, max_gaps }
      if search.run(edit steps) is :found(layout) { return layout }
      used += narrow_steps_per_try - steps
      if used >= narrow_steps { return none }
    }
  }

  none
}
