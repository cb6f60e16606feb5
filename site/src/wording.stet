// The sentences that tell the player how things stand.
import ./boards { Boards, Side }
import ./carried { Carried }
import ./game { Game }
import ./hint { Hint }
import ./offer { Offer }
import ./ribbon { ribbon_for }

pub fn squares(count: Int) -> Text { count.with_noun("square", "squares") }

// How many of the list's chests were found.
pub fn tally(found: Int, listed: Int) -> Text {
  if found == 0 { "No chest found." } else { "{found} of {listed.with_noun("chest", "chests")}" }
}

// What the page calls its own result.
pub fn standing(offer: Offer) -> Str {
  claim result == "best known" or offer.our_match.pair().needs_at_least(offer.our_match.area())

  if offer.is_proven_smallest { "proven smallest" } else { "best known" }
}

// `best` is the player's smallest match so far, and `carried` is a friend's, if this is a reply.
pub fn status(game: Game, offer: Offer, best: Boards?, carried: Carried?) -> Text {
  boards = game.shown()
  if game.is_open() and ribbon_for(boards, offer) is some(ribbon) {
    outlook = outlook_for(boards, offer, best, carried)
    return "A match of {squares(boards.area())} wins the {ribbon.name} ribbon! {outlook}"
  }

  if game.hint is some(hint) { return explain(hint) }
  if game.was_refused { return "There's no room for the tile there. Try turning it." }
  if boards.tile_count() == 0 {
    return "Start on either board. Squares will glow until both cover them."
  }

  if boards.is_match() {
    return "Drop this tile off the board, and the rest will match."
  }

  needs = Side.all.filter_map(side => {
    count = boards.missing(side).size
    if count == 0 { none } else { some("{squares(count)} on the {side.name}") }
  })

  "Still to cover: {needs.join(" and ")}."
}

fn explain(hint: Hint) -> Text {
  match hint {
    :add(side, _) => "Here's a tile for the {side.name} board."
    :stray(side, _) => "Our match does without the marked tile on the {side.name}."
    :on_track => "These tiles can all stay. The rest is yours to find."
  }
}

// Each of these sentences is a promise, and is only said when it's true.
fn outlook_for(boards: Boards, offer: Offer, best: Boards?, carried: Carried?) -> Str {
  spec area = boards.area()
  spec locks = offer.our_match.pair()
  spec friends_is_smaller = carried is some(theirs)
    and (theirs.boards.pair() == locks or theirs.boards.pair().swapped() == locks)
    and theirs.boards.area() < area
  spec knows_smaller = offer.our_match.area() < area
    or (best is some(mine) and mine.area() < area)
    or friends_is_smaller
  claim if result == "None is smaller." { offer.our_match.pair().needs_at_least(area) }
  claim if result == "We know of none smaller." { not knows_smaller }
  claim if result == "There's a smaller one." { knows_smaller }
  claim if friends_is_smaller and area >= offer.our_match.area() {
    result == "There's a smaller one."
  }

  claim (result == "You beat our best.") == (area < offer.our_match.area())

  // There's no other sentence, so one that's reworded has to be claimed afresh.
  claim result is "None is smaller." | "We know of none smaller." | "There's a smaller one."
    | "You beat our best."

  if boards.area() < offer.our_match.area() { return "You beat our best." }
  smallest = min(offer.our_match.area(), best?.area() else boards.area())
  if smallest < boards.area() { return "There's a smaller one." }
  if carried is some(theirs)
      and theirs.is_for(offer.our_match.pair())
      and theirs.boards.area() < boards.area() {
    return "There's a smaller one."
  }

  if offer.is_proven_smallest { "None is smaller." } else { "We know of none smaller." }
}
