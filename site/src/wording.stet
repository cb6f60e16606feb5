// The sentences that tell the player how things stand.
import ./boards { Side }
import ./game { Game }
import ./hint { Hint }
import ./offer { Offer }
import ./ribbon { Ribbon, ribbon_for }

pub fn squares(count: Int) -> Text { count.with_noun("square", "squares") }

pub fn status(game: Game, offer: Offer) -> Text {
  boards = game.shown()
  if game.is_open() and ribbon_for(boards, offer) is some(ribbon) {
    outlook = outlook_for(ribbon, offer.is_proven_smallest)
    return "A match of {squares(boards.area())} wins the {ribbon.name} ribbon! {outlook}"
  }

  if game.hint is some(hint) { return explain(hint) }
  if game.was_refused { return "There's no room for the tile there. Try turning it." }
  if boards.tile_count() == 0 {
    return "Start on either board. Squares will glow until both cover them."
  }

  if boards.is_match() {
    return "Drop this tile off the board, and the rest will match."
  }

  needs = Side.all.filter_map(side => {
    count = boards.missing(side).size
    if count == 0 { none } else { some("{squares(count)} on the {side.name}") }
  })

  "Still to cover: {needs.join(" and ")}."
}

fn explain(hint: Hint) -> Text {
  match hint {
    :add(side, _) => "Here's a tile for the {side.name} board."
    :stray(side, _) => "Our match does without the marked tile on the {side.name}."
    :on_track => "These tiles can all stay. The rest is yours to find."
  }
}

table outlook_for(ribbon: Ribbon, is_proven_smallest: Bool) -> Str {
  :rainbow | _     => "You beat our best."
  :gold    | true  => "None is smaller."
  :gold    | false => "We know of none smaller."
  _        | _     => "There's a smaller one."
}
