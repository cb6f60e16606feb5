// The sentences that tell the player how things stand.
import ./boards { Side }
import ./game { Game }

pub fn squares(count: Int) -> Text { count.with_noun("square", "squares") }

pub fn status(game: Game) -> Text {
  boards = game.shown()
  if game.is_open() {
    return "A match of {squares(boards.area())}. The chest is open!"
  }

  if game.was_refused { return "There's no room for the tile there. Try turning it." }
  if boards.tile_count() == 0 { return "Press on either board to put down a tile." }
  if boards.is_match() {
    return "Drop this tile off the board, and the rest will match."
  }

  needs = Side.all.filter_map(side => {
    count = boards.missing(side).size
    if count == 0 { none } else { some("{squares(count)} on the {side.name}") }
  })

  "Still to cover: {needs.join(" and ")}."
}
