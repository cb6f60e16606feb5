import ./boards { Boards, Pair, Side }
import ./game { Game, Spot }
import ./offer { find_offer }
import ./polyominoes { drawable_tiles, slid, turns_and_flips }
import ./shape { Shape }
import ./toy { Toy }

// Turns and flips the tile in hand, as a player would, until a click lays it just so.
fn lay(edit game: Game, side: Side, tile: Tile) {
  for attempt in 1..=8 {
    for cell in tile {
      game.point_at(Spot { side, cell })
      if game.preview() != tile { continue }
      game.press()
      game.release()
      return
    }

    game.turn(side)
    if attempt == 4 { game.flip(side) }
  }
}

test "each drawable tile can be laid in every pose, in every corner" {
  for drawing in drawable_tiles() {
    var game = Game(Boards(Pair { left: Shape(drawing), right: Toy.domino.shape() }))
    for pose in turns_and_flips(drawing) {
      down = 9 - (pose.map(it => it.y).max() else 0)
      across = 9 - (pose.map(it => it.x).max() else 0)
      for (y, x) in [(0, 0), (0, across), (down, 0), (down, across)] {
        game.clear()
        lay(edit game, :left, slid(pose, y, x))
        expect game.boards.left.tiles == [slid(pose, y, x)]
      }
    }
  }
}

test "a player can lay the page's match for each drawable tile, and only its last tile opens it" {
  for drawing in drawable_tiles() {
    pair = Pair { left: Toy.corner.shape(), right: Shape(drawing) }
    goal = (find_offer(pair) else panic("corners have a match with every tile")).our_match
    var game = Game(Boards(pair))
    for side in Side.all {
      for tile in goal.on(side).tiles {
        expect not game.is_open()
        lay(edit game, side, tile)
      }
    }

    expect game.is_open() and game.boards == goal
  }
}
