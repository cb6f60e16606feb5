import ./pictures { sticks_and_corners, tiles_of }

fn with_sticks(picture: Str) -> Game { Game(sticks_and_corners(picture, "")) }

fn point(edit game: Game, x: Int, y: Int) {
  game.point_at(Spot { side: :left, cell: Cell { y, x } })
}

fn press(edit game: Game, x: Int, y: Int) {
  point(edit game, x, y)
  game.press()
}

fn release(edit game: Game, x: Int, y: Int) {
  point(edit game, x, y)
  game.release()
}

fn click(edit game: Game, x: Int, y: Int) {
  press(edit game, x, y)
  game.release()
}

test "a click puts a tile down by its middle, and another takes it back" {
  var game = with_sticks("")
  click(edit game, 2, 1)
  expect game.boards.left.tiles == tiles_of("/.aaa")
  click(edit game, 3, 1)
  expect game.boards.left.tiles.is_empty()
}

test "a tile slides away from an edge or a neighbor" {
  var game = with_sticks("")
  click(edit game, 0, 0)
  click(edit game, 3, 0)
  expect game.boards.left.tiles == tiles_of("aaabbb")
}

test "a tile with no room is refused, until it's turned" {
  var game = with_sticks(".aaa")
  click(edit game, 0, 0)
  expect game.was_refused and not game.can_undo()
  game.hand(:left).turn()
  click(edit game, 0, 0)
  expect not game.was_refused and game.boards.left.tiles.sorted() == tiles_of("baaa/b/b")
}

test "a tile can be turned while it's carried, and the move is one step" {
  var game = with_sticks("aaa")
  press(edit game, 0, 0)
  game.hand(:left).turn()
  release(edit game, 1, 0)
  expect game.boards.left.tiles == tiles_of(".a/.a/.a")
  game.undo()
  expect game.boards.left.tiles == tiles_of("aaa") and not game.can_undo()
}

test "a tile goes back if it's dropped on another, and away if it's dropped off the board" {
  var game = with_sticks("aaa/bbb")
  press(edit game, 0, 0)
  release(edit game, 0, 1)
  expect game.boards.left.tiles == tiles_of("aaa/bbb")
  press(edit game, 0, 0)
  release(edit game, -1, 0)
  expect game.boards.left.tiles == tiles_of("/bbb")
}

test "the chest shuts while a tile is carried, and opens again if that's canceled" {
  var game = Game(sticks_and_corners("aaa/bbb", "aab/abb"))
  press(edit game, 0, 0)
  point(edit game, 5, 5)
  expect not game.is_open()
  game.cancel()
  game.release()
  expect game.is_open()
}

test "Undo in the middle of a drag doesn't bring the carried tile back" {
  var game = with_sticks("")
  click(edit game, 1, 0)
  press(edit game, 1, 0)
  point(edit game, 5, 5)
  game.undo()
  game.release()
  expect game.boards.tile_count() == 0
}
