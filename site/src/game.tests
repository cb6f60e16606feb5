import ./boards { Layout }
import ./pictures { pair_from, six_squares, sticks_and_corners, tiles_of }

fn with_sticks(picture: Str) -> Game { Game(sticks_and_corners(picture, "")) }

fn point(edit game: Game, x: Int, y: Int) {
  game.point_at(Spot { side: :left, cell: Cell { y, x } })
}

fn press(edit game: Game, x: Int, y: Int) {
  point(edit game, x, y)
  game.press()
}

fn release(edit game: Game, x: Int, y: Int) {
  point(edit game, x, y)
  game.release()
}

fn click(edit game: Game, x: Int, y: Int) {
  press(edit game, x, y)
  game.release()
}

test "a click puts a tile down by its middle, and another takes it back" {
  var game = with_sticks("")
  click(edit game, 2, 1)
  expect game.boards.left.tiles == tiles_of("/.aaa")
  click(edit game, 3, 1)
  expect game.boards.left.tiles.is_empty()
}

test "a tile slides away from an edge or a neighbor" {
  var game = with_sticks("")
  click(edit game, 0, 0)
  click(edit game, 3, 0)
  expect game.boards.left.tiles == tiles_of("aaabbb")
}

test "a tile with no room is refused, until it's turned" {
  var game = with_sticks(".aaa")
  click(edit game, 0, 0)
  expect game.was_refused and not game.can_undo()
  game.turn(:left)
  click(edit game, 0, 0)
  expect not game.was_refused and game.boards.left.tiles.sorted() == tiles_of("baaa/b/b")
}

test "a tile can be turned while it's carried, and the move is one step" {
  var game = with_sticks("aaa")
  press(edit game, 0, 0)
  game.turn(:left)
  release(edit game, 1, 0)
  expect game.boards.left.tiles == tiles_of(".a/.a/.a")
  game.undo()
  expect game.boards.left.tiles == tiles_of("aaa") and not game.can_undo()
}

test "a tile goes back if it's dropped on another, and away if it's dropped off the board" {
  var game = with_sticks("aaa/bbb")
  press(edit game, 0, 0)
  release(edit game, 0, 1)
  expect game.boards.left.tiles == tiles_of("aaa/bbb")
  press(edit game, 0, 0)
  release(edit game, -1, 0)
  expect game.boards.left.tiles == tiles_of("/bbb")
}

test "the chest shuts while a tile is carried, and opens again if that's canceled" {
  var game = Game(six_squares())
  press(edit game, 0, 0)
  point(edit game, 5, 5)
  expect not game.is_open()
  game.cancel()
  game.release()
  expect game.is_open()
}

test "Undo in the middle of a drag doesn't bring the carried tile back" {
  var game = with_sticks("")
  click(edit game, 1, 0)
  press(edit game, 1, 0)
  point(edit game, 5, 5)
  game.undo()
  game.release()
  expect game.boards.tile_count() == 0
}

test "taking back a tile in the middle leaves the ones before and after it, and the other board" {
  var game = Game(sticks_and_corners("aaa/bbb/ccc", "aab/abb"))
  click(edit game, 1, 1)
  expect game.boards == sticks_and_corners("aaa//ccc", "aab/abb")
}

// A few cells about the top left corner, so that tiles meet, and some are off the board.
type Near = Int where -1 <= it <= 4

type Step =
  | click(Side, Near, Near)
  | drag(Side, from: (Near, Near), to: (Near, Near))
  | point(Side, Near, Near)
  | press
  | release
  | switch_to(Side)
  | leave(Side)
  | cancel
  | turn
  | flip
  | clear
  | undo
  | redo

fn take_step(edit game: Game, step: Step) {
  match step {
    :click(side, x, y) => take_step(edit game, :drag(side, from: (x, y), to: (x, y)))
    :drag(side, from, to) => {
      game.point_at(Spot { side, cell: Cell { y: from.1, x: from.0 } })
      game.press()
      game.point_at(Spot { side, cell: Cell { y: to.1, x: to.0 } })
      game.release()
    }
    :point(side, x, y) => game.point_at(Spot { side, cell: Cell { y, x } })
    :press => game.press()
    :release => game.release()
    :switch_to(side) => game.switch_to(side)
    :leave(side) => game.leave(side)
    :cancel => game.cancel()
    :turn => game.turn(game.aim.side)
    :flip => game.flip(game.aim.side)
    :clear => game.clear()
    :undo => game.undo()
    :redo => game.redo()
  }
}

test "Undo and Redo walk along a plain list of all that the boards have been" (steps: List<Step>) {
  pair = pair_from("##/#", "###/.###")
  layout = Layout { left: tiles_of("aab/abb"), right: tiles_of("aaa/.aaa") }
  var game = Game(Boards(pair, layout: layout))
  var timeline: List<Boards> = [copy game.boards], now = 0
  for step in steps + List.filled(steps.size, Step.undo) + List.filled(steps.size, Step.redo) {
    take_step(edit game, step)
    match step {
      :undo => now = max(now - 1, 0)
      :redo => now = min(now + 1, timeline.size - 1)
      else => if game.boards != timeline[now] {
        now += 1
        timeline.truncate(now)
        timeline.push(copy game.boards)
      }
    }

    expect game.boards == timeline[now] and game.boards.pair() == pair
    expect (game.can_undo(), game.can_redo()) == (now > 0, now < timeline.size - 1)
    if game.preview() is some(tile) {
      expect tile.has(game.aim.cell) and pair.on(game.aim.side).accepts(tile)
    }
  }
}
