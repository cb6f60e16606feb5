// What presses and drags do to the boards. The mouse, a finger and the keys all come through here.
import extra/undo
import ./boards { Boards, Side }
import ./cell { Cell }
import ./hand { Hand }
import ./hint { Hint, hint_for }
import ./shape { Tile }
import ./tiling { is_on_board }

pub data Spot { side: Side, cell: Cell }

// A press on a tile holds it. It's carried once the pointer has left that cell, or it has been
// turned or flipped.
type Gesture = idle | placing | holding(Tile) | carrying(Tile)

// The boards don't change until a gesture ends, so one that's interrupted loses nothing.
pub type Game {
  pub readonly boards: Boards,
  pub readonly aim: Spot = Spot { side: :left, cell: Cell { y: 4, x: 4 } },
  pub readonly is_aiming: Bool = false,
  pub readonly was_refused: Bool = false,
  pub readonly hint: Hint? = none,
  gesture: Gesture = :idle,
  left_hand: Hand,
  right_hand: Hand,
  history: undo.History<Boards> = undo.History<Boards>.new(),
}
  // The tile that's held or carried is still on its board.
  claim if @lifted() is some(tile) { @boards.on(@aim.side).tiles.has(tile) }
  claim if @gesture is :holding(tile) { tile.has(@aim.cell) }
  // Letting go takes a held tile away, so it's never one that the player has put in a new pose.
  claim if @gesture is :holding(tile) { @hand(@aim.side) == Hand(tile, @aim.cell) }
  claim if @gesture is :carrying(_) { @is_aiming }
  claim @history.max_steps > 0
  // Pointing, pressing, dragging, turning and canceling change no tile, and nothing that Undo would
  // do.
  claim every method except [release, change_to, clear, take_hint, undo, redo] {
    @boards == old @boards and identical(@history, old @history)
  }
  // Every change is one step for Undo, and what changes nothing isn't a step.
  claim every method except [undo, redo] {
    if @boards == old @boards {
      identical(@history, old @history)
    } else {
      @undone().boards == old @boards
    }
  }

pub fn Game.new(boards: Boards) -> Game {
  claim result.boards == boards

  Game {
    boards,
    left_hand: Hand.by_the_middle(boards.left.shape.first_pose()),
    right_hand: Hand.by_the_middle(boards.right.shape.first_pose()),
  }
}

pub fn Game.hand(self, side: Side) -> read Hand {
  if side == :left { @left_hand } else { @right_hand }
}

pub fn Game.turn(edit self, side: Side) { @pose(side, @hand(side).turned()) }

pub fn Game.flip(edit self, side: Side) { @pose(side, @hand(side).flipped()) }

// A held tile is carried from here on, even if its new pose looks like the old.
fn Game.pose(edit self, side: Side, hand: Hand) {
  claim @hand(side) == hand and @lifted() == old @lifted()
  claim if side == @aim.side { @gesture is not :holding(_) } else { @gesture == old @gesture }

  if @gesture is :holding(tile) and side == @aim.side {
    @gesture = :carrying(tile)
    @is_aiming = true
  }

  if side == :left { @left_hand = hand } else { @right_hand = hand }
}

pub fn Game.is_pressed(self) -> Bool { @gesture != :idle }

spec fn Game.lifted(self) -> Tile? {
  if @gesture is :holding(tile) | :carrying(tile) { tile } else { none }
}

// A gesture stays with the board that it began on.
pub fn Game.point_at(edit self, spot: Spot) {
  claim @lifted() == old @lifted()

  if @is_pressed() and spot.side != @aim.side { return }
  if @gesture is :holding(tile) and spot != @aim { @gesture = :carrying(tile) }
  @aim = spot
  @is_aiming = true
}

// Moves over to a lock without pointing at any of its cells.
pub fn Game.switch_to(edit self, side: Side) {
  claim @lifted() == old @lifted()
  claim if not old @is_pressed() { @aim.side == side }

  if @is_pressed() or side == @aim.side { return }
  @aim.side = side
  @is_aiming = false
}

pub fn Game.leave(edit self, side: Side) {
  if side != @aim.side { return }
  @cancel()
  @is_aiming = false
}

pub fn Game.cancel(edit self) { @gesture = :idle }

pub fn Game.press(edit self) {
  claim if not old @is_pressed() { @lifted() == @boards.on(@aim.side).tile_at(@aim.cell) }

  if @is_pressed() { return }
  @gesture = :placing
  if @boards.on(@aim.side).tile_at(@aim.cell) is some(tile) {
    @pose(@aim.side, Hand(tile, @aim.cell))
    @gesture = :holding(tile)
  }
}

// A tile that's clicked, or carried off the board, is taken away. One with no room goes back.
pub fn Game.release(edit self) {
  spec side = old @aim.side
  spec before = (old @boards).on(side).tiles
  spec others = before.filter(tile => (old self).lifted() != some(tile))
  claim if old @gesture is :holding(_) { @boards.on(side).tiles == others }
  claim if old @is_pressed() and old @gesture is not :holding(_) {
    match (old self).preview() {
      none => @boards.on(side).tiles == others
      some(tile) => if (old self).shown().on(side).fits(tile) {
        @boards.on(side).tiles == others + [tile] and not @was_refused
      } else {
        @boards == old @boards and @was_refused
      }
    }
  }

  // No tile is lost but the one that was picked up, and that one only by a click or off the board.
  claim every tile in others { @boards.on(side).tiles.has(tile) }
  claim if old @gesture is :carrying(_) and is_on_board(old @aim.cell) {
    @boards.on(side).tiles.size == before.size
  }

  claim @boards.on(side.other()) == (old @boards).on(side.other())
  claim @boards.pair() == (old @boards).pair()

  if not @is_pressed() { return }
  var next = @shown()
  if @gesture is :holding(tile) { next.on(@aim.side).remove(tile) }
  has_room = if @preview() is some(tile) { next.on(@aim.side).place(tile) } else { true }
  @settle()
  if has_room { @change_to(next) } else { @was_refused = true }
}

// The boards as they're drawn, which is without a tile that's being carried.
pub fn Game.shown(self) -> Boards {
  claim result.on(@aim.side).tiles
    == @boards.on(@aim.side).tiles.filter(tile => @gesture != :carrying(tile))
  claim result.on(@aim.side.other()) == @boards.on(@aim.side.other())
  claim result.pair() == @boards.pair()
  claim if @gesture is :carrying(_) { result.tile_count() == @boards.tile_count() - 1 }

  var boards = @boards
  if @gesture is :carrying(tile) { boards.on(@aim.side).remove(tile) }
  boards
}

// The tile that hovers under the pointer, whether or not there's room for it.
pub fn Game.preview(self) -> Tile? {
  if not @is_aiming or not is_on_board(@aim.cell) or @tile_under_aim() is not none { return none }
  @hand(@aim.side).landing(@shown().on(@aim.side), @aim.cell)
}

// The tile that a click would take away.
pub fn Game.tile_under_aim(self) -> Tile? {
  if not @is_aiming or @gesture is :carrying(_) { return none }
  @boards.on(@aim.side).tile_at(@aim.cell)
}

pub fn Game.is_open(self) -> Bool {
  claim result == (@boards.has_one_outline() and @gesture is not :carrying(_))
  claim if result { @shown() == @boards }

  @boards.is_match() and @gesture is not :carrying(_)
}

// Makes one step for Undo.
pub fn Game.change_to(edit self, boards: Boards) {
  claim @boards == boards

  @settle()
  if boards != @boards { @history.record(replace(edit @boards, boards)) }
}

pub fn Game.clear(edit self) {
  claim @boards.tile_count() == 0 and @boards.pair() == (old @boards).pair()

  @change_to(Boards(@boards.pair()))
}

pub fn Game.take_hint(edit self, goal: Boards) {
  // A hint takes no tile away, and adds at most one.
  claim every side: Side {
    every tile in (old @boards).on(side).tiles { @boards.on(side).tiles.has(tile) }
  }

  claim @boards.tile_count() <= (old @boards).tile_count() + 1
  claim @boards.pair() == (old @boards).pair()

  hint = hint_for(@boards, goal)
  var next = copy @boards
  if hint is :add(side, tile) { next.on(side).place(tile) }
  @change_to(next)
  @hint = hint
}

pub fn Game.can_undo(self) -> Bool { @history.can_undo() }

pub fn Game.can_redo(self) -> Bool { @history.can_redo() }

pub fn Game.undo(edit self) {
  claim if old @can_undo() { @redone().boards == old @boards } else { @boards == old @boards }

  @settle()
  @history.undo(edit @boards)
}

pub fn Game.redo(edit self) {
  claim if old @can_redo() { @undone().boards == old @boards } else { @boards == old @boards }

  @settle()
  @history.redo(edit @boards)
}

// A claim can't edit a game, so these give it what Undo and Redo would leave.
fn Game.undone(self) -> Game {
  var game = self
  game.undo()
  game
}

fn Game.redone(self) -> Game {
  var game = self
  game.redo()
  game
}

fn Game.settle(edit self) {
  @cancel()
  @was_refused = false
  @hint = none
}
