// What presses and drags do to the boards. The mouse, a finger and the keys all come through here.
import extra/undo
import ./boards { Boards, Side }
import ./cell { Cell }
import ./hand { Hand }
import ./hint { Hint, hint_for }
import ./shape { Tile }
import ./tiling { is_on_board }

pub data Spot { side: Side, cell: Cell }

// A press on a tile holds it, and it's carried once the pointer has left that cell.
type Gesture = idle | placing | holding(Tile) | carrying(Tile)

// The boards don't change until a gesture ends, so one that's interrupted loses nothing.
pub type Game {
  pub readonly boards: Boards,
  pub readonly aim: Spot = Spot { side: :left, cell: Cell { y: 4, x: 4 } },
  pub readonly is_aiming: Bool = false,
  pub readonly was_refused: Bool = false,
  pub readonly hint: Hint? = none,
  gesture: Gesture = :idle,
  left_hand: Hand,
  right_hand: Hand,
  history: undo.History<Boards> = undo.History<Boards>.new(),
}

pub fn Game.new(boards: Boards) -> Game {
  Game {
    boards,
    left_hand: Hand.by_the_middle(boards.left.shape.first_pose()),
    right_hand: Hand.by_the_middle(boards.right.shape.first_pose()),
  }
}

pub fn Game.hand(self, side: Side) -> edit Hand {
  if side == :left { @left_hand } else { @right_hand }
}

pub fn Game.is_pressed(self) -> Bool { @gesture != :idle }

// A gesture stays with the board that it began on.
pub fn Game.point_at(edit self, spot: Spot) {
  if @is_pressed() and spot.side != @aim.side { return }
  if @gesture is :holding(tile) and spot != @aim { @gesture = :carrying(tile) }
  @aim = spot
  @is_aiming = true
}

pub fn Game.leave(edit self, side: Side) {
  if side != @aim.side { return }
  @cancel()
  @is_aiming = false
}

pub fn Game.cancel(edit self) { @gesture = :idle }

pub fn Game.press(edit self) {
  if @is_pressed() { return }
  @gesture = :placing
  if @boards.on(@aim.side).tile_at(@aim.cell) is some(tile) {
    @hand(@aim.side) = Hand(tile, @aim.cell)
    @gesture = :holding(tile)
  }
}

// A tile that's clicked, or carried off the board, is taken away. One with no room goes back.
pub fn Game.release(edit self) {
  if not @is_pressed() { return }
  var next = @shown()
  if @gesture is :holding(tile) { next.on(@aim.side).remove(tile) }
  has_room = if @preview() is some(tile) { next.on(@aim.side).place(tile) } else { true }
  @settle()
  if has_room { @change_to(next) } else { @was_refused = true }
}

// The boards as they're drawn, which is without a tile that's being carried.
pub fn Game.shown(self) -> Boards {
  var boards = @boards
  if @gesture is :carrying(tile) { boards.on(@aim.side).remove(tile) }
  boards
}

// The tile that hovers under the pointer, whether or not there's room for it.
pub fn Game.preview(self) -> Tile? {
  if not @is_aiming or not is_on_board(@aim.cell) or @tile_under_aim() is not none { return none }
  @hand(@aim.side).landing(@shown().on(@aim.side), @aim.cell)
}

// The tile that a click would take away.
pub fn Game.tile_under_aim(self) -> Tile? {
  if not @is_aiming or @gesture is :carrying(_) { return none }
  @boards.on(@aim.side).tile_at(@aim.cell)
}

pub fn Game.is_open(self) -> Bool {
  claim result == (@boards.has_one_outline() and @gesture is not :carrying(_))
  claim if result { @shown() == @boards }

  @boards.is_match() and @gesture is not :carrying(_)
}

// Makes one step for Undo.
pub fn Game.change_to(edit self, boards: Boards) {
  @settle()
  if boards != @boards { @history.record(replace(edit @boards, boards)) }
}

pub fn Game.clear(edit self) { @change_to(Boards(@boards.pair())) }

pub fn Game.take_hint(edit self, goal: Boards) {
  hint = hint_for(@boards, goal)
  var next = copy @boards
  if hint is :add(side, tile) { next.on(side).place(tile) }
  @change_to(next)
  @hint = hint
}

pub fn Game.can_undo(self) -> Bool { @history.can_undo() }

pub fn Game.can_redo(self) -> Bool { @history.can_redo() }

pub fn Game.undo(edit self) {
  @settle()
  @history.undo(edit @boards)
}

pub fn Game.redo(edit self) {
  @settle()
  @history.redo(edit @boards)
}

fn Game.settle(edit self) {
  @cancel()
  @was_refused = false
  @hint = none
}
