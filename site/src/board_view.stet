// One board: what it shows, and how the pointer and the keys reach the game.
import ./boards { Side }
import ./cell { Cell, origin }
import ./double_press
import ./game { Game, Spot }
import ./paths { body_path, border_path, unit }
import ./tile_view { Brick }
import ./tiling { board_size }
import ./toy { name_of }

const extent = board_size * unit

const every_cell: List<Cell> =
  List.filled_by(board_size * board_size, i => Cell { y: i / board_size, x: i % board_size })

const grid_path: Text = every_cell.map(cell => border_path([cell])).join("")

pub view Board(edit game: Game, side: Side) {
  // The pointer that began the gesture. Any other finger is ignored until it ends.
  var pointer = 0

  fn is_stray(event: PointerEvent) -> Bool {
    @game.is_pressed() and (event.id != @pointer or @game.aim.side != side)
  }

  fn follow(event: PointerEvent) {
    if not is_stray(event) { @game.point_at(Spot { side, cell: cell_under(event) }) }
  }

  fn press(event: PointerEvent) {
    if event.button != 0 or event.ctrl or @game.is_pressed() { return }
    @pointer = event.id
    follow(event)
    @game.press()
  }

  fn release(event: PointerEvent) {
    if is_stray(event) { return }
    follow(event)
    @game.release()
  }

  fn move_cursor(step: Cell) {
    @game.point_at(Spot { side, cell: nearest_on_board(@game.aim.cell.plus(step)) })
  }

  fn use_key(event: KeyEvent) {
    if @game.is_pressed() or event.alt or event.ctrl or event.meta { return }
    step = step_for(event.key) else return
    event.prevent_default()
    move_cursor(step)
    if event.key is "Enter" | " " and not event.repeat {
      @game.press()
      @game.release()
    }
  }

  <svg
    class="board"
    viewBox="0 0 {extent} {extent}"
    role="application"
    tabindex="0"
    aria-label="{side.label} board"
    aria-description="Arrow keys move. Enter adds or takes back a {name_of(@game.boards.on(side).shape)} tile."
    on.pointerdown={if double_press.admit(event) { press(event) }}
    on.pointermove={follow(event)}
    on.pointerup={release(event)}
    on.pointerleave={if not @game.is_pressed() { @game.leave(side) }}
    on.pointercancel={if not is_stray(event) { @game.leave(side) }}
    on.contextmenu.prevent={if not event.touch { @game.turn(side) }}
    on.keydown={use_key(event)}
    on.keyup={if event.key == "Tab" { move_cursor(origin) }}
    on.blur={if not @game.is_pressed() { @game.leave(side) }}
  >
    <path class="grid" d={grid_path}/>
    <Tiles game={@game} side={side}/>
    if @game.is_aiming { <Aim game={@game} side={side}/> }
  </svg>
}

view Tiles(game: Game, side: Side) {
  live boards = game.shown()

  for cell in @boards.missing(side) key "{cell.x},{cell.y}" {
    <rect class="wanted" x={cell.x * unit} y={cell.y * unit} width={unit} height={unit} rx="22"/>
  }
  for tile in @boards.on(side).tiles key body_path(tile) {
    <g class="placed"><Brick tile={tile}/></g>
  }
  for cell in @boards.missing(side.other()) key "{cell.x},{cell.y}" {
    <circle class="unmatched" cx={cell.x * unit + unit / 2} cy={cell.y * unit + unit / 2} r="23"/>
  }
  if game.hint is some(:add(hinted, tile) | :stray(hinted, tile)) and hinted == side {
    <path class="hinted" d={border_path(tile)}/>
  }
  if game.is_open() {
    <path class="outline" d={border_path(@boards.on(side).covered)}/>
  }
}

// The board that's aimed at shows the tile that would go there, and the other shows its shadow.
view Aim(game: Game, side: Side) {
  cell = game.aim.cell

  if game.preview() is some(tile) {
    if game.aim.side == side {
      <g class="preview" class.blocked={not game.shown().on(side).fits(tile)}>
        <Brick tile={tile}/>
      </g>
    } else {
      <path class="echo" d={border_path(tile)}/>
    }
  }
  if game.aim.side == side {
    if game.tile_under_aim() is some(tile) { <path class="liftable" d={body_path(tile)}/> }
    <rect class="cursor" x={cell.x * unit} y={cell.y * unit} width={unit} height={unit} rx="16"/>
  }
}

fn cell_under(event: PointerEvent) -> Cell {
  Cell { y: line_at(event.y / event.height), x: line_at(event.x / event.width) }
}

// Anything past an edge counts as the first line outside it.
fn line_at(fraction: F64) -> Int {
  (fraction * F64(board_size)).floor().to_int_clamped(-1, board_size)
}

fn nearest_on_board(cell: Cell) -> Cell {
  Cell { y: cell.y.clamp(0, board_size - 1), x: cell.x.clamp(0, board_size - 1) }
}

table step_for(key: Str) -> Cell? {
  "ArrowLeft"    => Cell { y: 0, x: -1 }
  "ArrowRight"   => Cell { y: 0, x: 1 }
  "ArrowUp"      => Cell { y: -1, x: 0 }
  "ArrowDown"    => Cell { y: 1, x: 0 }
  "Enter" or " " => Cell { y: 0, x: 0 }
  else           => none
}
