// One lock: its board, and the tray where the next tile is turned.
import browser
import icons { Icon }
import ./board_view { Board }
import ./boards { Side }
import ./game { Game }
import ./tile_view { TileIcon }
import ./toy { name_of }

pub view Lock(edit game: Game, side: Side) {
  live tiling = @game.shown().on(side)

  // A press goes on while the focus is anywhere in its lock, so that Turn and Flip can be used.
  fn keeps_the_focus(event: BasicEvent) -> Bool {
    next = browser.event_of(event.handle)?.as<FocusEvent>()?.related_target?.as<Element>()
    next?.closest(".lock.side-{side.name}") is not none
  }

  <section
    class="lock side-{side.name}"
    aria-label="{side.label} lock"
    on.focusin={@game.switch_to(side)}
    on.focusout={if @game.is_pressed() and not keeps_the_focus(event) { @game.leave(side) }}
  >
    <div class="frame">
      <Board game={edit @game} side={side}/>
      if @game.boards.tile_count() == 0 and not @game.is_aiming {
        <div class="invitation">
          <TileIcon tile={@game.hand(side).cells}/>
          "Press anywhere to add a {name_of(@tiling.shape)} tile"
        </div>
      }
    </div>
    <div class="tray">
      <div class="hand"><TileIcon tile={@game.hand(side).cells}/></div>
      <hgroup>
        <h2>{name_of(@tiling.shape)}</h2>
        <p class="tally">{@tiling.tiles.size.with_noun("tile", "tiles")}</p>
      </hgroup>
      <button aria-label="Turn the {side.name} tile" on.click={@game.turn(side)}>
        <Icon name={icons.rotate_cw}/>"Turn"<kbd>"R"</kbd>
      </button>
      <button aria-label="Flip the {side.name} tile" on.click={@game.flip(side)}>
        <Icon name={icons.flip_horizontal_2}/>"Flip"<kbd>"F"</kbd>
      </button>
    </div>
    <p class="sr-only" aria-live="polite">
      if @game.is_aiming and @game.aim.side == side { {describe_aim(@game)} }
    </p>
  </section>
}

fn describe_aim(game: Game) -> Text {
  cell = game.aim.cell
  cover = cover_words(game.boards.left.covers(cell), game.boards.right.covers(cell))
  "Row {cell.y + 1}, column {cell.x + 1}, {cover}"
}

table cover_words(is_on_left: Bool, is_on_right: Bool) -> Str {
  true  | true  => "covered on both boards"
  true  | false => "covered on the left only"
  false | true  => "covered on the right only"
  false | false => "empty"
}
