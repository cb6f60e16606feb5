// Chooses a lock's shape, from the toys or by drawing it square by square.
import ./boards { Side }
import ./cell { Cell, from_sketch }
import ./drawing { Drawing, on_pad, shape_of }
import ./shape { Flaw, Shape, max_span, max_squares, min_squares }
import ./tile_view { TileIcon }
import ./toy { Toy, name_of }

pub view ShapePicker(side: Side, edit cells: Drawing) {
  live shape = shape_of(@cells)

  <section class="picker side-{side.name}" aria-label="{side.label} lock">
    <h3>"{side.label} lock"</h3>
    <div class="drawing">
      <Pad cells={edit @cells}/>
      <div>
        <p class="name" aria-live="polite">{describe(@cells)}</p>
        <p class="muted">"Pick a toy below, or press the squares to draw a tile of your own."</p>
      </div>
    </div>
    <div class="toys">
      for toy in Toy.all {
        <button
          class="plain"
          aria-label="{toy.label} for the {side.name} lock"
          aria-pressed={@shape == toy.shape()}
          on.click={@cells = on_pad(toy)}
        >
          <TileIcon tile={from_sketch(toy.sketch)}/>
        </button>
      }
    </div>
  </section>
}

view Pad(edit cells: Drawing) {
  fn toggle(cell: Cell) {
    if @cells.has(cell) { @cells.retain(other => other != cell) } else { @cells.push(cell) }
  }

  <div class="pad">
    for y in 0..max_span {
      for x in 0..max_span {
        <button
          class="plain"
          aria-label="Row {y + 1}, column {x + 1}"
          aria-pressed={@cells.has(Cell { y, x })}
          on.click={toggle(Cell { y, x })}
        ></button>
      }
    }
  </div>
}

fn describe(cells: [Cell]) -> Text {
  name_of(Shape(cells)) catch flaw { advice(flaw) }
}

fn advice(flaw: Flaw) -> Text {
  match flaw {
    :too_small => "Use at least {min_squares} squares"
    :too_large => "Use at most {max_squares} squares"
    :in_pieces => "Join the squares edge to edge"
  }
}
