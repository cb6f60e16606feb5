// A tile as it's drawn on the workshop's pad, where it may not make a shape yet.
import ./cell { Cell, bounds, from_sketch, shifted }
import ./shape { Shape, max_span }
import ./toy { Toy }

// The squares that are pressed on a pad.
pub type Drawing = List<Cell>
  where it.all(cell => 0 <= cell.x < max_span and 0 <= cell.y < max_span)

pub fn on_pad(toy: Toy) -> Drawing { centered(from_sketch(toy.sketch)) }

// Slides a tile from the top left corner to the middle of the pad.
pub fn centered(cells: [Cell]) -> Drawing {
  box = bounds(cells)
  shifted(cells, Cell { y: (max_span - box.height) / 2, x: (max_span - box.width) / 2 })
}

pub fn shape_of(cells: [Cell]) -> Shape? {
  Shape(cells) catch _ { none }
}
