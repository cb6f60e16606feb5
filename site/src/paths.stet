// SVG paths for groups of cells. A cell is `unit` wide, so that every coordinate is whole.
import ./cell { Cell }

pub const unit = 100

// How far a tile's body is set in from its cells' edges. A round stroke fills most of that back.
const inset = 16

pub fn body_path(tile: [Cell]) -> Text {
  narrow = unit - 2 * inset
  wide = narrow + unit
  var path = ""
  for cell in tile {
    joins_right = has_neighbor(tile, cell, 1, 0)
    joins_below = has_neighbor(tile, cell, 0, 1)
    is_block = joins_right and joins_below and has_neighbor(tile, cell, 1, 1)
    if joins_right {
      path += slab(cell, wide, if is_block { wide } else { narrow })
    }

    if joins_below { path += slab(cell, narrow, wide) }
  }

  path
}

fn slab(cell: Cell, width: Int, height: Int) -> Text {
  "M{cell.x * unit + inset} {cell.y * unit + inset}h{width}v{height}h-{width}z"
}

// Each edge that has one of the cells on just one side of it.
pub fn border_path(cells: [Cell]) -> Text {
  var path = ""
  for cell in cells {
    (x, y) = (cell.x * unit, cell.y * unit)
    if not has_neighbor(cells, cell, 0, -1) { path += "M{x} {y}h{unit}" }
    if not has_neighbor(cells, cell, 0, 1) { path += "M{x} {y + unit}h{unit}" }
    if not has_neighbor(cells, cell, -1, 0) { path += "M{x} {y}v{unit}" }
    if not has_neighbor(cells, cell, 1, 0) { path += "M{x + unit} {y}v{unit}" }
  }

  path
}

fn has_neighbor(cells: [Cell], cell: Cell, x: Int, y: Int) -> Bool {
  cells.has(cell.plus(Cell { y, x }))
}
