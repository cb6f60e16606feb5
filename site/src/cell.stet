// The squares of a grid, and the ways to move a group of them.
import json { Json }
import ./motion { Facing, Motion, is_in_reading_order, slide }

// The row comes first, so that cells sort in reading order.
pub data Cell { y: Int, x: Int }
Cell is Ordered
Cell is Json

pub const origin = Cell { y: 0, x: 0 }

pub fn Cell.plus(self, step: Cell) -> Cell { Cell { y: @y + step.y, x: @x + step.x } }

pub fn Cell.minus(self, other: Cell) -> Cell { Cell { y: @y - other.y, x: @x - other.x } }

// The number of steps from one cell to another, along rows and columns.
pub fn Cell.distance(self, other: Cell) -> Int { (@y - other.y).abs() + (@x - other.x).abs() }

// A quarter turn clockwise about the origin.
pub fn Cell.turned(self) -> Cell { Cell { y: @x, x: -@y } }

pub fn Cell.flipped(self) -> Cell { Cell { y: @y, x: -@x } }

// One of the eight ways to lay something flat on the grid.
pub type Symmetry { is_flipped: Bool, has_half_turn: Bool, has_quarter_turn: Bool }

pub const symmetries: List<Symmetry> = List.filled_by(8, i => Symmetry {
  is_flipped: i >= 4,
  has_half_turn: i % 4 >= 2,
  has_quarter_turn: i % 2 == 1,
})

pub spec fn Symmetry.motion(self) -> Motion {
  facing = Facing {
    swaps_axes: @has_quarter_turn,
    mirrors_y: @has_half_turn != (@is_flipped and @has_quarter_turn),
    mirrors_x: @has_half_turn != (@is_flipped or @has_quarter_turn),
  }

  Motion { facing, down: 0, across: 0 }
}

pub proof fn symmetries_are_complete(facing: Facing) {
  claim any symmetry in symmetries { symmetry.motion().facing == facing }
}

pub fn Symmetry.apply(self, cells: [Cell]) -> List<Cell> {
  claim is_one_for_one(cells, result)
  claim @motion().lays(cells, result)

  cells.map(cell => @move(cell)).sorted()
}

fn Symmetry.move(self, cell: Cell) -> Cell {
  claim @motion().takes(cell, result)

  flipped = if @is_flipped { cell.flipped() } else { cell }
  turned = if @has_quarter_turn { flipped.turned() } else { flipped }
  if @has_half_turn { turned.turned().turned() } else { turned }
}

// No cell was lost, and no two were moved to the same place.
pub spec fn is_one_for_one(before: [Cell], after: [Cell]) -> Bool {
  after.size == before.size
    and if before.all_distinct(cell => cell) { after.all_distinct(cell => cell) }
}

// The smallest rectangle that holds some cells.
pub data Bounds { corner: Cell, width: Int, height: Int }

pub fn Bounds.span(self) -> Int { max(@width, @height) }

pub fn bounds(cells: [Cell]) -> Bounds {
  first = cells.first() else return Bounds { corner: origin, width: 0, height: 0 }
  var low = first, high = first
  for cell in cells {
    low = Cell { y: min(low.y, cell.y), x: min(low.x, cell.x) }
    high = Cell { y: max(high.y, cell.y), x: max(high.x, cell.x) }
  }

  Bounds { corner: low, width: high.x - low.x + 1, height: high.y - low.y + 1 }
}

pub fn shifted(cells: [Cell], step: Cell) -> List<Cell> { cells.map(cell => cell.plus(step)) }

// The same cells in reading order, pushed into the top left corner.
pub fn tidied(cells: [Cell]) -> List<Cell> {
  claim is_one_for_one(cells, result)
  claim slide(-bounds(cells).corner.y, -bounds(cells).corner.x).lays(cells, result)
  claim if cells.all_distinct(cell => cell) { is_in_reading_order(result) }

  corner = bounds(cells).corner
  cells.map(cell => cell.minus(corner)).sorted()
}

// Whether each cell can be reached from any other, by steps across shared edges.
pub fn are_joined(cells: [Cell]) -> Bool {
  var reached = cells.first_items(1).list()
  for _ in cells {
    reached = cells.filter(cell => reached.any(other => other.distance(cell) <= 1))
  }

  reached.size == cells.size
}

// Reads a sketch such as "###/.#.", in which a slash ends a row and each # is a cell.
pub fn from_sketch(sketch: Str) -> List<Cell> {
  var cells = List<Cell>()
  for y, row in sketch.split('/').list() {
    for x in 0..row.size {
      if row[x] == '#' { cells.push(Cell { y, x }) }
    }
  }

  cells
}

pub fn to_sketch(cells: [Cell]) -> Text {
  box = bounds(cells)
  var sketch = ""
  for y in 0..box.height {
    if y > 0 { sketch.push('/') }
    for x in 0..box.width {
      sketch.push(if cells.has(box.corner.plus(Cell { y, x })) { '#' } else { '.' })
    }
  }

  sketch
}
