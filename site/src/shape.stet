// The shape of tile that a lock accepts.
import ./cell { Cell, are_joined, bounds, from_sketch, symmetries, tidied, to_sketch }

pub const min_squares = 2
pub const max_squares = 6

// No shape is wider or taller than this.
pub const max_span = 5

// One way for a shape to lie. Its cells are in reading order, and touch the top and left edges.
pub type Pose = List<Cell>

// The cells that one tile covers, in reading order.
pub type Tile = List<Cell>

// The poses are sorted, so two shapes are equal whenever one is the other turned or flipped.
pub type Shape { pub readonly size: Int, pub readonly poses: List<Pose> }
  claim min_squares <= @size <= max_squares
  claim every pose in @poses { pose.size == @size and pose.all_distinct(cell => cell) }

pub type Flaw = too_small | too_large | in_pieces

pub fn Shape.new(cells: [Cell]) -> Shape {
  squares = Set.of(cells).into_list()
  box = bounds(squares)
  if squares.size < min_squares { fail Flaw.too_small }
  if squares.size > max_squares or box.span() > max_span { fail Flaw.too_large }
  if not are_joined(squares) { fail Flaw.in_pieces }

  poses = symmetries.map(symmetry => tidied(symmetry.apply(squares)))
  prove squares.all_distinct(cell => cell)
  prove every pose in poses { pose.all_distinct(cell => cell) }
  Shape { size: squares.size, poses: Set.of(poses).into_list().sorted() }
}

pub fn Shape.parse(sketch: Str) -> Shape? {
  Shape(from_sketch(sketch)) catch _ { none }
}

pub fn Shape.first_pose(self) -> Pose { @poses[0] }

pub fn Shape.sketch(self) -> Text { to_sketch(@first_pose()) }

// Whether the tile is this shape, lying in any pose at any place.
pub fn Shape.accepts(self, tile: [Cell]) -> Bool {
  claim result == is_copy(self, tile)
  claim if result { tile.size == @size and tile.all_distinct(cell => cell) }

  @poses.any(pose => is_slid_from(pose, tile))
}

pub spec fn is_copy(shape: Shape, tile: [Cell]) -> Bool {
  any pose in shape.poses { is_shift(pose, tile) }
}

// Every cell has moved by the same amount.
pub spec fn is_shift(from: [Cell], to: [Cell]) -> Bool {
  to.size == from.size and every i in 0..to.size {
    to[i].x - from[i].x == to[0].x - from[0].x and to[i].y - from[i].y == to[0].y - from[0].y
  }
}

fn is_slid_from(pose: [Cell], tile: [Cell]) -> Bool {
  claim result == is_shift(pose, tile)

  if tile.size != pose.size { return false }
  for i, cell in tile {
    if cell.minus(tile[0]) != pose[i].minus(pose[0]) { return false }
  }

  true
}
