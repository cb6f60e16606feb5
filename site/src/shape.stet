// The shape of tile that a lock accepts.
import ./cell {
  Cell, Symmetry, are_joined, is_one_for_one, bounds, from_sketch, symmetries,
  symmetries_are_complete, tidied, to_sketch,
}
import ./motion {
  Facing, Motion, are_congruent, is_in_reading_order, slide, motions_chain, motions_reverse,
  slides_keep_order, congruence_chains, congruence_reverses,
}

part lemmas/shape

pub const min_squares = 2
pub const max_squares = 6

// No shape is wider or taller than this.
pub const max_span = 5

// One way for a shape to lie. Its cells are in reading order, and touch the top and left edges.
pub type Pose = List<Cell>

// The cells that one tile covers, in reading order.
pub type Tile = List<Cell>

// The poses are sorted, so two shapes are equal whenever one is the other turned or flipped.
pub type Shape { pub readonly size: Int, pub readonly poses: List<Pose> }
  claim min_squares <= @size <= max_squares
  claim every pose in @poses { pose.size == @size and pose.all_distinct(cell => cell) }
  // The poses are just the turns and flips of the first, which is the one in the keyhole.
  claim @poses.size > 0 and are_poses_of(@poses, @poses[0])

// Sliding the poses about gives every copy of the drawing, and nothing else.
pub spec fn are_poses_of(poses: [Pose], drawing: [Cell]) -> Bool {
  opaque

  every tile: Tile {
    (any pose in poses { is_shift(pose, tile) }) == is_laid_copy(drawing, tile)
  }
}

pub spec fn is_laid_copy(drawing: [Cell], tile: [Cell]) -> Bool {
  opaque

  are_congruent(drawing, tile) and is_in_reading_order(tile)
}

pub type Flaw = too_small | too_large | in_pieces

pub fn Shape.new(cells: [Cell]) -> Shape {
  claim if succeeds { are_poses_of(result.poses, cells) }

  squares = Set.of(cells).into_list()
  box = bounds(squares)
  if squares.size < min_squares { fail Flaw.too_small }
  if squares.size > max_squares or box.span() > max_span { fail Flaw.too_large }
  if not are_joined(squares) { fail Flaw.in_pieces }

  prove squares.all_distinct(cell => cell)
  laid = symmetries.map(symmetry => pose_of(squares, symmetry))
  poses = Set.of(laid).into_list().sorted()
  prove every pose in laid { pose.all_distinct(cell => cell) }
  prove every pose in laid { poses.has(pose) }
  prove every pose in poses { laid.has(pose) }
  prove has_only_copies(laid, squares)
  prove every facing: Facing {
    any pose in laid { faces(squares, facing, pose) }
  } by {
    symmetries_are_complete(facing)
  }

  proof order_is_ignored(laid, squares, poses, cells)
  proof poses_are_right(poses, cells)
  Shape { size: squares.size, poses }
}

fn pose_of(squares: [Cell], symmetry: Symmetry) -> Pose {
  proved require squares.all_distinct(cell => cell)
  claim is_one_for_one(squares, result) and is_in_reading_order(result)
  claim faces(squares, symmetry.motion().facing, result)

  moved = symmetry.apply(squares)
  pose = tidied(moved)
  proof motions_chain(
    symmetry.motion(),
    slide(-bounds(moved).corner.y, -bounds(moved).corner.x),
    squares,
    moved,
    pose,
  )
  pose
}

pub fn Shape.parse(sketch: Str) -> Shape? {
  Shape(from_sketch(sketch)) catch _ { none }
}

pub fn Shape.first_pose(self) -> Pose { @poses[0] }

pub fn Shape.sketch(self) -> Text { to_sketch(@first_pose()) }

// Whether the tile is this shape, lying in any pose at any place.
pub fn Shape.accepts(self, tile: [Cell]) -> Bool {
  claim result == is_copy(self, tile)
  claim if result { tile.size == @size and tile.all_distinct(cell => cell) }

  @poses.any(pose => is_slid_from(pose, tile))
}

// Boards and "proven smallest" speak of `is_copy`, and this says what that means on the grid.
pub proof fn copies_are_turns_and_flips(shape: Shape, tile: Tile) {
  claim is_copy(shape, tile) == is_laid_copy(shape.first_pose(), tile)

  // This is just the claim on Shape, applied to one tile.
  poses_settle(shape.poses, shape.first_pose(), tile)
}

pub spec fn is_copy(shape: Shape, tile: [Cell]) -> Bool {
  any pose in shape.poses { is_shift(pose, tile) }
}

// Every cell has moved by the same amount.
pub spec fn is_shift(from: [Cell], to: [Cell]) -> Bool {
  to.size == from.size and every i in 0..to.size {
    to[i].x - from[i].x == to[0].x - from[0].x and to[i].y - from[i].y == to[0].y - from[0].y
  }
}

fn is_slid_from(pose: [Cell], tile: [Cell]) -> Bool {
  claim result == is_shift(pose, tile)

  if tile.size != pose.size { return false }
  for i, cell in tile {
    if cell.minus(tile[0]) != pose[i].minus(pose[0]) { return false }
  }

  true
}
