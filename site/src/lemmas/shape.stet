// Why a list of poses is right. Each pose is the drawing turned or flipped, so a lock takes no
// other shape, and there's one that faces each way, so it refuses no copy of its own.
part of shape

spec fn faces(drawing: [Cell], facing: Facing, pose: [Cell]) -> Bool {
  any motion: Motion { motion.facing == facing and motion.lays(drawing, pose) }
}

spec fn has_each_facing(poses: [Pose], drawing: [Cell]) -> Bool {
  every facing: Facing {
    any pose in poses { faces(drawing, facing, pose) }
  }
}

spec fn has_only_copies(poses: [Pose], drawing: [Cell]) -> Bool {
  every pose in poses { pose.size > 0 and is_laid_copy(drawing, pose) }
}

proof fn poses_are_right(poses: [Pose], drawing: [Cell]) {
  require has_only_copies(poses, drawing) and has_each_facing(poses, drawing)
  claim are_poses_of(poses, drawing)
  claim poses.size > 0 and are_poses_of(poses, poses[0])

  prove every tile: Tile {
    if is_laid_copy(drawing, tile) {
      any pose in poses { is_shift(pose, tile) }
    }
  } by {
    prove every motion: Motion {
      if motion.lays(drawing, tile) {
        any pose in poses { is_shift(pose, tile) }
      }
    } by {
      if poses.first_where(it => faces(drawing, motion.facing, it)) is some(pose) {
        same_facing_is_shift(drawing, pose, motion, tile)
      }
    }
  }

  prove every tile: Tile {
    every pose in poses {
      if is_shift(pose, tile) { is_laid_copy(drawing, tile) }
    }
  } by {
    shift_is_copy(drawing, pose, tile)
  }

  // The first pose is a copy of the drawing, so the two have the same copies.
  congruence_reverses(drawing, poses[0])
  prove every tile: Tile {
    are_congruent(drawing, tile) == are_congruent(poses[0], tile)
  } by {
    congruence_chains(drawing, poses[0], tile)
    congruence_chains(poses[0], drawing, tile)
  }
}

proof fn same_facing_is_shift(drawing: [Cell], pose: [Cell], motion: Motion, tile: [Cell]) {
  require faces(drawing, motion.facing, pose) and motion.lays(drawing, tile)
  require is_in_reading_order(pose) and is_in_reading_order(tile)
  claim is_shift(pose, tile)

  prove every other: Motion {
    if other.facing == motion.facing and other.lays(drawing, pose) { is_shift(pose, tile) }
  } by {
    // Going back to the drawing and out again undoes the turn, and leaves only a slide.
    motions_reverse(other, drawing, pose)
    motions_chain(other.reversed(), motion, pose, drawing, tile)
    slides_keep_order(other.reversed().then(motion), pose, tile)
  }
}

proof fn shift_is_copy(drawing: [Cell], pose: [Cell], tile: [Cell]) {
  require pose.size > 0 and is_laid_copy(drawing, pose) and is_shift(pose, tile)
  claim is_laid_copy(drawing, tile)

  prove slide(tile[0].y - pose[0].y, tile[0].x - pose[0].x).lays(pose, tile)

  congruence_chains(drawing, pose, tile)
}

// Neither the order of the poses nor that of the drawing's cells matters, and nor do repeats.
proof fn order_is_ignored(laid: [Pose], squares: [Cell], poses: [Pose], cells: [Cell]) {
  require has_only_copies(laid, squares) and has_each_facing(laid, squares)
  require (every pose in laid { poses.has(pose) }) and every pose in poses { laid.has(pose) }
  require every cell: Cell { squares.has(cell) == cells.has(cell) }
  claim has_only_copies(poses, cells) and has_each_facing(poses, cells)

  prove every pose in laid { are_congruent(cells, pose) } by {
    prove every motion: Motion {
      if motion.lays(squares, pose) { are_congruent(cells, pose) }
    } by {
      same_cells_lie_alike(squares, cells, motion, pose)
    }
  }

  prove every facing: Facing {
    any pose in poses { faces(cells, facing, pose) }
  } by {
    if laid.first_where(it => faces(squares, facing, it)) is some(pose) {
      prove every motion: Motion {
        if motion.facing == facing and motion.lays(squares, pose) { faces(cells, facing, pose) }
      }
    }
  }
}

proof fn same_cells_lie_alike(squares: [Cell], cells: [Cell], motion: Motion, pose: [Cell]) {
  require motion.lays(squares, pose) and every cell: Cell { squares.has(cell) == cells.has(cell) }
  claim motion.lays(cells, pose)
}

proof fn poses_settle(poses: [Pose], drawing: [Cell], tile: Tile) {
  require are_poses_of(poses, drawing)
  claim (any pose in poses { is_shift(pose, tile) }) == is_laid_copy(drawing, tile) by {
    unfold are_poses_of(poses, drawing)
  }
}
