// What it means for one group of cells to be another, turned or flipped and then slid. It's only
// for proofs, and shares no code with the turning that it judges.
import ./cell { Cell }

part lemmas/motion

// Swapping rows with columns and mirroring each of them gives all eight turns and flips.
pub spec data Facing { swaps_axes: Bool, mirrors_y: Bool, mirrors_x: Bool }

pub spec data Motion { facing: Facing, down: Int, across: Int }

pub spec fn Motion.takes(self, from: Cell, to: Cell) -> Bool {
  y = if @facing.swaps_axes { from.x } else { from.y }
  x = if @facing.swaps_axes { from.y } else { from.x }
  to.y == (if @facing.mirrors_y { -y } else { y }) + @down
    and to.x == (if @facing.mirrors_x { -x } else { x }) + @across
}

// It takes the first cells to just the second, in any order.
pub spec fn Motion.lays(self, from: [Cell], to: [Cell]) -> Bool {
  (every a in from {
    any b in to { @takes(a, b) }
  })
    and (every b in to {
      any a in from { @takes(a, b) }
    })
}

pub spec fn are_congruent(from: [Cell], to: [Cell]) -> Bool {
  any motion: Motion { motion.lays(from, to) }
}

// Each cell comes after the one before it, so none is repeated.
pub spec fn is_in_reading_order(cells: [Cell]) -> Bool {
  every j in 0..cells.size {
    every i in 0..j { cells[i] < cells[j] }
  }
}

pub spec fn slide(down: Int, across: Int) -> Motion {
  Motion { facing: Facing { swaps_axes: false, mirrors_y: false, mirrors_x: false }, down, across }
}
