// Motions can be chained and reversed.
part of motion

pub spec fn Motion.then(self, next: Motion) -> Motion {
  (first, second) = (@facing, next.facing)
  y = if second.swaps_axes { @across } else { @down }
  x = if second.swaps_axes { @down } else { @across }
  Motion {
    facing: Facing {
      swaps_axes: first.swaps_axes != second.swaps_axes,
      mirrors_y: second.mirrors_y
        != (if second.swaps_axes { first.mirrors_x } else { first.mirrors_y }),
      mirrors_x: second.mirrors_x
        != (if second.swaps_axes { first.mirrors_y } else { first.mirrors_x }),
    },
    down: (if second.mirrors_y { -y } else { y }) + next.down,
    across: (if second.mirrors_x { -x } else { x }) + next.across,
  }
}

pub spec fn Motion.reversed(self) -> Motion {
  y = if @facing.mirrors_y { @down } else { -@down }
  x = if @facing.mirrors_x { @across } else { -@across }
  if not @facing.swaps_axes { return Motion { facing: @facing, down: y, across: x } }
  Motion {
    facing: Facing { swaps_axes: true, mirrors_y: @facing.mirrors_x, mirrors_x: @facing.mirrors_y },
    down: x,
    across: y,
  }
}

pub proof fn motions_chain(first: Motion, second: Motion, a: [Cell], b: [Cell], c: [Cell]) {
  require first.lays(a, b) and second.lays(b, c)
  claim first.then(second).lays(a, c)
}

pub proof fn motions_reverse(motion: Motion, from: [Cell], to: [Cell]) {
  require motion.lays(from, to)
  claim motion.reversed().lays(to, from)
}

// A slide keeps reading order, so it takes each cell to the one at the same position.
pub proof fn slides_keep_order(motion: Motion, from: [Cell], to: [Cell]) {
  require motion.facing == slide(0, 0).facing and motion.lays(from, to)
  require is_in_reading_order(from) and is_in_reading_order(to)
  claim from.size == to.size and every i in 0..to.size { motion.takes(from[i], to[i]) }

  same_members_sorted(
    from.map(cell => (cell.y + motion.down, cell.x + motion.across)),
    to.map(cell => (cell.y, cell.x)),
    (a, b) => a < b,
  )
}

pub proof fn congruence_chains(a: [Cell], b: [Cell], c: [Cell]) {
  claim if are_congruent(a, b) and are_congruent(b, c) { are_congruent(a, c) }

  prove every first: Motion, second: Motion {
    if first.lays(a, b) and second.lays(b, c) { are_congruent(a, c) }
  } by {
    motions_chain(first, second, a, b, c)
  }
}

pub proof fn congruence_reverses(from: [Cell], to: [Cell]) {
  claim if are_congruent(from, to) { are_congruent(to, from) }

  prove every motion: Motion {
    if motion.lays(from, to) { are_congruent(to, from) }
  } by {
    motions_reverse(motion, from, to)
  }
}
