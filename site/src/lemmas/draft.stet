// Why the search misses no match. If a draft leads to one, then the match has a tile over the
// draft's gap, that tile is among those that are tried, and with it the draft still leads there.
part of draft

// A match's first cell in reading order, which is where a draft's origin lands.
spec fn start_of(goal: Boards) -> Cell {
  opaque

  claim if goal.left.covered.size > 0 { goal.left.covered.has(result) }
  claim every cell in goal.left.covered { cell >= result }

  goal.left.covered.min() else origin
}

// Where a cell of a draft lands. It's a tuple, since a proof's sums may not fit in a Cell.
spec fn landing(cell: Cell, start: Cell) -> (Int, Int) { (cell.y + start.y, cell.x + start.x) }

spec fn lands_on(cell: Cell, start: Cell, target: Cell) -> Bool {
  cell.y + start.y == target.y and cell.x + start.x == target.x
}

spec fn lands_in(cell: Cell, start: Cell, targets: [Cell]) -> Bool {
  any target in targets { lands_on(cell, start, target) }
}

spec fn reaches(cells: [Cell], start: Cell, target: Cell) -> Bool {
  any cell in cells { lands_on(cell, start, target) }
}

spec fn takes_all_or_none(cells: [Cell], start: Cell, tile: [Cell]) -> Bool {
  (every target in tile { reaches(cells, start, target) })
    or (every target in tile { not reaches(cells, start, target) })
}

// The cells land on some of the tiling's tiles, and split none of them.
spec fn is_part_of(cells: [Cell], start: Cell, tiling: Tiling) -> Bool {
  (every cell in cells { lands_in(cell, start, tiling.covered) })
    and (every tile in tiling.tiles { takes_all_or_none(cells, start, tile) })
}

spec fn lands_as(tile: [Cell], start: Cell, placed: [Cell]) -> Bool {
  tile.size == placed.size and every i in 0..tile.size { lands_on(tile[i], start, placed[i]) }
}

spec fn is_tile_of(tile: [Cell], start: Cell, tiling: Tiling) -> Bool {
  any placed in tiling.tiles { lands_as(tile, start, placed) }
}

spec fn is_slid(tile: [Cell], pose: [Cell], grip: Cell, target: Cell) -> Bool {
  tile.size == pose.size and every i in 0..tile.size {
    tile[i].y == pose[i].y - grip.y + target.y and tile[i].x == pose[i].x - grip.x + target.x
  }
}

spec fn has_each_grip(tiles: [Tile], pose: [Cell], target: Cell) -> Bool {
  every grip in pose {
    any tile in tiles { is_slid(tile, pose, grip, target) }
  }
}

proof fn one_tile_is_next(draft: Draft, gap: Gap, tiles: [Tile], goal: Boards) {
  require draft.leads_to(goal) and draft.has_gap(gap)
  require every pose in goal.on(gap.side).shape.poses { has_each_grip(tiles, pose, gap.cell) }
  claim any tile in tiles { is_next_in(tile, gap.side, goal) }

  // A gap is the origin, or a cell that the other side covers, and both sides have one outline.
  prove lands_in(gap.cell, start_of(goal), goal.on(gap.side).covered) by {
    prove if gap.cell == origin { lands_on(gap.cell, start_of(goal), start_of(goal)) }
    prove lands_in(gap.cell, start_of(goal), goal.left.covered)
      or lands_in(gap.cell, start_of(goal), goal.right.covered)
    lands_on_both(gap.cell, start_of(goal), goal)
  }

  one_tile_lands(tiles, gap.cell, start_of(goal), goal.on(gap.side))
}

proof fn lands_on_both(cell: Cell, start: Cell, goal: Boards) {
  require goal.has_one_outline()
  claim lands_in(cell, start, goal.left.covered) == lands_in(cell, start, goal.right.covered)

  prove every target in goal.left.covered { goal.right.covered.has(target) }
  prove every target in goal.right.covered { goal.left.covered.has(target) }
}

proof fn one_tile_lands(tiles: [Tile], cell: Cell, start: Cell, tiling: Tiling) {
  require lands_in(cell, start, tiling.covered)
  require every pose in tiling.shape.poses { has_each_grip(tiles, pose, cell) }
  claim any tile in tiles { is_tile_of(tile, start, tiling) }

  placed = tiling.tiles.first_where(it => lands_in(cell, start, it)) else return
  i = placed.find_where(it => lands_on(cell, start, it)) else return
  pose = tiling.shape.poses.first_where(it => is_shift(it, placed)) else return
  tile = tiles.first_where(it => is_slid(it, pose, pose[i], cell)) else return
  prove lands_as(tile, start, placed)
}

proof fn next_tile_has_room(draft: Draft, gap: Gap, tile: Tile, goal: Boards) {
  require draft.leads_to(goal) and draft.has_gap(gap)
  require is_next_in(tile, gap.side, goal) and tile.has(gap.cell)
  claim every cell in tile { cell >= origin and not draft.on(gap.side).has(cell) }

  tile_lands_inside(tile, start_of(goal), goal.on(gap.side))
  tile_is_new(draft.on(gap.side), tile, gap.cell, start_of(goal), goal.on(gap.side))
}

proof fn tile_lands_inside(tile: Tile, start: Cell, tiling: Tiling) {
  require is_tile_of(tile, start, tiling)
  claim every cell in tile { lands_in(cell, start, tiling.covered) }
}

// A part has all of a tile or none of it, and this one lacks the gap.
proof fn tile_is_new(cells: [Cell], tile: Tile, gap: Cell, start: Cell, tiling: Tiling) {
  require is_part_of(cells, start, tiling) and is_tile_of(tile, start, tiling)
  require tile.has(gap) and not cells.has(gap)
  claim every cell in tile { not cells.has(cell) }
}

proof fn next_tile_stays_small(draft: Draft, side: Side, tile: Tile, goal: Boards) {
  require draft.leads_to(goal) and is_next_in(tile, side, goal) and tile.all_distinct(cell => cell)
  claim draft.outline.size + tile.count(cell => not draft.outline.has(cell)) <= goal.area()

  tile_lands_inside(tile, start_of(goal), goal.on(side))
  added = tile.filter(cell => not draft.outline.has(cell))
  prove every cell in draft.outline { lands_in(cell, start_of(goal), goal.left.covered) } by {
    // The cell is on one side or the other, and both have one outline.
    lands_on_both(cell, start_of(goal), goal)
  }

  no_more_than_targets(draft.outline + added, start_of(goal), goal.left.covered)
}

proof fn no_more_than_targets(cells: [Cell], start: Cell, targets: [Cell]) {
  require cells.all_distinct(cell => cell)
    and every cell in cells { lands_in(cell, start, targets) }
  claim cells.size <= targets.size

  pigeonhole(cells, cell => landing(cell, start), targets.map(target => (target.y, target.x)))
}

proof fn part_grows(cells: [Cell], tile: Tile, start: Cell, tiling: Tiling) {
  require is_part_of(cells, start, tiling) and is_tile_of(tile, start, tiling)
  claim is_part_of(cells + tile, start, tiling)
}
