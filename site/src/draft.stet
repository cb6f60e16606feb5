// The start of a match, as the search sees it, and the tiles that could come next.
//
// A draft lies on a grid with no edges, and its first cell in reading order is the origin. Any
// match can be slid to lie like that, so the search only has to try one place.
import ./boards { Boards, Side }
import ./cell { Cell, origin }
import ./shape { Shape, Tile, is_copy, is_shift }
import ./tiling { Tiling }

part lemmas/draft

// The outline has each cell that either side covers.
pub type Draft { left: List<Cell>, right: List<Cell>, pub readonly outline: List<Cell> }
  claim every cell: Cell { @outline.has(cell) == (@left.has(cell) or @right.has(cell)) }
  claim @outline.all_distinct(cell => cell)

// A cell that one side has yet to cover.
pub data Gap { side: Side, cell: Cell }

// Whether more tiles could turn the draft into this match, once it's slid into place.
pub spec fn Draft.leads_to(self, goal: Boards) -> Bool {
  goal.has_one_outline()
    and is_part_of(@left, start_of(goal), goal.left)
    and is_part_of(@right, start_of(goal), goal.right)
}

// Whether this is one of the match's tiles, once it's slid into place.
pub spec fn is_next_in(tile: [Cell], side: Side, goal: Boards) -> Bool {
  is_tile_of(tile, start_of(goal), goal.on(side))
}

pub spec fn Draft.has_gap(self, gap: Gap) -> Bool {
  not @on(gap.side).has(gap.cell) and (@outline.has(gap.cell) or gap.cell == origin)
}

pub fn Draft.new() -> Draft {
  claim every goal: Boards {
    if goal.has_one_outline() { result.leads_to(goal) }
  }

  Draft { left: [], right: [], outline: [] }
}

fn Draft.on(self, side: Side) -> edit List<Cell> {
  if side == :left { @left } else { @right }
}

pub fn Draft.gap_count(self) -> Int { 2 * @outline.size - @left.size - @right.size }

// The first gap in reading order, or none if the draft is a match.
pub fn Draft.first_gap(self) -> Gap? {
  claim if result is some(gap) { @has_gap(gap) }

  if @outline.is_empty() { return Gap { side: :left, cell: origin } }
  cell = try @outline.filter(it => not (@left.has(it) and @right.has(it))).min()
  Gap { side: if @left.has(cell) { :right } else { :left }, cell }
}

// Every tile that could fill the gap, with those that add least to the outline first.
pub fn Draft.ways_to_fill(self, gap: Gap, shape: Shape, max_area: Int) -> List<Tile> {
  proved require @has_gap(gap)
  claim every tile in result { tile.all_distinct(cell => cell) }
  claim every goal: Boards {
    if @leads_to(goal) and goal.on(gap.side).shape == shape and goal.area() <= max_area {
      any tile in result { is_next_in(tile, gap.side, goal) }
    }
  }

  tiles = tiles_over(shape, gap.cell)
  ways = tiles.filter(tile => @has_room(gap.side, tile) and @area_with(tile) <= max_area)
  prove every goal: Boards {
    if @leads_to(goal) and goal.on(gap.side).shape == shape and goal.area() <= max_area {
      any tile in ways { is_next_in(tile, gap.side, goal) }
    }
  } by {
    one_tile_is_next(self, gap, tiles, goal)
    if tiles.first_where(it => is_next_in(it, gap.side, goal)) is some(tile) {
      next_tile_has_room(self, gap, tile, goal)
      next_tile_stays_small(self, gap.side, tile, goal)
    }
  }

  ways.sorted_by(tile => @area_with(tile))
}

// Each pose, with each of its cells in turn on the target.
fn tiles_over(shape: Shape, target: Cell) -> List<Tile> {
  claim every tile in result { tile.has(target) and tile.all_distinct(cell => cell) }
  claim every pose in shape.poses { has_each_grip(result, pose, target) }

  var tiles = List<Tile>()
  for pose in shape.poses { tiles.append(slides_over(pose, target)) }

  tiles
}

fn slides_over(pose: [Cell], target: Cell) -> List<Tile> {
  proved require pose.all_distinct(cell => cell)
  claim every tile in result { tile.has(target) and tile.all_distinct(cell => cell) }
  claim has_each_grip(result, pose, target)

  pose.map(grip => slid(pose, grip, target))
}

fn slid(pose: [Cell], grip: Cell, target: Cell) -> Tile {
  claim is_slid(result, pose, grip, target)
  claim if pose.has(grip) { result.has(target) }
  claim if pose.all_distinct(cell => cell) { result.all_distinct(cell => cell) }

  pose.map(cell => cell.minus(grip).plus(target))
}

fn Draft.has_room(self, side: Side, tile: [Cell]) -> Bool {
  tile.all(cell => cell >= origin and not @on(side).has(cell))
}

fn Draft.area_with(self, tile: [Cell]) -> Int {
  @outline.size + tile.count(cell => not @outline.has(cell))
}

pub fn Draft.with_tile(self, side: Side, tile: Tile) -> Draft {
  proved require tile.all_distinct(cell => cell)
  claim every goal: Boards {
    if @leads_to(goal) and is_next_in(tile, side, goal) { result.leads_to(goal) }
  } by {
    part_grows(@on(side), tile, start_of(goal), goal.on(side))
  }

  Draft {
    left: if side == :left { @left + tile } else { @left },
    right: if side == :right { @right + tile } else { @right },
    outline: @outline + tile.filter(cell => not @outline.has(cell)),
  }
}
