// The start of a match, as the search sees it, and the tiles that could come next.
//
// A draft lies on a grid with no edges, and its first cell in reading order is the origin. Any
// match can be slid to lie like that, so the search only has to try one place.
import ./boards { Side }
import ./cell { Cell }
import ./shape { Shape, Tile }

const origin = Cell { y: 0, x: 0 }

// The outline has each cell that either side covers.
pub type Draft { left: List<Cell>, right: List<Cell>, pub readonly outline: List<Cell> }

// A cell that one side has yet to cover.
pub data Gap { side: Side, cell: Cell }

pub fn Draft.new() -> Draft { Draft { left: [], right: [], outline: [] } }

fn Draft.on(self, side: Side) -> edit List<Cell> {
  if side == :left { @left } else { @right }
}

pub fn Draft.gap_count(self) -> Int { 2 * @outline.size - @left.size - @right.size }

// The first gap in reading order, or none if the draft is a match.
pub fn Draft.first_gap(self) -> Gap? {
  if @outline.is_empty() { return Gap { side: :left, cell: origin } }
  cell = try @outline.filter(it => not (@left.has(it) and @right.has(it))).min()
  Gap { side: if @left.has(cell) { :right } else { :left }, cell }
}

// Every tile that could fill the gap, with those that add least to the outline first.
pub fn Draft.ways_to_fill(self, gap: Gap, shape: Shape, max_area: Int) -> List<Tile> {
  var tiles = List<Tile>()
  for pose in shape.poses {
    for grip in pose {
      tile = pose.map(cell => cell.minus(grip).plus(gap.cell))
      if @has_room(gap.side, tile) and @area_with(tile) <= max_area { tiles.push(tile) }
    }
  }

  tiles.sorted_by(tile => @area_with(tile))
}

fn Draft.has_room(self, side: Side, tile: [Cell]) -> Bool {
  tile.all(cell => cell >= origin and not @on(side).has(cell))
}

fn Draft.area_with(self, tile: [Cell]) -> Int {
  @outline.size + tile.count(cell => not @outline.has(cell))
}

pub fn Draft.with_tile(self, side: Side, tile: Tile) -> Draft {
  Draft {
    left: if side == :left { @left + tile } else { @left },
    right: if side == :right { @right + tile } else { @right },
    outline: @outline + tile.filter(cell => not @outline.has(cell)),
  }
}
