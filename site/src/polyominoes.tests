// A plain model of shapes, for tests to compare the page with. It has its own arithmetic, so that a
// slip in cell.stet or shape.stet isn't in both.
import ./cell { Cell }

pub type Squares = List<Cell>

pub fn slid(squares: [Cell], down: Int, across: Int) -> Squares {
  squares.map(it => Cell { y: it.y + down, x: it.x + across })
}

fn in_the_corner(squares: [Cell]) -> Squares {
  top = squares.map(it => it.y).min() else return []
  left = squares.map(it => it.x).min() else return []
  slid(squares, -top, -left).sorted()
}

// Every outline in one piece, from the smallest. Turning one may give another.
pub fn outlines_up_to(area: Int) -> List<Squares> {
  var outlines = Set<Squares>(), next = 0
  outlines.add([Cell { y: 0, x: 0 }])
  while outlines.key_at(next).size < area {
    outline = copy outlines.key_at(next)
    next += 1
    for cell in neighbors(outline) { outlines.add(in_the_corner(outline + [cell])) }
  }

  outlines.into_list()
}

fn neighbors(squares: [Cell]) -> Squares {
  around = [(0, 1), (1, 0), (0, -1), (-1, 0)].flat_map(((y, x)) => slid(squares, y, x))
  around.filter(cell => not squares.has(cell))
}

pub fn turns_and_flips(squares: [Cell]) -> List<Squares> {
  var found = Set<Squares>()
  for (down, across) in [(1, 1), (1, -1), (-1, 1), (-1, -1)] {
    found.add(in_the_corner(squares.map(it => Cell { y: down * it.y, x: across * it.x })))
    found.add(in_the_corner(squares.map(it => Cell { y: down * it.x, x: across * it.y })))
  }

  found.into_list().sorted()
}

// One drawing of each tile that fits the workshop's pad. That leaves out only a row of six.
pub fn drawable_tiles() -> List<Squares> {
  outlines_up_to(6).filter(
    it => it.size >= 2
      and it.all(cell => cell.x < 5 and cell.y < 5)
      and turns_and_flips(it)[0] == it
  )
}

// Whether tiles in these poses can fill the outline, which has to be in reading order.
pub fn can_cut(outline: [Cell], poses: [Squares]) -> Bool {
  first = outline.first() else return true
  poses.any(pose => {
    tile = slid(pose, first.y - pose[0].y, first.x - pose[0].x)
    tile.all(cell => outline.has(cell)) and can_cut(outline.filter(it => not tile.has(it)), poses)
  })
}

// Every outline in one piece that two copies of a tile can make, apart from turning it.
pub fn doubles(tile: [Cell]) -> List<Squares> {
  var found = Set<Squares>()
  for pose in turns_and_flips(tile) {
    for target in neighbors(tile) {
      for grip in pose {
        other = slid(pose, target.y - grip.y, target.x - grip.x)
        if not other.any(cell => tile.has(cell)) { found.add(in_the_corner(other + tile)) }
      }
    }
  }

  found.into_list()
}

test "the model counts the known numbers of polyominoes (OEIS A001168 and A000105)" {
  (outlines, tiles) = (outlines_up_to(6), drawable_tiles())
  sizes = [2, 3, 4, 5, 6]
  expect sizes.map(size => outlines.count(it => it.size == size)) == [2, 6, 19, 63, 216]
  expect sizes.map(size => tiles.count(it => it.size == size)) == [1, 2, 5, 12, 35 - 1]
}
