import ./cell { shifted }
import ./polyominoes { drawable_tiles, outlines_up_to, slid, turns_and_flips }
import ./toy { Toy, name_of }

fn turned(pose: [Cell]) -> Pose { tidied(pose.map(cell => cell.turned())) }

fn flipped(pose: [Cell]) -> Pose { tidied(pose.map(cell => cell.flipped())) }

expect to_sketch(turned(from_sketch("#./#./##"))) == "###/#.."
expect to_sketch(flipped(from_sketch("#./#./##"))) == ".#/.#/##"

expect Shape([]) fails Flaw.too_small
expect Shape(from_sketch("#") + from_sketch("#")) fails Flaw.too_small
expect Shape(from_sketch("####/###")) fails Flaw.too_large
expect Shape(from_sketch("######")) fails Flaw.too_large
expect Shape(from_sketch("##./..#")) fails Flaw.in_pieces

test "a shape has one name, however it's drawn" {
  expect name_of(Shape(from_sketch("..../...#/.###"))) == "Boot"
  expect name_of(Shape(from_sketch("###/###"))) == "Doodle"
  expect Toy.all.all(toy => name_of(toy.shape()) == toy.label)
}

test "the toys have as many poses as there are fixed polyominoes (OEIS A001168)" {
  shapes = Toy.all.map(toy => toy.shape())
  counts = [2, 3, 4, 5].map(size => shapes.filter(it => it.size == size).sum(it => it.poses.size))
  expect counts == [2, 6, 19, 63]
}

test "turning and flipping never lead out of a shape's poses" (toy: Toy) {
  poses = toy.shape().poses
  expect poses.has(from_sketch(toy.sketch))
  expect poses.all(pose => poses.has(turned(pose)) and poses.has(flipped(pose)))
}

test "a lock accepts its own shape anywhere, and no other" (toy: Toy, x: i8, y: i8) {
  for pose in toy.shape().poses {
    tile = shifted(pose, Cell { y, x })
    expect Toy.all.filter(lock => lock.shape().accepts(tile)) == [toy]
  }
}

test "a drawn tile's poses are its turns and flips, however and wherever it's drawn" {
  for tile in drawable_tiles() {
    poses = turns_and_flips(tile)
    for pose in poses {
      shape = Shape(slid(pose, -3, 2).reversed() + [slid(pose, -3, 2)[0]])
      expect shape.poses == poses and shape.size == tile.size
      expect Shape.parse(shape.sketch()) == shape
    }
  }
}

test "a drawn lock accepts its own turns and flips, and no other outline of up to six squares" {
  outlines = outlines_up_to(6)
  for tile in drawable_tiles() {
    lock = Shape(tile)
    expect outlines.filter(it => lock.accepts(slid(it, 4, 1))).sorted() == turns_and_flips(tile)
  }
}

test "a drawing is a shape just if it's two to six squares in one piece" {
  outlines = Set.of(outlines_up_to(6))
  for bits in 0..1 << 12 {
    cells = List
      .filled_by(12, i => Cell { y: i / 4, x: i % 4 })
      .filter(cell => ((bits >> (cell.y * 4 + cell.x)) & 1) == 1)
    if cells.size >= 2 and outlines.has(tidied(cells)) {
      expect Shape(cells) succeeds
    } else {
      expect Shape(cells) fails
    }
  }
}
