import ./pictures { six_squares, sticks_and_corners, tiles_of }

test "boards match when they cover the same squares" {
  boards = six_squares()
  expect boards.is_match() and boards.area() == 6
}

test "empty boards don't match" { expect not sticks_and_corners("", "").is_match() }

test "the same outline in two different places doesn't match" {
  boards = sticks_and_corners("aaa/bbb", ".aab/.abb")
  expect not boards.is_match()
  expect boards.missing(:left) == tiles_of("...a/...a")[0]
  expect boards.missing(:right) == tiles_of("a/a")[0]
}

test "a spare tile on either side spoils a match" {
  expect not sticks_and_corners("aaa/bbb/ccc", "aab/abb").is_match()
  expect not sticks_and_corners("aaa/bbb", "aab/abb/cc/c").is_match()
}

test "centering moves both sides by the same amount" {
  centered = sticks_and_corners("aaa", "..aa/...a").layout().centered()
  expect centered.left == tiles_of("////...aaa")
  expect centered.right == tiles_of("////.....aa/......a")
}
