import ./pictures { six_squares, sticks_and_corners, twelve_squares }

test "the best is the smallest match so far" {
  small = six_squares()
  large = twelve_squares()
  unfinished = sticks_and_corners("aaa", "")
  var progress = Progress {}, bests = List<Int?>()
  for boards in [unfinished, large, small, large, unfinished] {
    progress = progress.after(boards)
    bests.push(progress.best_match(small.pair())?.area())
  }

  expect bests == [none, 12, 6, 6, 6] and progress.latest == unfinished.layout()
}
