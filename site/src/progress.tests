import ./pictures { sticks_and_corners }

test "the best is the smallest match so far" {
  small = sticks_and_corners("aaa/bbb", "aab/abb")
  large = sticks_and_corners("aaaccc/bbbddd", "aabccd/abbcdd")
  unfinished = sticks_and_corners("aaa", "")
  var progress = Progress {}, bests = List<Int?>()
  for boards in [unfinished, large, small, large, unfinished] {
    progress = progress.after(boards)
    bests.push(progress.best_match(small.pair())?.area())
  }

  expect bests == [none, 12, 6, 6, 6] and progress.latest == unfinished.layout()
}
