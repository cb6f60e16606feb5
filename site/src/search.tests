import ./pictures { pair_of }

fn outcome(max_area: Int, budget: Int = 10_000, max_gaps: Int = 100) -> Outcome {
  pair = pair_of(:block, :tee)
  var steps = budget
  Search { pair, max_area, max_gaps }.run(edit steps)
}

// The smallest match of blocks and tees has 16 squares.
expect outcome(15) == :impossible
expect outcome(16) is :found(_)

test "a search that skips anything rules nothing out" {
  expect outcome(15, budget: 3) == :unsure
  expect outcome(15, max_gaps: 3) == :unsure
}
