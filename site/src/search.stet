// Looks for a match of a limited size, by filling the first gap in every way that it can.
import ./boards { Boards, Layout, Pair }
import ./cell { bounds }
import ./draft { Draft, is_next_in }
import ./tiling { board_size }

// A search is unsure if it skipped anything, and then a match may exist after all.
pub type Outcome = found(Layout) | impossible | unsure

// With a low `max_gaps`, the search follows only the drafts whose sides stay nearly alike. That
// reaches large matches much sooner, but rules none out.
pub data Search { pair: read Pair, max_area: Int, max_gaps: Int = board_size * board_size }

// Each draft that's extended uses up one of the steps.
pub fn Search.run(self, edit steps: Int) -> Outcome {
  claim if result is :impossible { @pair.needs_at_least(@max_area + 1) }

  @finish(Draft(), edit steps)
}

spec fn Search.wants(self, goal: Boards) -> Bool {
  goal.pair() == @pair and goal.area() <= @max_area
}

// What's found has just the tiles that the draft still lacks.
fn Search.finish(self, draft: Draft, edit steps: Int) -> Outcome {
  claim if result is :impossible {
    every goal: Boards { not (@wants(goal) and draft.leads_to(goal)) }
  }

  gap = draft.first_gap()
    else return if fits_the_board(draft) { :found(Layout {}) } else { :unsure }
  if steps <= 0 or draft.gap_count() > @max_gaps { return :unsure }
  steps -= 1

  var is_sure = true
  tiles = draft.ways_to_fill(gap, @pair.on(gap.side), @max_area)
  for done, tile in tiles {
    invariant if is_sure {
      every goal: Boards {
        if @wants(goal) and draft.leads_to(goal) {
          every tried in tiles[..done] { not is_next_in(tried, gap.side, goal) }
        }
      }
    }

    match @finish(draft.with_tile(gap.side, tile), edit steps) {
      :found(rest) => return :found(rest.with_first(gap.side, tile))
      :unsure => is_sure = false
      :impossible => {}
    }
  }

  if is_sure { :impossible } else { :unsure }
}

fn fits_the_board(draft: Draft) -> Bool {
  box = bounds(draft.outline)
  box.span() <= board_size
}
