import ./cell { from_sketch }
import ./pictures { pair_from, pair_of }
import ./polyominoes { can_cut, outlines_up_to, turns_and_flips }
import ./toy { Toy }

fn verdict(left: Toy, right: Toy) -> (Int, Bool)? {
  offer = try find_offer(pair_of(left, right))
  (offer.our_match.area(), offer.is_proven_smallest)
}

expect verdict(:stick, :corner) == (6, true)
expect verdict(:hammer, :star) == (20, true)
expect verdict(:stick, :stairs) == (30, true)

test "shapes with no common outline aren't offered" {
  set_time_limit(3m)
  expect verdict(:block, :star) is none and verdict(:star, :block) is none
  expect verdict(:cup, :star) is none
}

test "a match is only the best known if a smaller area wasn't ruled out" {
  set_time_limit(2m)
  expect verdict(:tee, :snake) == (40, false)
}

test "a longer search can prove what a quick one couldn't" {
  offer = find_offer(pair_of(:bracket, :stairs)) else panic("they have a match")
  expect offer.our_match.area() == 30 and not offer.is_proven_smallest
  improved = offer.improved()
  expect improved.our_match.area() == 30 and improved.is_proven_smallest
}

test "a longer search that runs out of steps proves nothing" {
  set_time_limit(2m)
  offer = find_offer(pair_from("#####/.#...", "###./#.##")) else panic("they have a match")
  improved = offer.improved()
  expect improved.our_match.area() == 36 and not improved.is_proven_smallest
}

test "a second search that does worse leaves the offer as it was" {
  pair = pair_from("##../.###/...#", "##../.##./..##")
  offer = find_offer(pair) else panic("they have a match")
  expect offer.our_match.area() == 18 and offer.improved(full_steps: 0) == offer
}

// The model works the other way round from the search. It lists every outline, and then tries to
// cut each one into tiles.
test "up to eight squares, the search agrees with trying every outline" {
  set_time_limit(2m)
  outlines = outlines_up_to(8)
  toys = Toy.all.filter(toy => toy.shape().size <= 4)
  for left in toys {
    for right in toys {
      locks = [left, right].map(toy => turns_and_flips(from_sketch(toy.sketch)))
      (area, is_proven) = verdict(left, right) else panic("all of these have matches")
      smallest = outlines.first_where(it => locks.all(poses => can_cut(it, poses)))
      expect is_proven
      expect if smallest is some(outline) { area == outline.size } else { area > 8 }
    }
  }
}
