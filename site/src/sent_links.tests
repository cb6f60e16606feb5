// A link holds two shapes and no match, so the friend's page has to find one again. A search that
// got weaker would jam links that have already been sent.
import ./boards { Pair }
import ./letter { Letter }
import ./link { pack, unpack }
import ./offer { find_offer }
import ./polyominoes { drawable_tiles }
import ./ribbon { ribbon_for }
import ./shape { Shape }
import ./toy { Toy }

// What the workshop has offered for each pair. A row is a left lock, which it begins by sketching,
// and the columns are the right locks in the same order. "12" is a proven area, "40?" is a best
// known one, and "-" wasn't offered.
//
// An area is also what gold takes, and a won ribbon is worked out afresh at each visit. So never
// change one: a smaller area would lower ribbons, and a "-" would jam links. A stronger search may
// only fill in a "-" or take off a "?". Anything smaller has to come from the longer search.
const offers: Str = embed "golden/offers.txt"

const rows: List<List<Text>> = offers.lines().map(line => line.words().map(word => Text(word)))

fn lock(number: Int) -> Shape {
  Shape.parse(rows[number][0]) else panic("each row has a sketch")
}

fn listed(left: Int, right: Int) -> Str { rows[left][right + 1] }

fn opened_by_a_friend(pair: Pair) -> Text {
  link = pack(pair, Letter { from: "Ada", message: "Tea at four?" })
  chest = unpack(link) else return "unreadable"
  expect chest.pair == pair
  offer = find_offer(chest.pair) else return "-"
  expect ribbon_for(offer.our_match, offer) == :gold
  "{offer.our_match.area()}{if offer.is_proven_smallest { "" } else { "?" }}"
}

test "the table has every tile that can be drawn, with the toys first" {
  locks = List.filled_by(rows.size, number => lock(number))
  expect locks.size == 54 and rows.all(row => row.size == 1 + 54)
  expect Set.of(locks) == Set.of(drawable_tiles().map(tile => Shape(tile)))
  expect locks.first_items(20) == Toy.all.map(toy => toy.shape())
}

test "the table is the same each way round, and has at least 170 of the 190 pairs of toys" {
  var offered = 0
  for left in 0..rows.size {
    for right in 0..left {
      expect listed(left, right) == listed(right, left)
      if left < 20 and listed(left, right) != "-" { offered += 1 }
    }
  }

  expect offered >= 170
}

test "every link that could have been sent still opens, with the same result" {
  set_time_limit(3m)
  left = each(0..rows.size)
  for right in 0..rows.size {
    if listed(left, right) == "-" { continue }
    result = opened_by_a_friend(Pair { left: lock(left), right: lock(right) })
    expect (rows[left][0], rows[right][0], result)
      == (rows[left][0], rows[right][0], listed(left, right))
  }
}
