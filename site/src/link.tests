import test_tabs { css }
import ./boards { Layout }
import ./cell { Cell, shifted }
import ./pictures { pair_of, tiles_of, twelve_squares }
import ./polyominoes { drawable_tiles }
import ./playing { is_chest_open, open_first_chest, open_page }
import ./toy { Toy }

// Links like this one may have been sent, so the format mustn't change.
const sample = "for-you-UtySroTUZTcIzLb-T7EhVPIvd7xe9snsmsSm1hY"

expect pack(pair_of(:domino, :block), Letter { from: "Ada", message: "Tea at four?" }) == sample

const reply_sample =
  "for-you-rbKl_1F9pI6k-3_Q-eJd4B3nQnJt0zbTIE5T1yzBBcBKfPTXCBkvcidpn80MeQLIU9bpI79yYI0XqDg"

const from_bo = Letter { from: "Bo", message: "Yes please" }

expect pack(pair_of(:block, :boot), from_bo, best: twelve_squares()) == reply_sample
expect unpack(reply_sample)?.carried?.boards == twelve_squares()

test "a link carries its locks and its letter" (left: Toy, right: Toy, name: Text, words: Text) {
  pair = pair_of(left, right)
  letter = Letter {
    from: name.first_bytes(24).replace("\n", " "),
    message: "🎁\n{words.first_bytes(198)}",
  }

  id = pack(pair, letter)
  expect unpack(id) == Chest { id, origin: :friend, pair, letter }
}

test "a link that's cut short or mistyped is refused" {
  link = each(sample, reply_sample)
  for i in 0..link.size {
    expect unpack(link[..i]) is none
    typo = if link[i] == 'A' { "B" } else { "A" }
    expect unpack("{link[..i]}{typo}{link[i + 1..]}") is none
  }
}

test "a friend's chest starts locked, even if its locks were opened on the shelf" with test_tabs {
  tab = open_page("/")
  open_first_chest(tab)
  tab.visit("/#{pack(pair_of(:stick, :corner), Letter { from: "Zoë", message: "<b>Hi</b>" })}")
  expect tab.is_visible("A message from Zoë is locked inside") and not is_chest_open(tab)
  open_first_chest(tab)
  expect tab.texts(css(".letter p, .letter footer")) == ["<b>Hi</b>", "from Zoë"]
}

test "a link can't make the page offer locks that it can't open" with test_tabs {
  tab = open_page("/#{pack(pair_of(:block, :star), Letter { from: "", message: "Ha!" })}")
  expect tab.is_visible("These locks are jammed") and tab.count(css(".board")) == 0
}

test "a reply carries its match tile for tile, whatever its letter" (words: Text, full: Bool) {
  pair = pair_of(:block, :boot)
  letter = Letter { from: "ÿ", message: "ÿ\n{words.first_bytes(198)}" }
  best = if full { full_boards() } else { twelve_squares() }
  chest = unpack(pack(pair, letter, best: best)) else panic("it was just packed")
  expect (chest.pair, chest.letter, chest.carried?.boards) == (pair, letter, best)
}

// No match has more tiles than this one.
fn full_boards() -> Boards {
  across = List.filled_by(50, i => shifted(tiles_of("aa")[0], Cell { y: i / 5, x: i % 5 * 2 }))
  down = List.filled_by(50, i => shifted(tiles_of("a/a")[0], Cell { y: i % 5 * 2, x: i / 5 }))
  Boards(pair_of(:domino, :domino), layout: Layout { left: across, right: down })
}

test "every tile can be carried, in every pose" {
  for shape in drawable_tiles().map(tile => Shape(tile)) {
    for pose in shape.poses {
      tiles: List<List<Cell>> = [pose, shifted(pose, Cell { y: 5, x: 5 })]
      best =
        Boards(Pair { left: shape, right: shape }, layout: Layout { left: tiles, right: tiles })
      expect unpack(pack(best.pair(), from_bo, best: best))?.carried?.boards == best
    }
  }
}

// The most tiles and the longest sketches can't come together, so this leaves room to spare.
test "a match adds at most 400 characters to a link" {
  longest_sketch = drawable_tiles().map(tile => Shape(tile).sketch().size).max() else 0
  expect full_boards().tile_count() == 100
  letter = Letter { from: "", message: "x".repeat(each(1, 2, 3)) }
  pair = pair_of(:block, :boot)
  added = pack(pair, letter, best: full_boards()).size - pack(pair, letter).size
  expect added + (2 * longest_sketch * 4).ceil_div(3) <= 400
}

// A reply of Block and Boot from Bo that's sound, but for what it carries.
fn forged(match_bytes: [u8]) -> Text {
  sealed(concat(["##/##\n###/#..\nBo\nYes please", [separator], match_bytes]))
}

// Gives links whose tiles are Sticks and Corners, but aren't a match on the boards.
pub fn forged_replies() -> List<Text> {
  real = twelve_squares().layout()
  layouts = [
    Layout { ..real, right: real.right[1..] },
    Layout { ..real, left: tiles_of("aaa/bbbddd") + tiles_of("..ccc") },
    real.map(tile => shifted(tile, Cell { y: 0, x: 5 })),
    Layout {},
    // These two would be matches, if the tiles that don't fit were left out.
    Layout { ..real, left: real.left + tiles_of(".aaa") },
    Layout { ..real, right: real.right + tiles_of(".........aa/.........a") },
  ]

  layouts.map(layout => forged(write_match(pair_of(:stick, :corner), layout)))
}

test "a link whose tiles aren't a match is an ordinary chest" {
  expect forged(write_match(twelve_squares().pair(), twelve_squares().layout())) == reply_sample
  for id in forged_replies() {
    expect unpack(id)
      == Chest { id, origin: :friend, pair: pair_of(:block, :boot), letter: from_bo }
  }
}

test "whatever bytes a link carries, its chest opens" (at: u8, noise: List<u8>, keeps_rest: Bool) {
  real = write_match(twelve_squares().pair(), twelve_squares().layout())
  cut = Int(at) % real.size
  rest = if keeps_rest { real[min(real.size, cut + noise.size)..] } else { real[..0] }
  chest = unpack(forged(concat([real[..cut], noise, rest]))) else panic("the rest is sound")
  expect (chest.pair, chest.letter) == (pair_of(:block, :boot), from_bo)
}
