import test_tabs { css }
import ./pictures { pair_of }
import ./playing { is_chest_open, open_first_chest, open_page }
import ./toy { Toy }

// Links like this one may have been sent, so the format mustn't change.
const sample = "for-you-UtySroTUZTcIzLb-T7EhVPIvd7xe9snsmsSm1hY"

expect pack(pair_of(:domino, :block), Letter { from: "Ada", message: "Tea at four?" }) == sample

test "a link carries its locks and its letter" (left: Toy, right: Toy, name: Text, words: Text) {
  pair = pair_of(left, right)
  letter = Letter {
    from: name.first_bytes(24).replace("\n", " "),
    message: "🎁\n{words.first_bytes(198)}",
  }

  id = pack(pair, letter)
  expect unpack(id) == Chest { id, pair, letter }
}

test "a link that's cut short or mistyped is refused" {
  for i in 0..sample.size {
    expect unpack(sample[..i]) is none
    typo = if sample[i] == 'A' { "B" } else { "A" }
    expect unpack("{sample[..i]}{typo}{sample[i + 1..]}") is none
  }
}

test "a friend's chest starts locked, even if its locks were opened on the shelf" with test_tabs {
  tab = open_page("/")
  open_first_chest(tab)
  tab.visit("/#{pack(pair_of(:stick, :corner), Letter { from: "Zoë", message: "<b>Hi</b>" })}")
  expect tab.is_visible("A message from Zoë is locked inside") and not is_chest_open(tab)
  open_first_chest(tab)
  expect tab.texts(css(".letter p, .letter footer")) == ["<b>Hi</b>", "from Zoë"]
}

test "a link can't make the page offer locks that it can't open" with test_tabs {
  tab = open_page("/#{pack(pair_of(:block, :star), Letter { from: "", message: "Ha!" })}")
  expect tab.is_visible("These locks are jammed") and tab.count(css(".board")) == 0
}
