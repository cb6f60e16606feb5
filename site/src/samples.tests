// Links, times and saves for tests to begin from.
import json
import ./boards { Boards, Pair }
import ./chest { Chest }
import ./letter { Letter }
import ./link { pack }
import ./offer { find_offer }
import ./pictures { pair_from, pair_of, twelve_squares }
import ./progress { Progress }

pub fn link_to(pair: Pair) -> Text { pack(pair, Letter { from: "Ada", message: "Tea at four?" }) }

pub fn link_from(name: Str) -> Text {
  pack(pair_of(:stick, :corner), Letter { from: name, message: "Tea at four?" })
}

pub fn adas_link() -> Text { link_from("Ada") }

pub fn cys_link() -> Text {
  pack(pair_of(:block, :boot), Letter { from: "Cy", message: "Chess?" })
}

// These aren't on the shelf. Their 36 squares are only the best known, until a longer search.
pub fn unsettled() -> Pair { pair_from("###./.###", "##../.##./..##") }

pub fn at(since_the_epoch: Duration) -> Moment { Moment.epoch() + since_the_epoch }

pub fn left_open(boards: Boards) -> Progress {
  Progress { latest: boards.layout(), best: boards.layout() }
}

// It's been left open with the page's own match, which earns gold.
pub fn solved(chest: Chest) -> Progress {
  left_open((find_offer(chest.pair) else panic("it has a match")).our_match)
}

// The text that's stored under "progress" for these chests' ids, in this order.
pub fn save_of(entries: [(Text, Progress)]) -> Text { json.encode(Map.of(entries, entry => entry)) }

// Its sender's name is as wide as a name can be.
pub fn wide_reply(number: Int) -> Text {
  letter = Letter { from: "W".repeat(24), message: "Number {number}" }
  pack(pair_of(:stick, :corner), letter, best: twelve_squares())
}

// Each has been won with silver.
pub fn wide_replies(count: Int) -> Text {
  won = Progress { best: twelve_squares().layout() }
  save_of(List.filled_by(count, number => (wide_reply(number), won)))
}
