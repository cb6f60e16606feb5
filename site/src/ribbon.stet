// What a match earns, by how its area compares with the page's own.
import ./boards { Boards }
import ./offer { Offer }

// From worst to best.
pub table Ribbon | label: Str {
  bronze         | "Bronze"
  silver         | "Silver"
  gold           | "Gold"
  rainbow        | "Rainbow"
}

pub fn silver_limit(offer: Offer) -> Int { 2 * offer.best.area() }

pub fn ribbon_for(boards: Boards, offer: Offer) -> Ribbon? {
  claim (result is not none) == boards.has_one_outline()
  claim if result is some(ribbon) { (ribbon == :gold) == (boards.area() == offer.best.area()) }
  claim if result is some(ribbon) { (ribbon == :rainbow) == (boards.area() < offer.best.area()) }
  claim if result is some(ribbon) {
    (ribbon == :bronze) == (boards.area() > 2 * offer.best.area())
  }

  // Nobody can beat a result that the page calls proven.
  claim if offer.is_proven_smallest and boards.pair() == offer.best.pair() {
    result != some(:rainbow)
  }

  if not boards.is_match() { return none }
  if boards.area() < offer.best.area() { return :rainbow }
  if boards.area() == offer.best.area() { return :gold }
  if boards.area() <= silver_limit(offer) { :silver } else { :bronze }
}

pub proof fn smaller_is_never_worse(small: Boards, large: Boards, offer: Offer) {
  claim if (ribbon_for(small, offer), ribbon_for(large, offer)) is (some(first), some(second)) {
    if small.area() <= large.area() { Int(first) >= Int(second) }
  }
}
