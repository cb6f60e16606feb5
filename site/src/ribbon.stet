// What a match earns, by how its area compares with the first that the page found.
import ./boards { Boards }
import ./offer { Offer }

// From worst to best.
pub table Ribbon | label: Str {
  bronze         | "Bronze"
  silver         | "Silver"
  gold           | "Gold"
  rainbow        | "Rainbow"
}

pub fn silver_limit(offer: Offer) -> Int { 2 * offer.first_area }

pub fn is_listed(ribbon: Ribbon, offer: Offer) -> Bool {
  ribbon != :rainbow or not offer.is_proven_smallest or offer.our_match.area() < offer.first_area
}

pub fn ribbon_for(boards: Boards, offer: Offer) -> Ribbon? {
  claim (result is not none) == boards.has_one_outline()
  claim if result is some(ribbon) { (ribbon == :gold) == (boards.area() == offer.first_area) }
  claim if result is some(ribbon) { (ribbon == :rainbow) == (boards.area() < offer.first_area) }
  claim if result is some(ribbon) {
    (ribbon == :bronze) == (boards.area() > 2 * offer.first_area)
  }

  // No match earns a ribbon that's left off the list.
  claim if result is some(ribbon) and boards.pair() == offer.our_match.pair() {
    is_listed(ribbon, offer)
  }

  if not boards.is_match() { return none }
  if boards.area() < offer.first_area { return :rainbow }
  if boards.area() == offer.first_area { return :gold }
  if boards.area() <= silver_limit(offer) { :silver } else { :bronze }
}

pub proof fn smaller_is_never_worse(small: Boards, large: Boards, offer: Offer) {
  claim if (ribbon_for(small, offer), ribbon_for(large, offer)) is (some(first), some(second)) {
    if small.area() <= large.area() { Int(first) >= Int(second) }
  }
}
