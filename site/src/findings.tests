import ./offer { find_offer }
import ./pictures { pair_of }

test "a quick search that ends after a longer one doesn't replace its result" {
  pair = pair_of(:bracket, :stairs)
  quick = find_offer(pair) else panic("they have a match")
  var findings = Findings()
  for offer in each([quick, quick.improved()], [quick.improved(), quick]) {
    findings.add_offer(offer)
  }

  expect findings.about(pair) is :found(offer) and offer.is_proven_smallest
}

test "a finding is only about its own pair, with the locks either way round" {
  var findings = Findings()
  findings.add_offer(find_offer(pair_of(:stick, :corner)) else panic("they have a match"))
  findings.add_jammed(pair_of(:block, :star))
  expect findings.about(pair_of(:block, :star)) == :nothing
  expect findings.about(pair_of(:star, :block)) == :nothing
  expect findings.about(pair_of(:corner, :stick)) is :found(offer)
    and offer.our_match.pair() == pair_of(:corner, :stick)
  expect findings.about(pair_of(:block, :corner)) == :pending
}
