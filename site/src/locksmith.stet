// Runs the search off the page's thread, and remembers what it found for each pair.
import worker
import ./boards { Pair }
import ./findings { Finding, Findings }
import ./offer { Offer, find_offer, patient_steps, quick_steps }

// Tests replace this, to see a search fall short or do without a worker.
pub port Effort {
  first_steps() -> Int
  longer_steps() -> Int
  may_use_worker() -> Bool
}

pub data UsualEffort {}

pub UsualEffort is Effort {
  fn first_steps(self) -> Int { quick_steps }

  fn longer_steps(self) -> Int { patient_steps }

  fn may_use_worker(self) -> Bool { true }
}

var known = Findings()

pub fn finding(pair: Pair) -> Finding { @known.about(pair) }

pub fn examine(pair: Pair) {
  if finding(pair) is not :pending { return }
  steps = Effort.first_steps()

  // If the browser won't start a worker, the search holds up the page instead.
  offer = await in_worker(() => find_offer(pair, full_steps: steps))
    else find_offer(pair, full_steps: steps)
  if offer is some(found) { @known.add_offer(found) } else { @known.add_jammed(pair) }
}

pub type NoWorker {}

// This can take many seconds, so it never runs on the page's thread.
pub fn improve(offer: Offer) {
  // Giving up can't pass for a search that found nothing better.
  claim if succeeds { Findings.add_offer called }

  steps = Effort.longer_steps()
  improved = await in_worker(() => offer.improved(full_steps: steps)) else fail NoWorker {}
  @known.add_offer(improved)
}

// This is for a pair whose longer search is known to be short, so that it can do without a worker.
pub fn settle(pair: Pair) {
  :found(offer) = finding(pair) else return
  if offer.is_proven_smallest { return }
  await improve(offer) catch NoWorker(_) {
    @known.add_offer(offer.improved(full_steps: Effort.longer_steps()))
  }
}

// Gives none if the browser won't start a worker.
fn in_worker<R: Owned + Copy>(search: pure fn() -> R uses nothing) -> R? {
  if Effort.may_use_worker() { await worker.run(search) } else { none }
}
