// Tells a real difference between tallies from one that luck could have made.

import ./policy { Policy }
import ./tally { Tally }

must only panic explicitly

// A part is called healthy if luck would make any part look as good less than once in this many
// tries.
const odds_against_luck = 20.0

// A slice is only told from its peers at far longer odds, since an incident gives every slice a new
// try in each window.
const odds_against_a_fluke = 1e9

// Whether a part is below the threshold, and does too much better than the whole for that to be
// luck. Among the thousand users of a flaky service, a few will always have had a good run.
pub fn is_healthy(part: Tally, whole: Tally, part_count: Size, policy: Policy) -> Bool {
  if part.excess(policy) >= 0 { return false }

  // By the Chernoff bound, a part like the whole does this well with a chance of at most
  // e^-surprise.
  surprise = log_ratio(part.failures, part.outcomes, whole.failures, whole.outcomes)
    + log_ratio(part.successes(), part.outcomes, whole.successes(), whole.outcomes)
  surprise >= (odds_against_luck * F64(part_count)).ln()
}

// Whether two slices could be samples of traffic with the same rate of failure.
pub fn fail_alike(first: Tally, second: Tally) -> Bool {
  are_alike(first, second, [
    (first.failures, second.failures),
    (first.successes(), second.successes()),
  ])
}

// Whether two slices could be samples of the same traffic, in which the requests with a name fail
// at one rate and the others at another. Each has a tally of all its outcomes, and one of those
// with it.
pub fn split_alike(first: Tally, first_named: Tally, second: Tally, second_named: Tally) -> Bool {
  (first_lacking, second_lacking) = (first.minus(first_named), second.minus(second_named))
  are_alike(first, second, [
    (first_named.failures, second_named.failures),
    (first_named.successes(), second_named.successes()),
    (first_lacking.failures, second_lacking.failures),
    (first_lacking.successes(), second_lacking.successes()),
  ])
}

// Compares two slices as `is_healthy` does, given how many outcomes of each kind they have.
fn are_alike(first: Tally, second: Tally, kinds: [(Size, Size)]) -> Bool {
  total = first.outcomes + second.outcomes
  var surprise = 0.0
  for (in_first, in_second) in kinds {
    both = in_first + in_second
    surprise += log_ratio(in_first, first.outcomes, both, total)
      + log_ratio(in_second, second.outcomes, both, total)
  }

  surprise < odds_against_a_fluke.ln()
}

// What one kind of outcome adds to the log of the likelihood ratio between a part and its whole.
fn log_ratio(in_part: Int, part_size: Int, in_whole: Int, whole_size: Int) -> F64 {
  if in_part == 0 { return 0.0 }
  part_share = F64(in_part) / F64(part_size)
  whole_share = F64(in_whole) / F64(whole_size)
  F64(in_part) * (part_share / whole_share).ln()
}
