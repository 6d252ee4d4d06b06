// Admits a share of the requests that it decides, and is never off by a whole request.
//
// If it admitted every tenth request, and ten kinds came in rotation, one kind would get them all.
// So each admission's place among the requests that earn it is drawn by lot. Evenly spaced lots
// would still keep step with some rotations.

import random

must only panic explicitly

pub type Share = Int where 1 <= it <= 99

pub type Quota {
  pub readonly share: Share,
  pub readonly decided: Int = 0,
  pub readonly admitted: Int = 0,
  // The next request is admitted once more than this many hundredths of one are owed.
  lot: Int = 0,
}
  // Rule 9, and the same from below.
  claim -100 < @share * @decided - 100 * @admitted < 100
  claim 0 <= @lot < 100

pub fn Quota.new(share: Share) -> Quota { Quota { share } }

// Returns whether to admit the next request.
pub fn Quota.decide(edit self) -> Bool {
  claim @share == old @share and @decided == old @decided + 1
  claim @admitted == old @admitted + Int(result)

  @decided += 1
  owed = i128(@share) * i128(@decided) - 100 * i128(@admitted)
  if owed <= @lot { return false }
  @admitted += 1

  // With the count as its seed, the same calls always get the same answers.
  var rng = random.new(@admitted)
  @lot = rng.below(100)
  true
}
