// Admits a share of the requests that it decides, and is never off by a whole request.
//
// If it admitted every tenth request, and ten kinds came in rotation, one kind would get them all.
// So each admission's place among the requests that earn it is drawn by lot. Evenly spaced lots
// would still keep step with some rotations.

import random

must only panic explicitly

// The seed is fixed, so that the same calls always get the same answers.
const seed = 1

pub type Share = Int where 1 <= it <= 99

pub spec data Counts { decided: Int, admitted: Int }

pub type Quota {
  pub readonly share: Share,
  // How far the admissions are behind the share, in hundredths of a request.
  owed: Int = 0,
  // The next request is admitted once more than this is owed.
  lot: Int = 0,
  rng: random.Rng,
  pub readonly counts: ProofOnly<Counts> = proof_only(Counts { decided: 0, admitted: 0 }),
}
  claim @owed == @share * @counts.decided - 100 * @counts.admitted
  claim -100 < @owed < 100 and 0 <= @lot < 100

pub fn Quota.new(share: Share) -> Quota { Quota { share, rng: random.new(seed) } }

// Returns whether to admit the next request.
pub fn Quota.decide(edit self) -> Bool {
  claim @share == old @share and @counts.decided == old @counts.decided + 1
  claim @counts.admitted == old @counts.admitted + Int(result)

  @owed += @share
  is_admitted = @owed > @lot
  if is_admitted {
    @owed -= 100
    @lot = @rng.below(100)
  }

  @counts = proof_only(
    Counts { decided: @counts.decided + 1, admitted: @counts.admitted + Int(is_admitted) }
  )
  is_admitted
}
