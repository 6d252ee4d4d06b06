// The limit on how many attributes a request may have.

import ./attributes { Attributes, choices, choices_grow, count_choices }
import ./policy { Policy, Positive }

must only panic explicitly

// A request has so many combinations of attributes that the window might not hold `min_outcomes`
// like it. Then even a total outage would never be blocked.
pub data TooManyAttributes { attributes: Size, max_combinations: Size }

pub TooManyAttributes is Shown {
  fn text(self) -> Text {
    "min_outcomes requests with {@attributes.with_noun("attribute", "attributes")} may not fit in "
      + "{@max_combinations} combinations: lower max_width or raise max_combinations"
  }
}

// Rule 3. Whether there's room for this many requests of a width, if all that they share is the
// empty combination.
pub spec fn fits(width: Int, requests: Int, policy: Policy) -> Bool {
  1 + requests * (choices(width, policy.max_width) - 1) <= policy.max_combinations
}

pub spec fn is_too_wide(request: Attributes, policy: Policy) -> Bool {
  not fits(request.pairs.size, policy.min_outcomes, policy)
}

pub proof fn narrower_fits(request: Attributes, width: Int, policy: Policy) {
  require fits(width, policy.min_outcomes, policy)

  claim request.pairs.size > width or not is_too_wide(request, policy)

  // Fewer attributes have no more combinations.
  if request.pairs.size <= width { choices_grow(request.pairs.size, width, policy.max_width) }
}

// How many requests of this width there's room for.
pub fn most_that_fit(width: Size, policy: Policy) -> Int {
  claim every requests: Positive { (requests <= result) == fits(width, requests, policy) }

  room = policy.max_combinations
  all = count_choices(width, policy.max_width, room) else return 0
  if all == 1 { Int.max_value() } else { (room - 1) / (all - 1) }
}
