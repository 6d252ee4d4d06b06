// Counts of outcomes, and what a policy makes of them.

import ./policy { Policy }

must only panic explicitly

pub type Outcome = success | failure

pub data Tally { outcomes: Size = 0, failures: Size = 0 } where failures <= outcomes

pub Tally is Shown {
  fn text(self) -> Text { "{@failures} of {@outcomes} failed" }
}

pub fn Tally.successes(self) -> Size { @outcomes - @failures }

pub fn Tally.plus(self, outcome: Outcome) -> Tally {
  outcomes = Size.of(@outcomes + 1) else panic("a tally counts fewer than 2^56 outcomes")
  Tally { outcomes, failures: if outcome is :failure { @failures + 1 } else { @failures } }
}

// Takes away some of the outcomes that this tally has counted.
pub fn Tally.minus(self, part: Tally) -> Tally {
  outcomes = @outcomes - part.outcomes
  failures = @failures - part.failures
  if not (0 <= failures <= outcomes) { panic("the part's outcomes were counted in the whole") }
  Tally { outcomes, failures }
}

// How far the failures are above the policy's threshold, in hundredths of a request.
pub fn Tally.excess(self, policy: Policy) -> Int {
  100 * @failures - policy.failure_percent * @outcomes
}

pub fn Tally.is_failing(self, policy: Policy) -> Bool {
  @outcomes >= policy.min_outcomes and @excess(policy) >= 0
}
