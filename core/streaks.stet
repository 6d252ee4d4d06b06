// Finds the attributes that go on failing, whatever other requests do.

import ./attributes { Attribute }
import ./ledger { Report }

must only panic explicitly

// Among hundreds of values, some fail twice running by chance.
const stuck_failures = 3

// How many requests with an attribute have failed since one last succeeded.
pub data Streak { failures: Int, attribute: Attribute }

Streak is Ordered

pub fn Streak.is_stuck(self) -> Bool { @failures >= stuck_failures }

// Returns the streaks that these outcomes end in, longest first.
pub fn streaks_in(reports: [Report]) -> List<Streak> {
  var counts = Map<Attribute, Int>()
  for report in reports {
    for pair in report.attributes.pairs {
      if report.outcome is :failure { counts.increment(pair) } else { counts.swap_remove(pair) }
    }
  }

  counts.map((attribute, failures) => Streak { failures, attribute }).sorted().reversed()
}

// Returns the attributes that are stuck after these outcomes, worst first.
pub fn stuck_in(reports: [Report]) -> List<Attribute> {
  streaks_in(reports).filter(streak => streak.is_stuck()).map(streak => streak.attribute)
}
