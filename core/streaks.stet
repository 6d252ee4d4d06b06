// Finds the attributes, and the pairings of two, that go on failing whatever other requests do.

import ./attributes { Attribute, Attributes }
import ./policy { Policy }
import ./reports { Report }

must only panic explicitly

// Among hundreds of values, some fail twice running by chance.
const stuck_length = 3

// The length is how many requests with the combination have failed since one last succeeded. There
// are so many pairings that theirs count half.
pub data Streak { length: Int, combination: Attributes }

pub fn Streak.is_stuck(self) -> Bool { @length >= stuck_length }

// Returns the streaks of two or more that these outcomes end in, longest first.
pub fn streaks_in(reports: [Report], policy: Policy) -> List<Streak> {
  // Numbering the attributes saves copying each pairing. One that's alone is paired with itself.
  var numbers = Map<Attribute, Int>(), failures = Map<(Int, Int), Int>()
  for report in reports {
    var own = List<Int>()
    for pair in report.attributes.pairs {
      next = numbers.size
      number = numbers.get_or_insert(pair, next)
      own.push(number)
      for other in own.last_items(if policy.max_width >= 2 { own.size } else { 1 }) {
        if report.outcome is :failure {
          failures.increment((other, number))
        } else {
          failures.swap_remove((other, number))
        }
      }
    }
  }

  known = numbers.keys()
  var streaks = List<Streak>()
  for (first, second), count in failures {
    length = if first == second { count } else { count / 2 }
    if length < 2 { continue }
    pairs = [first, second].map(number => known.get(number) else panic("it was numbered"))
    streaks.push(Streak { length, combination: Attributes.of(pairs) })
  }

  streaks
    .sorted_by(streak => (streak.length, -streak.combination.pairs.size, streak.combination))
    .reversed()
}

// Returns the combinations that are stuck after these outcomes, worst first.
pub fn stuck_in(reports: [Report], policy: Policy) -> List<Attributes> {
  streaks_in(reports, policy).filter(streak => streak.is_stuck()).map(streak => streak.combination)
}
