// The recent outcomes, with a tally for each combination of their attributes.
//
// The outcomes themselves are kept so that they can be taken out of every tally again, whether they
// grow old or a block explains them. Room is made by forgetting whole outcomes and never a single
// combination, so all the tallies describe the same traffic and can be subtracted from each other.

import ./attributes { Attributes }
import ./policy { Policy }
import ./tally { Outcome, Tally }

must only panic explicitly

pub data Report { attributes: Attributes, outcome: Outcome }

// One request has more combinations of attributes than the policy allows in all.
pub data TooManyAttributes { attributes: Size, max_combinations: Size }

pub TooManyAttributes is Shown {
  fn text(self) -> Text {
    "{@attributes} attributes make more than {@max_combinations} combinations (max_combinations)"
  }
}

type Entry { report: Report, expires: MonotonicTime }

pub type Ledger {
  pub readonly policy: Policy,
  pub readonly tallies: Map<Attributes, Tally>,
  entries: Deque<Entry>,
}
  claim @tallies.size <= @policy.max_combinations
  claim @entries.size <= @policy.max_outcomes

pub fn Ledger.new(policy: Policy) -> Ledger { Ledger { policy, tallies: Map(), entries: Deque() } }

// The tally of every outcome that's kept.
pub fn Ledger.total(self) -> Tally { @tallies.get(Attributes.of([])) else Tally {} }

// Counts an outcome, and returns whether any of its combinations is now failing.
pub fn Ledger.add(edit self, take report: Report, now: MonotonicTime) -> ignorable Bool
    fails TooManyAttributes {
  combinations = combinations_of(report.attributes, @policy)
  if @entries.size >= @policy.max_outcomes { @forget_oldest() }

  var is_failing = false
  for combination in combinations {
    while @tallies.size >= @policy.max_combinations and not @tallies.has(combination) {
      decreases @entries.size

      @forget_oldest()
    }

    edit tally = @tallies.get_or_insert(combination, Tally {})
    tally = tally.plus(report.outcome)
    if tally.is_failing(@policy) { is_failing = true }
  }

  @entries.push_back(Entry { report, expires: now + @policy.window })
  is_failing
}

// Forgets the outcomes that have left the window.
pub fn Ledger.expire(edit self, now: MonotonicTime) {
  while @entries.first() is some(oldest) and oldest.expires <= now {
    decreases @entries.size

    @forget_oldest()
  }
}

// Returns the outcomes in a scope, oldest first.
pub fn Ledger.reports_in(self, scope: Attributes) -> List<Report> {
  @entries.filter_map(entry => {
    if scope.covers(entry.report.attributes) { entry.report } else { none }
  })
}

// Takes the outcomes in a scope out of every tally.
pub fn Ledger.discount(edit self, scope: Attributes) {
  for report in @reports_in(scope) { @subtract(report) }
  @entries.retain(entry => not scope.covers(entry.report.attributes))
}

pub fn combinations_of(attributes: Attributes, policy: Policy) -> List<Attributes>
    fails TooManyAttributes {
  attributes.combinations(policy.max_width, policy.max_combinations) else fail TooManyAttributes {
    attributes: attributes.pairs.size,
    max_combinations: policy.max_combinations,
  }
}

fn Ledger.forget_oldest(edit self) {
  oldest = @entries.pop_front() else panic("one outcome's combinations fit in an empty ledger")
  @subtract(oldest.report)
}

fn Ledger.subtract(edit self, report: Report) {
  combinations = combinations_of(report.attributes, @policy) catch _ {
    panic("the combinations fit when they were counted")
  }

  for combination in combinations {
    edit tally = @tallies.get(combination) else panic("a kept outcome's combinations are counted")
    tally = tally.minus(Tally {}.plus(report.outcome))
    if tally.outcomes == 0 { @tallies.swap_remove(combination) }
  }
}
