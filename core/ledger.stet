// The recent outcomes, with a tally for each combination of their attributes.
//
// The outcomes themselves are kept so that they can be taken out of every tally again, whether they
// grow old or a block explains them. Room is made by forgetting whole outcomes and never a single
// combination, so all the tallies describe the same traffic and can be subtracted from each other.

import ./attributes { Attributes }
import ./counting { counts_split, failures_in, few_scopes, is_count_in, is_drawn_from, outcomes_in }
import ./policy { Percent, Policy, Positive }
import ./reports { Report, count_if_in }
import ./tally { Outcome, Tally }
import ./width { TooManyAttributes, fits, is_too_wide, most_that_fit, narrower_fits }

must only panic explicitly

type Entry { report: Report, sent: MonotonicTime, reported: MonotonicTime }

// A scope that's too wide to be tracked, and is counted anyway while it's being asked about.
type Watch { scope: Attributes, tally: Tally, expires: MonotonicTime }

pub type Ledger {
  pub readonly policy: Policy,
  pub readonly tallies: Map<Attributes, Tally>,
  entries: Deque<Entry>,
  watches: List<Watch> = [],
  // The most attributes of any request that has been accepted.
  pub readonly widest: Size = 0,
}
  claim are_counts_of(@watches, reports_of(@entries))
  claim @tallies.size <= @policy.max_combinations
  claim @entries.size <= @policy.max_outcomes
  claim every report: Report {
    if report.attributes.pairs.size > @widest or is_too_wide(report.attributes, @policy) {
      reports_of(@entries).count_of(report) == 0
    }
  }
  claim fits(@widest, @policy.min_outcomes, @policy)
  claim has_no_empty_tally(@tallies)
  // Every combination that's narrow enough has the true count of its outcomes, and no other is
  // kept.
  claim every scope: Attributes {
    if scope.pairs.size <= @policy.max_width {
      is_count_in(tally_at(@tallies, scope), reports_of(@entries), scope)
    } else {
      not @tallies.has(scope)
    }
  }

// The outcomes that are kept, oldest first.
pub spec fn Ledger.reports(self) -> [Report] { reports_of(@entries) }

spec fn reports_of(entries: Deque<Entry>) -> [Report] { entries.items().map(entry => entry.report) }

spec fn tally_at(tallies: Map<Attributes, Tally>, scope: Attributes) -> Tally {
  tallies.get(scope) else Tally {}
}

spec fn are_counts_of(watches: [Watch], reports: [Report]) -> Bool {
  every watch in watches { is_count_in(watch.tally, reports, watch.scope) }
}

spec fn has_no_empty_tally(tallies: Map<Attributes, Tally>) -> Bool {
  every scope: Attributes {
    not tallies.has(scope) or tally_at(tallies, scope).outcomes > 0
  }
}

// Whether `more` is `fewer` with an outcome counted this many more times.
spec fn differs_by(more: Tally, fewer: Tally, outcome: Outcome, times: Int) -> Bool {
  more.outcomes == fewer.outcomes + times
    and more.failures == fewer.failures + if outcome is :failure { times } else { 0 }
}

pub fn Ledger.new(policy: Policy) -> Ledger {
  claim result.reports().size == 0 and result.policy == policy

  Ledger { policy, tallies: Map(), entries: Deque() }
}

// Judges the outcomes that are kept, and any that follow, by new thresholds.
pub fn Ledger.set_thresholds(edit self, min_outcomes: Positive, failure_percent: Percent) {
  proved require min_outcomes <= @policy.max_outcomes and fits(@widest, min_outcomes, @policy)

  claim @policy == Policy { ..old @policy, min_outcomes, failure_percent }
  claim @reports() == (old self).reports()

  policy = Policy { ..@policy, min_outcomes, failure_percent }
  prove every request: Attributes {
    request.pairs.size > @widest or not is_too_wide(request, policy)
  } by {
    narrower_fits(request, @widest, policy)
  }

  @policy = policy
}

// The highest `min_outcomes` that leaves room for every request that has been accepted.
pub fn Ledger.highest_min_outcomes(self) -> Int {
  claim every minimum: Positive {
    (minimum <= result) == (minimum <= @policy.max_outcomes and fits(@widest, minimum, @policy))
  }

  min(most_that_fit(@widest, @policy), @policy.max_outcomes)
}

// Keeps room for requests like this one for good, or fails if it's too wide already.
pub fn Ledger.accept(edit self, request: Attributes) fails TooManyAttributes {
  claim fails == is_too_wide(request, @policy)
  claim if fails { identical(self, old self) }
  claim @widest == (old self).widest_after(request)
  claim @reports() == (old self).reports() and @policy == old @policy

  attributes = request.pairs.size
  proof narrower_fits(request, @widest, @policy)
  if attributes <= @widest { return }
  if @policy.min_outcomes > most_that_fit(attributes, @policy) {
    fail TooManyAttributes { attributes, max_combinations: @policy.max_combinations }
  }

  @widest = attributes
}

pub spec fn Ledger.widest_after(self, request: Attributes) -> Int {
  if is_too_wide(request, @policy) { @widest } else { max(@widest, request.pairs.size) }
}

// The tally of every outcome that's kept.
pub fn Ledger.total(self) -> Tally {
  claim result.outcomes == @reports().size
  claim result.failures == @reports().count(report => report.outcome is :failure)

  @tallies.get(Attributes.of([])) else Tally {}
}

// Counts an outcome, and returns whether any of its combinations is now failing.
pub fn Ledger.add(
  edit self,
  take report: Report,
  now: MonotonicTime,
  sent: MonotonicTime? = none,
) -> ignorable Bool fails TooManyAttributes {
  claim is_drawn_from(@reports(), (old self).reports() + [report])
  claim fails == is_too_wide(report.attributes, @policy)
  claim @widest >= old @widest

  // No limit leaves too few outcomes to block on.
  claim if succeeds {
    @reports().size >= min((old self).reports().size + 1, @policy.min_outcomes)
  }

  @accept(report.attributes)
  combinations = report.attributes.combinations(@policy.max_width)
  if @entries.size >= @policy.max_outcomes {
    forget_oldest(edit @entries, edit @tallies, edit @watches, @policy)
  }

  var is_failing = false
  for at, combination in combinations {
    invariant @entries.size >= min(old @entries.size, @policy.min_outcomes - 1)
    invariant has_no_empty_tally(@tallies) and are_counts_of(@watches, reports_of(@entries))
    invariant is_drawn_from(reports_of(@entries), reports_of(old @entries))
    invariant is_partly_counted(
      @tallies,
      reports_of(@entries),
      report.outcome,
      combinations[..at],
      @policy,
    )

    while @tallies.size >= @policy.max_combinations and not @tallies.has(combination) {
      decreases @entries.size
      invariant @entries.size >= min(old @entries.size, @policy.min_outcomes - 1)
      invariant has_no_empty_tally(@tallies) and are_counts_of(@watches, reports_of(@entries))
      invariant is_drawn_from(reports_of(@entries), reports_of(old @entries))
      invariant is_partly_counted(
        @tallies,
        reports_of(@entries),
        report.outcome,
        combinations[..at],
        @policy,
      )

      proof full_means_enough(@tallies, reports_of(@entries), report, combination, @policy)
      forget_oldest(edit @entries, edit @tallies, edit @watches, @policy)
    }

    edit tally = @tallies.get_or_insert(combination, Tally {})
    tally = tally.plus(report.outcome)
    if tally.is_failing(@policy) { is_failing = true }
  }

  for edit watch in @watches {
    if watch.scope.covers(report.attributes) { watch.tally = watch.tally.plus(report.outcome) }
  }

  @entries.push_back(Entry { report, sent: sent else now, reported: now })
  is_failing
}

// Whether the tallies count the reports, and also a new outcome in the combinations that are
// `done`.
spec fn is_partly_counted(
  tallies: Map<Attributes, Tally>,
  reports: [Report],
  outcome: Outcome,
  done: [Attributes],
  policy: Policy,
) -> Bool {
  every scope: Attributes {
    if scope.pairs.size <= policy.max_width {
      tally_at(tallies, scope).outcomes == outcomes_in(reports, scope) + done.count_of(scope)
        and tally_at(tallies, scope).failures
          == failures_in(reports, scope)
            + if outcome is :failure { done.count_of(scope) } else { 0 }
    } else {
      not tallies.has(scope)
    }
  }
}

// If a new outcome's combination doesn't fit, there are `min_outcomes` others.
proof fn full_means_enough(
  tallies: Map<Attributes, Tally>,
  reports: [Report],
  report: Report,
  combination: Attributes,
  policy: Policy,
) {
  require tallies.size >= policy.max_combinations and not tallies.has(combination)
  require every each in reports + [report] { not is_too_wide(each.attributes, policy) }
  require every scope: Attributes {
    if tallies.has(scope) or scope == combination {
      scope.pairs.size <= policy.max_width and outcomes_in(reports + [report], scope) > 0
    }
  }

  claim reports.size >= policy.min_outcomes

  share = (policy.max_combinations - 1) / policy.min_outcomes
  few_scopes(tallies.keys() + [combination], reports + [report], policy.max_width, share)
}

// Forgets the outcomes that have left the window.
pub fn Ledger.expire(edit self, now: MonotonicTime) {
  claim is_drawn_from(@reports(), (old self).reports())

  @watches.retain(watch => now < watch.expires)
  while @entries.first() is some(oldest) and oldest.reported + @policy.window <= now {
    decreases @entries.size

    forget_oldest(edit @entries, edit @tallies, edit @watches, @policy)
  }
}

// Returns the outcomes in a scope, oldest first.
pub fn Ledger.reports_in(self, scope: Attributes) -> List<Report> {
  claim result == @reports().filter(report => scope.covers(report.attributes))

  @reports_where(request => scope.covers(request))
}

pub fn Ledger.reports_where(self, is_wanted: pure fn(Attributes) -> Bool) -> List<Report> {
  claim result == @reports().filter(report => is_wanted(report.attributes))

  @entries.filter_map(entry => {
    if is_wanted(entry.report.attributes) { entry.report } else { none }
  })
}

// Counts the outcomes in a scope, which needn't be tracked. It leaves out the failures that were
// under way at any of the times in `late_for`.
pub fn Ledger.count_in(self, scope: Attributes, late_for: [MonotonicTime] = []) -> Tally {
  claim if late_for.is_empty() { is_count_in(result, @reports(), scope) }

  var tally = Tally {}
  for at, entry in @entries {
    invariant if late_for.is_empty() { is_count_in(tally, @reports()[..at], scope) }

    is_late =
      entry.report.outcome is :failure and late_for.any(time => entry.sent <= time < entry.reported)
    if not is_late { count_if_in(edit tally, scope, entry.report) }
  }

  tally
}

// The same as `count_in`, for a scope that will be asked about again and again. Only the first call
// reads every outcome, unless a whole window passes without one.
pub fn Ledger.running_count(edit self, scope: Attributes, now: MonotonicTime) -> Tally {
  claim @reports() == (old self).reports() and is_count_in(result, @reports(), scope)

  if scope.pairs.size <= @policy.max_width { return @tallies.get(scope) else Tally {} }

  expires = now + @policy.window
  if @watches.find_where(watch => watch.scope == scope) is some(at) {
    @watches[at].expires = expires
    return @watches[at].tally
  }

  tally = @count_in(scope)
  @watches.push(Watch { scope, tally, expires })
  tally
}

// Takes the outcomes in a scope out of every tally.
pub fn Ledger.discount(edit self, scope: Attributes) {
  claim @reports() == (old self).reports().filter(report => not scope.covers(report.attributes))

  spec before = @reports()
  inside = @reports_in(scope)

  // Blocks are rare, so these can be counted afresh.
  @watches.clear()
  for at, report in inside {
    invariant @tallies.size <= old @tallies.size and has_no_empty_tally(@tallies)
    invariant every other: Attributes {
      if other.pairs.size <= @policy.max_width {
        tally_at(@tallies, other).outcomes
            == outcomes_in(before, other) - outcomes_in(inside[..at], other)
          and tally_at(@tallies, other).failures
            == failures_in(before, other) - failures_in(inside[..at], other)
      } else {
        not @tallies.has(other)
      }
    }

    subtract(edit @tallies, report, @policy)
  }

  @entries.retain(entry => not scope.covers(entry.report.attributes))
  spec outside = before.filter(report => not scope.covers(report.attributes))
  prove reports_of(@entries) == outside
  prove every other: Attributes {
    outcomes_in(before, other) == outcomes_in(inside, other) + outcomes_in(outside, other)
      and failures_in(before, other) == failures_in(inside, other) + failures_in(outside, other)
  } by {
    counts_split(before, scope, other)
  }
}

fn forget_oldest(
  edit entries: Deque<Entry>,
  edit tallies: Map<Attributes, Tally>,
  edit watches: List<Watch>,
  policy: Policy,
) {
  proved require are_counts_of(watches, reports_of(entries))

  claim are_counts_of(watches, reports_of(entries))
  claim entries.size == old entries.size - 1 and tallies.size <= old tallies.size
  claim if has_no_empty_tally(old tallies) { has_no_empty_tally(tallies) }
  claim is_drawn_from(reports_of(entries), reports_of(old entries))
  claim every scope: Attributes {
    if scope.pairs.size <= policy.max_width {
      tally_at(tallies, scope).outcomes - outcomes_in(reports_of(entries), scope)
          == tally_at(old tallies, scope).outcomes - outcomes_in(reports_of(old entries), scope)
        and tally_at(tallies, scope).failures - failures_in(reports_of(entries), scope)
          == tally_at(old tallies, scope).failures - failures_in(reports_of(old entries), scope)
    } else {
      (old tallies).has(scope) or not tallies.has(scope)
    }
  }

  oldest = entries.pop_front() else panic("one outcome's combinations fit in an empty ledger")
  prove reports_of(old entries) == [oldest.report] + reports_of(entries)
  subtract(edit tallies, oldest.report, policy)
  for edit watch in watches {
    if watch.scope.covers(oldest.report.attributes) {
      watch.tally = watch.tally.minus(Tally {}.plus(oldest.report.outcome))
    }
  }
}

fn subtract(edit tallies: Map<Attributes, Tally>, report: Report, policy: Policy) {
  claim tallies.size <= old tallies.size
  claim if has_no_empty_tally(old tallies) { has_no_empty_tally(tallies) }
  claim every scope: Attributes { (old tallies).has(scope) or not tallies.has(scope) }
  claim every scope: Attributes {
    times = Int(scope.pairs.size <= policy.max_width and scope.covers(report.attributes))
    differs_by(tally_at(old tallies, scope), tally_at(tallies, scope), report.outcome, times)
  }

  combinations = report.attributes.combinations(policy.max_width)
  for at, combination in combinations {
    invariant if has_no_empty_tally(old tallies) { has_no_empty_tally(tallies) }
    invariant every scope: Attributes {
      times = combinations[..at].count_of(scope)
      differs_by(tally_at(old tallies, scope), tally_at(tallies, scope), report.outcome, times)
    }

    edit tally = tallies.get(combination) else panic("a kept outcome's combinations are counted")
    tally = tally.minus(Tally {}.plus(report.outcome))
    if tally.outcomes == 0 { tallies.swap_remove(combination) }
  }
}
