// A part of a scope that trials have shown to work, which is spared for as long as it succeeds and
// the outage around it lasts: new blocks keep off it (rule 8).
//
// When the rest of the scope can't all be blocked by name, the window is mostly failures, and the
// part's few successes look like luck. The scope would then be blocked again, whole or in slices
// that cut across the part.

import ./attributes { Attribute, Attributes }
import ./counting { failures_in, outcomes_in }
import ./ledger { Ledger }
import ./policy { Policy }
import ./reports { Report, narrowest_scope, tallies_by_name, tally_in }

must only panic explicitly

pub type FreedPart {
  // The part is the requests in this scope that have none but these names, and nothing left out.
  scope: Attributes,
  names: Set<Text>,
  left_out: List<Attributes>,
  // How many more failures may be put down to attributes that the part hasn't sent.
  excuses: Int,
  // The scope of the block that it was freed from.
  freed_from: Attributes,
  // The part's latest successes, oldest first.
  successes: Deque<Attributes>,
  first_window_ends: MonotonicTime,
  pub readonly ends: MonotonicTime,
}

pub fn FreedPart.new(
  take freed_from: Attributes,
  trials: [Report],
  left_out: [Attributes],
  now: MonotonicTime,
  policy: Policy,
) -> FreedPart {
  FreedPart {
    scope: narrowest_scope(trials),
    names: Set.of(tallies_by_name(trials).keys()),
    left_out,
    excuses: if left_out.is_empty() { 0 } else { policy.max_broken() },
    freed_from,
    successes: Deque.of(trials.map(trial => trial.attributes)),
    first_window_ends: now + policy.window,
    ends: now + policy.window,
  }
}

pub fn FreedPart.is_same_as(self, other: FreedPart) -> Bool {
  @scope == other.scope
    and @names == other.names
    and @left_out == other.left_out
    and @freed_from == other.freed_from
}

// Gives a part that's been freed again a new first window.
pub fn FreedPart.restart(edit self, now: MonotonicTime, policy: Policy) {
  @first_window_ends = now + policy.window
  @ends = now + policy.window
}

pub fn FreedPart.includes(self, request: Attributes) -> Bool {
  @scope.covers(request)
    and request.pairs.all(pair => @names.has(pair.0))
    and not request.is_in_any(@left_out)
}

// The trials that freed the rest of a scope may not have met every broken attribute, and a busy one
// that they missed would make the whole part look as if it had failed.
pub fn FreedPart.note_failure(edit self, request: Attributes) {
  if @excuses <= 0 or not @includes(request) { return }
  untried = request.pairs.filter(pair => not @has_sent(pair))
  if untried.is_empty() { return }
  @left_out.append(untried.map(pair => Attributes.of([pair])))
  @excuses -= 1
}

pub fn FreedPart.note_success(
  edit self,
  request: Attributes,
  edit ledger: Ledger,
  now: MonotonicTime,
) {
  claim ledger.reports() == (old ledger).reports()

  if not @includes(request) { return }
  @successes.push_back(request)
  while @successes.size > ledger.policy.block_memory() {
    decreases @successes.size

    @successes.pop_front()
  }

  if ledger.running_count(@freed_from, now).is_failing(ledger.policy) {
    @ends = now + ledger.policy.window
  }
}

// Whether a block on this scope could refuse some of the part.
pub fn FreedPart.overlaps(self, scope: Attributes, now: MonotonicTime) -> Bool {
  claim every success in @successes.items() {
    if scope.covers(success) { result }
  }

  if scope.is_in_any(@left_out) { return @successes.any(request => scope.covers(request)) }
  scope.pairs.all(pair => @may_send(pair, now))
}

// In its first window, the part hasn't had time to show which values it sends.
fn FreedPart.may_send(self, pair: Attribute, now: MonotonicTime) -> Bool {
  (now < @first_window_ends and @names.has(pair.0) and not @scope.has_name(pair.0))
    or @has_sent(pair)
}

fn FreedPart.has_sent(self, pair: Attribute) -> Bool {
  @successes.any(request => request.pairs.has(pair))
}

// Whether a block on this scope would refuse one of the part's latest successes, though the window
// doesn't show the part to be failing there.
pub spec fn FreedPart.is_cut_by(self, scope: Attributes, ledger: Ledger) -> Bool {
  reports = ledger.reports().filter(report => @includes(report.attributes))
  not fails_in(reports, scope, ledger.policy)
    and any success in @successes.items() { scope.covers(success) }
}

spec fn fails_in(reports: [Report], scope: Attributes, policy: Policy) -> Bool {
  outcomes = outcomes_in(reports, scope)
  outcomes > 0 and 100 * failures_in(reports, scope) >= policy.failure_percent * outcomes
}

// A freed part and its outcomes in the window, which are gathered once for a whole search.
pub type Shield { freed: read FreedPart, reports: List<Report>, failures: List<Report> }

pub spec fn Shield.stands_for(self, freed: FreedPart, ledger: Ledger) -> Bool {
  identical(@freed, freed)
    and @reports == ledger.reports().filter(report => freed.includes(report.attributes))
}

pub fn FreedPart.shield(self, ledger: Ledger) -> Shield {
  claim result.stands_for(self, ledger)

  reports = ledger.reports_where(request => @includes(request))
  failures = reports.filter(report => report.outcome is :failure)
  Shield { freed: self, reports, failures }
}

// A block may only overlap the part where that's failing, on however few outcomes.
pub fn Shield.holds_back(self, scope: Attributes, now: MonotonicTime, ledger: Ledger) -> Bool {
  claim every freed: FreedPart {
    if @stands_for(freed, ledger) and freed.is_cut_by(scope, ledger) { result }
  }

  if not @freed.overlaps(scope, now) { return false }

  // A part that works has few failures, so they settle most suspects without a count.
  if not @failures.any(report => scope.covers(report.attributes)) { return true }

  overlap = tally_in(scope, @reports)
  overlap.outcomes == 0 or overlap.excess(ledger.policy) < 0
}
