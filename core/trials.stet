// Reads a block's trials, to see whether all of its scope or a part of it works again.

import ./attributes { Attributes }
import ./counting { is_backed_by, is_count_in, is_drawn_from, stays_backed }
import ./freed { FreedPart }
import ./hold { Hold }
import ./ledger { Ledger }
import ./policy { Policy }
import ./reports { Report, narrowest_scope, tallies_by_name }
import ./search
import ./streaks { stuck_in }

must only panic explicitly

// Some of the requests in a scope: those with certain attributes, those with no value for a name,
// or the rest once a few broken combinations are left out. Hundreds of small tenants have nothing
// in common but that they aren't the big ones.
pub type Part = having(Attributes) | lacking(Text) | rest(List<Attributes>)

pub fn Part.whole() -> Part { :having(Attributes.of([])) }

pub fn Part.is_whole(self) -> Bool {
  self is :having(combination) and combination.pairs.is_empty()
}

pub fn Part.holds(self, report: Report) -> Bool {
  match self {
    :having(combination) => combination.covers(report.attributes)
    :lacking(name) => not report.attributes.has_name(name)
    :rest(broken) => not report.attributes.is_in_any(broken)
  }
}

// Whether the last few trials in this part succeeded. It's asked of each of a trial's combinations,
// so it copies nothing, and stops as soon as it knows.
fn Part.has_recovered(self, trials: [Report], policy: Policy) -> Bool {
  var successes = 0
  for trial in reverse trials {
    if not @holds(trial) { continue }
    if trial.outcome is :failure { return false }
    successes += 1
    if successes == policy.recovery_trials { return true }
  }

  false
}

// Returns the parts that a block's latest trial has shown to work.
pub fn recovered_parts(hold: Hold, policy: Policy) -> List<Part> {
  claim result.is_empty() or (hold.trials.last() is some(trial) and trial.outcome is :success)

  latest = hold.trials.last() else return []
  if latest.outcome is :failure { return [] }

  history = hold.history()
  stuck = stuck_in(history, policy)
  var recovered = named_parts(hold, latest, policy), untried = List<Attributes>()

  // The busy traffic may be away for now, or slow to fail. Then the others can't speak for it.
  if hold.doubt_after(hold.trials[..hold.trials.size - 1], policy) is some(doubt)
      and doubt.is_stuck()
      and not doubt.combination.covers(latest.attributes) {
    untried.push(doubt.combination)
    failures =
      history.filter(report => report.outcome is :failure and report.attributes.is_in_any(stuck))
    recovered.retain(part => not failures.any(failure => part.holds(failure)))
  }

  if not recovered.is_empty() { return recovered }
  rest = recovered_rest(hold.trials, stuck, untried, rest_trials(policy), policy) else return []
  [rest]
}

// Returns the parts around the latest trial that have a run of successes, and that their own
// attributes or names set apart.
fn named_parts(hold: Hold, latest: Report, policy: Policy) -> List<Part> {
  trials = hold.trials
  combinations = latest.attributes.combinations(policy.max_width)
  var parts = combinations.map(combination => Part.having(combination))

  // If the trials that still fail all have some name, the requests without it may work.
  failed = trials.filter(trial => trial.outcome is :failure).last_items(policy.recovery_trials)
  for name, tally in tallies_by_name(failed) {
    if tally.outcomes == policy.recovery_trials { parts.push(:lacking(name)) }
  }

  recovered = parts.filter(part => part.holds(latest) and part.has_recovered(trials, policy))
  if not recovered.any(part => part.is_whole()) { return recovered }

  // Trials favor requests with few attributes, so a run of them may have missed most of the scope.
  missed = usual_names_missed(hold, hold.last_run(policy))
  if missed.is_empty() { recovered } else { missed.map(name => Part.lacking(name)) }
}

// The names that most of the outcomes behind a block had, and none of these trials has.
fn usual_names_missed(hold: Hold, trials: [Report]) -> List<Text> {
  var names = tallies_by_name(hold.grounds)
  names.retain((_, tally) => 2 * tally.outcomes > hold.grounds.size)
  names.keys().filter(name => not trials.any(trial => trial.attributes.has_name(name)))
}

// The rest of a scope is drawn around whichever trials failed, so it has to pass more than another
// part does.
fn rest_trials(policy: Policy) -> Int { 2 * policy.recovery_trials }

// Returns the rest of a scope, if the last `needed` trials passed once a few `stuck` combinations
// are left out. Some may already be known to be `broken`.
fn recovered_rest(
  trials: [Report],
  stuck: [Attributes],
  take broken: List<Attributes>,
  needed: Int,
  policy: Policy,
) -> Part? {
  var passed = List<Attributes>()
  for trial in reverse trials {
    if trial.attributes.is_in_any(broken) { continue }
    if trial.outcome is :success {
      passed.push(trial.attributes)
      if passed.size == needed { return :rest(broken) }
    } else {
      if broken.size == policy.max_broken() { break }
      blamed = try stuck.first_where(combination => combination.covers(trial.attributes))
      broken.push(blamed)
      passed.retain(request => not blamed.covers(request))
    }
  }

  none
}

// Returns the rest of a ramping block's scope, if its failures come from a few stuck combinations
// that none of its successes has. Load would have failed the same traffic that had been succeeding.
pub fn working_rest(hold: Hold, policy: Policy) -> Part? {
  history = hold.history()
  successes = hold.trials.filter(trial => trial.outcome is :success).map(trial => trial.attributes)
  stuck = stuck_in(history, policy).filter(combination => not combination.covers_any(successes))
  rest =
    try recovered_rest(hold.trials, stuck, [], max(successes.size, rest_trials(policy)), policy)

  // Load also fails whichever newcomers happen to come last, so some part must have failed earlier.
  last_success = try history.find_last_where(report => report.outcome is :success)
  if history[..last_success].all(report => rest.holds(report)) { none } else { rest }
}

// The trials that showed these parts to work.
pub fn passed_trials(hold: Hold, recovered: [Part], policy: Policy) -> List<Report> {
  claim is_drawn_from(result, hold.trials)

  passed = hold.trials.filter(
    trial => trial.outcome is :success and recovered.any(part => part.holds(trial))
  )
  passed.last_items(
    if recovered is [:rest(_)] { rest_trials(policy) } else { policy.recovery_trials }
  )
}

// Chooses at most `room` blocks to replace one whose `recovered` parts work again. They're judged
// by the same rules as any block, on the outcomes that the old one remembers and `others` don't
// explain.
pub fn narrower_blocks(
  wide: Hold,
  recovered: [Part],
  freed: FreedPart,
  others: [Hold],
  room: Size,
  now: MonotonicTime,
  policy: Policy,
) -> List<Hold> {
  claim result.size <= room
  claim every each in result { each.block.evidence.is_failing(policy) }
  claim every each in result { each.block.next_trial == now + policy.trial_interval }
  claim every each in result { is_cut_from(each, wide) }
  claim every each in result { each.is_closed() }
  claim every each in result {
    every request: Attributes { each.unanswered(request) == 0 }
  }

  var cleared = List<Attributes>(), remaining = Ledger.new(policy)
  for at, report in wide.history() {
    invariant is_drawn_from(remaining.reports(), wide.remembered()[..at])

    if recovered.any(part => part.holds(report)) {
      cleared.push(report.attributes)
    } else if not others.any(other => other.covers(report.attributes)) {
      remaining.add(report, now) catch _ { panic("a report with too many attributes is rejected") }
    }
  }

  var narrower = List<Hold>()
  while narrower.size < room {
    invariant every each in narrower { is_cut_from(each, wide) and each.is_closed() }

    suspect = search.worst(remaining, each => {
      scope = narrowest_scope(remaining.reports_in(each.combination))
      not freed.overlaps(scope, now) and not cleared.any(request => scope.covers(request))
    }) else break

    reports = remaining.reports_in(suspect.combination)
    added = Hold.new(narrowest_scope(reports), suspect.tally, reports, now, policy)
    proof search.narrowing_keeps_count(suspect, remaining.reports(), added.block.scope)
    proof stays_backed(suspect.tally, remaining.reports(), wide.remembered(), added.block.scope)
    prove every report in reports { wide.covers(report.attributes) } by {
      count_of_positive(reports, report)
    }

    prove is_cut_from(added, wide)
    remaining.discount(suspect.combination)
    narrower.retain(each => not each.is_inside(added.block.scope))
    narrower.push(added)
  }

  narrower
}

// Whether a block lies inside a wider one, and rests only on what that remembers of its scope.
pub spec fn is_cut_from(part: Hold, wide: Hold) -> Bool {
  part.is_inside(wide.block.scope)
    and is_backed_by(part.block.evidence, wide.remembered(), part.block.scope)
    and is_drawn_from(part.remembered(), wide.remembered())
}
