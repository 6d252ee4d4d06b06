// A block, and what the breaker keeps while it holds one.

import ./attributes { Attributes }
import ./counting { is_drawn_from }
import ./picker { Picker }
import ./policy { Policy }
import ./quota { Share }
import ./ramp { Move, Ramp }
import ./reports { Report }
import ./streaks { Streak, streaks_in }
import ./tally { Tally }

must only panic explicitly

pub data Block {
  // The block applies to the requests that have all of these attributes.
  scope: Attributes,
  // The outcomes that the scope was blocked on.
  evidence: Tally,
  since: MonotonicTime,
  // The outcomes of its trials so far.
  trials: Tally,
  // No trial is let through before this time.
  next_trial: MonotonicTime,
  // The percentage of requests that it admits while it's ramping. That's 0 while it's closed.
  share: Int = 0,
  // The outcomes of its ramp's current step. There are none while it's closed.
  step: Tally = Tally {},
}

pub Block is Shown {
  fn text(self) -> Text { "{@scope} ({@evidence})" }
}

pub type Hold {
  pub readonly block: Block,
  last_matched: MonotonicTime,
  // The latest of the outcomes that it was made on, which are needed to narrow it.
  pub readonly grounds: List<Report>,
  // The latest trials, oldest first. The outcomes that a ramp counts join them.
  pub readonly trials: List<Report> = [],
  // The trials that have been let through and not yet reported, oldest first.
  awaited: List<Attributes> = [],
  picker: Picker,
  // Whether its traffic has lately passed trials, only to fail again.
  is_wary: Bool,
  // This is none while the block is closed.
  pub readonly ramp: Ramp? = none,
}
  claim every report in @grounds { @block.scope.covers(report.attributes) }
  claim every report in @trials { @block.scope.covers(report.attributes) }
  claim every report in reports_of(@ramp) { @block.scope.covers(report.attributes) }
  claim if @ramp is some(current) {
    @block.share == current.step.quota.share and @block.step == current.step.tally
  } else {
    @block.share == 0 and @block.step == Tally {}
  }

// The outcomes that a ramp remembers of its current step.
pub spec fn reports_of(current: Ramp?) -> [Report] {
  if current is some(each) { each.step.reports } else { [] }
}

pub spec fn Hold.remembered(self) -> [Report] { @grounds + @trials }

// How many requests with exactly these attributes are unanswered: its trials while it's closed, and
// then those that its ramp has admitted.
pub spec fn Hold.unanswered(self, request: Attributes) -> Int {
  if @ramp is some(current) { current.unanswered(request) } else { @awaited.count_of(request) }
}

pub fn Hold.new(
  take scope: Attributes,
  evidence: Tally,
  reports: [Report],
  now: MonotonicTime,
  policy: Policy,
  is_wary: Bool = false,
) -> Hold {
  proved require every report in reports { scope.covers(report.attributes) }

  claim result.block.scope == scope and result.block.evidence == evidence
  claim result.is_closed() and result.block.next_trial == now + policy.trial_interval
  claim is_drawn_from(result.remembered(), reports)
  claim result.trials.is_empty() and every request: Attributes { result.unanswered(request) == 0 }

  next_trial = now + policy.trial_interval
  Hold {
    block: Block { scope, evidence, since: now, trials: Tally {}, next_trial },
    last_matched: now,
    grounds: reports.last_items(policy.block_memory()),
    picker: Picker.new(),
    is_wary,
  }
}

// The outcomes that the block remembers.
pub fn Hold.history(self) -> List<Report> { @grounds + @trials }

// Its latest trials, as many as have to succeed in a row.
pub fn Hold.last_run(self, policy: Policy) -> [Report] {
  @trials.last_items(policy.recovery_trials)
}

// The outcomes that these blocks remember. Those that overlap have had trials in common, so to
// count none twice, only the first block to cover a request speaks for it.
pub fn joint_history(holds: [Hold]) -> List<Report> {
  claim every report: Report { is_in_one(result.count_of(report), report, holds) }

  var reports = List<Report>()
  for at, hold in holds {
    invariant every report: Report { is_in_one(reports.count_of(report), report, holds[..at]) }

    reports.append(
      hold.history()
        .filter(report => not holds[..at].any(earlier => earlier.covers(report.attributes)))
    )
  }

  reports
}

// Whether some one of these blocks remembers a report this many times.
pub spec fn is_in_one(times: Int, report: Report, holds: [Hold]) -> Bool {
  times == 0 or any hold in holds {
    hold.covers(report.attributes) and times <= hold.remembered().count_of(report)
  }
}

pub fn Hold.covers(self, request: Attributes) -> Bool { @block.scope.covers(request) }

pub fn Hold.is_inside(self, scope: Attributes) -> Bool { scope.covers(@block.scope) }

pub fn Hold.is_closed(self) -> Bool { @ramp is none }

pub fn Hold.is_idle(self, now: MonotonicTime, policy: Policy) -> Bool {
  now - @last_matched >= policy.idle_timeout
}

pub fn Hold.wants_trial(self, request: Attributes, now: MonotonicTime, policy: Policy) -> Bool {
  if now < @block.next_trial { return false }
  @picker.has_waited(@block.next_trial, now, policy) or @picker.prefers(request, @awaited)
}

pub fn Hold.note_refusal(edit self, request: Attributes, now: MonotonicTime) {
  @last_matched = now
  @picker.note_refusal(request, @block.next_trial, now)
}

pub fn Hold.start_trial(edit self, request: Attributes, now: MonotonicTime, policy: Policy) {
  @picker.note_trial(request, @awaited, @block.next_trial, now, policy)
  @block.next_trial = now + policy.trial_interval
  @last_matched = now
  @awaited.push(request)
  if @awaited.size > policy.max_awaited() { _ = @awaited.remove(0) }
}

// Takes an outcome as a trial's, if one with its attributes is awaited, and returns whether it did.
// Any others are from requests that were sent before the block, and mustn't pass for a recovery.
pub fn Hold.finish_trial(edit self, report: Report, policy: Policy) -> Bool {
  proved require @is_closed() and @covers(report.attributes)

  claim @block == Block { ..old @block, trials: @block.trials }
  claim is_drawn_from(@remembered(), (old self).remembered() + [report])

  // Each trial is answered once, and a success is only counted as the answer to one.
  claim result == ((old self).unanswered(report.attributes) > 0)
  claim every request: Attributes {
    @unanswered(request)
      == (old self).unanswered(request) - Int(result and request == report.attributes)
  }

  claim if result {
    @trials.last() == report
  } else {
    report.outcome is :failure or @trials == old @trials
  }

  at = @awaited.find(report.attributes) else {
    if report.outcome is :failure { @overturn_success(report.attributes) }
    return false
  }

  _ = @awaited.remove(at)
  @block.trials = @block.trials.plus(report.outcome)
  @remember(report, policy)
  @aim_last_trial(policy)
  true
}

fn Hold.remember(edit self, report: Report, policy: Policy) {
  proved require @covers(report.attributes)

  @trials.push(report)
  policy.trim(edit @trials)
}

// Trials favor quiet traffic, so they can all pass while most of the scope is broken. This finds
// the busy part that a wary block has most reason to doubt after these trials.
pub fn Hold.doubt_after(self, trials: [Report], policy: Policy) -> Streak? {
  if not @is_wary { return none }
  history = @grounds + trials
  streaks = streaks_in(history, policy)
  longest = try streaks.first_where(streak => not @is_inside(streak.combination))

  // If a few parts are behind all the failures, one of them has at least an even share.
  even_share = history.count(report => report.outcome is :failure) / policy.max_broken()
  if longest.length > even_share { longest } else { none }
}

// Aims the trial that would complete a run at what's in doubt. By then, the others have cleared the
// attributes that quiet traffic has too.
fn Hold.aim_last_trial(edit self, policy: Policy) {
  needed = max(policy.recovery_trials - 1, 1)
  if @trials.last_items(needed).count(trial => trial.outcome is :success) < needed { return }
  doubt = @doubt_after(@trials, policy) else return
  history = @history()
  failed = history.last_where(report => doubt.combination.covers(report.attributes))
    else panic("a streak has failures")
  @picker.aim_at(doubt.combination, failed.attributes)
}

// If a trial's attributes get both a success and a failure, either could be from before the block.
// Believing the failure only delays a recovery, so it takes the success's place.
fn Hold.overturn_success(edit self, request: Attributes) {
  claim is_drawn_from(@trials, old @trials + [Report { attributes: request, outcome: :failure }])

  success = Report { attributes: request, outcome: :success }
  at = @trials.find_last_where(trial => trial == success) else return
  @trials[at] = Report { attributes: request, outcome: :failure }
  @block.trials = @block.trials.minus(Tally {}.plus(:success)).plus(:failure)
}

pub fn Hold.start_ramp(edit self, share: Share, now: MonotonicTime, policy: Policy) {
  proved require @is_closed()

  claim @ramp is some(current) and current.since == now and current.step.since == now

  @ramp = Ramp.new(share, @last_run(policy), now)
  @block.share = share
  @awaited.clear()
}

// Keeps a ramping block from going idle, whichever block decides the request.
pub fn Hold.note_match(edit self, now: MonotonicTime) { @last_matched = now }

// Whether a ramp's step is as it was, apart from having decided one more request.
pub spec fn has_decided(was: Hold, each: Hold, is_admitted: Bool) -> Bool {
  was.ramp is some(before)
    and each.ramp is some(after)
    and each.block == was.block
    and after.step.since == before.step.since
    and after.step.quota.decided == before.step.quota.decided + 1
    and after.step.quota.admitted == before.step.quota.admitted + Int(is_admitted)
}

// Returns whether a ramping block admits a request.
pub fn Hold.decide(edit self, request: Attributes, sent: MonotonicTime, policy: Policy) -> Bool {
  claim has_decided(old self, self, result)
  claim every other: Attributes {
    @unanswered(other) <= (old self).unanswered(other) + Int(result and other == request)
  }

  edit current = @ramp else panic("the block is ramping")
  current.decide(request, sent, policy)
}

pub fn Hold.awaits_admitted(self, request: Attributes, sent: MonotonicTime) -> Bool {
  @ramp is some(current) and @covers(request) and current.awaits(request, sent)
}

pub fn Hold.give_up_admitted(edit self, request: Attributes, sent: MonotonicTime) {
  if edit @ramp is some(current) { current.give_up(request, sent) }
}

// Counts an outcome that its ramp awaits.
pub fn Hold.finish_admitted(
  edit self,
  report: Report,
  sent: MonotonicTime,
  now: MonotonicTime,
  policy: Policy,
) -> Move {
  proved require @covers(report.attributes)

  claim is_drawn_from(@remembered(), (old self).remembered() + [report])

  edit current = @ramp else panic("the block is ramping")
  move = current.finish(report, sent, now, policy)
  @block.share = current.step.quota.share
  @block.step = current.step.tally
  @remember(report, policy)
  move
}

// The fresh block that replaces one whose first step has failed.
pub fn Hold.relapsed(self, now: MonotonicTime, policy: Policy) -> Hold {
  current = @ramp else panic("the block is ramping")
  Hold.new(@block.scope, current.step.tally, current.step.reports, now, policy, is_wary: true)
}

// Whether a block on this scope would match a success that its ramp has had within a window.
pub spec fn Hold.is_cut_by(self, scope: Attributes, now: MonotonicTime, policy: Policy) -> Bool {
  @ramp is some(current) and any success in current.successes {
    now - success.at < policy.window and scope.covers(success.request)
  }
}

// The successes that these blocks' ramps remember from less than a window ago.
pub fn recent_successes(holds: [Hold], now: MonotonicTime, policy: Policy) -> List<Attributes> {
  claim every scope: Attributes {
    every hold in holds {
      if hold.is_cut_by(scope, now, policy) { scope.covers_any(result) }
    }
  }

  var requests = List<Attributes>()
  for hold in holds {
    current = hold.ramp else continue
    for success in current.successes {
      if now - success.at < policy.window { requests.push(success.request) }
    }
  }

  requests
}
