// Gives a scope that has passed its trials its traffic back, a step at a time.

import ./attributes { Attributes }
import ./counting { is_drawn_from }
import ./policy { Policy }
import ./quota { Quota, Share }
import ./reports { Report }
import ./tally { Outcome, Tally }

must only panic explicitly

// What an outcome does to a ramp.
pub type Move = stay | new_step | lift | relapse

// The percentage of its traffic that a scope gets after this move.
pub spec fn Move.share(self, step_share: Int) -> Int {
  match self {
    :stay | :new_step => step_share
    :lift => 100
    :relapse => 0
  }
}

pub data Step {
  quota: Quota,
  since: MonotonicTime,
  tally: Tally = Tally {},
  // Its latest outcomes, which a relapse is made on.
  reports: List<Report> = [],
}

fn Step.new(share: Share, now: MonotonicTime) -> Step {
  Step { quota: Quota.new(share), since: now }
}

// Rule 9: whether one more outcome should take a step to the `next` share, where 0 means closed
// and 100 means lifted.
pub spec fn Step.leads_to(
  self,
  next: Int,
  outcome: Outcome,
  now: MonotonicTime,
  policy: Policy,
) -> Bool {
  outcomes = @tally.outcomes + 1
  is_over = 100 * (@tally.failures + Int(outcome is :failure)) >= policy.failure_percent * outcomes
  if is_over and outcomes >= policy.min_outcomes {
    (next == 0 or policy.ramp.has(next)) and are_neighbors(next, @quota.share, policy)
  } else if not is_over
      and outcomes >= policy.recovery_trials
      and now - @since >= policy.ramp_step {
    (next == 100 or policy.ramp.has(next)) and are_neighbors(@quota.share, next, policy)
  } else {
    next == @quota.share
  }
}

spec fn are_neighbors(lower: Int, higher: Int, policy: Policy) -> Bool {
  lower < higher and every share in policy.ramp { share <= lower or higher <= share }
}

// A request that was admitted, and the time that was given to `check` for it.
data Admission { sent: MonotonicTime, request: Attributes }

pub data Success { request: Attributes, at: MonotonicTime }

pub type Ramp {
  pub readonly since: MonotonicTime,
  pub readonly step: Step,
  // The requests that any step has admitted, and that haven't been reported, oldest first.
  awaited: List<Admission> = [],
  // Its latest successes, oldest first. They aren't in the window, so without these, any fault
  // beside it would look like a fault of everything.
  pub readonly successes: List<Success>,
}

// How many admitted requests with exactly these attributes are unanswered.
pub spec fn Ramp.unanswered(self, request: Attributes) -> Int {
  @awaited.count(each => each.request == request)
}

pub fn Ramp.new(share: Share, trials: [Report], now: MonotonicTime) -> Ramp {
  successes = trials.map(trial => Success { request: trial.attributes, at: now })
  Ramp { since: now, step: Step.new(share, now), successes }
}

// Returns whether to admit a request.
pub fn Ramp.decide(edit self, request: Attributes, sent: MonotonicTime, policy: Policy) -> Bool {
  claim every other: Attributes {
    @unanswered(other) <= (old self).unanswered(other) + Int(result and other == request)
  }

  if not @step.quota.decide() { return false }
  @awaited.push(Admission { sent, request })
  if @awaited.size > policy.max_awaited() { _ = @awaited.remove(0) }
  true
}

pub fn Ramp.awaits(self, request: Attributes, sent: MonotonicTime) -> Bool {
  claim result == (sent > @since and @unanswered(request) > 0)

  sent > @since and @awaited.find_last_where(each => each.request == request) is not none
}

pub fn Ramp.awaits_exactly(self, request: Attributes, sent: MonotonicTime) -> Bool {
  @find_exact(request, sent) is not none
}

// The oldest are the likeliest never to be reported, so this starts with the newest.
fn Ramp.find_exact(self, request: Attributes, sent: MonotonicTime) -> Int? {
  @awaited.find_last_where(each => each.sent == sent and each.request == request)
}

// Stops waiting for an outcome that can't be counted, or another request's could pass for it.
pub fn Ramp.give_up(edit self, request: Attributes, sent: MonotonicTime) {
  if @find_exact(request, sent) is some(at) { _ = @awaited.remove(at) }
}

// Counts an outcome that it awaits, and judges the step.
pub fn Ramp.finish(
  edit self,
  report: Report,
  sent: MonotonicTime,
  now: MonotonicTime,
  policy: Policy,
) -> Move {
  claim (old @step).leads_to(result.share(@step.quota.share), report.outcome, now, policy)
  claim if result is :new_step {
    @step == Step.new(@step.quota.share, now) and policy.ramp.has(@step.quota.share)
  } else {
    @step.quota == old @step.quota
      and @step.since == old @step.since
      and @step.tally.outcomes == old @step.tally.outcomes + 1
      and @step.tally.failures == old @step.tally.failures + Int(report.outcome is :failure)
  }

  claim is_drawn_from(@step.reports, old @step.reports + [report])

  // Each admitted request is answered once.
  claim every other: Attributes {
    @unanswered(other) == (old self).unanswered(other) - Int(other == report.attributes)
  }

  request = report.attributes
  at = @find_exact(request, sent) else @awaited.find_where(each => each.request == request)
  _ = @awaited.remove(at else panic("the outcome is awaited"))
  @step.tally = @step.tally.plus(report.outcome)
  @step.reports.push(report)
  policy.trim(edit @step.reports)
  if report.outcome is :success {
    @successes.push(Success { request, at: now })
    policy.trim(edit @successes)
  }

  @judge(now, policy)
}

fn Ramp.judge(edit self, now: MonotonicTime, policy: Policy) -> Move {
  share = @step.quota.share
  next = if @step.tally.is_failing(policy) {
    policy.ramp.last_where(each => each < share) else return :relapse
  } else if @step.has_passed(now, policy) {
    policy.ramp.first_where(each => each > share) else return :lift
  } else {
    return :stay
  }

  @step = Step.new(Share(next), now)
  :new_step
}

fn Step.has_passed(self, now: MonotonicTime, policy: Policy) -> Bool {
  @tally.outcomes >= policy.recovery_trials
    and @tally.excess(policy) < 0
    and now - @since >= policy.ramp_step
}
