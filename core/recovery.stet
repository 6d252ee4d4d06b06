// What trials have lately cleared, which is remembered for `idle_timeout`, for two reasons.
//
// A request can outlast a whole block, so the timeouts of a hang may go on coming for long after it
// has ended. They say nothing about the traffic that has passed its trials since (rule 14).
//
// And if that traffic is blocked again, its trials may have misled us, so the new block is wary.

import ./attributes { Attributes }
import ./hold { Block, Hold }
import ./policy { Policy }
import ./reports { Report }
import ./trials { Part }

must only panic explicitly

// One lift, ramp or narrowing.
pub data Recovery {
  // The block's scope, and when it began.
  scope: Attributes,
  since: MonotonicTime,
  // What was cleared, by which trials, and when.
  parts: List<Part>,
  trials: List<Attributes>,
  at: MonotonicTime,
}

// Whether a request is of a kind that was cleared, and was sent before the block began.
pub fn Recovery.outdates(self, report: Report, sent: MonotonicTime) -> Bool {
  sent <= @since and @scope.covers(report.attributes) and @parts.any(part => part.holds(report))
}

data PassedTrial { request: Attributes, at: MonotonicTime }

// Neither list can be worked out from the other, since they have different limits, and only the
// first is added to when a ramp ends.
pub type Recoveries {
  // What late outcomes are judged by: the latest `max_outcomes` recoveries, oldest first.
  pub readonly latest: List<Recovery> = [],
  // What makes a block wary: the latest `block_memory` trials that gave traffic back, oldest first.
  passed: List<PassedTrial> = [],
}

pub fn Recoveries.new() -> Recoveries { Recoveries {} }

// These trials have cleared some parts of a block, so it lifts, starts its ramp or narrows.
pub fn Recoveries.add(
  edit self,
  block: Block,
  parts: [Part],
  trials: [Report],
  now: MonotonicTime,
  policy: Policy,
) {
  @push_latest(block, parts, trials, now, policy)
  for trial in trials {
    @passed.push(PassedTrial { request: trial.attributes, at: now })
  }

  policy.trim(edit @passed)
}

// A ramp can take longer than `idle_timeout`, so its recovery is remembered again as it lifts.
pub fn Recoveries.add_end_of_ramp(edit self, hold: Hold, now: MonotonicTime, policy: Policy) {
  @push_latest(hold.block, [Part.whole()], hold.last_run(policy), now, policy)
}

fn Recoveries.push_latest(
  edit self,
  block: Block,
  parts: [Part],
  trials: [Report],
  now: MonotonicTime,
  policy: Policy,
) {
  requests = trials.map(trial => trial.attributes)
  @latest.push(Recovery {
    scope: block.scope,
    since: block.since,
    parts,
    trials: requests,
    at: now,
  })

  if @latest.size > policy.max_outcomes { _ = @latest.remove(0) }
}

pub fn Recoveries.expire(edit self, now: MonotonicTime, policy: Policy) {
  if @latest.first() is some(oldest) and now - oldest.at >= policy.idle_timeout {
    @latest.retain(each => now - each.at < policy.idle_timeout)
  }
}

pub fn Recoveries.outdates(self, report: Report, sent: MonotonicTime) -> Bool {
  @latest.any(each => each.outdates(report, sent))
}

// When the blocks began whose recoveries a block on this scope would take back.
pub fn Recoveries.starts_undone_by(self, scope: Attributes) -> List<MonotonicTime> {
  @latest.filter_map(each => if scope.covers_any(each.trials) { each.since } else { none })
}

// Whether a block on this scope would take back traffic that has lately passed its trials.
pub fn Recoveries.make_wary(self, scope: Attributes, now: MonotonicTime, policy: Policy) -> Bool {
  @passed.any(trial => now - trial.at < policy.idle_timeout and scope.covers(trial.request))
}
