// What trials have lately cleared, which is kept because a request can outlast a whole block.
//
// The timeouts of a hang may go on coming for long after it has ended. They say nothing about the
// traffic that has passed its trials since.

import ./attributes { Attributes }
import ./hold { Block }
import ./policy { Policy }
import ./recovery { Part }
import ./reports { Report }

must only panic explicitly

// One lift, ramp or narrowing.
pub data Recovery {
  // The block's scope, and when it began.
  scope: Attributes,
  since: MonotonicTime,
  // What was cleared, by which trials, and when.
  parts: List<Part>,
  trials: List<Attributes>,
  at: MonotonicTime,
}

// Whether a request is of a kind that was cleared, and was sent before the block began.
pub fn Recovery.outdates(self, report: Report, sent: MonotonicTime) -> Bool {
  sent <= @since and @scope.covers(report.attributes) and @parts.any(part => part.holds(report))
}

pub type Recovered { pub readonly latest: List<Recovery> }

pub fn Recovered.new() -> Recovered { Recovered { latest: [] } }

pub fn Recovered.add(
  edit self,
  block: Block,
  parts: [Part],
  trials: [Report],
  now: MonotonicTime,
  policy: Policy,
) {
  requests = trials.map(trial => trial.attributes)
  @latest.push(Recovery {
    scope: block.scope,
    since: block.since,
    parts,
    trials: requests,
    at: now,
  })

  if @latest.size > policy.max_outcomes { _ = @latest.remove(0) }
}

pub fn Recovered.expire(edit self, now: MonotonicTime, policy: Policy) {
  if @latest.first() is some(oldest) and now - oldest.at >= policy.idle_timeout {
    @latest.retain(each => now - each.at < policy.idle_timeout)
  }
}

pub fn Recovered.outdates(self, report: Report, sent: MonotonicTime) -> Bool {
  @latest.any(each => each.outdates(report, sent))
}

// When the blocks began whose recoveries a block on this scope would take back.
pub fn Recovered.starts_undone_by(self, scope: Attributes) -> List<MonotonicTime> {
  @latest.filter_map(each => if scope.covers_any(each.trials) { each.since } else { none })
}
