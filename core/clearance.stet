// A part of a scope that trials have just shown to work, which new blocks keep off for a window.
//
// That gives the parts that still fail time to be blocked by themselves. Otherwise the first
// outcomes after the lift would be mostly failures, the few successes among them would look like
// luck, and the scope would be blocked again, whole or in slices that cut across the part.

import ./attributes { Attributes }
import ./ledger { Report }

must only panic explicitly

pub data Clearance {
  // The part is the requests in this scope that have no names but those of the trials.
  scope: Attributes,
  trials: List<Report>,
  ends: MonotonicTime,
}

pub fn Clearance.includes(self, request: Attributes) -> Bool {
  @scope.covers(request) and request.pairs.all(pair => @was_tried(pair.0))
}

// Whether a block on this scope could refuse some of the part.
pub fn Clearance.overlaps(self, scope: Attributes) -> Bool {
  scope.pairs.all(pair => {
    if @scope.has_name(pair.0) { @scope.pairs.has(pair) } else { @was_tried(pair.0) }
  })
}

fn Clearance.was_tried(self, name: Str) -> Bool {
  @trials.any(trial => trial.attributes.has_name(name))
}
