// What can hold back a new block, however its scope is failing. There are three restraints:
// - A freed part that the block would cut across (rule 8).
// - A ramp's recent success that it would match (rule 10).
// - A recovery that it would take back on late failures (rule 14).
//
// A scope has to pass them all, in `allow`. The other questions only steer a search toward one that
// will.

import ./attributes { Attributes }
import ./freed { FreedPart, Shield }
import ./hold { Hold, recent_successes }
import ./ledger { Ledger }
import ./recovery { Recoveries }

must only panic explicitly

// These are gathered once for a whole search.
pub type Restraints {
  ledger: read Ledger,
  now: MonotonicTime,
  shields: List<Shield>,
  pub readonly ramp_successes: List<Attributes>,
  recoveries: read Recoveries,
}

pub fn Restraints.new(
  ledger: Ledger,
  freed_parts: [FreedPart],
  holds: [Hold],
  recoveries: Recoveries,
  now: MonotonicTime,
) -> Restraints {
  claim result.stand_for(ledger, freed_parts, holds, now)

  Restraints {
    ledger,
    now,
    shields: freed_parts.map(each => each.shield(ledger)),
    ramp_successes: recent_successes(holds, now, ledger.policy),
    recoveries,
  }
}

pub spec fn Restraints.stand_for(
  self,
  ledger: Ledger,
  freed_parts: [FreedPart],
  holds: [Hold],
  now: MonotonicTime,
) -> Bool {
  identical(@ledger, ledger)
    and @shields.size == freed_parts.size
    and every at, each in freed_parts { @shields[at].stands_for(each, ledger) }
    and every scope: Attributes {
      every each in holds {
        if each.is_cut_by(scope, now, ledger.policy) { scope.covers_any(@ramp_successes) }
      }
    }
}

// Whether a new block may have this scope.
pub fn Restraints.allow(self, scope: Attributes) -> Bool {
  not (@cuts_ramp(scope) or @cuts_freed_part(scope) or @needs_late_failures(scope))
}

// Whether a new block may widen to this scope, to take in an older one. Freed parts aren't asked,
// so one that's in the way holds back the whole block.
pub fn Restraints.allow_widening(self, scope: Attributes) -> Bool {
  not (@cuts_ramp(scope) or @needs_late_failures(scope))
}

// Whether a suspect's closer look should come after the others'. One that's held back may hide a
// narrower fault that isn't. But it can be held back for a whole outage, so it mustn't use up the
// looks. The first often stands for a narrower scope that keeps off the ramps, so they don't move
// it.
pub fn Restraints.put_last(self, combination: Attributes, is_first: Bool) -> Bool {
  @cuts_freed_part(combination) or (not is_first and @cuts_ramp(combination))
}

pub spec fn Restraints.never_stop_widening(self) -> Bool {
  @ramp_successes.is_empty() and @recoveries.latest.is_empty()
}

fn Restraints.cuts_freed_part(self, scope: Attributes) -> Bool {
  @shields.any(each => each.holds_back(scope, @now, @ledger))
}

fn Restraints.cuts_ramp(self, scope: Attributes) -> Bool { scope.covers_any(@ramp_successes) }

// Late failures still count if trials haven't cleared their own kind. But they can't be why a wider
// block takes back what was cleared.
fn Restraints.needs_late_failures(self, scope: Attributes) -> Bool {
  starts = @recoveries.starts_undone_by(scope)
  not (starts.is_empty() or @ledger.count_in(scope, late_for: starts).is_failing(@ledger.policy))
}
