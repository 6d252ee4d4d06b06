// Picks which request gets a block's trial, once that's due.
//
// If the first request to come were always the trial, a busy part of the scope would get them all,
// and a quiet one could never show that it works. So a trial that's due waits, for one more
// interval at most, for a request as unlike the last trials as any that was refused.

import ./attributes { Attributes }
import ./policy { Policy }

must only panic explicitly

// How many of the latest trials the next one should differ from.
const trials_to_differ_from = 16

pub type Picker {
  // The latest trials, oldest first. They count whether or not they were reported, or a kind that
  // never is would stay unfamiliar, and take every trial.
  tried: List<Attributes> = [],
  // The lowest familiarity of any request that has been refused since the last trial.
  least_familiar: F64? = none,
  // From this time on, any request will do.
  waits_until: MonotonicTime,
}

pub fn Picker.new(due: MonotonicTime, policy: Policy) -> Picker {
  Picker { waits_until: due + policy.trial_interval }
}

pub fn Picker.wants(self, request: Attributes, now: MonotonicTime) -> Bool {
  now >= @waits_until or @is_unfamiliar(request)
}

pub fn Picker.note_refusal(edit self, request: Attributes) {
  familiarity = @familiarity(request)
  @least_familiar = min(familiarity, @least_familiar else familiarity)
}

pub fn Picker.note_trial(edit self, request: Attributes, next_due: MonotonicTime, policy: Policy) {
  @waits_until = next_due + policy.trial_interval
  @least_familiar = none
  @tried.push(request)
  if @tried.size > trials_to_differ_from { _ = @tried.remove(0) }
}

fn Picker.is_unfamiliar(self, request: Attributes) -> Bool {
  least = @least_familiar else return true
  @familiarity(request) <= least
}

// Squaring makes a new pairing of known attributes less familiar than a repeat of an old one.
fn Picker.familiarity(self, request: Attributes) -> F64 {
  @tried.sum(trial => {
    shared = F64(request.pairs.count(pair => trial.pairs.has(pair)))
    shared * shared
  })
}
