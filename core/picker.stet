// Picks which request gets a block's trial, once that's due.
//
// If the first request to come were always the trial, a busy part of the scope would get them all,
// and a quiet one could never show that it works. So a trial that's due waits, for one more
// interval at most, for a request as unlike the last trials as any that was refused.
//
// Requests that never repeat are always the least familiar, and if they're never reported either,
// the block would learn nothing. So while trials go unanswered, every other one is drawn by lot.

import ./attributes { Attributes }
import ./policy { Policy }

must only panic explicitly

// How many of the latest trials the next one should differ from.
const trials_to_differ_from = 16

// A step near the golden ratio spreads the lots evenly, with no need for random numbers.
const lot_step = 61

type Lot = Int where 0 <= it < 100

// A combination that's in doubt, and the latest request that failed in it. The fault may need some
// more of that request's attributes.
data Target { combination: Attributes, failed: Attributes }

pub type Picker {
  // The latest trials, oldest first. They count whether or not they were reported, or a kind that
  // never is would stay unfamiliar, and take every trial.
  tried: List<Attributes> = [],
  // The lowest familiarity of any request that has been refused since the last trial.
  least_familiar: F64? = none,
  // How many of those came before the trial was due, and how many after.
  early: Int = 0,
  passed_over: Int = 0,
  // A trial that's drawn by lot passes over this many requests for every hundred early ones.
  lot: Lot = lot_step,
  was_drawn: Bool = false,
  // When the first request was passed over.
  waiting_since: MonotonicTime? = none,
  // Whether the last trial had been due for a whole interval before any request came.
  follows_lull: Bool = false,
  target: Target? = none,
}

pub fn Picker.new() -> Picker { Picker {} }

// Whether any request will do by now. If traffic comes in bursts, the wait would run out between
// them, and the first request of each would get every trial. So after a lull, it starts with one.
pub fn Picker.has_waited(self, due: MonotonicTime, now: MonotonicTime, policy: Policy) -> Bool {
  start = if @follows_lull { @waiting_since else now } else { due }
  now >= start + policy.trial_interval
}

// `awaited` has the trials that are still unanswered, oldest first.
pub fn Picker.prefers(self, request: Attributes, awaited: [Attributes]) -> Bool {
  if @draws_lot(awaited) { @has_lot_come_up() } else { @is_unfamiliar(request) }
}

// Has the next trial prefer a request in this combination, as much like the `failed` one as any.
pub fn Picker.aim_at(edit self, take combination: Attributes, take failed: Attributes) {
  @target = Target { combination, failed }
}

pub fn Picker.note_refusal(edit self, request: Attributes, due: MonotonicTime, now: MonotonicTime) {
  familiarity = @familiarity(request)
  @least_familiar = min(familiarity, @least_familiar else familiarity)
  if now < due {
    @early += 1
  } else {
    @passed_over += 1
    if @waiting_since is none { @waiting_since = now }
  }
}

pub fn Picker.note_trial(
  edit self,
  request: Attributes,
  awaited: [Attributes],
  due: MonotonicTime,
  now: MonotonicTime,
  policy: Policy,
) {
  @was_drawn = @draws_lot(awaited)
  if @was_drawn { @lot = (@lot + lot_step) % 100 }
  @follows_lull = (@waiting_since else now) >= due + policy.trial_interval
  @waiting_since = none
  (@early, @passed_over) = (0, 0)
  @least_familiar = none
  @target = none
  @tried.push(request)
  if @tried.size > trials_to_differ_from { _ = @tried.remove(0) }
}

fn Picker.draws_lot(self, awaited: [Attributes]) -> Bool {
  not @was_drawn and not awaited.is_empty() and awaited.last() == @tried.last()
}

fn Picker.has_lot_come_up(self) -> Bool { 100 * i128(@passed_over) >= i128(@lot) * i128(@early) }

fn Picker.is_unfamiliar(self, request: Attributes) -> Bool {
  least = @least_familiar else return true
  @familiarity(request) <= least
}

fn Picker.familiarity(self, request: Attributes) -> F64 {
  // What's aimed at ranks below everything else.
  if @target is some(target) and target.combination.covers(request) {
    return -shared_count(request, target.failed)
  }

  // Squaring makes a new pairing of known attributes less familiar than a repeat of an old one.
  @tried.sum(trial => {
    shared = shared_count(request, trial)
    shared * shared
  })
}

fn shared_count(request: Attributes, other: Attributes) -> F64 {
  F64(request.pairs.count(pair => other.pairs.has(pair)))
}
