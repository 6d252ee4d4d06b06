// The time that a search leaves to the caller before there's another.
//
// The package reads no clock, so a search's time only shows as a step in the caller's readings.
// A lull in the traffic looks the same, so a step only counts for as long as the search could
// plausibly have taken.

must only panic explicitly

// Searches get one part in this many of the caller's time.
const parts = 4

// A search that's quicker than this costs no more than an ordinary report.
const negligible = 10us

// A search seldom takes longer than this for each combination and outcome.
const plausible_per_item = 10us

// With fewer than this, a long step is quiet traffic, however often it comes.
const few_items = 256

// So few only need a rest after a search this slow. A breaker's first outcomes then block at the
// same point on any machine.
const negligible_for_few = 500us

// Other cores may report this many outcomes with readings from before the search ended.
const stale_outcomes = 32

pub type Rest {
  began: MonotonicTime,
  // How long the search seems to have taken.
  taken: Duration = 0s,
  // The least that's worth a rest.
  least: Duration = negligible,
  // The most that a step counts for, and the most if it comes before any other outcome.
  plausible: Duration = 0s,
  plausible_at_once: Duration = 0s,
  // For how many more outcomes a step may be the search's.
  outcomes_left: Size = 0,
}

pub fn Rest.new() -> Rest { Rest { began: MonotonicTime.distant_past() } }

// The rest for the next search, which had this many combinations and outcomes to read.
pub fn Rest.next(self, items: Int, now: MonotonicTime) -> Rest {
  plausible = items * plausible_per_item
  is_few = items < few_items
  Rest {
    began: now,
    least: if is_few { negligible_for_few } else { negligible },
    plausible,
    // If long steps keep following the searches, they're believed more each time. So a few
    // searches are enough to learn any speed.
    plausible_at_once: if is_few { plausible } else { max(plausible, parts * @taken) },
    outcomes_left: stale_outcomes,
  }
}

pub fn Rest.note_step(edit self, step: Duration) {
  if @outcomes_left == 0 { return }
  most = if @outcomes_left == stale_outcomes { @plausible_at_once } else { @plausible }
  counted = min(step, most)
  if counted >= @least { @taken = max(@taken, counted) }
}

pub fn Rest.note_outcome(edit self) {
  if @outcomes_left > 0 { @outcomes_left -= 1 }
}

pub fn Rest.is_over(self, now: MonotonicTime) -> Bool { now >= @began + parts * @taken }
