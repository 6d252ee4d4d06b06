// The time that a search leaves to the caller before there's another.
//
// The package reads no clock, so a search's time only shows as a step in the caller's readings.
// A lull in the traffic looks the same, so a step only counts for as long as the search could
// plausibly have taken.

must only panic explicitly

// Searches get one part in this many of the caller's time.
const parts = 4

// A search that's quicker than this costs no more than an ordinary report.
const negligible = 10us

// A search seldom takes longer than this for each combination and outcome.
const plausible_per_item = 10us

// With fewer than this, a long step is quiet traffic, however often it comes.
const few_items = 256

// Other cores may report this many outcomes with readings from before the search ended.
const stale_outcomes = 32

pub type Rest {
  began: MonotonicTime,
  // How long the search seems to have taken.
  taken: Duration = 0s,
  // The most that a step counts for, and the most if it comes before any other outcome.
  plausible: Duration = 0s,
  plausible_at_once: Duration = 0s,
  // For how many more outcomes a step may be the search's.
  outcomes_left: Size = 0,
}

pub fn Rest.new() -> Rest { Rest { began: MonotonicTime.distant_past() } }

// The rest for the next search, which had this many combinations and outcomes to read.
pub fn Rest.next(self, items: Int, now: MonotonicTime) -> Rest {
  plausible = items * plausible_per_item

  // If long steps keep following the searches, they're believed more each time. So a few searches
  // are enough to learn any speed.
  learned = if items < few_items { 0s } else { parts * @taken }
  plausible_at_once = max(plausible, learned)
  Rest { began: now, plausible, plausible_at_once, outcomes_left: stale_outcomes }
}

pub fn Rest.note_step(edit self, step: Duration) {
  if @outcomes_left == 0 or step < negligible { return }
  most = if @outcomes_left == stale_outcomes { @plausible_at_once } else { @plausible }
  @taken = max(@taken, min(step, most))
}

pub fn Rest.note_outcome(edit self) {
  if @outcomes_left > 0 { @outcomes_left -= 1 }
}

pub fn Rest.is_over(self, now: MonotonicTime) -> Bool { now >= @began + parts * @taken }
