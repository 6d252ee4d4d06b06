// Puts a pause after each search, since a search reads every tracked combination.
//
// A combination can stay over the threshold without being blocked, as when a part of it works.
// Without a pause, every report in it would then pay for a search. `allows_search` says when the
// pause is over.
//
// The package reads no clock, so a search's time only shows as a step in the caller's readings.
// A lull in the traffic looks the same, so a step only counts for as long as the search could
// plausibly have taken.

must only panic explicitly

// A pause is one outcome for this many combinations, so a small table gets none.
const combinations_per_outcome = 64
const max_wait_for_outcomes = 100ms

// A search reads this many failures quickly enough to need no longer pause.
const few_failures = 256
const failures_per_outcome = 8

// Searches get one part in this many of the caller's time.
const parts = 4

// A search that's quicker than this costs no more than an ordinary report.
const negligible = 10us

// A search seldom takes longer than this for each combination and outcome.
const plausible_per_item = 10us

// With fewer than this, a long step is quiet traffic, however often it comes.
const few_items = 256

// So few only need a pause after a search this slow. A breaker's first outcomes then block at the
// same point on any machine.
const negligible_for_few = 500us

// Other cores may report this many outcomes with readings from before the search ended.
const stale_outcomes = 32

// The work that a search did.
pub data Search {
  // The combinations and outcomes that it had to read.
  items: Int,
  combinations_left: Size = 0,
  // The window's failures, if it blocked nothing. A fault that can't be blocked may fill the
  // window, and each search then reads all of them in vain, however small the table is.
  failures_in_vain: Size = 0,
}

// The pause that follows the latest search.
pub type Pacer {
  began: MonotonicTime,
  // How many outcomes have joined the window since, and how many the pause waits for.
  outcomes: Int = 0,
  outcomes_needed: Int = 0,
  // How long the search seems to have taken.
  taken: Duration = 0s,
  // The least that a step has to count for.
  least: Duration = negligible,
  // The most that a step counts for, and the most if it comes before any other outcome.
  plausible: Duration = 0s,
  plausible_at_once: Duration = 0s,
}

pub fn Pacer.new() -> Pacer { Pacer { began: MonotonicTime.distant_past() } }

// Rule 13. The next search waits for enough outcomes, though not for long. A slow search would use
// up that wait by itself, so the next also waits until the caller has had its share of the time.
fn Pacer.allows_search(self, now: MonotonicTime) -> Bool {
  (@outcomes >= @outcomes_needed or now >= @began + max_wait_for_outcomes)
    and now >= @began + parts * @taken
}

// Counts an outcome that has joined the window, and returns whether a search may follow it.
pub fn Pacer.count_outcome(edit self, now: MonotonicTime) -> ignorable Bool {
  @outcomes += 1
  @allows_search(now)
}

pub fn Pacer.pause_after(edit self, search: Search, now: MonotonicTime) {
  plausible = search.items * plausible_per_item
  is_few = search.items < few_items
  self = Pacer {
    began: now,
    outcomes_needed: max(
      search.combinations_left / combinations_per_outcome,
      (search.failures_in_vain - few_failures) / failures_per_outcome,
    ),
    least: if is_few { negligible_for_few } else { negligible },
    plausible,
    // If long steps keep following the searches, they're believed more each time. So a few
    // searches are enough to learn any speed.
    plausible_at_once: if is_few { plausible } else { max(plausible, parts * @taken) },
  }
}

// The caller's clock has moved on by this much, which may be the time that the search took.
pub fn Pacer.note_step(edit self, step: Duration) {
  if @outcomes >= stale_outcomes { return }
  counted = min(step, if @outcomes == 0 { @plausible_at_once } else { @plausible })
  if counted >= @least { @taken = max(@taken, counted) }
}
