// Spaces out searches, since each one reads every tracked combination.
//
// A combination can stay over the threshold without being blocked, as when a part of it works.
// Without a pause, every report in it would then pay for a search. A small table gets no pause.
// A slow search would use up any fixed pause by itself, so the next also waits for its `Rest`.

import ./rest { Rest }

must only panic explicitly

const combinations_per_outcome = 64
const max_pause = 100ms

// A search reads this many failures quickly enough to need no longer pause.
const few_failures = 256
const failures_per_outcome = 8

pub type Pacer { outcomes_left: Size, pub readonly resumes: MonotonicTime, rest: Rest }

pub fn Pacer.new() -> Pacer {
  Pacer { outcomes_left: 0, resumes: MonotonicTime.distant_past(), rest: Rest.new() }
}

pub fn Pacer.is_ready(self, now: MonotonicTime) -> Bool {
  (@outcomes_left == 0 or now >= @resumes) and @rest.is_over(now)
}

// The caller's clock has moved on by this much.
pub fn Pacer.note_step(edit self, step: Duration) { @rest.note_step(step) }

pub fn Pacer.note_outcome(edit self) {
  if @outcomes_left > 0 { @outcomes_left -= 1 }
  @rest.note_outcome()
}

// A search had this many combinations and outcomes to read, and left `remaining` combinations.
pub fn Pacer.note_search(edit self, items: Int, remaining: Size, now: MonotonicTime) {
  @outcomes_left = remaining / combinations_per_outcome
  @resumes = now + max_pause
  @rest = @rest.next(items, now)
}

// A fault that can't be blocked may fill the window. Each search then reads all of its failures in
// vain, however small the table is.
pub fn Pacer.note_failed_search(edit self, failures: Size) {
  @outcomes_left = max(@outcomes_left, (failures - few_failures) / failures_per_outcome)
}
