// Spaces out searches, since each one reads every tracked combination.
//
// A combination can stay over the threshold without being blocked, as when a part of it works.
// Without a pause, every report in it would then pay for a search. A small table gets no pause.

must only panic explicitly

const combinations_per_outcome = 64
const max_pause = 100ms

// A search beside a ramp reads this many failures quickly enough to need no longer pause.
const few_failures = 256
const failures_per_outcome = 8

pub type Pacer { outcomes_left: Size, pub readonly resumes: MonotonicTime }

pub fn Pacer.new() -> Pacer {
  Pacer { outcomes_left: 0, resumes: MonotonicTime.distant_past() }
}

pub fn Pacer.is_ready(self, now: MonotonicTime) -> Bool { @outcomes_left == 0 or now >= @resumes }

pub fn Pacer.note_outcome(edit self) {
  if @outcomes_left > 0 { @outcomes_left -= 1 }
}

pub fn Pacer.note_search(edit self, combinations: Size, now: MonotonicTime) {
  @outcomes_left = combinations / combinations_per_outcome
  @resumes = now + max_pause
}

// A ramp can hold back a fault that fills the window. Each search then reads all of its failures in
// vain, however small the table is.
pub fn Pacer.note_failed_search(edit self, failures: Size) {
  @outcomes_left = max(@outcomes_left, (failures - few_failures) / failures_per_outcome)
}
