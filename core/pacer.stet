// Spaces out searches, since each one reads every tracked combination.
//
// A combination can stay over the threshold without being blocked, as when a part of it works.
// Without a pause, every report in it would then pay for a search. A small table gets no pause.

must only panic explicitly

const combinations_per_outcome = 64
const max_pause = 100ms

pub type Pacer { outcomes_left: Size, resumes: MonotonicTime }

pub fn Pacer.new() -> Pacer {
  Pacer { outcomes_left: 0, resumes: MonotonicTime.distant_past() }
}

pub fn Pacer.is_ready(self, now: MonotonicTime) -> Bool { @outcomes_left == 0 or now >= @resumes }

pub fn Pacer.note_outcome(edit self) {
  if @outcomes_left > 0 { @outcomes_left -= 1 }
}

pub fn Pacer.note_search(edit self, combinations: Size, now: MonotonicTime) {
  @outcomes_left = combinations / combinations_per_outcome
  @resumes = now + max_pause
}
