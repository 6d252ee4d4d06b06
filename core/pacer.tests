pub fn last_search_of(pacer: Pacer) -> MonotonicTime { pacer.began }

// Whether a pause ends exactly this long after its search began.
fn Pacer.pauses_for(self, length: Duration) -> Bool {
  @allows_search(@began + length) and not @allows_search(@began + length - 1us)
}

// The pacer after a search that's followed by one step.
fn Pacer.then(take self, items: Int, step: Duration) -> Pacer {
  @pause_after(Search { items }, Clock.monotonic())
  @note_step(step)
  self
}

test "a search gets a quarter of the time" {
  expect Pacer.new().then(30_000, 200ms).pauses_for(800ms)
}

test "a lull isn't taken for a slow search" {
  expect Pacer.new().then(1000, 1ms).then(1000, 1h).pauses_for(40ms)
}

test "a search that's slow every time is believed, unless its table is tiny" {
  (items, length) = each((256, 4s), (250, 10ms))
  var pacer = Pacer.new()
  for _ in 0..6 { pacer = pacer.then(items, 1s) }
  expect pacer.pauses_for(length)
}

test "a slow search shows behind other cores' stale readings, but a later lull doesn't count" {
  (outcomes, length) = each((3, 800ms), (32, 4ms))
  var pacer = Pacer.new()
  pacer.pause_after(Search { items: 30_000 }, Clock.monotonic())
  for _ in 0..outcomes {
    pacer.note_step(1ms)
    pacer.count_outcome(Clock.monotonic())
  }

  pacer.note_step(200ms)
  expect pacer.pauses_for(length)
}
