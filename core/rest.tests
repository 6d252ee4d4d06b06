// Whether a rest ends exactly this long after its search began.
fn Rest.lasts(self, length: Duration) -> Bool {
  @is_over(@began + length) and not @is_over(@began + length - 1us)
}

// The rest after a search that's followed by one step.
fn Rest.then(self, items: Int, step: Duration) -> Rest {
  var rest = @next(items, Clock.monotonic())
  rest.note_step(step)
  rest
}

test "a search gets a quarter of the time" { expect Rest.new().then(30_000, 200ms).lasts(800ms) }

test "a lull isn't taken for a slow search" {
  expect Rest.new().then(1000, 1ms).then(1000, 1h).lasts(40ms)
}

test "a search that's slow every time is believed, unless its table is tiny" {
  (items, length) = each((256, 4s), (250, 10ms))
  var rest = Rest.new()
  for _ in 0..6 { rest = rest.then(items, 1s) }
  expect rest.lasts(length)
}

test "a slow search shows behind other cores' stale readings, but a later lull doesn't count" {
  (outcomes, length) = each((3, 800ms), (32, 4ms))
  var rest = Rest.new().next(30_000, Clock.monotonic())
  for _ in 0..outcomes {
    rest.note_step(1ms)
    rest.note_outcome()
  }

  rest.note_step(200ms)
  expect rest.lasts(length)
}
