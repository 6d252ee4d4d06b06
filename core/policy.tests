import sim
import tasks

fn is_accepted(ramp: [Int], ramp_step: Duration = 5s) -> Bool {
  sim.allow_panics(10)
  _ = tasks.isolated(() => Policy { ramp, ramp_step }) catch _ { return false }
  true
}

test "a ramp panics unless it rises strictly, from 1 to 99" {
  expect not is_accepted([50, 10]) and not is_accepted([10, 10]) and not is_accepted([10, 50, 25])
  expect not is_accepted([each(-1, 0, 100)])
  expect is_accepted([1, 2, 99]) and is_accepted([])
}

test "a ramp_step panics unless it's positive" {
  expect not is_accepted([10, 50], each(0s, 0s - 1s)) and not is_accepted([], 0s)
  expect is_accepted([10, 50], 1us)
}

expect Policy {}.ramp.is_empty() and Policy {}.ramp_step == 5s
