// Tests of rule 14: outcomes that were sent before a block, and come after its recovery.
import random

import ./helpers { Caller, tags, with_eu_blocked }
import ./scopebreaker { Attributes, Policy }

data Hung { request: Attributes, sent: MonotonicTime }

// The requests that are hanging, oldest first. Each is reported as a failure when it times out.
data Hangs { timeout: Duration, requests: Deque<Hung> = Deque() }

type Fate = works | breaks | hangs

// Reports the timeouts that are due, and makes a request. Returns whether that was sent.
fn Caller.send_or_hang(edit self, text: Str, fate: Fate, at: Duration, edit hangs: Hangs) -> Bool {
  @now = @start + at
  while hangs.requests.first() is some(oldest) and oldest.sent + hangs.timeout <= @now {
    @report_sent(oldest.request, :failure, oldest.sent)
    hangs.requests.pop_front()
  }

  if @check_at(text, at) is :refuse(_) { return false }
  match fate {
    :works => @report_sent(tags(text), :success, @now)
    :breaks => @report_sent(tags(text), :failure, @now)
    :hangs => hangs.requests.push_back(Hung { request: tags(text), sent: @now })
  }

  true
}

// Region eu hangs from 30 s until 90 s, and fails at once from the time that it `breaks`. Nothing
// may be refused from the time that it's `clear` until then. Returns when eu was blocked.
fn hang(ramp: [Int], clear: Duration, breaks: Duration, length: Duration) -> List<Duration> {
  var caller = Caller.new(Policy { ramp }), hangs = Hangs { timeout: 60s }
  for n in 0..=length / 10ms {
    (at, is_eu) = (n * 10ms, n % 2 == 1)
    var fate = Fate.works
    if is_eu and 30s <= at < 90s { fate = :hangs }
    if is_eu and at >= breaks { fate = :breaks }
    is_sent =
      caller.send_or_hang(if is_eu { "region=eu" } else { "region=us" }, fate, at, edit hangs)
    expect is_sent or (is_eu and not (clear <= at < breaks))
  }

  caller.changes.filter_map(change => {
    if change is :blocked(block) | :relapsed(block) { block.since - caller.start } else { none }
  })
}

test "a region that hung for a minute is blocked once, though its timeouts keep coming" {
  times = if each(false, true) {
    hang([10, 25, 50], 115s, 1h, 180s)
  } else {
    hang([], 97s, 1h, 180s)
  }

  expect times is [first] and 90s < first < 91s
}

test "requests that are sent after its recovery count as usual" {
  expect hang([], 97s, 110s, 116s) is [_, second] and second > 110s
}

test "whatever hung, its timeouts never block again what trials have cleared" {
  set_time_limit(120s)
  var rng = random.new(each(0..30)), cleared = List<Attributes>()
  fault = tags(["", "region=0", "version=0", "region=0 version=0"][rng.below(4)])
  (timeout, broken_routes) = ((15 + rng.below(60)) * 1s, rng.below(3))
  var caller = Caller.new(Policy { ramp: if rng.below(2) == 0 { [25, 50] } else { [] } })
  var hangs = Hangs { timeout }
  for n in 0..(30s + 2 * timeout) / 20ms {
    (at, route) = (n * 20ms, rng.below(4))
    text = "region={rng.below(2)} version={rng.below(2)} route={route}"

    // It hangs until the first timeouts come, and then all but its broken routes work.
    var fate = Fate.works
    if fault.covers(tags(text)) and at >= 10s {
      fate = if at < 10s + timeout {
        :hangs
      } else if route < broken_routes {
        :breaks
      } else {
        :works
      }
    }

    _ = caller.send_or_hang(text, fate, at, edit hangs)
    for change in replace(edit caller.changes, []) {
      match change {
        :recovered(_) | :ramping(_) | :narrowed(_, _) => if fate is :works {
          cleared.push(tags(text))
        }
        :blocked(block) | :widened(block, _) | :relapsed(block) => {
          expect not block.scope.covers_any(cleared)
        }
        else => {}
      }
    }
  }

  expect not cleared.is_empty() or broken_routes > 0
}

fn Caller.timeouts(edit self, text: Str, times: Int, sent: MonotonicTime) {
  for _ in 0..times { @report_sent(tags(text), :failure, sent) }
}

// Blocks eu at the start, and lifts the block or starts its ramp.
fn recovered(policy: Policy = Policy {}) -> Caller {
  var caller = Caller.new(policy)
  caller.report(tags("eu"), :failure, policy.min_outcomes)
  for _ in 0..5 { caller.try_once("eu", :success) }
  caller
}

test "a recovery is remembered for the idle timeout, and only for what was sent before its block" {
  (sent, wait, blocked) = each((0s, 5m - 1us, ""), (0s, 5m, "eu"), (1us, 0s, "eu"))
  var caller = recovered()
  caller.now += wait
  caller.timeouts("eu", 20, caller.start + sent)
  expect caller.blocked() == blocked
}

test "reports that don't say when they were sent count as usual" {
  var caller = recovered()
  caller.report(tags("eu"), :failure, 20)
  expect caller.blocked() == "eu"
}

test "late failures of another scope count as usual" {
  var caller = recovered()
  caller.timeouts("us", 20, caller.start)
  expect caller.blocked() == "us"
}

test "a ramp's recovery is remembered though the ramp is withdrawn" {
  var caller = recovered(Policy { ramp: [50] })
  expect caller.set(21, 50) is [:withdrawn(_)]
  caller.timeouts("eu", 50, caller.start)
  expect caller.blocked() == ""
}

test "only the latest max_outcomes recoveries are remembered" {
  var caller = recovered(Policy { min_outcomes: 2, max_outcomes: 2 })
  others = each(1, 2)
  for n in 0..others {
    caller.report(tags("other={n}"), :failure, 2)
    for _ in 0..5 { caller.try_once("other={n}", :success) }
  }

  caller.timeouts("eu", 2, caller.start)
  expect caller.blocked() == if others == 1 { "" } else { "eu" }
}

test "after a narrowing, the rest's late failures count, but can't block a quiet part that's cleared" {
  var caller = Caller.new()
  for version in [2, 3] { caller.report(tags("eu version={version}"), :failure, 10) }

  for _ in 0..5 {
    caller.try_once("eu version=2", :failure)
    caller.try_once("eu version=1", :success)
  }

  expect caller.changes is [:blocked(_), :narrowed(_, [])]
  caller.now += 1m
  is_late = each(true, false)
  for n in 0..60 {
    caller.timeouts("eu version={1 + n % 3}", 1, if is_late { caller.start } else { caller.now })
  }

  expect caller.blocked() == if is_late { "eu, version=2; eu, version=3" } else { "eu" }
}

test "a recovery is remembered again from the end of its ramp" {
  var caller = with_eu_blocked(Policy { ramp: [50] })
  expect caller.pass_trials("region=eu", 0s) is [:ramping(_)]
  expect caller.ask_at(10, "region=eu", 100s) == 5
  expect caller.report_at(5, "region=eu", :success, 100s, 100s) is [:recovered(_)]
  (at, expected) = each((399s, ""), (400s, "region=eu"))
  caller.report_at(20, "region=eu", :failure, 0s, at)
  expect caller.blocked() == expected
}
