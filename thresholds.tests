// Tests of changing the thresholds of a breaker that's running: rule 11, and the part of rule 3
// that keeps an accepted request accepted.
import tasks

import ./helpers { Caller, tags, with_eu_blocked }
import ./scopebreaker {
  Breaker, Change, InvalidThresholds, Outcome, Policy, Tally, TooManyAttributes,
}

const eu = "region=eu"
const us = "region=us"

// Sends requests that all have to be allowed.
fn Caller.allowed(edit self, times: Int, text: Str, outcome: Outcome) {
  for _ in 0..times { expect @send(text, outcome) is :allow(_) }
}

// Sends requests to eu until this many have been let through.
fn Caller.let_through(edit self, times: Int, outcome: Outcome) {
  for _ in 0..times {
    while @send(eu, outcome) is :refuse(_) {}
  }
}

fn Caller.evidence(self) -> Text { @breaker.blocks().map(block => "{block}").join("; ") }

fn healthy(policy: Policy = Policy {}) -> Caller {
  var caller = Caller.new(policy)
  caller.allowed(100, us, :success)
  caller
}

fn healthy_but_eu(policy: Policy = Policy {}) -> Caller {
  var caller = healthy(policy)
  caller.allowed(20, eu, :failure)
  expect caller.evidence() == "region=eu (20 of 20 failed)"
  caller
}

test "a lower minimum blocks nothing until the next report" {
  var caller = healthy()
  caller.allowed(10, eu, :failure)
  expect caller.set(10, 50) == [] and caller.blocked() == ""
  expect caller.send(eu, :failure) == :allow(Tally { outcomes: 110, failures: 10 })
  expect caller.evidence() == "region=eu (11 of 11 failed)"
}

test "the outcomes so far count toward a higher minimum" {
  var caller = healthy()
  caller.allowed(19, eu, :failure)
  expect caller.set(50, 50) == []
  caller.allowed(31, eu, :failure)
  expect caller.evidence() == "region=eu (50 of 50 failed)"
}

test "the outcomes so far count toward a higher percentage" {
  var caller = healthy()
  caller.allowed(10, eu, :success)
  caller.allowed(9, eu, :failure)
  expect caller.set(20, 80) == []
  caller.allowed(31, eu, :failure)
  expect caller.evidence() == "region=eu (40 of 50 failed)"
}

test "a lower percentage blocks nothing until the next report" {
  var caller = healthy()
  caller.allowed(18, eu, :success)
  caller.allowed(12, eu, :failure)
  expect caller.set(20, 30) == [] and caller.blocked() == ""
  caller.allowed(1, eu, :failure)
  expect caller.evidence() == "region=eu (13 of 31 failed)"
}

test "a block that meets the new values keeps its trials" {
  var caller = healthy_but_eu()
  caller.let_through(3, :success)
  before = caller.breaker.blocks()
  expect caller.set(10, 80) == [] and caller.breaker.blocks() == before
  caller.let_through(2, :success)
  expect caller.changes is [:blocked(_), :recovered(block)]
    and block.trials == Tally { outcomes: 5 }
    and caller.now == block.since + 5s
}

test "a ramp carries on, and relapses by the new values" {
  var caller = healthy_but_eu(Policy { ramp: [10, 25, 50] })
  caller.let_through(5, :success)
  expect caller.set(10, 50) == []
  for _ in 0..10 {
    expect caller.breaker.blocks().map(block => block.share) == [10]
    caller.let_through(1, :failure)
  }

  expect caller.changes is [:blocked(_), :ramping(_), :relapsed(_)]
  expect caller.evidence() == "region=eu (10 of 10 failed)"
}

test "numbers that are out of range give an error" {
  var caller = Caller.new()
  (min_outcomes, failure_percent) = each((0, 50), (10_001, 50), (10, 0), (10, 101))
  expect caller.set(min_outcomes, failure_percent) fails InvalidThresholds { .. }
  expect caller.breaker.policy() == Policy {}
  expect caller.set(1, 1) == []
  expect caller.breaker.policy() == Policy { min_outcomes: 1, failure_percent: 1 }
  expect caller.set(10_000, 100) == []
  expect caller.breaker.policy() == Policy { min_outcomes: 10_000, failure_percent: 100 }
}

shared port Service = Breaker

test "one task's values apply to another's reports" with Service = Breaker.new() {
  _ = tasks.map([true, false], is_admin => {
    if is_admin {
      expect Service.set_thresholds(0, 50, Clock.monotonic()) fails InvalidThresholds { .. }
      expect Service.set_thresholds(5, 50, Clock.monotonic()) == []
      return
    }

    for n in 0..105 {
      _ = tasks.sleep(10ms)
      request = tags(if n < 100 { us } else { eu })
      outcome: Outcome = if n < 100 { :success } else { :failure }
      expect Service.check(request, Clock.monotonic()) is :allow(_)
      _ = Service.report(request, outcome, Clock.monotonic())
    }
  })

  expect Service.blocks().map(block => "{block}") == ["region=eu (5 of 5 failed)"]
}

test "tasks set thresholds while others have requests under way" with Service = Breaker.new() {
  simulate(() => {
    _ = tasks.map(List.filled_by(44, n => n), n => {
      if n < 4 {
        _ = tasks.sleep(25ms)
        expect Service.set_thresholds(41 + n, 60 + n, Clock.monotonic()) == []
        return
      }

      sent = Clock.monotonic()
      expect Service.check(tags(us), sent) is :allow(_)
      _ = tasks.sleep(n * 1ms)
      _ = Service.report_sent(tags(us), :success, sent, Clock.monotonic())
    })

    // One task's pair of numbers is in force, and no outcome was lost.
    expect Service.policy().failure_percent - Service.policy().min_outcomes == 60 - 41
    expect Service.check(tags(us), Clock.monotonic()) == :allow(Tally { outcomes: 40 })
  })
}

test "an error says what's allowed, and doesn't even move the time on" {
  var caller = healthy_but_eu(Policy { max_outcomes: 500 }), message = ""
  wild = each(-1, 501, Int.min_value(), Int.max_value())
  caller.now += 1h
  expect caller.set(50, wild) fails InvalidThresholds { .. }
  caller.set(wild, 50) catch e { message = "{e}" }
  expect message
    == "min_outcomes must be from 1 to 500 and failure_percent from 1 to 100, "
      + "but they're {wild} and 50"
  expect caller.blocked() == eu and caller.breaker.policy() == Policy { max_outcomes: 500 }
}

test "just the blocks whose evidence falls short of the new values are withdrawn" {
  (min_outcomes, failure_percent, left) =
    each((20, 50, "region=ap; region=eu"), (21, 50, "region=ap"), (20, 51, eu), (31, 50, ""))
  var caller = healthy_but_eu()
  caller.allowed(15, "region=ap", :success)
  caller.allowed(15, "region=ap", :failure)
  before = caller.breaker.blocks()
  changes = caller.set(min_outcomes, failure_percent)
  expect caller.blocked() == left
  gone = before.filter(block => not caller.breaker.blocks().has(block))
  expect changes == gone.map(block => Change.withdrawn(block))
}

test "a withdrawn block, closed or ramping, returns on enough new outcomes" {
  var caller = healthy_but_eu(Policy { ramp: [10] })
  caller.let_through(each(0, 5), :success)
  expect caller.set(50, 50).map(change => "{change}")
    == ["lifted region=eu (20 of 20 failed), which is short of the new thresholds"]
  caller.allowed(50, eu, :failure)
  expect caller.evidence() == "region=eu (50 of 50 failed)"
}

test "a trial that's under way counts for its block, or in the window if that's withdrawn" {
  var caller = healthy_but_eu()
  sent = caller.now + 1s
  expect caller.breaker.check(tags(eu), sent) is :trial(_)
  is_withdrawn = each(false, true)
  caller.set(if is_withdrawn { 21 } else { 10 }, 50)
  caller.breaker.report_sent(tags(eu), :failure, sent, sent + 1s)
  expect match caller.breaker.check(tags(eu), sent + 1s) {
    :allow(tally) => is_withdrawn and tally == Tally { outcomes: 101, failures: 1 }
    :trial(block) => not is_withdrawn and block.trials == Tally { outcomes: 1, failures: 1 }
    else => false
  }
}

test "the call announces an idle block as expired, and only once" {
  var caller = healthy_but_eu()
  block = caller.breaker.blocks()[0]
  caller.now += 5m
  if each(false, true) { _ = caller.breaker.check(tags(us), caller.now) }
  expect caller.set(each(20, 50), 50) == [:expired(block)]
  expect caller.breaker.report(tags(us), :success, caller.now) == []
}

test "a breaker that's set before its first request takes that request's time as given" {
  var made = Caller.new(Policy { min_outcomes: 1 }), changed = Caller.new()
  changed.breaker.set_thresholds(1, 50, changed.now + 1h)
  expect changed.send(eu, :failure) == made.send(eu, :failure)
  expect changed.changes == made.changes and made.blocked() == eu
}

// A region, and enough other attributes to make up this width.
fn request_of(width: Int, region: Str = eu) -> Text {
  "{region} " + List.filled_by(width - 1, at => "name{at}=x").join(" ")
}

// Returns the message of the error that this minimum gives, which has to change nothing.
fn Caller.refusal(edit self, min_outcomes: Int) -> Text {
  var message = ""
  before = (@breaker.policy(), @breaker.blocks())
  @set(min_outcomes, 50) catch e { message = "{e}" }
  expect (@breaker.policy(), @breaker.blocks()) == before
  message
}

test "a minimum that would make the usual requests too wide is refused, and a block recovers" {
  var caller = healthy()
  caller.allowed(50, request_of(11), :success)
  caller.allowed(50, request_of(11), :failure)
  expect caller.evidence().ends_with("(50 of 100 failed)")
  for minimum in [100, 87, 10_001] { expect caller.refusal(minimum).contains("from 1 to 86 ") }
  expect caller.set(100, 50) fails InvalidThresholds { highest_min_outcomes: 86, .. }
  expect caller.breaker.policy() == Policy {}
  expect caller.set(86, 50) == []
  for _ in 0..5 {
    expect caller.blocked() != ""
    while caller.send(request_of(11), :success) is :refuse(_) {}
  }

  expect caller.changes is [:blocked(_), :recovered(_)]
}

test "a request that's under way limits the minimum" {
  var caller = Caller.new()
  request = tags(request_of(5))
  _ = caller.breaker.check(request, caller.now)
  expect caller.refusal(800).contains("from 1 to 799 ")
  expect caller.set(799, 50) == []
  expect caller.report(request, :success) succeeds
}

test "a request that was too wide at the time doesn't limit the minimum" {
  var caller = Caller.new()
  expect caller.send(request_of(19), :success) fails TooManyAttributes { .. }
  expect caller.set(800, 50) == []
}

test "a request limits the minimum even if it's refused" {
  var caller = with_eu_blocked()
  expect caller.check_at(request_of(11), 0s) is :refuse(_)
  expect caller.set(87, 50) fails InvalidThresholds { highest_min_outcomes: 86, .. }
  expect caller.set(86, 50) is [:withdrawn(block)] and block.scope == tags(eu)
}
