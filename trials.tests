// Tests of rules 6 and 7: how trials lift a block, even when outcomes are late or never come, or
// requests keep step with the trials.
import random

import ./helpers { Caller, grid, tags, wide_grid, with_eu_blocked }
import ./scopebreaker { Attributes, Outcome, Policy, Tally, TooManyAttributes }

test "a block lets one trial through in each interval" {
  var caller = Caller.new()
  caller.report(tags("eu"), :failure, 20)
  expect caller.breaker.check(tags("eu"), caller.now + 1s - 1us) is :refuse(_)
  expect caller.run(["eu"], ["eu"], 60s).failed == 60
  expect caller.breaker.blocks()[0].trials == Tally { outcomes: 60, failures: 60 }
}

test "a block is lifted by five successful trials in a row" {
  var caller = Caller.new()
  caller.report(tags("eu"), :failure, 20)
  for _ in 0..4 { caller.try_once("eu", :success) }
  caller.try_once("eu", :failure)
  for _ in 0..4 { caller.try_once("eu", :success) }
  expect caller.blocked() == "eu"
  caller.try_once("eu", :success)
  expect caller.blocked() == "" and caller.changes.last() is some(:recovered(_))

  // The failures from before don't bring it back.
  caller.report(tags("eu"), :failure, 4)
  expect caller.blocked() == ""
}

test "requests that were already under way don't lift a block" {
  var caller = Caller.new()
  caller.report(tags("eu"), :failure, 20)
  caller.try_once("eu", :success)
  caller.report(tags("eu"), :success, 100)
  expect caller.blocked() == "eu"
}

test "trials that are slow or never reported don't stop a recovery" {
  var caller = Caller.new()
  caller.report(tags("eu"), :failure, 20)
  for n in 1..=8 {
    expect caller.breaker.check(tags("eu"), caller.now + n * 2s) is :trial(_)
  }

  caller.report(tags("eu"), :success, 5)
  expect caller.blocked() == ""
}

test "a request in two blocks is only a trial if both are due for one" {
  var caller = Caller.new()
  caller.run(wide_grid, ["eu", "v2"], 10s)
  caller.try_once("eu v1", :failure)
  expect caller.blocked() == "eu; v2"
  expect caller.breaker.check(tags("eu v2"), caller.now) is :refuse(_)
  for _ in 0..5 { caller.try_once("eu v2", :success) }
  expect caller.blocked() == ""
}

test "trials reach every pairing, even if the traffic is in step with their interval" {
  var caller = Caller.new()
  caller.run(grid, [""], 1s)
  working = each(0..4)
  caller.run(grid, grid.filter(kind => kind != grid[working]), 30s)
  for at, kind in grid {
    expect (caller.breaker.check(tags(kind), caller.now) is :allow(_)) == (at == working)
  }
}

test "a trial doesn't wait long for a kind of request that has stopped" {
  var caller = Caller.new()
  caller.run(["eu v1", "eu v2"], ["eu"], 1s)
  caller.try_once("eu v1", :failure)
  expect caller.breaker.check(tags("eu v2"), caller.now) is :refuse(_)
  expect caller.breaker.check(tags("eu v1"), caller.now + 1s) is :refuse(_)
  expect caller.breaker.check(tags("eu v1"), caller.now + 2s) is :trial(_)
}

// The kinds of request whose outcome the breaker never learns.
type Silent = oversized | stream | never_repeated

fn Silent.request(self, id: Int) -> Attributes {
  match self {
    :oversized => tags("region=eu " + List.filled_by(55, at => "flag={at}").join(" "))
    :stream => tags("region=eu route=stream")
    :never_repeated => tags("region=eu route=stream/{id}")
  }
}

fn Caller.send_silent(edit self, silent: Silent, id: Int) {
  request = silent.request(id)
  if @breaker.check(request, @now) is not :refuse(_) and silent is :oversized {
    expect @report(request, :success) fails TooManyAttributes { .. }
  }
}

test "requests whose outcomes are never counted don't keep a recovered scope blocked" {
  silent = each(Silent.all)
  place = each(0, 1, 25, 49)
  var caller = with_eu_blocked()
  for n in 1..=20s / 10ms {
    caller.now += 10ms
    if n % 50 == place {
      caller.send_silent(silent, n)
    } else {
      caller.send("region=eu route=page", :success, after: 0s)
    }
  }

  expect caller.changes is [:blocked(_), :recovered(_)]
}

test "a scope recovers though each of its bursts begins with requests that are never counted" {
  silent = each(Silent.all)
  leading = each(1, 5)
  var caller = with_eu_blocked()
  for burst in 0..14 {
    if caller.blocked() == "" { break }
    caller.now += 10s
    for n in 0..leading { caller.send_silent(silent, 100 * burst + n) }
    for _ in 0..50 { caller.send("region=eu route=page", :success, after: 0s) }
  }

  expect caller.changes is [:blocked(_), :recovered(_)]
}

test "a part recovers though each burst begins with a part that still fails" {
  var caller = with_eu_blocked()
  for _ in 0..10 {
    caller.now += 10s
    for _ in 0..50 { caller.send("region=eu route=0", :failure, after: 0s) }
    caller.send("region=eu route=1", :success, after: 0s)
  }

  expect caller.breaker.check(tags("region=eu route=1"), caller.now) is :allow(_)
}

fn Caller.start_trial(edit self, text: Str) {
  @now += @breaker.policy().trial_interval
  expect @breaker.check(tags(text), @now) is :trial(_)
}

test "late outcomes of another kind of request don't stand in for a trial's" {
  (late, real) = each((Outcome.success, Outcome.failure), (Outcome.failure, Outcome.success))
  other = each("region=eu route=1", "region=eu", "region=eu route=0 beta")
  var caller = with_eu_blocked()
  for _ in 0..5 {
    caller.start_trial("region=eu route=0")
    caller.report(tags(other), late)
    caller.report(tags("region=eu route=0"), real)
  }

  expect caller.breaker.blocks().map(block => block.trials)
    == if real is :failure { [Tally { outcomes: 5, failures: 5 }] } else { [] }
}

test "trials that are all different are counted, however many are under way and in any order" {
  var caller = with_eu_blocked(Policy { trial_interval: 10ms })
  for id in 0..1000 { caller.start_trial("region=eu id={id}") }
  for id in [0, 999, 500, 2, 1] {
    expect caller.blocked() == "region=eu"
    caller.report(tags("region=eu id={id}"), :success, 2)
  }

  expect caller.changes is [:blocked(_), :recovered(_)]
}

test "a block gives up on its oldest trials once too many are unanswered" {
  (max_outcomes, awaited) = each((20, 200), (300, 300))
  var caller = with_eu_blocked(Policy { max_outcomes })
  for id in 0..=awaited { caller.start_trial("region=eu id={id}") }
  for id in 0..=1 {
    caller.report(tags("region=eu id={id}"), :success)
    expect caller.breaker.blocks()[0].trials.outcomes == id
  }
}

test "a trial's failure takes the place of a late success that looked the same" {
  var caller = with_eu_blocked()
  for _ in 0..8 {
    caller.start_trial("region=eu route=0")
    caller.report(tags("region=eu route=0"), :success, 2)
    caller.report(tags("region=eu route=0"), :failure, 2)
  }

  expect caller.breaker.blocks().map(block => block.trials) == [Tally { outcomes: 8, failures: 8 }]
}

test "a late failure of another kind doesn't undo a trial's success" {
  var caller = with_eu_blocked()
  for _ in 0..5 {
    caller.start_trial("region=eu route=0")
    caller.report(tags("region=eu route=0"), :success)
    caller.report(tags("region=eu route=1"), :failure)
  }

  expect caller.changes is [:blocked(_), :recovered(_)]
}

test "an outcome that says it was sent before the block is never taken for a trial's" {
  (late, real) = each((Outcome.success, Outcome.failure), (Outcome.failure, Outcome.success))
  var caller = with_eu_blocked()
  since = caller.now
  request = tags("region=eu")
  for _ in 0..5 { caller.start_trial("region=eu") }
  for _ in 0..5 {
    expect caller.breaker.report_sent(request, late, since, caller.now) == []
  }

  for n in 1..=5 {
    caller.breaker.report_sent(request, late, since - 1s, caller.now)
    caller.breaker.report_sent(request, real, since + n * 1s, caller.now)
  }

  expect caller.breaker.blocks().map(block => block.trials)
    == if real is :failure { [Tally { outcomes: 5, failures: 5 }] } else { [] }
}

test "slow failures keep breaking a run of late successes that look the same" {
  var caller = with_eu_blocked()
  for _ in 0..4 { caller.start_trial("region=eu") }
  caller.report(tags("region=eu"), :success, 4)
  caller.report(tags("region=eu"), :failure)
  for _ in 0..4 { caller.start_trial("region=eu") }
  caller.report(tags("region=eu"), :success, 4)
  expect caller.blocked() == "region=eu"
}

test "a scope recovers wherever in its bursts the only counted requests come" {
  place = each(0..5)
  var caller = with_eu_blocked()
  for burst in 0..80 {
    caller.now += 10s
    for n in 0..50 {
      if n / 10 == place {
        caller.send("region=eu route=page", :success, after: 0s)
      } else {
        caller.send_silent(:never_repeated, 100 * burst + n)
      }
    }
  }

  expect caller.changes is [:blocked(_), :recovered(_)]
}

test "one lost trial doesn't slow down the later ones" {
  var caller = with_eu_blocked()
  caller.start_trial("region=eu route=stream")
  caller.run(["region=eu"], ["region=eu"], 5s)
  expect caller.run(["region=eu"], ["region=eu"], 30s).failed == 30
}

// Sends 50 requests a second through an outage. After 10 s, the `percent` of them that are
// `working` succeed.
fn follow_partial_recovery(working: Str, percent: Int, regions: Int, others: Int, seed: Int) {
  var caller = Caller.new(), rng = random.new(seed), last_allowed = MonotonicTime.distant_past()
  policy = caller.breaker.policy()
  fills_window = percent * (policy.window / 20ms) >= 100 * policy.min_outcomes
  part = tags(working)
  for n in 0..240s / 20ms {
    caller.now += 20ms
    is_in_part = rng.below(100) < percent
    region = if is_in_part { copy working } else { "region={rng.below(regions)}" }
    request = tags(region + List.filled_by(others, at => " name{at}={rng.below(4)}").join(""))
    works = is_in_part and n * 20ms >= 10s
    verdict = caller.breaker.check(request, caller.now)
    if works and fills_window and n * 20ms >= 180s { expect verdict is :allow(_) }
    if verdict is :refuse(_) { continue }

    if works and verdict is :allow(_) { last_allowed = caller.now }
    caller.report(request, if works { :success } else { :failure })

    // A slice of it that was never seen to work may be blocked for a while, but not all of it.
    if caller.now < last_allowed + policy.window {
      expect not caller.breaker.blocks().any(block => block.scope.covers(part))
    }
  }
}

test "a part that has recovered keeps its traffic, however much fails around it" {
  set_time_limit(120s)

  // What works either has a region of its own, or has none.
  working = each("region=ok", "")
  follow_partial_recovery(working, each(2, 5, 20), each(2, 4, 7), each(0, 2, 4), each(0..2))
}
