// Tests of rules 9 and 10: how a recovered scope gets its traffic back in steps.
import tasks

import ./helpers { Caller, outcomes_in_trouble, tags, with_eu_blocked }
import ./scopebreaker { Block, Breaker, Change, Outcome, Policy, Tally }

const eu = "region=eu"
const two_steps = Policy { ramp: [10, 50] }

fn Caller.block(self, scope: Str) -> Block {
  @breaker.blocks().first_where(block => block.scope == tags(scope)) else panic("it isn't blocked")
}

// The blocks in order, as in "region=eu at 10; region=us at 0".
fn Caller.shares(self) -> Text {
  @breaker.blocks().map(block => "{block.scope} at {block.share}").join("; ")
}

// region=eu starts ramping at 5 s.
fn started(policy: Policy = two_steps) -> Caller {
  var caller = with_eu_blocked(policy)
  expect caller.pass_trials(eu, 0s) is [:ramping(block)] and block == caller.block(eu)
  caller
}

// region=eu moves up to 50 at 10 s.
fn at_half() -> Caller {
  var caller = started()
  expect caller.ask_at(100, eu, 6s) == 10
  expect caller.report_at(9, eu, :success, 6s, 9999ms) == []
  expect caller.block(eu).step == Tally { outcomes: 9 }
  expect caller.report_at(1, eu, :success, 6s, 10s) is [:ramping(block)]
    and block.share == 50
    and block.step == Tally {}
  caller
}

test "trials start a ramp, or lift the block if there's none" {
  block = started().block(eu)
  expect block.share == 10 and block.step == Tally {}
  expect block.evidence == Tally { outcomes: 20, failures: 20 }
  expect "{Change.ramping(block)}" == "ramping region=eu at 10%"

  var caller = with_eu_blocked()
  expect caller.block(eu).share == 0 and caller.block(eu).step == Tally {}
  expect caller.pass_trials(eu, 0s) is [:recovered(_)]
}

test "a ramp climbs each step and then lifts" {
  var caller = at_half()
  expect caller.ask_at(100, eu, 11s) == 50
  expect caller.report_at(4, eu, :success, 11s, 15s) == []
  expect caller.report_at(1, eu, :success, 11s, 15s) is [:recovered(_)]
  expect caller.check_at(eu, 15s) == :allow(Tally {})
}

test "a failing step moves down, and the first one closes the block again" {
  var caller = at_half()
  expect caller.ask_at(100, eu, 11s) == 50
  expect caller.report_at(20, eu, :failure, 11s, 12s) is [:ramping(lower)] and lower.share == 10
  expect caller.report_at(10, eu, :success, 11s, 12s) == []
  closed = Block {
    scope: tags(eu),
    evidence: Tally { outcomes: 20, failures: 10 },
    since: caller.start + 12s,
    trials: Tally {},
    next_trial: caller.start + 13s,
    share: 0,
    step: Tally {},
  }

  expect caller.report_at(10, eu, :failure, 11s, 12s) == [:relapsed(closed)]
  expect caller.report_at(10, eu, each(Outcome.all), 11s, 12s) == []
  expect caller.breaker.blocks() == [closed]
  expect "{Change.relapsed(closed)}" == "closed region=eu (10 of 20 failed) again"
}

test "a ramp ignores the outcomes of requests that it didn't admit" {
  var caller = started()
  expect caller.ask_at(100, eu, 6s) == 10
  caller.report_at(30, eu, :failure, each(4s, 5s), 11s)
  caller.report_at(30, "region=eu route=1", :success, 6s, 11s)
  expect caller.block(eu).share == 10 and caller.block(eu).step == Tally {}
  expect caller.check_at("region=us", 11s) == :allow(Tally {})
}

test "a ramp counts one outcome for each request, and nothing else moves it" {
  var caller = started()
  caller.ask_at(100, eu, 6s)
  caller.report_at(30, eu, :success, 6s, 7s)
  expect caller.report_at(30, eu, each(Outcome.all), 6s, 60s) == []
  expect caller.ask_at(100, eu, 60s) == 10
  expect caller.block(eu).share == 10 and caller.block(eu).step == Tally { outcomes: 10 }
}

test "a step that's at the threshold on too few outcomes stays where it is" {
  var caller = started()
  caller.ask_at(200, eu, 6s)
  caller.report_at(5, eu, :failure, 6s, 20s)
  expect caller.report_at(5, eu, :success, 6s, 20s) == []
  expect caller.report_at(1, eu, :success, 6s, 20s) is [:ramping(_)]
}

test "a ramp gives up on its oldest requests once too many are unanswered" {
  var caller = started(Policy { ..two_steps, max_outcomes: 300 })
  for id in 0..=300 { expect caller.ask_at(10, "region=eu id={id}", 6s) == 1 }
  for id in 0..=1 {
    caller.report_at(1, "region=eu id={id}", :success, 6s, 6s)
    expect caller.block(eu).step.outcomes == id
  }
}

test "kinds of request in strict rotation all get a turn" {
  var caller = started(), routes = List.filled(10, 0)
  for n in 0..2000 {
    routes[n % 10] += caller.ask_at(1, "region=eu route={n % 10}", 6s)
  }

  expect routes.sum() == 200 and routes.all(admitted => admitted >= 1)

  var half = at_half(), versions = List.filled(2, 0)
  for n in 0..1000 {
    versions[n % 2] += half.ask_at(1, "region=eu version={n % 2}", 11s)
  }

  expect versions.sum() == 500 and versions.all(admitted => admitted >= 100)
}

// How many requests succeed in the 300 s for which a region only has room for 80 a second.
fn served_in_overload(ramp: [Int]) -> Int {
  outcomes_in_trouble(ramp, _ => tags(eu), load => load >= 80).count(each => each is :success)
}

test "an overloaded region serves far more with a ramp" {
  expect (served_in_overload([]) + 150) / 300 == 14
  expect served_in_overload([10, 25, 50]) >= 25 * 300
}

test "a fault beside a ramp gets a block of its own, until the ramp's successes are a window old" {
  var caller = started()
  at = each(6s, 15s - 1us, 15s)
  changes = caller.report_at(20, "region=us", :failure, at, at)
  if at < 15s {
    expect changes is [:blocked(_)] and caller.shares() == "region=eu at 10; region=us at 0"
  } else {
    expect changes is [:widened(_, [_])] and caller.shares() == "everything at 0"
  }
}

test "a success that a ramp counts holds blocks back for a window from its report, in later steps too" {
  var caller = at_half()
  caller.report_at(1, eu, :success, 19s, 19s)
  (at, expected) = each((20s - 1us, "region=eu at 50; region=us at 0"), (20s, "everything at 0"))
  caller.report_at(20, "region=us", :failure, at, at)
  expect caller.shares() == expected
}

test "only a ramp's latest 200 successes hold a block back, and none of its failures" {
  (outcome, later, expected) = each(
    (Outcome.success, 199, "region=eu at 10"),
    (Outcome.success, 200, "region=eu at 10; beta at 0"),
    (Outcome.failure, 0, "region=eu at 10; beta at 0"),
  )

  var caller = started()
  caller.ask_at(10, "region=eu beta", 6s)
  caller.ask_at(2000, eu, 6s)
  caller.report_at(1, "region=eu beta", outcome, 6s, 6s)
  caller.report_at(later, eu, :success, 6s, 6s)
  caller.report_at(20, "beta", :failure, 6s, 6s)
  expect caller.shares() == expected
}

test "a block beside a ramp still widens, as far as the ramp's successes let it" {
  var caller = started(Policy { ..two_steps, max_blocks: each(2, 8) })
  caller.report_at(20, "region=us version=v1", :failure, 6s, 6s)
  expect caller.report_at(20, "region=us version=v2", :failure, 6s, 6s) is [:widened(_, [_])]
  expect caller.shares() == "region=eu at 10; region=us at 0"
}

test "a ramp keeps its place until a much larger fault displaces it" {
  var caller = started(Policy { ..two_steps, max_blocks: 1 })
  expect caller.report_at(41, "region=us", :failure, 6s, 6s) is [:displaced(_), :blocked(_)]
  expect caller.shares() == "region=us at 0"
}

test "a ramp expires once no request has matched it for the idle timeout" {
  var caller = started()
  caller.ask_at(1, eu, 300s)
  expect caller.report_at(1, "region=us", :success, 599s, 599s) == []
  expect caller.report_at(1, "region=us", :success, 600s, 600s) is [:expired(block)]
    and block.share == 10
}

test "a fault beside a ramp is blocked, even if no tracked combination keeps off its successes" {
  var caller = Caller.new(Policy { ..two_steps, max_width: each(0, 1, 3) })
  for version in ["v1", "v2"] { caller.report_at(10, "eu {version}", :failure, 0s, 0s) }
  caller.pass_trials("eu v2", 0s)
  for region in ["us", "ap"] { caller.report_at(10, "{region} v1", :success, 6s, 6s) }
  for _ in 0..20 {
    for region in ["us", "ap"] { caller.report_at(1, "{region} v2", :failure, 6s, 6s) }
  }

  expect caller.shares() == "eu at 10; us, v2 at 0; ap, v2 at 0"
}

const v2 = "version=v2"
const both = "region=eu version=v2"

// region=eu is at 50, and has admitted five requests with both when version=v2 is blocked at 12 s.
fn with_v2_closed() -> Caller {
  var caller = at_half()
  expect caller.ask_at(10, both, 11s) == 5
  caller.report_at(20, v2, :failure, 12s, 12s)
  expect caller.shares() == "region=eu at 50; version=v2 at 0"
  caller
}

test "a closed block decides alone, and no ramp counts what it matches" {
  var caller = with_v2_closed()
  expect caller.check_at(both, 12s) == :refuse(caller.block(v2))
  before = caller.block(eu)
  expect caller.check_at(both, 13s) is :trial(block) and block.scope == tags(v2)
  caller.report_at(1, both, :failure, 13s, 13s)
  caller.report_at(5, both, :failure, 11s, 13s)
  expect caller.block(eu) == before
  expect caller.block(v2).trials == Tally { outcomes: 1, failures: 1 }
}

test "of two ramps, the one with the lower share decides, and counts the outcomes" {
  var caller = with_v2_closed()
  expect caller.pass_trials(both, 12s) is [:ramping(_)]
  var admitted = 0, in_eu = 0
  for n in 1..=100 {
    verdict = caller.check_at(both, 18s)
    expect verdict is :admit(block) | :refuse(block) and block.scope == tags(v2)
    if verdict is :admit(_) { admitted += 1 }

    // They use none of the other's share.
    in_eu += caller.ask_at(1, eu, 18s)
    expect n / 2 <= in_eu <= n.ceil_div(2)
  }

  expect admitted == 10
  caller.report_at(10, both, :failure, each(18s, 19s), 19s)
  expect caller.block(eu).step == Tally {} and caller.block(v2).step.failures == 10
}

test "a late outcome goes to the ramp that admitted it, though another decides by now" {
  var caller = with_v2_closed()
  caller.pass_trials(both, 12s)
  expect caller.ask_at(100, both, 18s) == 10
  expect caller.report_at(5, both, :success, 18s, 22s) is [:ramping(_)]
  expect caller.check_at(both, 23s) is :admit(block) | :refuse(block) and block.scope == tags(eu)
  caller.ask_at(100, both, 23s)
  caller.report_at(5, both, :failure, 18s, 24s)
  expect caller.block(v2).step.failures == 5 and caller.block(eu).step == Tally {}
}

test "no ramp counts an outcome from before another block that has been cleared of its kind" {
  var caller = with_v2_closed()
  caller.pass_trials(both, 12s)
  caller.ask_at(100, both, 18s)
  caller.report_at(5, both, :failure, 11s, 19s)
  expect caller.block(eu).step == Tally {} and caller.block(v2).step == Tally {}
}

test "an outcome that a closed block kept from a ramp leaves no place for another" {
  var caller = with_v2_closed()
  caller.report_at(5, both, :failure, 11s, 12s)
  expect caller.check_at(both, 13s) is :trial(_)
  caller.pass_trials(both, 13s)
  caller.report_at(1, both, :success, 13s, 19s)
  expect caller.block(eu).step == Tally {} and caller.block(v2).step == Tally {}
}

test "of two ramps at the same share the oldest decides, and a relapse makes it the youngest" {
  var caller = started()
  caller.report_at(20, v2, :failure, 6s, 6s)
  caller.pass_trials(both, 6s)
  expect caller.check_at(both, 12s) == :admit(caller.block(eu))

  // The successes of version=v2 don't hold it back.
  caller.ask_at(200, both, 12s)
  expect caller.report_at(20, both, :failure, 12s, 12s) is [:relapsed(_)]
  expect caller.shares() == "version=v2 at 10; region=eu at 0"
}

test "a request that another block decides keeps a ramp from going idle" {
  var caller = with_v2_closed()
  _ = caller.check_at(both, 300s)
  _ = caller.check_at(both, 500s)
  expect caller.shares() == "region=eu at 50; version=v2 at 0"
}

test "a relapsed block narrows on its step's outcomes, and the freed part has no ramp" {
  var caller = started()
  caller.ask_at(200, both, 6s)
  expect caller.report_at(20, both, :failure, 6s, 6s) is [:relapsed(block)]
    and block.scope == tags(eu)
  expect caller.check_at(both, 7s) is :trial(_)
  caller.report_at(1, both, :failure, 7s, 7s)
  expect caller.pass_trials(eu, 7s) is [:narrowed(_, [narrower])]
    and "{narrower}" == "region=eu, version=v2 (21 of 21 failed)"
  expect caller.check_at(eu, 12s) is :allow(_)
}

shared port Service = Breaker

test "tasks that share a breaker get one share between them" with Service = take started().breaker {
  _ = tasks.sleep(6s)
  simulate(() => {
    admitted = tasks.map(List.filled(60, tags(eu)), request => {
      sent = Clock.monotonic()
      if Service.check(request, sent) is :refuse(_) { return false }
      _ = tasks.sleep(50ms)
      _ = Service.report_sent(request, :failure, sent, Clock.monotonic())
      true
    })

    expect admitted.count(is_sent => is_sent) == 6
    expect Service.blocks().map(block => block.step) == [Tally { outcomes: 6, failures: 6 }]
  })
}

test "a fault isn't cut into slices that only miss a ramp's successes by chance" {
  var caller = started(Policy { ..two_steps, max_width: 0 })
  for kind in ["a=0 b=0", "a=1 b=1"] {
    caller.ask_at(10, "region=eu {kind}", 6s)
    caller.report_at(1, "region=eu {kind}", :success, 6s, 6s)
  }

  for n in 0..100 {
    caller.report_at(1, "a={n % 2} b={n / 2 % 2}", :failure, 6s, 6s)
  }

  expect caller.shares() == "region=eu at 10"
}

test "a ramp that falls back narrows, if one tenant only fails, and others succeed meanwhile" {
  (first, between, expected) = each(
    (Outcome.failure, 1, "region=eu, tenant=a at 0"),
    (Outcome.failure, 0, "region=eu at 10"),
    (Outcome.success, 1, "region=eu at 10"),
  )

  var caller = at_half()
  caller.ask_at(50, "region=eu tenant=a", 11s)
  caller.ask_at(50, eu, 11s)
  caller.report_at(20 - between - Int(first is :success), eu, :success, 11s, 11s)
  caller.report_at(1, "region=eu tenant=a", first, 11s, 11s)
  caller.report_at(between, eu, :success, 11s, 11s)
  changes = caller.report_at(19 + Int(first is :success), "region=eu tenant=a", :failure, 11s, 11s)
  expect changes[0] is :ramping(lower) and lower.share == 10
  expect caller.shares() == expected
  if changes is [_, :narrowed(_, [block])] {
    expect "{block}" == "region=eu, tenant=a (20 of 20 failed)"
    expect caller.check_at(eu, 11s) is :allow(_)
  }
}
