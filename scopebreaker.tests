import random

import ./helpers { Caller, grid, tags, wide_grid }

test "just the failing slice is blocked, whether or not it had been healthy" {
  (fault, scope) = each(("eu", "eu"), ("v2", "v2"), ("eu v2", "eu, v2"), ("", "everything"))
  var caller = Caller.new()
  caller.run(grid, [], each(0s, 20s))
  expect caller.run(grid, [fault], 20s).wrongly_refused == 0
  expect caller.blocked() == scope
}

test "a refusal names the scope and its evidence" {
  var caller = Caller.new()
  caller.report(tags("us v1"), :success, 7)
  caller.report(tags("eu v1"), :failure, 19)
  expect caller.breaker.check(tags("eu v1"), caller.now)
    == :allow(Tally { outcomes: 26, failures: 19 })

  caller.report(tags("eu v2"), :failure)
  :refuse(block) = caller.breaker.check(tags("v3 eu"), caller.now) else panic("it wasn't refused")
  expect "{block}" == "eu (20 of 20 failed)" and block.since == caller.now
  expect caller.changes == [:blocked(block)]
  expect caller.breaker.check(tags("us v1"), caller.now) == :allow(Tally { outcomes: 7 })
}

test "a request unlike any that failed is allowed" {
  var caller = Caller.new()
  caller.report(tags("eu v2 prod shop web"), :failure, 20)
  expect caller.blocked() == "eu, prod, shop, v2, web"
  expect caller.breaker.check(tags("us v2 prod shop web"), caller.now) is :allow(_)
}

test "a combination of the widest kind isn't blocked for the failures of one region in it" {
  var caller = Caller.new()
  for kind in ["eu v2 shop", "eu v2 web", "eu shop web"] { caller.report(tags(kind), :success, 20) }
  caller.report(tags("us v2 shop web"), :success, 8)
  caller.report(tags("eu v2 shop web"), :failure, 12)
  expect caller.blocked() == ""
  caller.report(tags("eu v2 shop web"), :failure, 8)
  expect caller.blocked() == "eu, shop, v2, web"
}

test "failures that a block explains aren't held against other traffic" {
  var caller = Caller.new()
  caller.report(tags("us v1"), :success, 2)
  caller.report(tags("eu v1"), :failure, 500)
  expect caller.blocked() == "eu, v1" and caller.changes.size == 1
  expect caller.breaker.check(tags("us v1"), caller.now) == :allow(Tally { outcomes: 2 })
}

test "two unrelated faults get a block each" {
  var caller = Caller.new()
  expect caller.run(grid, ["eu v1", "us v2"], 10s).wrongly_refused == 0
  expect caller.blocked() == "eu, v1; us, v2"
}

test "failures that are too far apart don't add up" {
  var caller = Caller.new()
  caller.report(tags("eu"), :failure, 19)
  caller.now += 10s
  caller.report(tags("eu"), :failure, 19)
  expect caller.blocked() == ""
}

test "a time from the past counts as the latest one" {
  var caller = Caller.new()
  start = caller.now
  caller.report(tags("eu"), :failure)
  caller.now -= 1h
  caller.report(tags("eu"), :failure, 19)
  expect caller.breaker.blocks().map(block => block.since) == [start]
}

test "a request with too many attributes is rejected, even inside a block" {
  var caller = Caller.new(Policy { max_combinations: 61 })
  caller.report(tags("eu"), :failure, each(0, 20))
  before = caller.breaker
  expect caller.breaker.report(tags("eu a b"), :failure, caller.now) fails TooManyAttributes { .. }
  after = caller.breaker
  expect after.ledger == before.ledger and after.holds == before.holds
  expect after.now == before.now and after.pacer == before.pacer
}

test "a block widens as the fault spreads, even with no room for another" {
  var caller = Caller.new(Policy { max_blocks: each(1, 8) })
  caller.run(grid, ["eu v2"], 20s)
  expect caller.blocked() == "eu, v2"
  expect caller.run(grid, ["eu"], 20s).wrongly_refused == 0
  expect caller.blocked() == "eu"
  expect caller.changes.last() is some(:widened(_, [inner])) and inner.scope == tags("eu v2")
  caller.run(grid, [""], 20s)
  expect caller.blocked() == "everything"
}

test "a block doesn't widen over a part that works" {
  var caller = Caller.new()
  kinds: List<Text> = ["eu v1", "eu v2", "eu v3", "us v1", "us v2", "us v3"]
  expect caller.run(kinds, ["eu v1", "eu v2"], 20s).wrongly_refused == 0
  expect caller.blocked() == "eu, v1; eu, v2"
}

test "a block lets one trial through in each interval" {
  var caller = Caller.new()
  caller.report(tags("eu"), :failure, 20)
  expect caller.breaker.check(tags("eu"), caller.now + 1s - 1us) is :refuse(_)
  expect caller.run(["eu"], ["eu"], 60s).failed == 60
  expect caller.breaker.blocks()[0].trials == Tally { outcomes: 60, failures: 60 }
}

test "a block is lifted by five successful trials in a row" {
  var caller = Caller.new()
  caller.report(tags("eu"), :failure, 20)
  for _ in 0..4 { caller.try_once("eu", :success) }
  caller.try_once("eu", :failure)
  for _ in 0..4 { caller.try_once("eu", :success) }
  expect caller.blocked() == "eu"
  caller.try_once("eu", :success)
  expect caller.blocked() == "" and caller.changes.last() is some(:recovered(_))

  // The failures from before don't bring it back.
  caller.report(tags("eu"), :failure, 4)
  expect caller.blocked() == ""
}

test "requests that were already under way don't lift a block" {
  var caller = Caller.new()
  caller.report(tags("eu"), :failure, 20)
  caller.try_once("eu", :success)
  caller.report(tags("eu"), :success, 100)
  expect caller.blocked() == "eu"
}

test "trials that are slow or never reported don't stop a recovery" {
  var caller = Caller.new()
  caller.report(tags("eu"), :failure, 20)
  for n in 1..=8 {
    expect caller.breaker.check(tags("eu"), caller.now + n * 2s) is :trial(_)
  }

  caller.report(tags("eu"), :success, 5)
  expect caller.blocked() == ""
}

test "a request in two blocks is only a trial if both are due for one" {
  var caller = Caller.new()
  caller.run(wide_grid, ["eu", "v2"], 10s)
  caller.try_once("eu v1", :failure)
  expect caller.blocked() == "eu; v2"
  expect caller.breaker.check(tags("eu v2"), caller.now) is :refuse(_)
  for _ in 0..5 { caller.try_once("eu v2", :success) }
  expect caller.blocked() == ""
}

test "a block narrows to the part that still fails, without letting it through" {
  var caller = Caller.new()
  caller.run(grid, [], 10s)
  caller.run(grid, ["eu"], 10s)
  for _ in 0..5 {
    expect caller.blocked() == "eu"
    caller.try_once("eu v2", :failure)
    caller.try_once("eu v1", :success)
  }

  expect caller.blocked() == "eu, v2"
  expect caller.changes.last() is some(:narrowed(wide, [_])) and wide.scope == tags("eu")
}

test "a block splits around a part that has recovered, as far as there's room" {
  (max_blocks, expected) = each((8, "v=2; v=3"), (1, "v=2"))
  kinds: List<Text> = ["v=1", "v=2", "v=3"]
  var caller = Caller.new(Policy { max_blocks })
  caller.run(kinds, [""], 1s)
  for n in 0..60 { caller.try_once(kinds[n % 3], :failure) }
  for _ in 0..5 {
    caller.try_once("v=2", :failure)
    caller.try_once("v=1", :success)
  }

  expect caller.blocked() == expected
}

test "a block narrows when the requests without some attribute recover" {
  var caller = Caller.new()
  caller.run(["eu", "eu beta"], ["eu"], 1s)
  for _ in 0..15 { caller.try_once("eu beta", :failure) }
  for _ in 0..5 {
    caller.try_once("eu beta", :failure)
    caller.try_once("eu", :success)
  }

  expect caller.blocked() == "beta, eu"
}

test "requests that work without a name aren't blocked when all of its values fail" {
  var caller = Caller.new()
  caller.report(tags("shop"), :success, 200)
  for n in 0..450 { caller.report(tags("shop tenant={n % 30}"), :failure) }
  expect caller.blocked() == ""
}

test "a block narrows when the requests without a name recover, whichever of its values fail" {
  var caller = Caller.new()
  caller.run(["shop plan=free", "shop plan=pro"], ["shop"], 1s)
  for n in 0..20 {
    caller.try_once(if n % 2 == 0 { "shop plan=free" } else { "shop plan=pro" }, :failure)
  }

  is_alternating = each(true, false)
  for n in 0..5 {
    if is_alternating {
      caller.try_once(if n % 2 == 0 { "shop plan=free" } else { "shop plan=pro" }, :failure)
    }

    caller.try_once("shop", :success)
  }

  expect caller.blocked() == "plan=free, shop; plan=pro, shop"
}

test "a block isn't narrowed on too few outcomes, and a quiet part stays clear of the next" {
  var caller = Caller.new()
  caller.run(["eu v1", "eu v2"], ["eu"], 1s)
  for _ in 0..5 {
    caller.try_once("eu v1", :failure)
    caller.try_once("eu v3", :success)
  }

  expect caller.changes.last() is some(:narrowed(_, []))
  caller.run(["eu v1", "eu v2"], ["eu"], 1s)
  expect caller.blocked() == "eu, v1; eu, v2"
}

test "a part that trials have cleared isn't blocked again for the failures around it" {
  var caller = Caller.new()
  for n in 0..20 {
    caller.report(tags("region={n % 4} route={n % 5} user={n}"), :failure)
  }

  for n in 0..5 {
    caller.try_once("region=0 route={n} user={n}", :failure)
    caller.try_once("region=ok route={n} user={n}", :success)
  }

  expect caller.changes is [:blocked(_), :narrowed(_, [])]
  for n in 0..80 {
    caller.report(tags("region={n % 4} route={n % 5} user={n}"), :failure)
  }

  expect caller.breaker.check(tags("region=ok route=0 user=0"), caller.now) is :allow(_)
}

test "new blocks keep off a cleared part until it fails, or for a window" {
  var caller = Caller.new()
  for n in 0..20 {
    caller.report(tags("region={n % 4} route={n % 5}"), :failure)
  }

  for n in 0..5 {
    caller.try_once("region=0 route={n}", :failure)
    caller.try_once("region=ok route={n}", :success)
  }

  // Nothing is known of route 9 in the region that works.
  caller.now += 10s - 1us
  for n in 0..40 { caller.report(tags("region={n % 4} route=9"), :failure) }
  expect caller.blocked() == ""
  if each(true, false) {
    caller.now += 1us
  } else {
    caller.report(tags("region=ok route=9"), :failure)
  }

  caller.report(tags("region=0 route=9"), :failure)
  expect caller.blocked() == "route=9"
}

test "a part that's freed again and again is kept once, and gets a new first window" {
  var caller = Caller.new(Policy { trial_interval: 10ms })
  for _ in 0..20 {
    for n in 0..20 { caller.report(tags("region=ok route={n % 5}"), :failure) }
    for n in 0..60 {
      caller.report(tags("region={n % 30} route={n % 5}"), :failure)
    }

    expect caller.blocked() == "everything"
    for n in 0..5 {
      caller.try_once("region=0 route={n}", :failure)
      caller.try_once("region=ok route={n}", :success)
    }

    caller.now += 4s
    for n in 0..30 { caller.report(tags("region={n} route=9"), :failure) }
    caller.report(tags("region=ok route=0"), :success)
    expect not caller.breaker.blocks().any(block => block.scope == tags("route=9"))
    expect caller.breaker.clearances.size == 1
  }
}

test "a part that's one request in fifty gets enough trials to recover" {
  kinds =
    List.filled(49, copy "region=eu version=2") + ["region=eu version=1", "region=us version=2"]
  var caller = Caller.new()
  caller.run(kinds, ["region=eu version=1"], 20s)
  caller.run(kinds, ["region=eu"], 20s)
  expect caller.blocked() == "region=eu"
  caller.run(kinds, ["region=eu version=2"], 20s)
  expect caller.blocked() == "region=eu, version=2"
}

test "trials reach every pairing, even if the traffic is in step with their interval" {
  var caller = Caller.new()
  caller.run(grid, [""], 1s)
  working = each(0..4)
  caller.run(grid, grid.filter(kind => kind != grid[working]), 30s)
  for at, kind in grid {
    expect (caller.breaker.check(tags(kind), caller.now) is :allow(_)) == (at == working)
  }
}

test "a trial doesn't wait long for a kind of request that has stopped" {
  var caller = Caller.new()
  caller.run(["eu v1", "eu v2"], ["eu"], 1s)
  caller.try_once("eu v1", :failure)
  expect caller.breaker.check(tags("eu v2"), caller.now) is :refuse(_)
  expect caller.breaker.check(tags("eu v1"), caller.now + 1s) is :refuse(_)
  expect caller.breaker.check(tags("eu v1"), caller.now + 2s) is :trial(_)
}

test "a block is dropped when nothing matches it any more, and only then" {
  var caller = Caller.new(Policy { idle_timeout: 30s })
  caller.run(grid, ["v1"], 60s)
  expect caller.changes.size == 1
  caller.run(["us v2"], [], 29s)
  expect caller.blocked() == "v1"
  caller.run(["us v2"], [], 1s)
  expect caller.blocked() == "" and caller.changes.last() is some(:expired(_))
}

test "a block is gone after its idle timeout, though nothing was reported in between" {
  var caller = Caller.new()
  caller.report(tags("job"), :failure, 20)
  block = caller.breaker.blocks()[0]
  caller.now += 1h
  expect caller.run(["job"], [], 500ms).wrongly_refused == 0
  expect caller.changes == [:blocked(block), :expired(block)]
}

test "small faults can't keep a large one from being blocked" {
  var caller = Caller.new(Policy { max_blocks: 2 })
  caller.report(tags("us"), :success, 10)
  for user in ["ann", "bob"] { caller.report(tags(user), :failure, 20) }
  caller.report(tags("eu"), :failure, 40)
  expect caller.blocked() == "ann; bob"
  caller.report(tags("eu"), :failure)
  expect caller.blocked() == "bob; eu"
  expect caller.changes.last_items(2) is [:displaced(_), :blocked(_)]
}

test "more faults than blocks settle down, and what works is spared" {
  kinds: List<Text> = ["a", "b", "c", "d", "fine"]
  var caller = Caller.new(Policy { max_blocks: 2 })
  expect caller.run(kinds, kinds[..4], 30s).wrongly_refused == 0
  caller.changes.clear()
  caller.run(kinds, kinds[..4], 30s)
  expect caller.changes == [] and caller.breaker.blocks().size == 2
}

test "a search that was put off is made within 100 ms, or once enough outcomes have come" {
  var caller = Caller.new()
  for user in 0..640 { caller.report(tags("us user={user}"), :success) }
  caller.report(tags("ap"), :failure, 20)
  caller.report(tags("eu"), :failure, 20)
  caller.report(tags("af"), :failure, 19)
  expect caller.blocked() == "ap; eu"

  // There are 1,283 combinations now, so searches are 20 outcomes apart.
  caller.report(tags("sa"), :failure, 20)
  caller.report(tags("af"), :failure)
  expect caller.blocked() == "ap; eu; sa"
  if each(true, false) { caller.now += 100ms } else { caller.report(tags("us"), :success, 18) }
  caller.report(tags("af"), :failure)
  expect caller.blocked() == "af; ap; eu; sa"
}

test "a trial that two blocks shared counts once after they're merged" {
  var caller = Caller.new()
  caller.report(tags("us v1"), :success, 20)
  for kind in ["eu v1", "eu v3", "us v2", "ap v2"] { caller.report(tags(kind), :failure, 10) }
  expect caller.blocked() == "eu; v2"
  for _ in 0..12 { caller.try_once("eu v2", :failure) }
  caller.report(tags("us v1"), :failure, 20)
  expect caller.blocked() == "everything"

  caller.try_once("eu v1", :failure)
  for _ in 0..4 { caller.try_once("us v1", :success) }
  caller.try_once("eu v1", :failure)
  caller.try_once("us v1", :success)
  expect caller.blocked() == "eu"
  expect caller.breaker.blocks()[0].evidence.outcomes == 20 + 12 + 2
}

test "a widened block can narrow straight back, however busy its new part was" {
  var caller = Caller.new()
  caller.run(["eu v1", "eu v1", "eu v1", "eu v2", "us v2"], ["eu v2"], 10s)
  caller.run(["eu v1", "eu v1", "eu v1", "eu v2", "us v2"], ["eu"], 10s)
  expect caller.blocked() == "eu"

  // Only trials fail: every other one until it narrows after 10 s, and then each one.
  expect caller.run(grid, ["eu v2"], 15s).failed == 5 + 5
  expect caller.changes.last() is some(:narrowed(_, [block])) and block.scope == tags("eu v2")
}

test "a narrowing doesn't count its trials as new outcomes while another block covers them" {
  var caller = Caller.new()
  caller.report(tags("us v1"), :success, 20)
  for kind in ["eu v1", "eu v3", "us v2", "ap v2"] { caller.report(tags(kind), :failure, 10) }
  expect caller.blocked() == "eu; v2"
  caller.try_once("eu v2 beta", :success)
  caller.try_once("eu v1", :failure)
  for _ in 0..4 { caller.try_once("eu v1 beta", :success) }
  expect caller.changes.last() is some(:narrowed(_, _))
  expect caller.breaker.check(tags("us v1"), caller.now) == :allow(Tally { outcomes: 4 })
}

test "each way for a block to go without a recovery says why" {
  var caller = Caller.new()
  caller.report(tags("eu"), :failure, 20)
  block = caller.breaker.blocks()[0]
  expect "{Change.narrowed(block, [])}" == "lifted eu, since a part of it works"
  expect "{Change.expired(block)}" == "lifted eu, which has no traffic"
  expect "{Change.displaced(block)}" == "lifted eu, to make room"
}

// Traffic that keeps searches running without a block: 80% of it is anonymous, and fails.
fn stubborn_request(n: Int, users: Int, edit rng: random.Rng) -> (Attributes, Outcome) {
  if n % 5 != 0 { return (tags("shop"), :failure) }
  (tags("shop user={rng.below(users)}"), :success)
}

// Reports an outcome, and returns whether that led to a search.
fn Breaker.searches(edit self, request: Attributes, outcome: Outcome, now: MonotonicTime) -> Bool {
  before = @pacer.resumes
  expect @report(request, outcome, now) == []
  @pacer.resumes != before
}

test "however slow searches are, they leave most of the time, and they keep coming" {
  set_time_limit(120s)
  (users, gap) = (each(20, 2000), each(1ms, 10ms))
  cost = each(gap - 100us, 30ms, 150ms, 1s)
  var breaker = Breaker.new(Policy { window: 1h, max_outcomes: 1000 }), rng = random.new(1)
  start = Clock.monotonic()
  for n in 0..1000 {
    (request, outcome) = stubborn_request(n, users, edit rng)
    breaker.report(request, outcome, start)
  }

  var now = start, searches = 0, n = 0
  while now < start + 100 * cost {
    n += 1
    now = max(now, start + n * gap)
    (request, outcome) = stubborn_request(n, users, edit rng)
    if breaker.searches(request, outcome, now) {
      searches += 1
      now += cost
    }
  }

  // There's time for a hundred.
  expect 100 * cost / (5 * cost + 150ms) <= searches < 35
}

test "the README's first example blocks on its twentieth failure, however the clock moves" {
  var caller = Caller.new(), rng = random.new(each(0..20))
  for _ in 0..20 {
    expect caller.blocked() == ""
    caller.report(tags("region=eu version=v2"), :failure)
    caller.now += [0us, 2us, 20us, 1ms][rng.below(4)]
    caller.report(tags("region=us version=v2"), :success)
    caller.now += [0us, 2us, 20us, 1ms][rng.below(4)]
  }

  expect caller.blocked() == "region=eu, version=v2"
}
