// Tests of rule 13: when a report searches for a scope to block, and when that's put off.
import random

import ./helpers { Caller, tags }
import ./scopebreaker { Attributes, Breaker, Outcome, Policy, last_search }

test "a search that was put off is made within 100 ms, or once enough outcomes have come" {
  var caller = Caller.new()
  for user in 0..640 { caller.report(tags("us user={user}"), :success) }
  caller.report(tags("ap"), :failure, 20)
  caller.report(tags("eu"), :failure, 20)
  caller.report(tags("af"), :failure, 19)
  expect caller.blocked() == "ap; eu"

  // There are 1,283 combinations now, so searches are 20 outcomes apart.
  caller.report(tags("sa"), :failure, 20)
  caller.report(tags("af"), :failure)
  expect caller.blocked() == "ap; eu; sa"
  if each(true, false) { caller.now += 100ms } else { caller.report(tags("us"), :success, 18) }
  caller.report(tags("af"), :failure)
  expect caller.blocked() == "af; ap; eu; sa"
}

// Traffic that keeps searches running without a block: 80% of it is anonymous, and fails.
fn stubborn_request(n: Int, users: Int, edit rng: random.Rng) -> (Attributes, Outcome) {
  if n % 5 != 0 { return (tags("shop"), :failure) }
  (tags("shop user={rng.below(users)}"), :success)
}

// Reports an outcome, and returns whether that led to a search.
fn Breaker.searches(edit self, request: Attributes, outcome: Outcome, now: MonotonicTime) -> Bool {
  before = last_search(self)
  expect @report(request, outcome, now) == []
  last_search(self) != before
}

test "however slow searches are, they leave most of the time, and they keep coming" {
  set_time_limit(120s)
  (users, gap) = (each(20, 2000), each(1ms, 10ms))
  cost = each(gap - 100us, 30ms, 150ms, 1s)
  var breaker = Breaker.new(Policy { window: 1h, max_outcomes: 1000 }), rng = random.new(1)
  start = Clock.monotonic()
  for n in 0..1000 {
    (request, outcome) = stubborn_request(n, users, edit rng)
    breaker.report(request, outcome, start)
  }

  var now = start, searches = 0, n = 0
  while now < start + 100 * cost {
    n += 1
    now = max(now, start + n * gap)
    (request, outcome) = stubborn_request(n, users, edit rng)
    if breaker.searches(request, outcome, now) {
      searches += 1
      now += cost
    }
  }

  // There's time for a hundred.
  expect 100 * cost / (5 * cost + 150ms) <= searches < 35
}

test "the README's first example blocks on its twentieth failure, however the clock moves" {
  var caller = Caller.new(), rng = random.new(each(0..20))
  for _ in 0..20 {
    expect caller.blocked() == ""
    caller.report(tags("region=eu version=v2"), :failure)
    caller.now += [0us, 2us, 20us, 1ms][rng.below(4)]
    caller.report(tags("region=us version=v2"), :success)
    caller.now += [0us, 2us, 20us, 1ms][rng.below(4)]
  }

  expect caller.blocked() == "region=eu, version=v2"
}

test "a search that seems to have taken 10 ms puts off the next until 40 ms" {
  var caller = Caller.new()
  for user in 0..640 { caller.report(tags("region=us user={user}"), :success) }
  expect caller.report_at(20, "region=ap", :failure, 0s, 0s) is [:blocked(_)]
  expect caller.report_at(40, "region=eu", :failure, 10ms, 10ms) == []
  expect caller.report_at(1, "region=eu", :failure, 39ms, 39ms) == []
  expect caller.report_at(1, "region=eu", :failure, 40ms, 40ms) is [:blocked(block)]
    and "{block}" == "region=eu (42 of 42 failed)"
}
