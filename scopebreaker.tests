import ./helpers { Caller, grid, tags }

test "just the failing slice is blocked, whether or not it had been healthy" {
  (fault, scope) = each(("eu", "eu"), ("v2", "v2"), ("eu v2", "eu, v2"), ("", "everything"))
  var caller = Caller.new()
  caller.run(grid, [], each(0s, 20s))
  expect caller.run(grid, [fault], 20s).wrongly_refused == 0
  expect caller.blocked() == scope
}

test "a refusal names the scope and its evidence" {
  var caller = Caller.new()
  caller.report(tags("us v1"), :success, 7)
  caller.report(tags("eu v1"), :failure, 19)
  expect caller.breaker.check(tags("eu v1"), caller.now)
    == :allow(Tally { outcomes: 26, failures: 19 })

  caller.report(tags("eu v2"), :failure)
  :refuse(block) = caller.breaker.check(tags("v3 eu"), caller.now) else panic("it wasn't refused")
  expect "{block}" == "eu (20 of 20 failed)" and block.since == caller.now
  expect caller.changes == [:blocked(block)]
  expect caller.breaker.check(tags("us v1"), caller.now) == :allow(Tally { outcomes: 7 })
}

test "a request unlike any that failed is allowed" {
  var caller = Caller.new()
  caller.report(tags("eu v2 prod shop web"), :failure, 20)
  expect caller.blocked() == "eu, prod, shop, v2, web"
  expect caller.breaker.check(tags("us v2 prod shop web"), caller.now) is :allow(_)
}

test "failures that a block explains aren't held against other traffic" {
  var caller = Caller.new()
  caller.report(tags("us v1"), :success, 2)
  caller.report(tags("eu v1"), :failure, 500)
  expect caller.blocked() == "eu, v1" and caller.changes.size == 1
  expect caller.breaker.check(tags("us v1"), caller.now) == :allow(Tally { outcomes: 2 })
}

test "two unrelated faults get a block each" {
  var caller = Caller.new()
  expect caller.run(grid, ["eu v1", "us v2"], 10s).wrongly_refused == 0
  expect caller.blocked() == "eu, v1; us, v2"
}

test "failures that are too far apart don't add up" {
  var caller = Caller.new()
  caller.report(tags("eu"), :failure, 19)
  caller.now += 10s
  caller.report(tags("eu"), :failure, 19)
  expect caller.blocked() == ""
}

test "a time from the past counts as the latest one" {
  var caller = Caller.new()
  start = caller.now
  caller.report(tags("eu"), :failure)
  caller.now -= 1h
  caller.report(tags("eu"), :failure, 19)
  expect caller.breaker.blocks().map(block => block.since) == [start]
}

test "a request with too many attributes is rejected, even inside a block" {
  var caller = Caller.new(Policy { max_combinations: 4 })
  caller.report(tags("eu"), :failure, each(0, 20))
  before = caller.breaker
  expect caller.breaker.report(tags("eu a b"), :failure, caller.now) fails TooManyAttributes { .. }
  expect caller.breaker == before
}

test "a block widens as the fault spreads, even with no room for another" {
  var caller = Caller.new(Policy { max_blocks: each(1, 8) })
  caller.run(grid, ["eu v2"], 20s)
  expect caller.blocked() == "eu, v2"
  expect caller.run(grid, ["eu"], 20s).wrongly_refused == 0
  expect caller.blocked() == "eu"
  expect caller.changes.last() is some(:widened(_, [inner])) and inner.scope == tags("eu v2")
  caller.run(grid, [""], 20s)
  expect caller.blocked() == "everything"
}

test "a block doesn't widen over a part that works" {
  var caller = Caller.new()
  kinds: List<Text> = ["eu v1", "eu v2", "eu v3", "us v1", "us v2", "us v3"]
  expect caller.run(kinds, ["eu v1", "eu v2"], 20s).wrongly_refused == 0
  expect caller.blocked() == "eu, v1; eu, v2"
}
