// Tests of which scopes are blocked and widened, and of how blocks get and lose their places.
import ./helpers { Caller, grid, tags, with_eu_blocked }
import ./scopebreaker { Policy, Tally }

test "just the failing slice is blocked, whether or not it had been healthy" {
  (fault, scope) = each(("eu", "eu"), ("v2", "v2"), ("eu v2", "eu, v2"), ("", "everything"))
  var caller = Caller.new()
  caller.run(grid, [], each(0s, 20s))
  expect caller.run(grid, [fault], 20s).wrongly_refused == 0
  expect caller.blocked() == scope
}

test "a request unlike any that failed is allowed" {
  var caller = Caller.new()
  caller.report(tags("eu v2 prod shop web"), :failure, 20)
  expect caller.blocked() == "eu, prod, shop, v2, web"
  expect caller.breaker.check(tags("us v2 prod shop web"), caller.now) is :allow(_)
}

test "a combination of the widest kind isn't blocked for the failures of one region in it" {
  var caller = Caller.new()
  for kind in ["eu v2 shop", "eu v2 web", "eu shop web"] { caller.report(tags(kind), :success, 20) }
  caller.report(tags("us v2 shop web"), :success, 8)
  caller.report(tags("eu v2 shop web"), :failure, 12)
  expect caller.blocked() == ""
  caller.report(tags("eu v2 shop web"), :failure, 8)
  expect caller.blocked() == "eu, shop, v2, web"
}

test "failures that a block explains aren't held against other traffic" {
  var caller = Caller.new()
  caller.report(tags("us v1"), :success, 2)
  caller.report(tags("eu v1"), :failure, 500)
  expect caller.blocked() == "eu, v1" and caller.changes.size == 1
  expect caller.breaker.check(tags("us v1"), caller.now) == :allow(Tally { outcomes: 2 })
}

test "two unrelated faults get a block each" {
  var caller = Caller.new()
  expect caller.run(grid, ["eu v1", "us v2"], 10s).wrongly_refused == 0
  expect caller.blocked() == "eu, v1; us, v2"
}

test "failures that are too far apart don't add up" {
  var caller = Caller.new()
  caller.report(tags("eu"), :failure, 19)
  caller.now += 10s
  caller.report(tags("eu"), :failure, 19)
  expect caller.blocked() == ""
}

test "requests that work without a name aren't blocked when all of its values fail" {
  var caller = Caller.new()
  caller.report(tags("shop"), :success, 200)
  for n in 0..450 { caller.report(tags("shop tenant={n % 30}"), :failure) }
  expect caller.blocked() == ""
}

test "a block widens as the fault spreads, even with no room for another" {
  var caller = Caller.new(Policy { max_blocks: each(1, 8) })
  caller.run(grid, ["eu v2"], 20s)
  expect caller.blocked() == "eu, v2"
  expect caller.run(grid, ["eu"], 20s).wrongly_refused == 0
  expect caller.blocked() == "eu"
  expect caller.changes.last() is some(:widened(_, [inner])) and inner.scope == tags("eu v2")
  caller.run(grid, [""], 20s)
  expect caller.blocked() == "everything"
}

test "a block doesn't widen over a part that works" {
  var caller = Caller.new()
  kinds: List<Text> = ["eu v1", "eu v2", "eu v3", "us v1", "us v2", "us v3"]
  expect caller.run(kinds, ["eu v1", "eu v2"], 20s).wrongly_refused == 0
  expect caller.blocked() == "eu, v1; eu, v2"
}

test "a block is dropped when nothing matches it any more, and only then" {
  var caller = Caller.new(Policy { idle_timeout: 30s })
  caller.run(grid, ["v1"], 60s)
  expect caller.changes.size == 1
  caller.run(["us v2"], [], 29s)
  expect caller.blocked() == "v1"
  caller.run(["us v2"], [], 1s)
  expect caller.blocked() == "" and caller.changes.last() is some(:expired(_))
}

test "a block is gone after its idle timeout, though nothing was reported in between" {
  var caller = Caller.new()
  caller.report(tags("job"), :failure, 20)
  block = caller.breaker.blocks()[0]
  caller.now += 1h
  expect caller.run(["job"], [], 500ms).wrongly_refused == 0
  expect caller.changes == [:blocked(block), :expired(block)]
}

test "small faults can't keep a large one from being blocked" {
  var caller = Caller.new(Policy { max_blocks: 2 })
  caller.report(tags("us"), :success, 10)
  for user in ["ann", "bob"] { caller.report(tags(user), :failure, 20) }
  caller.report(tags("eu"), :failure, 40)
  expect caller.blocked() == "ann; bob"
  caller.report(tags("eu"), :failure)
  expect caller.blocked() == "bob; eu"
  expect caller.changes.last_items(2) is [:displaced(_), :blocked(_)]
}

test "more faults than blocks settle down, and what works isn't blocked" {
  kinds: List<Text> = ["a", "b", "c", "d", "fine"]
  var caller = Caller.new(Policy { max_blocks: 2 })
  expect caller.run(kinds, kinds[..4], 30s).wrongly_refused == 0
  caller.changes.clear()
  caller.run(kinds, kinds[..4], 30s)
  expect caller.changes == [] and caller.breaker.blocks().size == 2
}

test "a name may have several values, and each is compared exactly" {
  var caller = Caller.new()
  expect caller.report_at(10, "feature=a feature=b", :failure, 0s, 0s) == []
  expect caller.report_at(10, "feature=c feature=b", :failure, 0s, 0s) is [:blocked(block)]
    and "{block}" == "feature=b (20 of 20 failed)"
  expect caller.check_at("feature=z feature=b", 0s) is :refuse(_)
  expect caller.check_at(each("feature=a", "feature=B"), 0s) is :allow(_)
}

test "a report announces an idle block before the one that it makes" {
  var caller = with_eu_blocked()
  expect caller.report_at(19, "region=us", :failure, 299s, 299s) == []
  expect caller.report_at(1, "region=us", :failure, 300s, 300s) is [:expired(idle), :blocked(block)]
    and idle.scope == tags("region=eu")
    and "{block}" == "region=us (20 of 20 failed)"
}

test "a recovery elsewhere doesn't keep a block from widening" {
  var caller = Caller.new()
  expect caller.report_at(20, "region=ap", :failure, 0s, 0s) is [:blocked(_)]
  expect caller.pass_trials("region=ap", 0s) is [:recovered(_)]
  expect caller.report_at(20, "region=eu version=v2", :failure, 6s, 6s) is [:blocked(_)]
  expect caller.report_at(20, "region=eu version=v1", :failure, 7s, 7s) is [:widened(wide, [inner])]
    and "{wide}" == "region=eu (20 of 20 failed)"
    and inner.scope == tags("region=eu version=v2")
}
