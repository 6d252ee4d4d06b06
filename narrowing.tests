// Tests of how a block narrows when its trials show that a part of its scope works.
import ./helpers { Caller, grid, tags }
import ./scopebreaker { Policy, Tally }

test "a block narrows to the part that still fails, without letting it through" {
  var caller = Caller.new()
  caller.run(grid, [], 10s)
  caller.run(grid, ["eu"], 10s)
  for _ in 0..5 {
    expect caller.blocked() == "eu"
    caller.try_once("eu v2", :failure)
    caller.try_once("eu v1", :success)
  }

  expect caller.blocked() == "eu, v2"
  expect caller.changes.last() is some(:narrowed(wide, [_])) and wide.scope == tags("eu")
}

test "a block splits around a part that has recovered, as far as there's room" {
  (max_blocks, expected) = each((8, "v=2; v=3"), (1, "v=2"))
  kinds: List<Text> = ["v=1", "v=2", "v=3"]
  var caller = Caller.new(Policy { max_blocks })
  caller.run(kinds, [""], 1s)
  for n in 0..60 { caller.try_once(kinds[n % 3], :failure) }
  for _ in 0..5 {
    caller.try_once("v=2", :failure)
    caller.try_once("v=1", :success)
  }

  expect caller.blocked() == expected
}

test "a block narrows when the requests without some attribute recover" {
  var caller = Caller.new()
  caller.run(["eu", "eu beta"], ["eu"], 1s)
  for _ in 0..15 { caller.try_once("eu beta", :failure) }
  for _ in 0..5 {
    caller.try_once("eu beta", :failure)
    caller.try_once("eu", :success)
  }

  expect caller.blocked() == "beta, eu"
}

test "a block narrows when the requests without a name recover, whichever of its values fail" {
  var caller = Caller.new()
  caller.run(["shop plan=free", "shop plan=pro"], ["shop"], 1s)
  for n in 0..20 {
    caller.try_once(if n % 2 == 0 { "shop plan=free" } else { "shop plan=pro" }, :failure)
  }

  is_alternating = each(true, false)
  for n in 0..5 {
    if is_alternating {
      caller.try_once(if n % 2 == 0 { "shop plan=free" } else { "shop plan=pro" }, :failure)
    }

    caller.try_once("shop", :success)
  }

  expect caller.blocked() == "plan=free, shop; plan=pro, shop"
}

test "a block isn't narrowed on too few outcomes, and a quiet part stays clear of the next" {
  var caller = Caller.new()
  caller.run(["eu v1", "eu v2"], ["eu"], 1s)
  for _ in 0..5 {
    caller.try_once("eu v1", :failure)
    caller.try_once("eu v3", :success)
  }

  expect caller.changes.last() is some(:narrowed(_, []))
  caller.run(["eu v1", "eu v2"], ["eu"], 1s)
  expect caller.blocked() == "eu, v1; eu, v2"
}

test "a part that's one request in fifty gets enough trials to recover" {
  kinds =
    List.filled(49, copy "region=eu version=2") + ["region=eu version=1", "region=us version=2"]
  var caller = Caller.new()
  caller.run(kinds, ["region=eu version=1"], 20s)
  caller.run(kinds, ["region=eu"], 20s)
  expect caller.blocked() == "region=eu"
  caller.run(kinds, ["region=eu version=2"], 20s)
  expect caller.blocked() == "region=eu, version=2"
}

test "a trial that two blocks shared counts once after they're merged" {
  var caller = Caller.new()
  caller.report(tags("us v1"), :success, 20)
  for kind in ["eu v1", "eu v3", "us v2", "ap v2"] { caller.report(tags(kind), :failure, 10) }
  expect caller.blocked() == "eu; v2"
  for _ in 0..12 { caller.try_once("eu v2", :failure) }
  caller.report(tags("us v1"), :failure, 20)
  expect caller.blocked() == "everything"

  caller.try_once("eu v1", :failure)
  for _ in 0..4 { caller.try_once("us v1", :success) }
  caller.try_once("eu v1", :failure)
  caller.try_once("us v1", :success)
  expect caller.blocked() == "eu"
  expect caller.breaker.blocks()[0].evidence.outcomes == 20 + 12 + 2
}

test "a widened block can narrow straight back, however busy its new part was" {
  var caller = Caller.new()
  caller.run(["eu v1", "eu v1", "eu v1", "eu v2", "us v2"], ["eu v2"], 10s)
  caller.run(["eu v1", "eu v1", "eu v1", "eu v2", "us v2"], ["eu"], 10s)
  expect caller.blocked() == "eu"

  // Only trials fail: every other one until it narrows after 10 s, and then each one.
  expect caller.run(grid, ["eu v2"], 15s).failed == 5 + 5
  expect caller.changes.last() is some(:narrowed(_, [block])) and block.scope == tags("eu v2")
}

test "a narrowing doesn't count its trials as new outcomes while another block covers them" {
  var caller = Caller.new()
  caller.report(tags("us v1"), :success, 20)
  for kind in ["eu v1", "eu v3", "us v2", "ap v2"] { caller.report(tags(kind), :failure, 10) }
  expect caller.blocked() == "eu; v2"
  caller.try_once("eu v2 beta", :success)
  caller.try_once("eu v1", :failure)
  for _ in 0..4 { caller.try_once("eu v1 beta", :success) }
  expect caller.changes.last() is some(:narrowed(_, _))
  expect caller.breaker.check(tags("us v1"), caller.now) == :allow(Tally { outcomes: 4 })
}
