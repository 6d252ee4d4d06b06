// Tests of what the public calls take and return. The other test files each have one subject.
import ./core/pacer { last_search_of }
import ./helpers { Caller, tags }

// Two things that other files' tests need, and that no public call shows.

pub fn freed_part_count(breaker: Breaker) -> Size { breaker.freed_parts.size }

pub fn last_search(breaker: Breaker) -> MonotonicTime { last_search_of(breaker.pacer) }

test "a refusal names the scope and its evidence" {
  var caller = Caller.new()
  caller.report(tags("us v1"), :success, 7)
  caller.report(tags("eu v1"), :failure, 19)
  expect caller.breaker.check(tags("eu v1"), caller.now)
    == :allow(Tally { outcomes: 26, failures: 19 })

  caller.report(tags("eu v2"), :failure)
  :refuse(block) = caller.breaker.check(tags("v3 eu"), caller.now) else panic("it wasn't refused")
  expect "{block}" == "eu (20 of 20 failed)" and block.since == caller.now
  expect caller.changes == [:blocked(block)]
  expect caller.breaker.check(tags("us v1"), caller.now) == :allow(Tally { outcomes: 7 })
}

test "a time from the past counts as the latest one" {
  var caller = Caller.new()
  start = caller.now
  caller.report(tags("eu"), :failure)
  caller.now -= 1h
  caller.report(tags("eu"), :failure, 19)
  expect caller.breaker.blocks().map(block => block.since) == [start]
}

test "a request with too many attributes is rejected, even inside a block" {
  var caller = Caller.new(Policy { max_combinations: 61 })
  caller.report(tags("eu"), :failure, each(0, 20))
  before = caller.breaker
  expect caller.breaker.report(tags("eu a b"), :failure, caller.now) fails TooManyAttributes { .. }
  after = caller.breaker
  expect after.ledger == before.ledger and after.holds == before.holds
  expect after.now == before.now and after.pacer == before.pacer
}

test "each way for a block to go without a recovery says why" {
  var caller = Caller.new()
  caller.report(tags("eu"), :failure, 20)
  block = caller.breaker.blocks()[0]
  expect "{Change.narrowed(block, [])}" == "lifted eu, since a part of it works"
  expect "{Change.expired(block)}" == "lifted eu, which has no traffic"
  expect "{Change.displaced(block)}" == "lifted eu, to make room"
}
