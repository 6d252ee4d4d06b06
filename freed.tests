// Tests of rule 8: what keeps new blocks off a part that trials have freed, and for how long.
import random

import ./helpers { Caller, tags }
import ./scopebreaker { Attributes, Policy, freed_part_count }

// 50 requests a second, to 30 regions that are down. One in twenty goes to region=ok instead.
data Outage {
  caller: Caller,
  rng: random.Rng,
  // The requests of region=ok since it was first freed, and those of them that weren't allowed.
  sent: Int = 0,
  lost: Int = 0,
}

// Starts with ten seconds in which region=ok fails too.
fn Outage.new(policy: Policy, seed: Int) -> Outage {
  var outage = Outage { caller: Caller.new(policy), rng: random.new(seed) }
  outage.run(10s, 100)
  outage
}

// `percent` of the requests of region=ok fail.
fn Outage.run(edit self, length: Duration, percent: Int) {
  for _ in 0..length / 20ms {
    @caller.now += 20ms
    is_ok = @rng.below(20) == 0
    region = if is_ok { copy "ok" } else { "{@rng.below(30)}" }
    request = tags("region={region} version={@rng.below(4)} route={@rng.below(4)}")
    verdict = @caller.breaker.check(request, @caller.now)
    if is_ok and @caller.changes.any(change => change is :narrowed(_, _)) {
      @sent += 1
      if verdict is not :allow(_) { @lost += 1 }
    }

    if verdict is :refuse(_) { continue }
    @caller.report(request, if is_ok and @rng.below(100) >= percent { :success } else { :failure })
  }
}

test "a freed region loses no request while 30 others stay down" {
  set_time_limit(120s)
  var outage = Outage.new(Policy { max_blocks: each(8, 32) }, 1)
  outage.run(15m - 10s, 0)
  expect outage.sent > 1500 and outage.lost == 0
}

test "a freed region with stray failures loses less than a third of its requests" {
  set_time_limit(120s)
  var outage = Outage.new(Policy {}, 1)
  outage.run(15m - 10s, 1)
  expect outage.sent > 1500 and 3 * outage.lost < outage.sent
}

test "if a freed region fails outright again, everything is blocked within 15 s" {
  set_time_limit(120s)
  var outage = Outage.new(Policy {}, 2)
  outage.run(10m - 10s, 0)
  expect outage.sent > 0 and outage.lost == 0
  outage.run(15s, 100)
  expect outage.caller.blocked() == "everything"
}

fn Caller.free_region(edit self) {
  for n in 0..5 {
    @try_once("region=0 route={n}", :failure)
    @try_once("region=ok route={n}", :success)
  }
}

// Everything was blocked, and trials on routes 0 to 4 have just freed region=ok.
fn with_region_freed(policy: Policy = Policy {}) -> Caller {
  var caller = Caller.new(policy)
  for n in 0..20 {
    caller.report(tags("region={n % 4} route={n % 5}"), :failure)
  }

  caller.free_region()
  expect caller.changes is [:blocked(_), :narrowed(_, [])]
  caller
}

test "a part that trials have cleared isn't blocked again for the failures around it" {
  var caller = Caller.new()
  for n in 0..20 {
    caller.report(tags("region={n % 4} route={n % 5} user={n}"), :failure)
  }

  for n in 0..5 {
    caller.try_once("region=0 route={n} user={n}", :failure)
    caller.try_once("region=ok route={n} user={n}", :success)
  }

  expect caller.changes is [:blocked(_), :narrowed(_, [])]
  for n in 0..80 {
    caller.report(tags("region={n % 4} route={n % 5} user={n}"), :failure)
  }

  expect caller.breaker.check(tags("region=ok route=0 user=0"), caller.now) is :allow(_)
}

test "new blocks keep off a cleared part until it fails, or for a window" {
  var caller = with_region_freed()

  // Nothing is known of route 9 in the region that works.
  caller.now += 10s - 1us
  for n in 0..40 { caller.report(tags("region={n % 4} route=9"), :failure) }
  expect caller.blocked() == ""
  if each(true, false) {
    caller.now += 1us
  } else {
    caller.report(tags("region=ok route=9"), :failure)
  }

  caller.report(tags("region=0 route=9"), :failure)
  expect caller.blocked() == "route=9"
}

test "a part that's freed again and again is kept once, and gets a new first window" {
  var caller = Caller.new(Policy { trial_interval: 10ms })
  for _ in 0..20 {
    for n in 0..20 { caller.report(tags("region=ok route={n % 5}"), :failure) }
    for n in 0..60 {
      caller.report(tags("region={n % 30} route={n % 5}"), :failure)
    }

    expect caller.blocked() == "everything"
    caller.free_region()
    caller.now += 4s
    for n in 0..30 { caller.report(tags("region={n} route=9"), :failure) }
    caller.report(tags("region=ok route=0"), :success)
    expect not caller.breaker.blocks().any(block => block.scope == tags("route=9"))
    expect freed_part_count(caller.breaker) == 1
  }
}

test "after the first window, a value that the freed part doesn't send can be blocked" {
  var caller = with_region_freed()
  for second in 0..10 {
    expect caller.blocked() == ""
    caller.now += 1s
    caller.report(tags("region=ok route=0"), :success)
    for n in 0..5 {
      caller.report(tags("region={(5 * second + n) % 30} route=9"), :failure)
    }
  }

  expect caller.blocked() == "route=9"
}

// Reports a failure in each of 30 regions, which is too few to block any one of them.
fn Caller.fail_around(edit self, text: Str) {
  for region in 0..30 { @report(tags("region={region} {text}"), :failure) }
}

test "a success starts the window afresh, if the old scope is then failing" {
  is_failing = each(true, false)
  var caller = with_region_freed()
  caller.now += 5s
  caller.fail_around("route=1")
  if not is_failing { caller.report(tags("region=other route=7"), :success, 25) }
  caller.report(tags("region=ok route=0"), :success)

  caller.now += 10s - 1us
  caller.fail_around("route=1")
  expect (caller.blocked() == "") == is_failing
  caller.now += 1us
  caller.report(tags("region=0 route=1"), :failure)
  expect caller.blocked() == "route=1"
}

test "a failure in a freed part only lets in a block whose overlap with it is failing" {
  var caller = with_region_freed()
  caller.report(tags("region=ok route=1"), :failure)
  caller.report(tags("region=ok route=0"), :failure)
  caller.report(tags("region=ok route=1"), :success)

  // With its trial, route 1 has two successes and a failure in the part.
  caller.fail_around("route=1")
  expect caller.blocked() == ""
  caller.report(tags("region=ok route=1"), :failure)
  expect caller.blocked() == "route=1"
}

// Keeps region=ok succeeding on route 0 until its first window is over, while route 0 fails
// elsewhere.
fn Caller.outlast_first_window(edit self) {
  for _ in 0..2 {
    @now += 6s
    @fail_around("route=0")
    @report(tags("region=ok route=0"), :success)
  }
}

test "a freed part's last 200 successes say which values it sends" {
  (later, expected) = each((199, ""), (200, "route=4"))
  var caller = with_region_freed()
  caller.report(tags("region=ok route=0"), :success, later - 3)
  caller.now += 9s
  for _ in 0..8 { caller.fail_around("route=0") }
  caller.report(tags("region=ok route=0"), :success)
  caller.outlast_first_window()
  caller.fail_around("route=4")
  expect caller.blocked() == expected
}

test "a fault that's only found inside a scope that's held back is still blocked" {
  var caller = with_region_freed(Policy { max_width: 1 })
  caller.outlast_first_window()

  // Route 0 is all that's tracked of this fault, and the freed part sends it.
  for _ in 0..40 { caller.report(tags("region=0 route=7"), :success) }
  for _ in 0..25 { caller.report(tags("region=0 route=0"), :failure) }
  expect caller.blocked() == "region=0, route=0"
}

test "a block is judged by all that it names, and not just by the combination that was suspected" {
  var caller = with_region_freed()
  caller.outlast_first_window()

  // Every failure of route 1 is in region 0, so that pairing is no suspect of its own.
  for _ in 0..40 { caller.report(tags("region=0 route=7"), :success) }
  for _ in 0..20 { caller.report(tags("region=0 route=1"), :failure) }
  expect caller.blocked() == "region=0, route=1"
}

test "a second value that a freed part sends for its own name is spared too" {
  var caller = with_region_freed()
  caller.report(tags("region=ok region=near route=0"), :success)
  caller.now += 5s
  for n in 0..60 { caller.report(tags("region=near route={n % 30}"), :failure) }
  expect caller.blocked() == ""
}

test "a freed part is still spared after more than max_blocks others are freed" {
  var caller = with_region_freed(Policy { max_blocks: 1, trial_interval: 10ms })
  for n in 0..20 { caller.report(tags("region=0 route={n % 5}"), :failure) }
  for _ in 0..5 {
    caller.try_once("region=0 route=0", :failure)
    caller.try_once("region=0 route=1", :success)
  }

  expect caller.changes.last() is some(:narrowed(_, _))
  for _ in 0..2 { caller.fail_around("route=2") }
  expect caller.blocked() == ""
}

// How the requests that work differ from those that are down, which each have a region.
table Working | attributes: Str {
  own_region  | "region=ok"
  no_region   | ""
  two_regions | "region=ok region=near"
}

fn shared_by(requests: [Attributes]) -> Attributes {
  Attributes.of(requests[0].pairs.filter(pair => requests.all(each => each.pairs.has(pair))))
}

type Regions = Int where 2 <= it <= 40
type Others = Int where 0 <= it <= 3
type Places = Int where 1 <= it <= 10
type Width = Int where 0 <= it <= 3

test "whatever stays down, no new block refuses what a freed part has just sent with success" (
  working: Working,
  regions: Regions,
  others: Others,
  max_blocks: Places,
  max_width: Width,
  seed: u8,
) {
  set_time_limit(120s)
  var caller = Caller.new(Policy { max_blocks, max_width, trial_interval: 100ms })
  var rng = random.new(seed)
  var trials = List<Attributes>()
  var served = List<(Attributes, MonotonicTime)>()
  for n in 0..60s / 20ms {
    caller.now += 20ms
    is_in_part = n % 20 == 0
    region = if is_in_part { copy working.attributes } else { "region={rng.below(regions)}" }
    request = tags(region + List.filled_by(others, at => " name{at}={rng.below(4)}").join(""))
    if caller.breaker.check(request, caller.now) is :refuse(_) { continue }

    works = is_in_part and n * 20ms >= 10s
    was_freed = caller.changes.any(change => change is :narrowed(_, _))
    if works and not was_freed { trials = (trials + [request]).last_items(5) }

    // What's freed is the requests that have all the attributes that its trials share.
    if works and was_freed and shared_by(trials).covers(request) {
      served.push((request, caller.now))
    }

    served.retain(each => caller.now - each.1 < 10s)

    earlier = caller.changes.size
    caller.report(request, if works { :success } else { :failure })
    for change in caller.changes[earlier..] {
      if change is :blocked(block) | :widened(block, _) {
        expect not served.any(each => block.scope.covers(each.0))
      }
    }
  }
}
