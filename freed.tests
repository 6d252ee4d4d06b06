// Tests of rule 9: what keeps new blocks off a part that trials have freed, and for how long.
import random

import ./helpers { Caller, tags }
import ./scopebreaker { Attributes, Policy }

// 50 requests a second, to 30 regions that are down. One in twenty goes to region=ok instead.
data Outage {
  caller: Caller,
  rng: random.Rng,
  // The requests of region=ok since it was first freed, and those of them that weren't allowed.
  sent: Int = 0,
  lost: Int = 0,
}

// Starts with ten seconds in which region=ok fails too.
fn Outage.new(policy: Policy, seed: Int) -> Outage {
  var outage = Outage { caller: Caller.new(policy), rng: random.new(seed) }
  outage.run(10s, 100)
  outage
}

// `percent` of the requests of region=ok fail.
fn Outage.run(edit self, length: Duration, percent: Int) {
  for _ in 0..length / 20ms {
    @caller.now += 20ms
    is_ok = @rng.below(20) == 0
    region = if is_ok { copy "ok" } else { "{@rng.below(30)}" }
    request = tags("region={region} version={@rng.below(4)} route={@rng.below(4)}")
    verdict = @caller.breaker.check(request, @caller.now)
    if is_ok and @caller.changes.any(change => change is :narrowed(_, _)) {
      @sent += 1
      if verdict is not :allow(_) { @lost += 1 }
    }

    if verdict is :refuse(_) { continue }
    @caller.report(request, if is_ok and @rng.below(100) >= percent { :success } else { :failure })
  }
}

test "a freed region loses no request while 30 others stay down" {
  set_time_limit(120s)
  var outage = Outage.new(Policy { max_blocks: each(8, 32) }, 1)
  outage.run(15m - 10s, 0)
  expect outage.sent > 1500 and outage.lost == 0
}

test "a freed region with stray failures loses less than a third of its requests" {
  set_time_limit(120s)
  var outage = Outage.new(Policy {}, 1)
  outage.run(15m - 10s, 1)
  expect outage.sent > 1500 and 3 * outage.lost < outage.sent
}

test "if a freed region fails outright again, everything is blocked within 15 s" {
  set_time_limit(120s)
  var outage = Outage.new(Policy {}, 2)
  outage.run(10m - 10s, 0)
  expect outage.sent > 0 and outage.lost == 0
  outage.run(15s, 100)
  expect outage.caller.blocked() == "everything"
}

// Everything was blocked, and trials on routes 0 to 4 have just freed region=ok.
fn with_region_freed(policy: Policy = Policy {}) -> Caller {
  var caller = Caller.new(policy)
  for n in 0..20 {
    caller.report(tags("region={n % 4} route={n % 5}"), :failure)
  }

  for n in 0..5 {
    caller.try_once("region=0 route={n}", :failure)
    caller.try_once("region=ok route={n}", :success)
  }

  expect caller.changes is [:blocked(_), :narrowed(_, [])]
  caller
}

test "after the first window, a value that the freed part doesn't send can be blocked" {
  var caller = with_region_freed()
  for second in 0..10 {
    expect caller.blocked() == ""
    caller.now += 1s
    caller.report(tags("region=ok route=0"), :success)
    for n in 0..5 {
      caller.report(tags("region={(5 * second + n) % 30} route=9"), :failure)
    }
  }

  expect caller.blocked() == "route=9"
}

// How the requests that work differ from those that are down, which each have a region.
table Working | attributes: Str {
  own_region  | "region=ok"
  no_region   | ""
  two_regions | "region=ok region=near"
}

fn shared_by(requests: [Attributes]) -> Attributes {
  Attributes.of(requests[0].pairs.filter(pair => requests.all(each => each.pairs.has(pair))))
}

type Regions = Int where 2 <= it <= 40
type Others = Int where 0 <= it <= 3
type Places = Int where 1 <= it <= 10
type Width = Int where 0 <= it <= 3

test "whatever stays down, no new block refuses what a freed part has just sent with success" (
  working: Working,
  regions: Regions,
  others: Others,
  max_blocks: Places,
  max_width: Width,
  seed: u8,
) {
  set_time_limit(120s)
  var caller = Caller.new(Policy { max_blocks, max_width, trial_interval: 100ms })
  var rng = random.new(seed)
  var trials = List<Attributes>()
  var served = List<(Attributes, MonotonicTime)>()
  for n in 0..60s / 20ms {
    caller.now += 20ms
    is_in_part = n % 20 == 0
    region = if is_in_part { copy working.attributes } else { "region={rng.below(regions)}" }
    request = tags(region + List.filled_by(others, at => " name{at}={rng.below(4)}").join(""))
    if caller.breaker.check(request, caller.now) is :refuse(_) { continue }

    works = is_in_part and n * 20ms >= 10s
    was_freed = caller.changes.any(change => change is :narrowed(_, _))
    if works and not was_freed { trials = (trials + [request]).last_items(5) }

    // What's freed is the requests that have all the attributes that its trials share.
    if works and was_freed and shared_by(trials).covers(request) {
      served.push((request, caller.now))
    }

    served.retain(each => caller.now - each.1 < 10s)

    earlier = caller.changes.size
    caller.report(request, if works { :success } else { :failure })
    for change in caller.changes[earlier..] {
      if change is :blocked(block) | :widened(block, _) {
        expect not served.any(each => block.scope.covers(each.0))
      }
    }
  }
}
