// Tests of rule 3: a breaker either copes with wide requests, or says that it can't.
import random

import ./helpers { Caller, tags }
import ./scopebreaker { Attributes, Outcome, Policy, Tally, TooManyAttributes }

// No two ids have an attribute in common.
fn unique_request(width: Int, id: Int) -> Attributes {
  Attributes.of(List.filled_by(width, at => ("name{at}", "{id}")))
}

fn random_request(width: Int, edit rng: random.Rng) -> Attributes {
  Attributes.of(List.filled_by(width, at => ("name{at}", "{rng.below(5)}")))
}

test "the first report that's too wide for the policy is rejected, with what to do about it" {
  var caller = Caller.new(), rng = random.new(1), message = ""
  caller.report(random_request(20, edit rng), :failure) catch e { message = "{e}" }
  expect message.contains("lower max_width or raise max_combinations")
}

test "with a lower max_width, an outage of the same requests is blocked" {
  var caller = Caller.new(Policy { max_width: 2 }), rng = random.new(1)
  for _ in 0..20 {
    expect caller.blocked() == ""
    caller.now += 10ms
    caller.report(random_request(20, edit rng), :failure)
  }

  expect caller.blocked() == "everything"
}

test "an outage of the widest requests is blocked, though their values never repeat" {
  var caller = Caller.new()
  for id in 0..20 {
    expect caller.blocked() == ""
    caller.report(unique_request(18, id), :failure)
  }

  expect caller.blocked() == "everything"
}

test "a request is accepted up to the width at which min_outcomes like it fit" {
  (policy, widest) = each(
    (Policy {}, 18),
    (Policy { max_width: 2 }, 44),
    (Policy { min_outcomes: 5, max_combinations: 16 }, 2),
    (Policy { min_outcomes: 5, max_combinations: 15 }, 1),
    (Policy { min_outcomes: 5, max_combinations: 1 }, 0),
  )

  var caller = Caller.new(policy)
  expect caller.report(unique_request(widest, 0), :failure) succeeds
  expect caller.report(unique_request(widest + 1, 0), :failure) fails TooManyAttributes { .. }
}

test "a request with 19 attributes is checked as any other, but its report changes nothing" {
  is_blocked = each(false, true)
  var caller = Caller.new()
  caller.report(tags("name0=0"), :failure, if is_blocked { 20 } else { 19 })
  caller.now += 2s
  request = unique_request(19, 0)
  verdict = caller.breaker.check(request, caller.now)
  expect if is_blocked { verdict is :trial(_) } else { verdict is :allow(_) }

  before = (caller.breaker.blocks(), caller.breaker.tracked_combinations())
  expect caller.breaker.report(request, :failure, caller.now + 1h) fails TooManyAttributes { .. }
  expect (caller.breaker.blocks(), caller.breaker.tracked_combinations()) == before
}

type Few = Int where 0 <= it <= 6
type Minimum = Int where 1 <= it <= 8
type Spare = Int where -1 <= it <= 40

// The combinations of 1 to `max_width` attributes. Each bit of a mask stands for one attribute.
fn combination_count(width: Int, max_width: Int) -> Int {
  List.filled_by(1 << width, mask => u64(mask).count_ones()).count(size => 1 <= size <= max_width)
}

test "whatever the policy, a total outage is either blocked or rejected from the first" (
  width: Few,
  max_width: Few,
  min_outcomes: Minimum,
  spare: Spare,
  is_roomy: Bool,
) {
  needed = 1 + min_outcomes * combination_count(width, max_width)
  max_combinations = max(1, if is_roomy { needed + spare } else { spare })
  var caller = Caller.new(Policy { min_outcomes, max_width, max_combinations })
  if needed > max_combinations {
    expect caller.report(unique_request(width, 0), :failure) fails TooManyAttributes { .. }
    return
  }

  for id in 0..min_outcomes { caller.report(unique_request(width, id), :failure) }
  expect caller.breaker.blocks().map(block => block.evidence.outcomes) == [Int(min_outcomes)]
}

type Call = check(Few) | report(Few, Outcome) | set(Minimum) | wait

test "no change of thresholds makes the breaker reject a request that it has accepted" (
  calls: List<Call>,
  max_width: Few,
  spare: Spare,
) {
  policy = Policy { min_outcomes: 2, max_outcomes: 7, max_width, max_combinations: 3 * spare + 4 }
  var caller = Caller.new(policy), accepted = Set<Int>(), highest = 7
  for call in calls {
    match call {
      :check(width) => _ = caller.breaker.check(unique_request(width, 0), caller.now)
      :report(width, outcome) => caller.report(unique_request(width, 0), outcome) catch _ {}
      :set(minimum) => if minimum <= highest {
        expect caller.set(minimum, 50) succeeds
      } else {
        var message = ""
        caller.set(minimum, 50) catch e { message = "{e}" }
        expect message.contains("from 1 to {highest} ")
      }
      :wait => caller.now += 1h
    }

    if call is :check(width) | :report(width, _) {
      own = combination_count(width, max_width)
      if 1 + caller.breaker.policy().min_outcomes * own <= policy.max_combinations {
        accepted.add(width)
        while 1 + highest * own > policy.max_combinations { highest -= 1 }
      }
    }

    for width in accepted {
      var twin = copy caller
      expect twin.report(unique_request(width, 1), :failure) succeeds
    }
  }
}
