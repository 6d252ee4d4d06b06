// Tests of rule 6: quiet traffic that works gets through, though busier parts stay broken.
import random

import ./helpers { Caller, outcomes_in_trouble, tags }
import ./scopebreaker { Attributes, Outcome, Policy }

const no_ramp: List<Int> = []
const three_steps: List<Int> = [10, 25, 50]

// How the requests are shared out.
type Mix =
  | one_big(Int)
  | busy_route
  | two_big
  | five_big
  // This many tenants have this percentage each.
  | drawn(Int, Int)

const big_tenants: List<Text> = ["a", "b", "c", "d", "e", "f", "g", "h"]

fn Mix.request(self, i: Int, edit rng: random.Rng) -> Attributes {
  tenant = match self {
    :busy_route => {
      route = if i % 5 < 3 { copy "search" } else { "{i / 5 % 11}" }
      return tags("region={i % 3} route={route}")
    }
    :one_big(small) => if i % 10 < 7 { copy "big" } else { "{i / 10 % small}" }
    :two_big => if i % 10 < 7 { big_tenants[Int(i % 10 >= 4)] } else { "{i / 10 % 200}" }
    :five_big => if i % 7 < 5 { big_tenants[i % 7] } else { "{i / 7 % 200}" }
    :drawn(count, percent) => {
      at = rng.below(100) / percent
      name = if at < count { big_tenants[at] } else { "{rng.below(200)}" }
      "{name} route={rng.below(4)}"
    }
  }

  tags("region=eu tenant={tenant}")
}

// The values that are words, and not numbers, are broken in every cell but 0.
fn is_broken(request: Attributes) -> Bool {
  request.pairs.any(((name, value)) => name != "region" and value.to_int() is none)
    and not request.pairs.has(("cell", "0"))
}

// Sends 200 requests a second. They all fail from 20 s to 50 s, and the broken ones go on failing.
// From 180 s on, only those may be refused. Returns the percentage of them that's sent by then,
// rounded up.
fn Caller.settle(edit self, length: Duration, request_at: fn(Int) -> Attributes) -> ignorable Int {
  var broken = 0, sent = 0
  for i in 0..length / 5ms {
    @now += 5ms
    (at, request) = (i * 5ms, request_at(i))
    is_refused = @breaker.check(request, @now) is :refuse(_)
    if at >= 180s {
      expect is_broken(request) or not is_refused
      broken += Int(is_broken(request))
      sent += Int(is_broken(request) and not is_refused)
    }

    if is_refused { continue }
    is_failure = at >= 20s and (at < 50s or is_broken(request))
    @breaker.report_sent(request, if is_failure { :failure } else { :success }, @now, @now)
  }

  (100 * sent).ceil_div(broken)
}

// Returns the blocks that this mix settles on.
fn settled(mix: Mix, ramp: [Int]) -> Text {
  var caller = Caller.new(Policy { ramp }), rng = random.new(1)
  expect caller.settle(400s, i => mix.request(i, edit rng)) <= 5
  caller.blocked()
}

fn blocks_on(tenants: [Text]) -> Text {
  tenants.map(tenant => "region=eu, tenant={tenant}").join("; ")
}

test "small tenants get their traffic back while a big one stays broken" {
  set_time_limit(120s)
  expect settled(:one_big(each(200, 5)), each(no_ramp, three_steps)) == "region=eu, tenant=big"
}

test "quiet routes get their traffic back while a busy one stays broken" {
  set_time_limit(120s)
  expect settled(:busy_route, each(no_ramp, three_steps)) == "route=search"
}

test "small tenants get their traffic back while several big ones stay broken" {
  set_time_limit(120s)
  (mix, count) = each((Mix.two_big, 2), (Mix.five_big, 5))
  expect settled(mix, each(no_ramp, three_steps)) == blocks_on(big_tenants[..count])
}

test "the blocks settle when tenants and routes are drawn at random" {
  set_time_limit(120s)
  (count, percent) = each((1, 70), (2, 45), (5, 14))
  expect settled(:drawn(count, percent), each(no_ramp, three_steps))
    == blocks_on(big_tenants[..count])
}

test "a ramp ends, though runs of a broken tenant keep failing its higher steps" {
  var caller = Caller.new(Policy { ramp: three_steps })
  caller.settle(
    200s,
    i => tags(if i % 150 < 50 { "region=eu tenant=a" } else { "region=eu tenant={i % 199}" }),
  )
  expect caller.blocked() == "region=eu, tenant=a"
}

test "the blocks settle on a busy pairing, though each half of it works elsewhere" {
  (period, big) = each((5, 4), (10, 9), (13, 12), (300, 150))
  var caller = Caller.new(Policy { ramp: three_steps })
  caller.settle(200s, i => {
    tenant = if i % period < big { copy "a" } else { "{i % 199}" }
    tags("region=eu tenant={tenant} cell={Int(i % 3 > 0)}")
  })

  expect caller.blocked() == "cell=1, region=eu, tenant=a"
}

// A few busy values of one name are broken. Quiet values share the other places in a cycle,
// which the requests either draw from or go through in runs.
data Crowd { name: Text, cycle: List<Text?>, run: Int?, quiet_values: Int, versions: Int }

fn Crowd.new(most_busy: Int, edit rng: random.Rng) -> Crowd {
  var cycle = List<Text?>()
  for value in big_tenants[..1 + rng.below(most_busy)] { cycle.grow_by(1 + rng.below(4), value) }
  cycle.grow_by(1 + rng.below(2 * cycle.size), none)
  if rng.below(2) == 0 { rng.shuffle(edit cycle) }
  runs: List<Int?> = [none, 1, 1 + rng.below(200 / cycle.size)]
  Crowd {
    name: ["account", "route", "zone"][rng.below(3)],
    cycle,
    run: runs[rng.below(3)],
    quiet_values: [5, 30, 200, 5000][rng.below(4)],
    versions: 1 + rng.below(4),
  }
}

fn Crowd.request(self, i: Int, edit rng: random.Rng) -> Attributes {
  place = if @run is some(run) { i / run % @cycle.size } else { rng.below(@cycle.size) }
  value = @cycle[place] else "{rng.below(@quiet_values)}"
  tags("region=eu {@name}={value} version={rng.below(@versions)}")
}

fn expect_exact_blocks(ramp: [Int], request_at: fn(Int) -> Attributes) {
  var caller = Caller.new(Policy { ramp })
  caller.settle(200s, request_at)
  scopes = caller.breaker.blocks().map(block => block.scope)
  for i in 0..1000 {
    request = request_at(i)
    expect scopes.any(scope => scope.covers(request)) == is_broken(request)
  }
}

test "whichever busy values stay broken, and in any order, the blocks settle on just those" {
  set_time_limit(120s)
  var rng = random.new(each(0..60))
  crowd = Crowd.new(8, edit rng)
  expect_exact_blocks(each(no_ramp, three_steps), i => crowd.request(i, edit rng))
}

test "the same holds if the busy values still work in one cell" {
  set_time_limit(120s)
  var rng = random.new(each(0..30))
  crowd = Crowd.new(2, edit rng)
  period = 3 + rng.below(3)
  expect_exact_blocks(each(no_ramp, three_steps), i => {
    Attributes.of(crowd.request(i, edit rng).pairs + tags("cell={Int(i % period > 0)}").pairs)
  })
}

fn big_and_small_in_trouble(ramp: [Int], is_failure: fn(Int) -> Bool) -> List<Outcome> {
  var rng = random.new(1)
  outcomes_in_trouble(ramp, i => Mix.two_big.request(i, edit rng), is_failure)
}

test "an overloaded region with big and small tenants is still protected" {
  set_time_limit(120s)
  (ramp, least) = each((no_ramp, 12), (three_steps, 30))
  outcomes = big_and_small_in_trouble(ramp, load => load >= 80)
  expect outcomes.count(outcome => outcome is :success) >= 300 * least
}

test "a region that fails whatever the tenant is still protected" {
  set_time_limit(120s)
  var rng = random.new(each(0..2))
  outcomes = big_and_small_in_trouble(each(no_ramp, three_steps), _ => rng.below(100) < 70)
  expect outcomes.count(outcome => outcome is :failure) <= 2000
}

// region=eu is blocked on ten failures each of tenants a and b.
fn with_big_tenants_failed(policy: Policy = Policy {}) -> Caller {
  var caller = Caller.new(policy)
  caller.fail_big_tenants()
  caller
}

fn Caller.fail_big_tenants(edit self) {
  for tenant in ["a", "b"] { @report(tags("region=eu tenant={tenant}"), :failure, 10) }
  expect @blocked() == "region=eu"
}

// Ten small tenants each pass a trial, after one that's `failing` doesn't.
fn Caller.alternate_trials(edit self, failing: fn(Int) -> Text) {
  for n in 0..10 {
    expect @blocked() == "region=eu"
    @try_once("region=eu tenant={failing(n)}", :failure)
    @try_once("region=eu tenant={n}", :success)
  }
}

test "the rest of a scope is freed by ten trials, though a stuck tenant breaks every run" {
  var caller = with_big_tenants_failed(Policy { ramp: each(no_ramp, three_steps) })
  caller.alternate_trials(_ => "a")
  expect caller.changes.last() is some(:narrowed(_, [block]))
    and "{block}" == "region=eu, tenant=a (20 of 20 failed)"
}

test "a failed trial counts against the rest, unless its tenant has failed three times running" {
  var caller = with_big_tenants_failed()
  (tenants, expected) = each((3, ""), (4, "region=eu"))
  caller.alternate_trials(n => "new{n % tenants}")
  expect caller.blocked() == expected
}

test "broken tenants that the trials never met are each blocked on outcomes of their own" {
  var caller = with_big_tenants_failed()
  caller.alternate_trials(_ => "a")
  for _ in 0..20 {
    expect caller.blocked() == "region=eu, tenant=a"
    for tenant in big_tenants[1..] { caller.report(tags("region=eu tenant={tenant}"), :failure) }
  }

  expect caller.blocked() == blocks_on(big_tenants)
}

test "a freed rest is blocked again once more than a few of its tenants fail" {
  var caller = with_big_tenants_failed()
  caller.alternate_trials(_ => "a")

  // The first 16 are left out, and the others have to match its ten trials.
  for n in 0..16 + 10 {
    expect caller.blocked() == "region=eu, tenant=a"
    caller.report(tags("region=eu tenant={100 + n}"), :failure)
  }

  expect caller.blocked() == "region=eu"
}

fn Caller.pass_small_tenants(edit self, count: Int) {
  for n in 0..count { @try_once("region=eu tenant={n}", :success) }
}

// Small tenants have passed the trials of region=eu, and then a and b have failed its first step.
fn with_eu_relapsed() -> Caller {
  var caller = with_big_tenants_failed(Policy { ramp: [10] })
  caller.pass_small_tenants(5)
  caller.run(["region=eu tenant=a"], ["tenant=a"], 1200ms)
  caller.run(["region=eu tenant=b"], ["tenant=b"], 800ms)
  expect caller.changes is [:blocked(_), :ramping(_), :relapsed(_)]
  caller
}

test "a relapsed block aims its last trial at the tenant that failed most, and then ramps" {
  var caller = with_eu_relapsed()
  caller.pass_small_tenants(4)
  expect caller.breaker.check(tags("region=eu tenant=a"), caller.now) is :refuse(_)
  caller.now += 1s
  for tenant in ["new", "b", "a"] {
    verdict = caller.breaker.check(tags("region=eu tenant={tenant}"), caller.now)
    expect (verdict is :trial(_)) == (tenant == "a")
  }

  caller.report(tags("region=eu tenant=a"), :success)
  expect caller.changes.last() is some(:ramping(_))
}

test "a trial that's aimed at a tenant prefers the route that it last failed on" {
  var caller = with_eu_relapsed()
  caller.try_once("region=eu tenant=a route=2", :failure)
  caller.pass_small_tenants(4)
  kinds = List.filled_by(4, route => "region=eu tenant=a route={route}")
  expect caller.run(kinds, ["route=2"], 1500ms).failed == 1
}

test "if the tenant in doubt is away or slow to fail, just the rest is freed" {
  var caller = with_eu_relapsed()
  if each(false, true) {
    expect caller.breaker.check(tags("region=eu tenant=a"), caller.now + 2s) is :trial(_)
  }

  caller.now += 2s
  caller.pass_small_tenants(9)
  expect caller.changes.last() is some(:relapsed(_))
  caller.pass_small_tenants(1)
  expect caller.changes.last() is some(:narrowed(_, []))
}

test "small tenants can't lift a block that has come back within the idle timeout" {
  var caller = with_big_tenants_failed()
  caller.pass_small_tenants(5)
  expect caller.blocked() == ""
  (pause, expected) = each((5m - 1us, "region=eu"), (5m, ""))
  caller.now += pause
  caller.fail_big_tenants()
  caller.pass_small_tenants(5)
  expect caller.blocked() == expected
}

test "small tenants keep their traffic, though the big ones are away for whole runs of trials" {
  var caller = Caller.new(Policy { ramp: each(no_ramp, three_steps) })
  for round in 0..12 {
    caller.run(["region=eu tenant=a", "region=eu tenant=b"], [""], 2500ms)
    for n in 0..7 {
      caller.now += 1s
      totals = caller.run(["region=eu tenant={10 * round + n}"], [], 10ms)
      if round >= 6 { expect totals.wrongly_refused == 0 }
    }
  }

  expect caller.blocked() == blocks_on(["a", "b"])
}

test "only the latest 200 passed trials make a block wary, though older recoveries are remembered" {
  (jobs, expected) = each((39, "region=eu"), (40, ""))
  var caller = with_big_tenants_failed()
  for n in 0..5 {
    expect caller.send("region=eu tenant={n}", :success, after: 1s) is :trial(_)
  }

  expect caller.blocked() == ""
  for k in 0..jobs {
    at = 5s + k * 5s
    expect caller.report_at(20, "job={k}", :failure, at, at) is [:blocked(_)]
    expect caller.pass_trials("job={k}", at) is [:recovered(_)]
  }

  expect caller.report_at(20, "region=eu tenant=a", :failure, 0s, 210s) == []
  caller.fail_big_tenants()
  caller.pass_small_tenants(4)
  expect caller.blocked() == "region=eu"
  caller.try_once("region=eu tenant=4", :success)
  expect caller.now == caller.start + 220s and caller.blocked() == expected
}
