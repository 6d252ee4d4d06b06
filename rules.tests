// Tests of the rules in NOTES.md on generated traffic, through the package's public calls.
import random
import tasks

import ./helpers { Caller, tags }
import ./model { Model, Sent }
import ./scopebreaker {
  Attributes, Block, Breaker, Change, InvalidThresholds, Outcome, Percent, Policy, Tally,
  TooManyAttributes,
}

type Value = Int where 0 <= it <= 2
type Burst = Int where 1 <= it <= 6
data Kind { region: Value, version: Value, beta: Bool }

fn Kind.pairs(self) -> List<(Text, Text)> {
  var pairs: List<(Text, Text)> = [("region", "{@region}"), ("version", "{@version}")]
  if @beta { pairs.push(("beta", "")) }
  pairs
}

fn matches(scope: Attributes, pairs: [(Text, Text)]) -> Bool {
  scope.pairs.all(pair => pairs.has(pair))
}

type Step =
  // Asks once a second, and reports each request that isn't refused.
  | send(Kind, Outcome, Burst)
  // Asks once a second, and leaves the outcomes for later.
  | ask(Kind, Burst)
  // Reports without asking or waiting.
  | report(Kind, Outcome, Burst)
  // Reports one of the latest requests that were asked for, with the time that it was sent.
  | answer(Value, Outcome)
  // The same for the oldest few, if there are so many.
  | time_out(Burst)
  | wait(Burst)
  | set_thresholds(Burst, Percent)

const small = Policy {
  min_outcomes: 3,
  window: 20s,
  recovery_trials: 2,
  idle_timeout: 40s,
  max_blocks: 2,
}

// Two breakers get the same calls, with the attributes in opposite orders. The mirror is also made
// with other thresholds, and is set to those in force before each check (rule 11).
data Witness {
  policy: Policy,
  breaker: Breaker,
  mirror: Breaker,
  // What the mirror has announced sooner, since those extra calls can.
  early: List<Change> = [],
  model: Model,
  now: MonotonicTime,
  all: List<Sent> = [],
  // The outcomes that no block has explained.
  unexplained: List<Sent> = [],
  // The blocked scopes, according to the changes so far.
  announced: List<Attributes> = [],
  under_way: List<(List<(Text, Text)>, MonotonicTime)> = [],
  changes: List<Change> = [],
}

fn Witness.new(policy: Policy) -> Witness {
  now = Clock.monotonic()
  var mirror = Breaker.new(Policy { ..policy, min_outcomes: 1, failure_percent: 99 })
  expect mirror.set_thresholds(policy.min_outcomes, policy.failure_percent, now + 1h) == []
  Witness { policy, breaker: Breaker.new(policy), mirror, model: Model.new(policy), now }
}

fn Witness.may_send(edit self, pairs: [(Text, Text)]) -> Bool {
  @model.pass_time(@now)
  matching =
    @model.blocks().filter(block => matches(block.scope, pairs)).sorted_by(block => block.share)
  verdict = @breaker.check(Attributes.of(pairs), @now)
  @early += @mirror.set_thresholds(@policy.min_outcomes, @policy.failure_percent, @now)
  expect @mirror.check(Attributes.of(pairs.reversed()), @now) == verdict
  @model.check(pairs, verdict, @now)
  expect @breaker.blocks() == @model.blocks()
  match verdict {
    :allow(_) => expect matching.is_empty()
    :refuse(block) | :admit(block) => expect matching.first() == block
    :trial(block) => expect matching[0].scope == block.scope
  }

  verdict is not :refuse(_)
}

fn Witness.report(
  edit self,
  pairs: [(Text, Text)],
  outcome: Outcome,
  asked: MonotonicTime? = none,
) {
  sent = asked else @now
  if not @model.accepts(pairs) {
    expect @breaker.report_sent(Attributes.of(pairs), outcome, sent, @now) fails TooManyAttributes {
      ..,
    }

    return
  }

  changes = if asked is none {
    @breaker.report(Attributes.of(pairs), outcome, @now)
  } else {
    @breaker.report_sent(Attributes.of(pairs), outcome, sent, @now)
  }

  mirrored = @mirror.report_sent(Attributes.of(pairs.reversed()), outcome, sent, @now)
  expect replace(edit @early, []) + mirrored == changes
  @changes.extend(changes)
  reported = Sent { pairs, outcome, at: @now, asked: sent }
  is_stale = @model.is_stale(reported)
  @all.push(reported)
  @model.report(reported, changes)
  expect @breaker.blocks() == @model.blocks()

  // The changes tell the whole story of the blocks.
  var scopes = @announced
  for change in changes {
    if change is :expired(block) { remove(edit scopes, [block]) }
  }

  is_explained = is_stale or scopes.any(scope => matches(scope, pairs))
  if not is_explained { @unexplained.push(reported) }
  for change in changes {
    match change {
      :expired(_) => {}
      :ramping(block) => expect scopes.has(block.scope) and @policy.ramp.has(block.share)
      :relapsed(block) => {
        remove(edit scopes, [block])
        scopes.push(block.scope)
      }
      :withdrawn(_) => panic("a report withdrew a block")
      :recovered(block) | :displaced(block) => remove(edit scopes, [block])
      :blocked(block) => {
        @check_evidence(block)
        scopes.push(block.scope)
      }
      :widened(block, inner) => {
        @check_evidence(block)
        expect inner.all(each => matches(block.scope, each.scope.pairs))
        remove(edit scopes, inner)
        scopes.push(block.scope)
      }
      :narrowed(wide, narrower) => {
        remove(edit scopes, [wide])
        for block in narrower {
          expect matches(wide.scope, block.scope.pairs)
          expect not matches(block.scope, pairs) or (wide.share > 0 and outcome is :failure)
          expect @policy.min_outcomes <= block.evidence.outcomes <= recount(@all, block).outcomes
          expect block.evidence.failures <= recount(@all, block).failures
          scopes.push(block.scope)
        }
      }
    }
  }

  @announced = scopes
  expect scopes == @breaker.blocks().map(block => block.scope)
  expect scopes.all(scope => scopes.count(other => matches(other, scope.pairs)) == 1)
  expect scopes.size <= @policy.max_blocks
  expect @breaker.tracked_combinations() <= @policy.max_combinations
}

fn Witness.set_thresholds(edit self, min_outcomes: Burst, failure_percent: Percent) {
  if not @model.allows_minimum(min_outcomes) {
    expect @breaker.set_thresholds(min_outcomes, failure_percent, @now) fails InvalidThresholds {
      ..,
    }

    return
  }

  @policy = Policy { ..@policy, min_outcomes, failure_percent }
  changes = @breaker.set_thresholds(min_outcomes, failure_percent, @now)
  mirrored = @mirror.set_thresholds(min_outcomes, failure_percent, @now)
  expect replace(edit @early, []) + mirrored == changes and @breaker.policy() == @policy
  @changes.extend(changes)

  withdrawn = @model.set_thresholds(@policy, @now).map(block => Change.withdrawn(block))
  expect changes == changes.filter(change => change is :expired(_)) + withdrawn
  expect @breaker.blocks() == @model.blocks()
  for change in changes {
    if change is :expired(block) | :withdrawn(block) { remove(edit @announced, [block]) }
  }

  expect @announced == @breaker.blocks().map(block => block.scope)
}

// A new block rests on enough real outcomes, and on no failure that's old or already explained.
fn Witness.check_evidence(edit self, block: Block) {
  evidence = block.evidence
  expect @policy.min_outcomes <= evidence.outcomes <= recount(@all, block).outcomes
  expect 100 * evidence.failures >= @policy.failure_percent * evidence.outcomes

  recent = recount(@unexplained.filter(sent => @now - sent.at < @policy.window), block)
  expect evidence.failures <= recent.failures
  if @policy.max_combinations == small.max_combinations {
    expect evidence.failures == recent.failures
  }

  @unexplained.retain(sent => not matches(block.scope, sent.pairs))
}

fn recount(sent: [Sent], block: Block) -> Tally {
  inside = sent.filter(each => matches(block.scope, each.pairs))
  Tally { outcomes: inside.size, failures: inside.count(each => each.outcome is :failure) }
}

fn remove(edit scopes: List<Attributes>, blocks: [Block]) {
  for block in blocks {
    _ = scopes.remove(scopes.find(block.scope) else panic("it wasn't active"))
  }
}

fn follow(steps: [Step], is_cramped: Bool, ramp: [Int] = []) -> ignorable List<Change> {
  // The kinds have 23 combinations between them, and 19 is the least room that admits them all.
  roomy = Policy { ..small, ramp }
  policy = if is_cramped { Policy { ..roomy, max_combinations: 19, max_width: 2 } } else { roomy }
  var witness = Witness.new(policy)
  for step in steps {
    match step {
      :send(kind, outcome, times) => for _ in 0..times {
        witness.now += 1s
        if witness.may_send(kind.pairs()) { witness.report(kind.pairs(), outcome) }
      }
      :ask(kind, times) => for _ in 0..times {
        witness.now += 1s
        if witness.may_send(kind.pairs()) {
          witness.under_way.insert(0, (kind.pairs(), witness.now))
        }
      }
      :answer(at, outcome) => if at < witness.under_way.size {
        (pairs, sent) = witness.under_way.remove(at)
        witness.report(pairs, outcome, sent)
      }
      :time_out(times) => for _ in 0..times {
        (pairs, sent) = witness.under_way.pop() else break
        witness.report(pairs, :failure, sent)
      }
      :report(kind, outcome, times) => for _ in 0..times { witness.report(kind.pairs(), outcome) }
      :wait(tens) => witness.now += tens * 10s
      :set_thresholds(minimum, percent) => witness.set_thresholds(minimum, percent)
    }
  }

  witness.changes
}

test "the rules hold after any calls" (steps: List<Step>, is_cramped: Bool) {
  follow(steps, is_cramped)
  follow(steps, is_cramped, [40, 80])
}

fn random_kind(edit rng: random.Rng) -> Kind {
  Kind { region: Value(rng.below(3)), version: Value(rng.below(3)), beta: rng.below(2) == 0 }
}

// Any choice of a kind's attributes.
fn random_fault(edit rng: random.Rng) -> List<(Text, Text)> {
  random_kind(edit rng).pairs().filter(_ => rng.below(3) > 0)
}

// Generated lists are too short to reach many narrowings.
test "the rules hold through long runs with faults that come and go" {
  // With 286, a narrowing widens one of the scopes that it has just chosen.
  var rng = random.new(each(0, 1, 2, 3, 4, 5, 6, 7, 8, 9, 286)), steps = List<Step>()
  for _ in 0..12 {
    fault = Attributes.of(random_fault(edit rng))
    for _ in 0..100 {
      kind = random_kind(edit rng)
      is_failure = matches(fault, kind.pairs()) != (rng.below(10) == 0)
      steps.push(:send(kind, if is_failure { :failure } else { :success }, 1))
    }
  }

  follow(steps, each(false, true))
}

test "the rules hold through long runs whose outcomes are late, lost or never asked for" {
  var rng = random.new(each(0..10)), steps = List<Step>(), late = List<Step>()
  for _ in 0..12 {
    fault = Attributes.of(random_fault(edit rng))
    for _ in 0..100 {
      kind = random_kind(edit rng)
      is_failure = matches(fault, kind.pairs()) != (rng.below(10) == 0)
      if rng.below(10) > 0 { steps.push(:ask(kind, 1)) }
      if rng.below(10) > 0 {
        late.push(:report(kind, if is_failure { :failure } else { :success }, 1))
      }

      if late.size > 3 { steps.push(late.remove(rng.below(late.size))) }
    }
  }

  follow(steps, each(false, true))
}

test "the rules hold through long runs of ramps that overlap, fall back and lift" {
  var rng = random.new(each(0..10)), steps = List<Step>()
  for _ in 0..40 {
    faults = List.filled_by(rng.below(3), _ => Attributes.of(random_fault(edit rng)))
    for _ in 0..40 {
      kind = random_kind(edit rng)
      is_failure = faults.any(fault => matches(fault, kind.pairs())) != (rng.below(10) == 0)
      outcome: Outcome = if is_failure { :failure } else { :success }
      steps.push(match rng.below(10) {
        0 | 1 => :ask(kind, 1)
        2 | 3 => :answer(Value(rng.below(3)), outcome)
        4 => :report(kind, outcome, 1)
        else => :send(kind, outcome, 2)
      })
    }
  }

  changes = follow(steps, each(false, true), [40, 60, 90])
  expect changes.any(change => change is :relapsed(_))
  expect changes.any(change => change is :recovered(_))
}

test "the rules hold through long runs in which requests hang, and time out during a recovery" {
  set_time_limit(120s)
  var rng = random.new(each(0..10)), steps = List<Step>()
  for _ in 0..10 {
    for _ in 0..40 { steps.push(:ask(random_kind(edit rng), 1)) }
    for length in [15, 60] {
      fault = Attributes.of(random_fault(edit rng))
      for n in 0..length {
        kind = random_kind(edit rng)
        is_failure = n < 30 and matches(fault, kind.pairs())
        steps.push(:send(kind, if is_failure { :failure } else { :success }, 1))
        if length == 60 and rng.below(5) == 0 { steps.push(:time_out(Burst(1 + rng.below(6)))) }
      }
    }
  }

  follow(steps, each(false, true), if each(false, true) { [40, 80] } else { [] })
}

test "the rules hold through long runs in which the thresholds keep changing" {
  set_time_limit(120s)
  var rng = random.new(each(0..20)), steps = List<Step>()
  for _ in 0..20 {
    faults = List.filled_by(rng.below(3), _ => Attributes.of(random_fault(edit rng)))
    for _ in 0..80 {
      kind = random_kind(edit rng)
      is_failure = faults.any(fault => matches(fault, kind.pairs())) != (rng.below(10) == 0)
      outcome: Outcome = if is_failure { :failure } else { :success }
      steps.push(match rng.below(50) {
        0 => :set_thresholds(Burst(1 + rng.below(6)), Percent(30 + rng.below(71)))
        1..=5 => :ask(kind, 1)
        6..=10 => :answer(Value(rng.below(3)), outcome)
        else => :send(kind, outcome, 2)
      })
    }
  }

  changes = follow(steps, each(false, true), if each(false, true) { [40, 80] } else { [] })
  expect changes.any(change => change is :withdrawn(_))
}

test "the rules hold through outages that end for the small tenants and not the big ones" {
  set_time_limit(120s)
  ramp: List<Int> = if each(false, true) { [40, 80] } else { [] }
  var rng = random.new(each(0..10))
  var witness = Witness.new(Policy { ..small, min_outcomes: 6, ramp })
  for _ in 0..8 {
    (big_tenants, percent) = (1 + rng.below(4), 30 + rng.below(60))
    for n in 0..150 {
      is_big = rng.below(100) < percent
      tenant = if is_big { "big{rng.below(big_tenants)}" } else { "{rng.below(50)}" }
      pairs = tags("tenant={tenant} route={rng.below(6)}").pairs
      witness.now += 500ms
      if witness.may_send(pairs) {
        witness.report(pairs, if is_big or n < 40 { :failure } else { :success })
      }
    }
  }
}

// Five attributes, each of which is 0 in `percent` of requests.
fn skewed_pairs(percent: Int, edit rng: random.Rng) -> List<(Text, Text)> {
  List.filled_by(
    5,
    at => ("name{at}", "{if rng.below(100) < percent { 0 } else { 1 + rng.below(2) }}"),
  )
}

test "if one slice is all that fails, nothing outside it is blocked, whatever the widths" {
  (max_width, fault_width) = (each(0..=3), each(1..=4))
  percent = each(40, 70, 90)
  var rng = random.new(each(0..3)), caller = Caller.new(Policy { max_width })
  fault = Attributes.of(skewed_pairs(100, edit rng)[..fault_width])
  for n in 0..1500 {
    caller.now += 10ms
    request = Attributes.of(skewed_pairs(percent, edit rng))
    if caller.breaker.check(request, caller.now) is :refuse(_) { continue }
    caller.report(request, if n >= 300 and fault.covers(request) { :failure } else { :success })
    expect caller.breaker.blocks().all(block => fault.covers(block.scope))
  }

  // What's most of the traffic is found, even if it's wider than any tracked combination.
  commonest = Attributes.of(skewed_pairs(100, edit rng))
  if percent == 90 {
    expect caller.breaker.blocks().any(block => block.scope.covers(commonest))
  }
}

// The percentage of requests that fail outside a fault and inside one, and that are never reported,
// and the longest that a success and a failure take.
table Weather | stray: Int | broken: Int | lost: Int | success_ms: Int | failure_ms: Int {
  calm        | 0          | 100         | 0         | 0               | 0
  noisy       | 2          | 90          | 2         | 3000            | 3000
  timeouts    | 2          | 100         | 2         | 200             | 5000
}

data Pending { request: Attributes, outcome: Outcome, ends: MonotonicTime }

// 25 requests a second, to a service whose faults move.
data Traffic {
  caller: Caller,
  weather: Weather,
  luck: random.Rng,
  pending: List<Pending> = [],
  trials: List<(Attributes, MonotonicTime)> = [],
}

// Returns whether the request was allowed, other than as a trial.
fn Traffic.send(edit self, request: Attributes, is_broken: Bool) -> Bool {
  @caller.now += 40ms
  now = @caller.now
  verdict = @caller.breaker.check(request, now)
  if verdict is :trial(block) {
    // This includes the trials of the blocks that it replaced.
    @trials.retain(trial => now - trial.1 < 1s)
    expect not @trials.any(trial => matches(block.scope, trial.0.pairs))
    @trials.push((request, now))
  }

  if verdict is not :refuse(_) and @luck.below(100) >= @weather.lost {
    is_failure = @luck.below(100) < if is_broken { @weather.broken } else { @weather.stray }
    longest = if is_failure { @weather.failure_ms } else { @weather.success_ms }
    ends = now + @luck.below(longest + 1) * 1ms
    @pending.push(Pending { request, outcome: if is_failure { :failure } else { :success }, ends })
  }

  for call in @pending {
    if call.ends <= now { @caller.report(call.request, call.outcome) }
  }

  @pending.retain(call => call.ends > now)
  verdict is :allow(_)
}

fn follow_moving_faults(seed: Int, weather: Weather, ramp: [Int], settled: Duration) {
  // In 30 s, each of the 18 kinds of request has about twice the minimum number of outcomes.
  caller = Caller.new(Policy { window: 30s, ramp })
  var traffic = Traffic { caller, weather, luck: random.new(100 + seed) }
  var rng = random.new(seed), earlier = List<Attributes>()
  for phase in 0..4 {
    faults = List.filled_by(
      if phase == 3 { 0 } else { 1 + rng.below(2) },
      _ => Attributes.of(random_fault(edit rng)),
    )
    for n in 0..240s / 40ms {
      pairs = random_kind(edit rng).pairs()
      is_broken = faults.any(fault => matches(fault, pairs))
      is_allowed = traffic.send(Attributes.of(pairs), is_broken)
      if n * 40ms >= settled { expect is_allowed != is_broken }

      // Even while the blocks move, they keep off what worked before and works now.
      if not is_broken and not earlier.any(fault => matches(fault, pairs)) { expect is_allowed }
    }

    earlier = faults
  }
}

test "whatever failed before, the blocks settle on exactly what fails now" {
  set_time_limit(120s)
  follow_moving_faults(each(0..25), each(Weather.all), [], 90s)
}

test "with a ramp, the blocks settle too, though a quiet slice takes longer to climb" {
  set_time_limit(120s)
  follow_moving_faults(each(0..25), each(Weather.all), [25, 50], 180s)
}

shared port Service = Breaker

// Returns whether the request was sent.
fn call(region: Str) -> Bool {
  request = tags(region)
  sent = Clock.monotonic()
  if Service.check(request, sent) is :refuse(_) { return false }
  _ = tasks.sleep(50ms)
  outcome: Outcome = if region == "eu" { :failure } else { :success }
  _ = Service.report_sent(request, outcome, sent, Clock.monotonic())
  true
}

test "tasks that share a breaker get one trial between them" with Service = Breaker.new() {
  regions = List.filled_by(60, n => if n % 2 == 0 { copy "eu" } else { copy "us" })
  simulate(() => {
    expect tasks.map(regions, region => call(region)).count(sent => sent) >= 50
    expect Service.blocks().map(block => block.scope) == [tags("eu")]

    _ = tasks.sleep(2s)
    now = Clock.monotonic()
    verdicts = tasks.map(regions, region => Service.check(tags(region), now))
    expect verdicts.count(verdict => verdict is :trial(_)) == 1
    expect verdicts.count(verdict => verdict is :allow(_)) == 30
  })
}

test "a rejected report reaches the task that made it, and the breaker carries on"
    with Service = Breaker.new(Policy { max_combinations: 61 }) {
  now = Clock.monotonic()
  expect Service.report(tags("a b c"), :failure, now) fails TooManyAttributes { .. }
  expect Service.report_sent(tags("a b c"), :failure, now, now) fails TooManyAttributes { .. }
  expect call("us") and Service.tracked_combinations() == 2
}
