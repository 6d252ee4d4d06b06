import ./core/helpers as core
import ./scopebreaker { Attributes, Breaker, Change, Outcome, Policy, Verdict }

pub fn tags(text: Str) -> Attributes { core.tags(text) }

pub fn failure_if(is_failure: Bool) -> Outcome {
  if is_failure { :failure } else { :success }
}

pub const grid: List<Text> = ["eu v1", "eu v2", "us v1", "us v2"]
pub const wide_grid: List<Text> = grid + ["eu v3", "us v3", "ap v1", "ap v2", "ap v3"]

// Drives a breaker on a clock that the test moves, and keeps the changes that its reports return.
pub data Caller {
  breaker: Breaker,
  start: MonotonicTime,
  now: MonotonicTime,
  changes: List<Change> = [],
}

// What became of some traffic.
pub data Totals { failed: Int = 0, wrongly_refused: Int = 0 }

pub fn Caller.new(policy: Policy = Policy {}) -> Caller {
  start = Clock.monotonic()
  Caller { breaker: Breaker.new(policy), start, now: start }
}

// Makes a request this long after the last call, and reports it at once unless it's refused.
pub fn Caller.send(
  edit self,
  text: Str,
  outcome: Outcome,
  after: Duration = 10ms,
) -> ignorable Verdict {
  @now += after
  request = tags(text)
  verdict = @breaker.check(request, @now)
  if verdict is not :refuse(_) { @report(request, outcome) }
  verdict
}

// Sends each kind of request in turn, at 100 a second. A request fails if it has all the attributes
// of some fault.
pub fn Caller.run(edit self, kinds: [Text], faults: [Text], length: Duration) -> ignorable Totals {
  requests = kinds.map(kind => tags(kind))
  broken = faults.map(fault => tags(fault))
  var totals = Totals {}
  for n in 0..length / 10ms {
    @now += 10ms
    request = requests[n % requests.size]
    is_broken = broken.any(fault => fault.pairs.all(pair => request.pairs.has(pair)))
    if @breaker.check(request, @now) is :refuse(_) {
      if not is_broken { totals.wrongly_refused += 1 }
      continue
    }

    if is_broken { totals.failed += 1 }
    @report(request, if is_broken { :failure } else { :success })
  }

  totals
}

pub fn Caller.report(edit self, request: Attributes, outcome: Outcome, times: Int = 1) {
  for _ in 0..times { @changes.append(@breaker.report(request, outcome, @now)) }
}

// Returns the changes that this one report made.
pub fn Caller.report_sent(
  edit self,
  request: Attributes,
  outcome: Outcome,
  sent: MonotonicTime,
) -> ignorable List<Change> {
  changes = @breaker.report_sent(request, outcome, sent, @now)
  @changes.extend(changes)
  changes
}

pub fn Caller.set(edit self, min_outcomes: Int, failure_percent: Int) -> ignorable List<Change> {
  @breaker.set_thresholds(min_outcomes, failure_percent, @now)
}

// Waits long enough for a trial of any kind of request, and reports how it went.
pub fn Caller.try_once(edit self, text: Str, outcome: Outcome) {
  expect @send(text, outcome, 2 * @breaker.policy().trial_interval) is :trial(_)
}

// The blocked scopes, as in "eu, v1; us".
pub fn Caller.blocked(self) -> Text {
  @breaker.blocks().map(block => "{block.scope}").sorted().join("; ")
}

// region=eu is blocked at the start, on the fewest failures that will do.
pub fn with_eu_blocked(policy: Policy = Policy {}) -> Caller {
  var caller = Caller.new(policy)
  caller.report(tags("region=eu"), :failure, policy.min_outcomes)
  expect caller.blocked() == "region=eu"
  caller
}

// The calls below take their times as offsets from the caller's start.

pub fn Caller.check_at(edit self, text: Str, at: Duration) -> Verdict {
  @now = @start + at
  @breaker.check(tags(text), @now)
}

// Returns how many of the checks were admitted. The others have to be refused.
pub fn Caller.ask_at(edit self, times: Int, text: Str, at: Duration) -> ignorable Int {
  var admitted = 0
  for _ in 0..times {
    verdict = @check_at(text, at)
    expect verdict is :admit(_) | :refuse(_)
    if verdict is :admit(_) { admitted += 1 }
  }

  admitted
}

// Returns the last report's changes. The others have to make none.
pub fn Caller.report_at(
  edit self,
  times: Int,
  text: Str,
  outcome: Outcome,
  sent: Duration,
  at: Duration,
) -> ignorable List<Change> {
  @now = @start + at
  var changes = List<Change>()
  for _ in 0..times {
    expect changes == []
    changes = @report_sent(tags(text), outcome, @start + sent)
  }

  changes
}

// Makes a successful trial in each of the five seconds after this time.
pub fn Caller.pass_trials(edit self, text: Str, after: Duration) -> ignorable List<Change> {
  var changes = List<Change>()
  for n in 1..=5 {
    at = after + n * 1s
    expect changes == [] and @check_at(text, at) is :trial(_)
    changes = @report_at(1, text, :success, at, at)
  }

  changes
}

// Offers a region 200 requests a second. From 20 s to 320 s, `is_failure` decides each outcome from
// how many requests were sent in the second before it. Returns those outcomes. From 360 s on, every
// request has to be allowed.
pub fn outcomes_in_trouble(
  ramp: [Int],
  request_at: fn(Int) -> Attributes,
  is_failure: fn(Int) -> Bool,
) -> List<Outcome> {
  var caller = Caller.new(Policy { ramp }), recent = Deque<Duration>(), outcomes = List<Outcome>()
  for i in 0..400s / 5ms {
    (at, request) = (i * 5ms, request_at(i))
    caller.now = caller.start + at
    verdict = caller.breaker.check(request, caller.now)
    if at >= 360s { expect verdict is :allow(_) }
    if verdict is :refuse(_) { continue }

    while recent.first() is some(oldest) and at - oldest >= 1s { recent.pop_front() }
    is_troubled = 20s <= at < 320s
    outcome = failure_if(is_troubled and is_failure(recent.size))
    recent.push_back(at)
    if is_troubled { outcomes.push(outcome) }
    caller.report_sent(request, outcome, caller.now)
  }

  outcomes
}
