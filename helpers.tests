import ./core/helpers as core
import ./scopebreaker { Attributes, Breaker, Change, Outcome, Policy }

pub fn tags(text: Str) -> Attributes { core.tags(text) }

pub const grid: List<Text> = ["eu v1", "eu v2", "us v1", "us v2"]
pub const wide_grid: List<Text> = grid + ["eu v3", "us v3", "ap v1", "ap v2", "ap v3"]

// A caller that sends 100 requests a second through a breaker.
pub data Caller { breaker: Breaker, now: MonotonicTime, changes: List<Change> = [] }

// What became of some traffic.
pub data Totals { failed: Int = 0, wrongly_refused: Int = 0 }

pub fn Caller.new(policy: Policy = Policy {}) -> Caller {
  Caller { breaker: Breaker.new(policy), now: Clock.monotonic() }
}

// Sends each kind of request in turn. A request fails if it has all the attributes of some fault.
pub fn Caller.run(edit self, kinds: [Text], faults: [Text], length: Duration) -> ignorable Totals {
  requests = kinds.map(kind => tags(kind))
  broken = faults.map(fault => tags(fault))
  var totals = Totals {}
  for n in 0..length / 10ms {
    @now += 10ms
    request = requests[n % requests.size]
    is_broken = broken.any(fault => fault.pairs.all(pair => request.pairs.has(pair)))
    if @breaker.check(request, @now) is :refuse(_) {
      if not is_broken { totals.wrongly_refused += 1 }
      continue
    }

    if is_broken { totals.failed += 1 }
    @report(request, if is_broken { :failure } else { :success })
  }

  totals
}

pub fn Caller.report(edit self, request: Attributes, outcome: Outcome, times: Int = 1) {
  for _ in 0..times { @changes.append(@breaker.report(request, outcome, @now)) }
}

pub fn Caller.set(edit self, min_outcomes: Int, failure_percent: Int) -> ignorable List<Change> {
  @breaker.set_thresholds(min_outcomes, failure_percent, @now)
}

// Waits long enough for a trial of any kind of request, and reports how it went.
pub fn Caller.try_once(edit self, text: Str, outcome: Outcome) {
  @now += 2 * @breaker.policy().trial_interval
  expect @breaker.check(tags(text), @now) is :trial(_)
  @report(tags(text), outcome)
}

// The blocked scopes, as in "eu, v1; us".
pub fn Caller.blocked(self) -> Text {
  @breaker.blocks().map(block => "{block.scope}").sorted().join("; ")
}
