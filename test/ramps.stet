// Times a long step of a ramp at 5,000 requests a second. It fails if the step miscounts its
// outcomes, if the wrong scopes are blocked beside it, or if most reports pay for a search.
import random
import scopebreaker { Attributes, Breaker, Outcome, Policy }

const requests = 100_000

// Of what region=0 is sent, `lost` percent is never reported, which fills its ramp's waiting list.
// Once it ramps, the requests of the other regions fail if they have the `fault` attribute.
table Traffic | lost: Int | fault: Str  | blocked: Str {
  calm        | 0         | "region=9"  | "region=0"
  lossy       | 50        | "region=9"  | "region=0"
  beside      | 0         | "version=0" | "region=0; region=1, version=0; region=2, version=0"
}

data Miscounted { traffic: Text, reported: Int, counted: Int }
data TooSlow { median: Duration, slowest: Duration }
data WrongBlocks { expected: Text, found: Text }

fn request_in(region: Int, id: Int, edit rng: random.Rng) -> Attributes {
  Attributes.of([
    ("region", "{region}"),
    ("version", "{rng.below(2)}"),
    ("route", "{rng.below(10)}"),
    ("user", "{rng.below(200)}"),
    ("visit", "{id}"),
  ])
}

fn run(traffic: Traffic) {
  policy = Policy { ramp: [99], ramp_step: 1h, trial_interval: 10ms }
  var breaker = Breaker.new(policy), rng = random.new(1), reported = 0, slowest = 0s
  (name, value) = traffic.fault.cut('=')
  fault = Attributes.of([(name, value else "")])
  start = Clock.monotonic()
  for id in 0..20 { breaker.report(request_in(0, id, edit rng), :failure, start) }
  for n in 0..requests {
    now = start + n * 200us
    region = n % 3
    request = request_in(region, n, edit rng)
    verdict = breaker.check(request, now)
    if verdict is :refuse(_) or (region == 0 and rng.below(100) < traffic.lost) { continue }
    if verdict is :admit(_) { reported += 1 }

    is_broken = reported > 0 and region != 0 and fault.covers(request)
    outcome: Outcome = if is_broken { :failure } else { :success }
    before = Clock.monotonic()
    breaker.report_sent(request, outcome, now, now)
    slowest = max(slowest, Clock.monotonic() - before)
  }

  mean = (Clock.monotonic() - start) / requests
  Console.print("{traffic}: {mean.micros()} us a request, and at worst {slowest}")
  found = breaker.blocks().map(block => "{block.scope}").sorted().join("; ")
  if found != traffic.blocked { fail WrongBlocks { expected: traffic.blocked, found } }
  counted = breaker.blocks()[0].step.outcomes
  if counted != reported { fail Miscounted { traffic: "{traffic}", reported, counted } }
}

// The requests without `beta` all fail, and any scope that has them would match the ramp's
// successes.
fn run_held_back() {
  var breaker = Breaker.new(Policy { ramp: [50] }), taken = List<Duration>()
  (plain, beta) = (Attributes.of([("shop", "")]), Attributes.of([("shop", ""), ("beta", "")]))
  var now = Clock.monotonic()
  for _ in 0..20 { breaker.report(beta, :failure, now) }
  for _ in 0..5 {
    now += 1s
    _ = breaker.check(beta, now)
    breaker.report(beta, :success, now)
  }

  for _ in 0..5s / 200us {
    now += 200us
    before = Clock.monotonic()
    breaker.report(plain, :failure, now)
    taken.push(Clock.monotonic() - before)
  }

  taken.sort()
  (median, slowest) = (taken[taken.size / 2], taken[taken.size - 1])
  Console.print("held back: {median} for the usual report, and at worst {slowest}")
  found = breaker.blocks().map(block => "{block.scope}").join("; ")
  if found != "{beta}" { fail WrongBlocks { expected: "{beta}", found } }
  if median > 50us { fail TooSlow { median, slowest } }
}

fn main() {
  run_held_back()
  for traffic in Traffic.all { run(traffic) }
}
