// Times a breaker with the default limits at 5,000 requests a second, and fails if it blocks the
// wrong scopes. Each request has five attributes, and one of those may never repeat.
import random
import scopebreaker { Attributes, Breaker, Outcome, Policy }

const requests = 200_000

// The service fails 2% of its requests at the best of times, and `percent` of those in the fault.
table Fault | percent: Int | scope: Str {
  nothing   | 2            | ""
  pairing   | 100          | "region=1, version=2"
  outage    | 100          | "everything"
  flakiness | 70           | "everything"
}

data WrongBlocks { expected: Text, found: Text }
data OverLimit { tracked: Int }

fn run(fault: Fault, has_ids: Bool) {
  var breaker = Breaker.new(), rng = random.new(1), slowest = 0s
  start = Clock.monotonic()
  for n in 0..requests {
    (region, version) = (rng.below(5), rng.below(4))
    request = Attributes.of([
      ("region", "{region}"),
      ("version", "{version}"),
      ("route", "{rng.below(10)}"),
      ("user", "{rng.below(200)}"),
      ("id", "{if has_ids { n } else { n % 2 }}"),
    ])

    now = start + n * 200us
    if breaker.check(request, now) is :refuse(_) { continue }

    is_hit = n >= requests / 10 and (fault is not :pairing or (region == 1 and version == 2))
    percent = if is_hit { fault.percent } else { Fault.nothing.percent }
    outcome: Outcome = if rng.below(100) < percent { :failure } else { :success }
    before = Clock.monotonic()
    breaker.report(request, outcome, now)
    slowest = max(slowest, Clock.monotonic() - before)

    tracked = breaker.tracked_combinations()
    if tracked > Policy {}.max_combinations { fail OverLimit { tracked } }
  }

  mean = (Clock.monotonic() - start) / requests
  Console.print("{fault}, ids {has_ids}: {mean.micros()} us a request, and at worst {slowest}")
  found = breaker.blocks().map(block => "{block.scope}").join("; ")
  if found != fault.scope { fail WrongBlocks { expected: fault.scope, found } }
}

fn main() {
  for fault in Fault.all {
    for has_ids in [false, true] { run(fault, has_ids) }
  }
}
