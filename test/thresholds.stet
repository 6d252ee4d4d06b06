// Times a change of thresholds with full tables, from the least `min_outcomes` to the most and
// back. It fails if the call loses outcomes, or if an outage isn't then blocked on the new minimum.
import scopebreaker { Attributes, Breaker, Policy }

data Miscounted { expected: Int, found: Int }
data WrongBlocks { expected: Text, found: Text }

fn run(width: Int, values: Int, min_outcomes: Int) {
  var breaker = Breaker.new(), now = Clock.monotonic()
  breaker.set_thresholds(1, 50, now)
  for n in 0..Policy {}.max_outcomes {
    request = Attributes.of(List.filled_by(width, at => ("name{at}", "{n % values}")))
    breaker.report(request, :success, now)
  }

  eu = Attributes.of([("region", "eu")])
  expected = outcomes(edit breaker, eu, now)
  start = Clock.monotonic()
  breaker.set_thresholds(min_outcomes, 50, now)
  taken = Clock.monotonic() - start
  found = outcomes(edit breaker, eu, now)
  if found != expected { fail Miscounted { expected, found } }

  var slowest = 0s
  for n in 1..=min_outcomes {
    // The last report has to search, and that may have to wait 100 ms after the search before.
    now += if n == min_outcomes { 100ms } else { 100us }
    before = Clock.monotonic()
    breaker.report(eu, :failure, now)
    slowest = max(slowest, Clock.monotonic() - before)
  }

  Console.print("{width} attributes of {values} values, {min_outcomes}: {taken}, then {slowest}")
  breaker.set_thresholds(1, 50, now)
  blocked = breaker.blocks().map(block => "{block}").join("; ")
  outage = "{eu} ({min_outcomes} of {min_outcomes} failed)"
  if blocked != outage { fail WrongBlocks { expected: outage, found: blocked } }
}

fn outcomes(edit breaker: Breaker, request: Attributes, now: MonotonicTime) -> Int {
  :allow(tally) = breaker.check(request, now) else panic("nothing has failed")
  tally.outcomes
}

fn main() {
  // The last number is the highest minimum that such requests allow.
  for (width, values, highest) in [
    (1, 10_000, 10_000),
    (5, 10, 799),
    (5, 10_000, 799),
    (10, 114, 114),
    (18, 20, 20),
  ] {
    for min_outcomes in [highest / 2, highest] { run(width, values, min_outcomes) }
  }
}
