// Follows a fault from its block to its recovery, for requests with many attributes, and fails if
// any stage's calls take far longer than an ordinary report. Tasks that share a breaker all wait.
import random
import scopebreaker { Attributes, Breaker, Policy }

const most_times_slower = 25

// Each stage is this many requests, in which the versions below `broken` fail.
table Stage | requests: Int | gap: Duration | broken: Int {
  outage    | 200           | 10ms          | 2
  trials    | 200           | 2s            | 2
  narrowing | 200           | 2s            | 1
  recovery  | 200           | 2s            | 0
}

data TooSlow { stage: Text, mean: Duration, ordinary: Duration }
data WrongBlocks { stage: Text, blocks: Int }

fn request_with(flags: Int, values: Int, version: Int, edit rng: random.Rng) -> Attributes {
  pairs = List.filled_by(flags, at => ("flag{at}", "{rng.below(values)}"))
  Attributes.of(pairs + [("version", "{version}")])
}

fn run(flags: Int, values: Int, policy: Policy) {
  var breaker = Breaker.new(policy), rng = random.new(1), now = Clock.monotonic()
  for _ in 0..200 {
    Breaker.new(policy).report(request_with(flags, values, 0, edit rng), :success, now)
  }

  ordinary = (Clock.monotonic() - now) / 200

  for stage in Stage.all {
    start = Clock.monotonic()
    for n in 0..stage.requests {
      now += stage.gap
      request = request_with(flags, values, n % 2, edit rng)
      if breaker.check(request, now) is :refuse(_) { continue }
      breaker.report(request, if n % 2 < stage.broken { :failure } else { :success }, now)
    }

    mean = (Clock.monotonic() - start) / stage.requests
    name = "{flags} flags of {values} values, {stage}"
    Console.print("{name}: {mean} a request, where an ordinary report takes {ordinary}")
    if mean > most_times_slower * ordinary { fail TooSlow { stage: name, mean, ordinary } }

    blocks = breaker.blocks().size
    if blocks != min(stage.broken, 1) { fail WrongBlocks { stage: name, blocks } }
  }
}

fn main() {
  for (flags, values) in [(9, 2), (14, 10), (17, 10)] { run(flags, values, Policy {}) }

  // These limits are the least that admit 20 and 30 attributes.
  for values in [1, 2] { run(19, values, Policy { max_combinations: 27_001 }) }
  run(29, 1, Policy { max_combinations: 90_501 })
}
