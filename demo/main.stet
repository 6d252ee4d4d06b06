// Two minutes in the life of a service, at 200 requests a second. A bad version breaks one region,
// takes the rest of that region with it, and is mended in two stages. The last slice to recover
// gets its traffic back in steps. The time is made up, so this runs at once.
import random
import scopebreaker { Attributes, Breaker, Outcome, Policy }

const regions: List<Text> = ["eu", "us", "asia"]
const versions: List<Text> = ["v1", "v2"]

table Phase | news: Str {
  healthy   | "all is well"
  pairing   | "v2 starts to fail in eu"
  spread    | "all of eu fails"
  mending   | "v1 works again in eu"
  mended    | "v2 is fixed"
}

// Stands in for the real call.
fn send(region: Str, version: Str, phase: Phase) -> Outcome {
  is_broken = match phase {
    :healthy | :mended => false
    :pairing | :mending => region == "eu" and version == "v2"
    :spread => region == "eu"
  }

  if is_broken { :failure } else { :success }
}

fn main() {
  var breaker = Breaker.new(Policy { ramp: [10, 25, 50] }), rng = random.new(7), elapsed = 0s
  start = Clock.monotonic()
  for phase in Phase.all {
    say(elapsed, "-- {phase.news}")
    var refused = 0
    for _ in 0..24s / 5ms {
      elapsed += 5ms
      region = regions[rng.below(regions.size)]
      version = versions[rng.below(versions.size)]
      request = Attributes.of([("region", region), ("version", version)])

      if breaker.check(request, start + elapsed) is :refuse(_) {
        refused += 1
        continue
      }

      outcome = send(region, version, phase)
      for change in breaker.report(request, outcome, start + elapsed) { say(elapsed, "{change}") }
    }

    if refused > 0 { say(elapsed, "{refused} requests were refused") }
  }
}

fn say(elapsed: Duration, line: Str) {
  Console.print("{"{elapsed.seconds()}".pad_start(3)}s {line}")
}
