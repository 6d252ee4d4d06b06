// Times an outage of 30 regions around a freed one, at 5,000 requests a second. It fails if the
// freed region loses a request, or if its usual report takes far longer than an ordinary one.
import random
import scopebreaker { Attributes, Breaker, Policy }

const requests = 75_000
const most_times_slower = 25

// The `percent` of requests that go to region=ok. Attributes that never vary make the scope that
// it's freed from wider than any tracked combination.
table Traffic | percent: Int | users: Int | constants: Int {
  quiet       | 5            | 1          | 0
  many_users  | 5            | 10         | 0
  busy        | 40           | 1          | 0
  wide_scope  | 40           | 1          | 3
}

data TooSlow { traffic: Text, median: Duration, ordinary: Duration }
data NotSpared { traffic: Text, served: Int, lost: Int }

fn Traffic.request(self, is_ok: Bool, edit rng: random.Rng) -> Attributes {
  var pairs = List.filled_by(@constants, at => ("constant{at}", copy ""))
  pairs.push(("region", if is_ok { copy "ok" } else { "{rng.below(30)}" }))
  pairs.push(("route", "{rng.below(10)}"))
  pairs.push(("user", "{rng.below(@users)}"))
  pairs.push(("version", "{rng.below(4)}"))
  Attributes.of(pairs)
}

fn ordinary_cost(traffic: Traffic) -> Duration {
  var breaker = Breaker.new(), rng = random.new(1)
  start = Clock.monotonic()
  for n in 0..20_000 {
    breaker.report(traffic.request(false, edit rng), :success, start + n * 200us)
  }

  (Clock.monotonic() - start) / 20_000
}

fn run(traffic: Traffic) {
  ordinary = ordinary_cost(traffic)
  var breaker = Breaker.new(Policy { trial_interval: 10ms }), rng = random.new(1)
  var served = List<Duration>(), lost = 0, slowest = 0s
  start = Clock.monotonic()
  for n in 0..requests {
    now = start + n * 200us
    is_ok = rng.below(100) < traffic.percent
    works = is_ok and n >= 100
    request = traffic.request(is_ok, edit rng)
    verdict = breaker.check(request, now)
    if works and verdict is not :allow(_) and not served.is_empty() { lost += 1 }
    if verdict is :refuse(_) { continue }

    before = Clock.monotonic()
    breaker.report(request, if works { :success } else { :failure }, now)
    taken = Clock.monotonic() - before
    slowest = max(slowest, taken)
    if works and verdict is :allow(_) { served.push(taken) }
  }

  mean = (Clock.monotonic() - start) / requests
  Console.print("{traffic}: {mean} a request and at worst {slowest}, against {ordinary} if healthy")
  if served.is_empty() or lost > 0 {
    fail NotSpared { traffic: "{traffic}", served: served.size, lost }
  }

  // Some of the reports pay for a search.
  median = served.sorted()[served.size / 2]
  if median > most_times_slower * ordinary {
    fail TooSlow { traffic: "{traffic}", median, ordinary }
  }
}

fn main() {
  for traffic in Traffic.all { run(traffic) }
}
