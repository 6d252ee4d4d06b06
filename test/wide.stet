// Fails if a trial's report takes far longer than an ordinary one, for requests with many
// attributes. Tasks that share a breaker all wait for it.
import scopebreaker { Attributes, Breaker }

const most_times_slower = 20

data TooSlow { trial: Duration, ordinary: Duration }

fn main() {
  request = Attributes.of(List.filled_by(20, at => ("flag{at}", copy "on")))
  var breaker = Breaker.new(), now = Clock.monotonic()
  start = Clock.monotonic()
  for _ in 0..200 { Breaker.new().report(request, :failure, now) }
  ordinary = (Clock.monotonic() - start) / 200

  for _ in 0..20 { breaker.report(request, :failure, now) }
  blocked = Clock.monotonic()
  for _ in 0..200 {
    now += 2s
    if breaker.check(request, now) is :trial(_) { breaker.report(request, :failure, now) }
  }

  trial = (Clock.monotonic() - blocked) / 200
  if trial > most_times_slower * ordinary { fail TooSlow { trial, ordinary } }
}
