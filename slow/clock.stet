// Offers 1,000 requests a second on the real clock, through incidents that make searches slow. It
// fails if the loop falls 2 s behind, or if a fault isn't blocked. That takes seven minutes.
import random
import scopebreaker { Attributes, Breaker, Policy }
import tasks

const most_behind = 2s
const roomy = Policy { window: 60s, max_outcomes: 100_000, max_combinations: 200_000 }

table Incident | length: Duration | blocked: Str {
  flaky        | 150s             | ""
  one_value    | 150s             | "name0=0"
  many_flags   | 120s             | ""
}

data FellBehind { incident: Text, behind: Duration }
data NotBlocked { scope: Text }

// Returns a request, and whether it fails.
fn Incident.draw(self, elapsed: Duration, edit rng: random.Rng) -> (Attributes, Bool) {
  if self is :many_flags {
    is_ok = rng.below(100) < 40
    var pairs = List.filled_by(13, at => ("flag{at}", "{rng.below(2)}"))
    pairs.push(("region", if is_ok { copy "ok" } else { "{rng.below(30)}" }))
    return (Attributes.of(pairs), elapsed >= 5s and not (is_ok and elapsed >= 15s))
  }

  values = [5, 3, 2000, 4, 4].map(count => rng.below(count))
  percent = if elapsed < 60s {
    1
  } else if self is :flaky {
    45
  } else if values[0] == 0 {
    100
  } else {
    1
  }

  pairs = List.filled_by(values.size, at => ("name{at}", "{values[at]}"))
  (Attributes.of(pairs), rng.below(100) < percent)
}

fn run(incident: Incident) {
  var breaker = Breaker.new(if incident is :many_flags { Policy {} } else { roomy })
  var rng = random.new(1), behind = 0s, slowest = 0s, busy = 0s
  start = Clock.monotonic()
  for n in 0..incident.length / 1ms {
    due = start + n * 1ms
    if due > Clock.monotonic() { _ = tasks.sleep(due - Clock.monotonic()) }
    (request, is_failure) = incident.draw(n * 1ms, edit rng)
    sent = Clock.monotonic()
    behind = max(behind, sent - due)
    if behind > most_behind { fail FellBehind { incident: "{incident}", behind } }
    if breaker.check(request, sent) is :refuse(_) { continue }
    breaker.report_sent(
      request,
      if is_failure { :failure } else { :success },
      sent,
      Clock.monotonic(),
    )
    taken = Clock.monotonic() - sent
    slowest = max(slowest, taken)
    busy += taken
  }

  Console.print("{incident}: at most {behind} behind, {busy} in the breaker, at worst {slowest}")
  scopes = breaker.blocks().map(block => "{block.scope}")
  if not incident.blocked.is_empty() and not scopes.has(incident.blocked) {
    fail NotBlocked { scope: incident.blocked }
  }
}

fn main() {
  for incident in Incident.all {
    if Env.args().all(name => name == incident.name) { run(incident) }
  }
}
