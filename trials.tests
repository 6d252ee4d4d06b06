// Tests of rule 6 when a caller's traffic is awkward: outcomes that are late or never come, and
// requests that keep step with the trials.
import ./helpers { Caller, tags }
import ./scopebreaker { Attributes, Outcome, Policy, Tally, TooManyAttributes }

fn with_eu_blocked(policy: Policy = Policy {}) -> Caller {
  var caller = Caller.new(policy)
  caller.report(tags("region=eu"), :failure, policy.min_outcomes)
  expect caller.blocked() == "region=eu"
  caller
}

// The kinds of request whose outcome the breaker never learns.
type Silent = oversized | stream

fn Silent.request(self) -> Attributes {
  match self {
    :oversized => tags("region=eu " + List.filled_by(55, at => "flag={at}").join(" "))
    :stream => tags("region=eu route=stream")
  }
}

test "requests whose outcomes are never counted don't keep a recovered scope blocked" {
  silent = each(Silent.all)
  place = each(0, 1, 25, 49)
  var caller = with_eu_blocked()
  for n in 1..=20s / 10ms {
    caller.now += 10ms
    request = if n % 50 == place { silent.request() } else { tags("region=eu route=page") }
    if caller.breaker.check(request, caller.now) is :refuse(_) { continue }
    if n % 50 != place {
      caller.report(request, :success)
    } else if silent is :oversized {
      expect caller.report(request, :success) fails TooManyAttributes { .. }
    }
  }

  expect caller.changes is [:blocked(_), :recovered(_)]
}
