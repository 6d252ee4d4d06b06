// Tests of rule 12: requests that have a name aren't blocked for the failures of those without it.
import random

import ./helpers { Caller, failure_if, tags }
import ./scopebreaker { Attributes }

// Every fifth request is signed in. The others fail from 30 s on.
fn shop(users: Int, anonymous: Str, users_fail: Bool, length: Duration) -> Caller {
  var caller = Caller.new()
  for n in 0..=length / 10ms {
    if n % 5 != 0 {
      caller.send(anonymous, failure_if(n >= 3000))
    } else {
      verdict = caller.send("app=shop user={n / 5 % users}", failure_if(users_fail and n >= 3000))
      expect verdict is not :refuse(_) or users_fail
    }
  }

  caller
}

test "nothing is blocked when anonymous requests fail, however many users are signed in" {
  set_time_limit(120s)
  expect shop(each(20, 30, 1000), "app=shop", false, 630s).changes == []
}

test "no signed-in request is refused when requests and their routes are drawn at random" {
  set_time_limit(120s)
  var caller = Caller.new(), rng = random.new(1)
  for n in 0..630s / 10ms {
    kind = "app=shop route={rng.below(4)}"
    if rng.below(100) < 60 {
      caller.send(kind, failure_if(n >= 3000))
    } else {
      expect caller.send("{kind} user={rng.below(100)}", :success) is not :refuse(_)
    }
  }
}

test "the scope is blocked if the signed-in requests fail too" {
  expect shop(30, "app=shop", true, 36s).blocked() == "app=shop"
}

test "a value such as user=none lets just the anonymous requests be blocked" {
  expect shop(30, "app=shop user=none", false, each(36s, 120s)).blocked() == "app=shop, user=none"
}

// A minute of traffic in three regions. From 15 s on, anonymous requests fail in the first few.
data Incident {
  signed_in_percent: Int,
  users: Int,
  routes: Int,
  failing_regions: Int,
  stray_percent: Int,
}

fn Incident.draw(edit rng: random.Rng) -> Incident {
  Incident {
    signed_in_percent: 10 + rng.below(55),
    users: [1, 10, 100, 10_000][rng.below(4)],
    routes: [1, 4, 10, 25, 50][rng.below(5)],
    failing_regions: 1 + rng.below(3),
    stray_percent: rng.below(2),
  }
}

// The requests in the `faults` fail too, whoever sends them.
fn Incident.follow(self, faults: [Attributes], edit rng: random.Rng) -> Caller {
  var caller = Caller.new()
  for n in 0..60s / 10ms {
    region = rng.below(3)
    is_signed_in = rng.below(100) < @signed_in_percent
    text = "app=shop region={region} route={rng.below(@routes)}"
      + if is_signed_in { " user={rng.below(@users)}" } else { "" }
    is_broken = n >= 3000 and tags(text).is_in_any(faults)
    is_hit = n >= 1500 and not is_signed_in and region < @failing_regions
    verdict = caller.send(text, failure_if(is_broken or is_hit or rng.below(100) < @stray_percent))
    expect verdict is not :refuse(_) or is_broken or not is_signed_in
  }

  caller
}

test "whatever the mix of traffic, requests that work with a name are never refused" {
  set_time_limit(120s)
  var rng = random.new(each(0..40))
  _ = Incident.draw(edit rng).follow([], edit rng)
}

test "while anonymous requests fail, a fault that a scope can name is still blocked" {
  set_time_limit(120s)
  var rng = random.new(each(0..20))
  fault = tags("app=shop region={rng.below(3)}")
  incident = Incident.draw(edit rng)
  scopes = incident.follow([fault], edit rng).breaker.blocks().map(block => block.scope)
  expect scopes.all(scope => fault.covers(scope))
  for route in 0..incident.routes {
    expect Attributes.of(fault.pairs + tags("route={route}").pairs).is_in_any(scopes)
  }
}
