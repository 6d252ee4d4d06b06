// What the public calls share: letting time pass, and finding who hears of a request or an outcome.

part of scopebreaker

// Tasks that share a breaker may arrive in a different order than they read the clock in.
fn Breaker.advance(edit self, now: MonotonicTime) {
  claim @now == max(old @now, now) and identical(@holds, (old self).active_at(now))
  claim every each in @holds {
    any was in old @holds { identical(was, each) }
  }

  claim is_drawn_from(@ledger.reports(), (old @ledger).reports())
  claim every each in old @recoveries.latest {
    @now - each.at >= @ledger.policy.idle_timeout or @recoveries.latest.has(each)
  }

  if now > @now { @pacer.note_step(now - @now) }
  @now = max(@now, now)
  time = @now
  @ledger.expire(time)
  policy = @ledger.policy
  @freed_parts.retain(each => time < each.ends)
  @recoveries.expire(time, policy)

  // Without traffic there are no trials, so a retired version would keep its place forever.
  for each in @holds {
    if each.is_idle(time, policy) { @expired.push(each.block) }
  }

  @holds.retain(each => not each.is_idle(time, policy))
}

fn Breaker.announce_expired(edit self) -> List<Change> {
  changes = @expired.map(block => Change.expired(block))
  @expired.clear()
  changes
}

fn Breaker.is_unused(self) -> Bool {
  @now == MonotonicTime.distant_past() and @holds.is_empty() and @ledger.tallies.is_empty()
}

fn Breaker.is_blocked(self, request: Attributes) -> Bool {
  @holds.any(each => each.covers(request))
}

// Of the blocks that are wanted, finds the oldest with the lowest share. So closed ones come first.
fn Breaker.find_strictest(self, is_wanted: pure fn(Hold) -> Bool) -> Int? {
  claim if result is some(at) {
    0 <= at < @holds.size and is_wanted(@holds[at]) and every place, other in @holds {
      if is_wanted(other) {
        @holds[at].block.share + Int(place < at) <= other.block.share
      }
    }
  } else {
    every each in @holds { not is_wanted(each) }
  }

  var found = try @holds.find_where(is_wanted)
  if @holds[found].is_closed() { return found }
  for at in found + 1..@holds.size {
    invariant 0 <= found < at and is_wanted(@holds[found])
    invariant every place, other in @holds[..at] {
      if is_wanted(other) {
        @holds[found].block.share + Int(place < found) <= other.block.share
      }
    }

    if @holds[at].block.share < @holds[found].block.share and is_wanted(@holds[at]) { found = at }
  }

  found
}

// Tells each block that matches a request about it.
fn tell_blocks(
  edit holds: List<Hold>,
  request: Attributes,
  is_trial: Bool,
  now: MonotonicTime,
  policy: Policy,
) {
  claim holds.size == old holds.size
  claim every at, was in old holds { has_noted(was, holds[at], request, is_trial, now, policy) }

  for at, edit each in holds {
    invariant every done in 0..at {
      has_noted((old holds)[done], holds[done], request, is_trial, now, policy)
    }

    if not each.covers(request) { continue }
    if not each.is_closed() {
      each.note_match(now)
    } else if is_trial {
      each.start_trial(request, now, policy)
    } else {
      each.note_refusal(request, now)
    }
  }
}

// Where an outcome can count.
type Destination =
  // No block matches it.
  | window
  // A closed block matches it, so it can only be a trial's.
  | closed_blocks
  // Only ramping blocks match it.
  | ramp
  // It's from before a block that has been cleared of its kind. As when that block stood, it can
  // only answer an older block's trial, and no freed part hears of it.
  | outdated

fn Breaker.destination_of(self, report: Report, sent: MonotonicTime) -> Destination {
  if @recoveries.outdates(report, sent) { return :outdated }
  at = @find_strictest(each => each.covers(report.attributes)) else return :window
  if @holds[at].is_closed() { :closed_blocks } else { :ramp }
}

fn Breaker.tell_freed_parts(edit self, report: Report) {
  for edit each in @freed_parts {
    match report.outcome {
      :success => each.note_success(report.attributes, edit @ledger, @now)
      :failure => each.note_failure(report.attributes)
    }
  }
}
