// The terms of the breaker's claims. None of this runs, and it's kept apart from the code that it
// checks so that one slip can't change both.

part of scopebreaker

spec fn rests_on(each: Hold, reported: [Report]) -> Bool {
  is_backed_by(each.block.evidence, reported, each.block.scope)
    and is_drawn_from(each.remembered(), reported)
    and is_backed_by(each.block.step, reported, each.block.scope)
    and is_drawn_from(hold.reports_of(each.ramp), reported)
}

spec fn is_discounted(each: Hold, reports: [Report]) -> Bool {
  every report: Report {
    if each.covers(report.attributes) { reports.count_of(report) == 0 }
  }
}

spec fn awaits_nothing_new(each: Hold, before: [Hold]) -> Bool {
  every request: Attributes {
    each.unanswered(request) == 0 or any was in before {
      was.block.scope == each.block.scope and each.unanswered(request) <= was.unanswered(request)
    }
  }
}

spec fn keeps_spacing(before: [Hold], after: [Hold], put_off: MonotonicTime) -> Bool {
  every each in after {
    each.block.next_trial == put_off or any was in before {
      was.block.scope == each.block.scope and was.block.next_trial == each.block.next_trial
    }
  }
}

spec fn is_justified(evidence: Tally, policy: Policy) -> Bool {
  evidence.outcomes >= policy.min_outcomes
    and 100 * evidence.failures >= policy.failure_percent * evidence.outcomes
}

spec fn matches(request: Attributes, block: Block) -> Bool {
  every pair in block.scope.pairs { request.pairs.has(pair) }
}

// Whether the breaker keeps room for this request, whatever its thresholds become.
spec fn Breaker.keeps_room_for(self, request: Attributes) -> Bool {
  request.pairs.size <= @ledger.widest
}

// Rule 3. A report only fails if its request is too wide.
pub proof fn room_is_kept(breaker: Breaker, request: Attributes) {
  require breaker.keeps_room_for(request)

  claim not is_too_wide(request, breaker.policy())

  narrower_fits(request, breaker.ledger.widest, breaker.ledger.policy)
}

// The blocks that won't have gone idle by this time.
spec fn Breaker.active_at(self, now: MonotonicTime) -> [Hold] {
  @holds.filter(each => not each.is_idle(max(@now, now), @ledger.policy))
}

// Whether this is the oldest of the blocks with the lowest share that match a request.
spec fn decides(at: Int, holds: [Hold], request: Attributes) -> Bool {
  holds.get(at) is some(named) and named.covers(request) and every place, other in holds {
    if other.covers(request) { named.block.share + Int(place < at) <= other.block.share }
  }
}

spec fn has_same_outcomes(was: Hold, each: Hold) -> Bool {
  each.block == Block { ..was.block, next_trial: each.block.next_trial }
    and identical(each.remembered(), was.remembered())
    and identical(hold.reports_of(each.ramp), hold.reports_of(was.ramp))
}

// Only a closed block that lets a trial through puts off its next, and waits for one more request.
spec fn has_noted(
  was: Hold,
  each: Hold,
  request: Attributes,
  is_trial: Bool,
  now: MonotonicTime,
  policy: Policy,
) -> Bool {
  is_tried = is_trial and was.is_closed() and was.covers(request)
  next_trial = if is_tried { now + policy.trial_interval } else { was.block.next_trial }
  is_rescheduled(was, each, next_trial) and every other: Attributes {
    each.unanswered(other) <= was.unanswered(other) + Int(is_tried and other == request)
  }
}

// Whether a block and what it remembers are as they were, apart from its next trial.
spec fn is_rescheduled(was: Hold, each: Hold, next_trial: MonotonicTime) -> Bool {
  each.block == Block { ..was.block, next_trial }
    and identical(each.grounds, was.grounds)
    and identical(each.trials, was.trials)
    and identical(each.ramp, was.ramp)
}

spec fn Breaker.is_outdated(
  self,
  request: Attributes,
  sent: MonotonicTime,
  now: MonotonicTime,
) -> Bool {
  any each in @recoveries.latest {
    max(@now, now) - each.at < @ledger.policy.idle_timeout
      and sent <= each.since
      and each.scope.covers(request)
      and any part in each.parts {
        part.holds(Report { attributes: request, outcome: :failure })
      }
  }
}

// A block only narrows, lifts or changes its share on the outcome of a request that it let through.
spec fn is_earned(
  change: Change,
  before: [Hold],
  report: Report,
  sent: MonotonicTime,
  now: MonotonicTime,
  policy: Policy,
) -> Bool {
  match change {
    :narrowed(block, _) => passes_trial(block, before, report, sent)
      or (moves_ramp(block, block.share, before, report, sent, now, policy) and any was in before {
        was.block.scope == block.scope and 0 < block.share < was.block.share
      })
    :ramping(block) => (policy.ramp.first() == block.share
        and passes_trial(block, before, report, sent))
      or moves_ramp(block, block.share, before, report, sent, now, policy)
    :relapsed(block) => block.share == 0 and moves_ramp(block, 0, before, report, sent, now, policy)
    :recovered(block) => if policy.ramp.is_empty() {
      passes_trial(block, before, report, sent)
    } else {
      moves_ramp(block, 100, before, report, sent, now, policy)
    }
    :blocked(_) | :widened(_, _) | :expired(_) | :displaced(_) => true
    :withdrawn(_) => false
  }
}

// Whether this is a success, of a request that was sent after a closed block was made and has the
// attributes of one of its unanswered trials.
spec fn passes_trial(block: Block, before: [Hold], report: Report, sent: MonotonicTime) -> Bool {
  report.outcome is :success and any was in before {
    was.block.scope == block.scope
      and was.is_closed()
      and was.block.since < sent
      and was.unanswered(report.attributes) > 0
  }
}

// Whether a block's ramp awaits this outcome, which takes it to this share.
spec fn moves_ramp(
  block: Block,
  share: Int,
  before: [Hold],
  report: Report,
  sent: MonotonicTime,
  now: MonotonicTime,
  policy: Policy,
) -> Bool {
  any was in before {
    was.block.scope == block.scope
      and was.ramp is some(ramp)
      and ramp.since < sent
      and ramp.unanswered(report.attributes) > 0
      and ramp.step.leads_to(share, report.outcome, now, policy)
  }
}

spec fn Breaker.is_scope_for(self, scope: Attributes, suspect: Suspect) -> Bool {
  suspect.combination.covers(scope) and every report in @ledger.reports() {
    if suspect.combination.covers(report.attributes) { scope.covers(report.attributes) }
  }
}
