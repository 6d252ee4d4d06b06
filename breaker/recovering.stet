// Counts the outcomes that a block has let through, and lifts, ramps, narrows or closes it on them.

part of scopebreaker

// Gives an outcome to each closed block that covers it, and lifts, ramps or narrows those that it
// clears.
fn Breaker.finish_trials(edit self, report: Report, sent: MonotonicTime) -> List<Change> {
  claim @reported == old @reported + [report]
  claim every change in result { is_earned(change, old @holds, report, sent, @now, @policy()) }
  claim if report.outcome is :failure {
    result.is_empty() and @ledger.reports() == (old @ledger).reports()
  }

  var changes = List<Change>()
  @reported = proof_only(@reported + [report])

  // Going backward, a change only moves the blocks that are done, and new ones are never reached.
  for at in reverse 0..@holds.size {
    invariant at <= @holds.size and identical(@holds[..at], (old @holds)[..at])
    invariant if report.outcome is :failure {
      changes.is_empty() and @ledger.reports() == (old @ledger).reports()
    }

    policy = @ledger.policy
    edit each = @holds[at]
    if not each.is_closed() or sent <= each.block.since { continue }
    if not (each.covers(report.attributes) and each.finish_trial(report, policy)) { continue }

    recovered = recovered_parts(each, policy)
    if recovered.any(part => part.is_whole()) {
      changes.push(@reopen(at))
    } else if not recovered.is_empty() {
      changes.push(@narrow(at, recovered))
    }
  }

  changes
}

// Starts the ramp of a block that has passed its trials, or lifts it if the policy has none.
fn Breaker.reopen(edit self, at: Size) -> Change {
  proved require at < @holds.size and @holds[at].is_closed()

  claim at <= @holds.size and identical(@holds[..at], (old @holds)[..at])
  claim if @policy().ramp.first() is some(share) {
    result is :ramping(block) and block == Block { ..(old @holds)[at].block, share }
  } else {
    result == :recovered((old @holds)[at].block)
  }

  policy = @ledger.policy
  @recoveries.add(@holds[at].block, [Part.whole()], @holds[at].last_run(policy), @now, policy)
  share = policy.ramp.first() else return :recovered(@holds.remove(at).block)
  @holds[at].start_ramp(Share(share), @now, policy)
  :ramping(@holds[at].block)
}

// Gives an outcome to the ramp that admitted its request, if any did.
fn Breaker.finish_admitted(edit self, report: Report, sent: MonotonicTime) -> List<Change> {
  claim @reported == old @reported + [report]
  claim every change in result { is_earned(change, old @holds, report, sent, @now, @policy()) }

  @reported = proof_only(@reported + [report])
  at = @find_admitter(report.attributes, sent) else return []
  share = @holds[at].block.share
  move = @holds[at].finish_admitted(report, sent, @now, @ledger.policy)
  prove every each in @holds { rests_on(each, @reported) }

  match move {
    :stay => []
    :new_step => {
      block = @holds[at].block

      // A broken part may keep failing the higher steps, and never the first.
      if block.share < share and working_rest(@holds[at], @ledger.policy) is some(rest) {
        [:ramping(block), @narrow(at, [rest])]
      } else {
        [:ramping(block)]
      }
    }
    :lift => {
      @recoveries.add_end_of_ramp(@holds[at], @now, @ledger.policy)
      [:recovered(@holds.remove(at).block)]
    }
    :relapse => {
      closed = @holds.remove(at).relapsed(@now, @ledger.policy)
      @holds.push(closed)
      [:relapsed(closed.block)]
    }
  }
}

// Ramps that overlap may await the same attributes, and then only `sent` can tell whose they are.
fn Breaker.find_admitter(self, request: Attributes, sent: MonotonicTime) -> Int? {
  claim if result is some(at) {
    0 <= at < @holds.size and @holds[at].awaits_admitted(request, sent)
  }

  exact = @find_strictest(each => each.ramp is some(ramp) and ramp.awaits_exactly(request, sent))
  at = exact else return @find_strictest(each => each.awaits_admitted(request, sent))
  if @holds[at].awaits_admitted(request, sent) { at } else { none }
}

// Has the ramps stop waiting for an outcome that they won't count.
fn Breaker.give_up_admitted(edit self, request: Attributes, sent: MonotonicTime) {
  if @ledger.policy.ramp.is_empty() { return }
  for edit each in @holds { each.give_up_admitted(request, sent) }
}

fn Breaker.narrow(edit self, at: Size, recovered: [Part]) -> Change {
  require at < @holds.size

  claim result is :narrowed(block, _) and block == (old @holds)[at].block
  claim at <= @holds.size and identical(@holds[..at], (old @holds)[..at])

  policy = @ledger.policy
  wide = @holds.remove(at)
  latest = passed_trials(wide, recovered, policy)
  left_out: List<Attributes> = if recovered is [:rest(broken)] { broken } else { [] }
  freed = FreedPart.new(wide.block.scope, latest, left_out, @now, policy)
  room = policy.max_blocks - @holds.size
  narrower = narrower_blocks(wide, recovered, freed, @holds, room, @now, policy)
  @spare(freed)
  @recoveries.add(wide.block, recovered, latest, @now, policy)
  prove rests_on(wide, @reported) and is_discounted(wide, @ledger.reports())
  prove every each in narrower { rests_on(each, @reported) } by {
    stays_backed(each.block.evidence, wide.remembered(), @reported, each.block.scope)
  }

  prove every each in narrower { is_discounted(each, @ledger.reports()) }
  @holds.extend(narrower)

  // A quiet part may send nothing before the rest has failed again, so its trials stand in for it.
  spec window = @ledger.reports()
  prove every trial: Report {
    wide.covers(trial.attributes) or wide.trials.count_of(trial) == 0
  } by {
    // What's counted is one of its trials, and it covers those.
    count_of_positive(wide.trials, trial)
  }

  // The window has none of these trials yet, since the old block covered them.
  prove is_drawn_from(window + latest, @reported)
  for done, trial in latest {
    invariant is_drawn_from(@ledger.reports(), window + latest[..done])
    invariant every each in @holds { is_discounted(each, @ledger.reports()) }

    if @is_blocked(trial.attributes) { continue }
    @ledger.add(trial, @now) catch _ { panic("a request that was accepted stays so") }
  }

  :narrowed(wide.block, narrower.map(each => each.block))
}

// A part that keeps being blocked and freed would otherwise be kept once for each time.
fn Breaker.spare(edit self, take freed: FreedPart) {
  if @freed_parts.find_where(each => each.is_same_as(freed)) is some(at) {
    @freed_parts[at].restart(@now, @ledger.policy)
  } else {
    @freed_parts.push(freed)
  }
}
