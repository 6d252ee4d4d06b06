// Counts the outcomes that no block explains, and chooses and makes a new block when they call for
// one.

part of scopebreaker

// Counts an outcome that no block explains, and searches for a scope to block if that's due.
fn Breaker.add_to_window(edit self, report: Report, sent: MonotonicTime) -> List<Change>
    fails TooManyAttributes {
  proved require every each in @holds { not each.covers(report.attributes) }

  claim fails == is_too_wide(report.attributes, @policy())
  claim @reported == old @reported + [report]
  claim if succeeds {
    every change in result { change is :blocked(_) | :widened(_, _) | :displaced(_) }
  }

  @reported = proof_only(@reported + [report])
  is_failing = @ledger.add(report, @now, sent)
  @tell_freed_parts(report)
  may_search = @pacer.count_outcome(@now)
  if not (is_failing and may_search) { return [] }

  items = @ledger.tallies.size + @ledger.total().outcomes
  changes = @block_worst_suspect()
  failures_in_vain = if changes.is_empty() { @ledger.total().failures } else { 0 }
  combinations_left = @ledger.tallies.size
  @pacer.pause_after(Search { items, combinations_left, failures_in_vain }, @now)
  changes
}

// A block takes its outcomes out of the ledger, which may clear the other suspects. So they're left
// for the next search, and no report pays for more than one.
fn Breaker.block_worst_suspect(edit self) -> List<Change> {
  claim every change in result { change is :blocked(_) | :widened(_, _) | :displaced(_) }

  // Rule 8, for the parts that are being spared, and rule 10.
  claim every change in result {
    if change is :blocked(block) | :widened(block, _) {
      every each in @freed_parts { not each.is_cut_by(block.scope, old @ledger) }
        and every each in old @holds { not each.is_cut_by(block.scope, @now, @policy()) }
    }
  }

  Choice { suspect, scope } = @choose() else return []
  var changes = List<Change>()
  if not @has_room_for(scope) and @outweighed_by(suspect) is some(at) {
    changes.push(:displaced(@holds.remove(at).block))
  }

  changes.push(@block(suspect, scope))
  changes
}

// A suspect, and the scope that it's to be blocked by.
data Choice { suspect: Suspect, scope: Attributes }

// Finds the worst suspect that has a place, and a scope that nothing holds back.
fn Breaker.choose(self) -> Choice? {
  claim if result is some(Choice { suspect, scope }) {
    search.is_sound(suspect, @ledger)
      and @is_scope_for(scope, suspect)
      and @can_place(suspect, suspect.combination)
      and @can_place(suspect, scope)
  }

  claim if result is some(choice) {
    every each in @freed_parts { not each.is_cut_by(choice.scope, @ledger) }
      and every each in @holds { not each.is_cut_by(choice.scope, @now, @policy()) }
  }

  restraints = Restraints.new(@ledger, @freed_parts, @holds, @recoveries, @now)
  for ranked in @ranked_suspects(restraints).first_items(search.max_closer_looks) {
    suspect = search.closer_look(ranked, @ledger, restraints.ramp_successes) else continue

    // Its scope can only be narrower, so this saves working that out.
    if not @can_place(suspect, suspect.combination) { continue }
    scope = @scope_for(suspect, restraints)
    if @can_place(suspect, scope) and restraints.allow(scope) { return Choice { suspect, scope } }
  }

  none
}

// The suspects that could get a place, in the order that they're looked at.
fn Breaker.ranked_suspects(self, restraints: Restraints) -> List<Suspect> {
  claim every suspect in result { search.is_sound(suspect, @ledger) }

  var first = List<Suspect>(), last = List<Suspect>()
  for suspect in search.suspects(@ledger) {
    if not @can_place(suspect, suspect.combination) { continue }
    if restraints.put_last(suspect.combination, is_first: first.is_empty()) {
      last.push(suspect)
    } else {
      first.push(suspect)
    }
  }

  first + last
}

fn Breaker.can_place(self, suspect: Suspect, scope: Attributes) -> Bool {
  @has_room_for(scope) or @outweighed_by(suspect) is not none
}

fn Breaker.has_room_for(self, scope: Attributes) -> Bool {
  @holds.size < @ledger.policy.max_blocks or @holds.any(each => each.is_inside(scope))
}

// Finds the block with the fewest failures behind it, if the suspect has more than twice as many.
// That margin keeps faults of about the same size from taking turns.
fn Breaker.outweighed_by(self, suspect: Suspect) -> Int? {
  claim if result is some(at) { 0 <= at < @holds.size }

  weakest = try @holds.find_min_by(each => each.block.evidence.failures)
  if suspect.tally.failures > 2 * @holds[weakest].block.evidence.failures { weakest } else { none }
}

// The narrowest scope that has all of a suspect's outcomes, and each block inside it that the
// restraints let it take in.
fn Breaker.scope_for(self, suspect: Suspect, restraints: Restraints) -> Attributes {
  spec is_free = restraints.never_stop_widening()

  claim @is_scope_for(result, suspect)
  claim every each in @holds {
    if is_free and each.is_inside(suspect.combination) { each.is_inside(result) }
  }

  reports = @ledger.reports_in(suspect.combination)
  var scope = narrowest_scope(reports)
  for at, each in @holds {
    invariant suspect.combination.covers(scope)
    invariant every done in @holds[..at] {
      if is_free and done.is_inside(suspect.combination) { done.is_inside(scope) }
    }

    if not each.is_inside(suspect.combination) { continue }
    wider = scope.shared_with(each.block.scope)
    if restraints.allow_widening(wider) { scope = wider }
  }

  scope
}

// Blocks a suspect, in place of any blocks inside it.
fn Breaker.block(edit self, suspect: Suspect, scope: Attributes) -> Change {
  proved require @is_scope_for(scope, suspect)
  proved require is_justified(suspect.tally, @ledger.policy) and @has_room_for(scope)
  proved require is_count_in(suspect.tally, @ledger.reports(), suspect.combination)

  // Its evidence is the exact count of its scope in the window.
  claim result is :blocked(block) | :widened(block, _)
    and block.scope == scope
    and is_count_in(block.evidence, (old @ledger).reports(), block.scope)

  spec window = @ledger.reports()
  reports = @ledger.reports_in(suspect.combination)
  inner = @holds.filter(each => each.is_inside(scope))
  proof search.narrowing_keeps_count(suspect, window, scope)
  proof stays_backed(suspect.tally, window, @reported, scope)

  // Either the old blocks or the new part may be the one that stays broken, so both are remembered.
  share = if inner.is_empty() { reports.size } else { @ledger.policy.block_memory() / 2 }
  inherited = hold.joint_history(inner)
  history = inherited.last_items(share) + reports.last_items(share)
  prove every report in inherited { scope.covers(report.attributes) } by {
    count_of_positive(inherited, report)
  }

  // No outcome is remembered twice, since the window has none of the old blocks'.
  prove is_drawn_from(inherited + window, @reported)
  prove is_drawn_from(history, inherited + reports)
  is_wary = @recoveries.make_wary(scope, @now, @ledger.policy)
  added = Hold.new(scope, suspect.tally, history, @now, @ledger.policy, is_wary)
  @ledger.discount(suspect.combination)
  prove rests_on(added, @reported) and is_discounted(added, @ledger.reports())
  @holds.retain(each => not each.is_inside(scope))
  @holds.push(added)
  if inner.is_empty() {
    :blocked(added.block)
  } else {
    :widened(added.block, inner.map(each => each.block))
  }
}
