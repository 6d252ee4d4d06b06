// A circuit breaker that finds which combination of request attributes is failing, and blocks only
// that slice of the traffic.
//
// Call `check` before a request, and unless it's refused, call `report_sent` with how it went.

pub module

import ./core/attributes
import ./core/counting { is_backed_by, is_count_in, is_drawn_from, stays_backed }
import ./core/freed { FreedPart }
import ./core/hold { Hold }
import ./core/ledger { Ledger }
import ./core/pacer { Pacer, Search }
import ./core/policy as policies
import ./core/quota { Share }
import ./core/recovery { Recoveries }
import ./core/reports { Report, narrowest_scope }
import ./core/restraints { Restraints }
import ./core/search { Suspect }
import ./core/tally
import ./core/trials { Part, narrower_blocks, passed_trials, recovered_parts, working_rest }
import ./core/width { fits, is_too_wide, narrower_fits }

must only panic explicitly

pub type Attributes = attributes.Attributes
pub type Block = hold.Block
pub type Outcome = tally.Outcome
pub type Percent = policies.Percent
pub type Policy = policies.Policy
pub type Positive = policies.Positive
pub type Tally = tally.Tally
pub type TooManyAttributes = width.TooManyAttributes

pub type Verdict =
  // No block matches. The tally is of the recent outcomes that no block explains.
  | allow(Tally)
  // Send the request in spite of this block, to see whether it has recovered.
  | trial(Block)
  // Send the request, which is within the share that this ramping block gives back.
  | admit(Block)
  // Don't send the request.
  | refuse(Block)

// What a call did to the blocks, for a log or an alert.
pub type Change =
  | blocked(Block)
  // The first block replaces the narrower ones in the list.
  | widened(Block, List<Block>)
  // Trials or a ramp showed that a part of the first block's scope works, and the list replaces it.
  // That's empty if too little is known about the rest, which is then judged by its live traffic.
  | narrowed(Block, List<Block>)
  // The block has begun a step of its ramp, whether that's the first, a higher or a lower one.
  | ramping(Block)
  // The first step of a ramp failed, and this closed block replaces it.
  | relapsed(Block)
  // Trials, and any ramp after them, showed that the scope works again.
  | recovered(Block)
  // No request had matched the block for the policy's idle_timeout.
  | expired(Block)
  // The block gave up its place to a much larger fault, which is the next change.
  | displaced(Block)
  // The block's evidence falls short of the thresholds that have just been set.
  | withdrawn(Block)

pub Change is Shown {
  fn text(self) -> Text {
    match self {
      :blocked(block) => "blocked {block}"
      :widened(block, inner) => "widened {scopes_of(inner)} to {block}"
      :narrowed(block, []) => "lifted {block.scope}, since a part of it works"
      :narrowed(block, narrower) => "narrowed {block.scope} to {scopes_of(narrower)}"
      :ramping(block) => "ramping {block.scope} at {block.share}%"
      :relapsed(block) => "closed {block} again"
      :recovered(block) => "lifted {block.scope}, which has recovered"
      :expired(block) => "lifted {block.scope}, which has no traffic"
      :displaced(block) => "lifted {block.scope}, to make room"
      :withdrawn(block) => "lifted {block}, which is short of the new thresholds"
    }
  }
}

fn scopes_of(blocks: [Block]) -> Text { blocks.map(block => "{block.scope}").join(" and ") }

// The numbers that `set_thresholds` refused.
pub data InvalidThresholds {
  min_outcomes: Int,
  failure_percent: Int,
  max_outcomes: Int,
  // The most that `min_outcomes` may be. It's below `max_outcomes` if any more would make a request
  // that the breaker has accepted too wide.
  highest_min_outcomes: Int,
}

pub InvalidThresholds is Shown {
  fn text(self) -> Text {
    reason = if @highest_min_outcomes < min(@min_outcomes, @max_outcomes) {
      ": a higher min_outcomes would reject requests as wide as one that the breaker has accepted"
    } else {
      ""
    }

    "min_outcomes must be from 1 to {@highest_min_outcomes} and failure_percent from 1 to 100, "
      + "but they're {@min_outcomes} and {@failure_percent}{reason}"
  }
}

pub port type Breaker {
  ledger: Ledger,
  holds: List<Hold>,
  now: MonotonicTime,
  pacer: Pacer = Pacer.new(),
  // The freed parts that are being spared, oldest first.
  freed_parts: List<FreedPart> = [],
  recoveries: Recoveries = Recoveries.new(),
  // The idle blocks that have been dropped and not yet announced.
  expired: List<Block> = [],
  // Every report that has been accepted.
  reported: ProofOnly<List<Report>> = proof_only([]),
}
  // No outcome is made up, counted twice in one tally, or counted for a scope that it wasn't in.
  claim every each in @holds { rests_on(each, @reported) }
  claim is_drawn_from(@ledger.reports(), @reported)
  // The outcomes that other traffic is judged by include none from a blocked scope.
  claim every each in @holds { is_discounted(each, @ledger.reports()) }
  claim every each in @holds { is_justified(each.block.evidence, @ledger.policy) }
  claim @holds.size <= @ledger.policy.max_blocks
  claim every each in @holds {
    each.is_closed() or @ledger.policy.ramp.has(each.block.share)
  }
  claim every pub method except [set_thresholds] { @policy() == (old self).policy() }
  // Rule 3. Once it keeps room for a request, it always will.
  claim every method { @ledger.widest >= old @ledger.widest }
  claim every method except [report, report_sent, add_to_window, finish_trials, finish_admitted] {
    @reported == old @reported
  }
  // Only `check` gives a block a request to wait for.
  claim every method except [check] {
    every each in @holds { awaits_nothing_new(each, old @holds) }
  }
  // Nothing brings a trial forward. A block's next trial is never more than an interval away, and
  // each call either leaves that time alone or sets it a whole interval away, as for a new block.
  claim every each in @holds {
    each.block.next_trial <= @now + @ledger.policy.trial_interval
  }
  claim every method {
    @now >= old @now and keeps_spacing(old @holds, @holds, @now + @ledger.policy.trial_interval)
  }

spec fn rests_on(each: Hold, reported: [Report]) -> Bool {
  is_backed_by(each.block.evidence, reported, each.block.scope)
    and is_drawn_from(each.remembered(), reported)
    and is_backed_by(each.block.step, reported, each.block.scope)
    and is_drawn_from(hold.reports_of(each.ramp), reported)
}

spec fn is_discounted(each: Hold, reports: [Report]) -> Bool {
  every report: Report {
    if each.covers(report.attributes) { reports.count_of(report) == 0 }
  }
}

spec fn awaits_nothing_new(each: Hold, before: [Hold]) -> Bool {
  every request: Attributes {
    each.unanswered(request) == 0 or any was in before {
      was.block.scope == each.block.scope and each.unanswered(request) <= was.unanswered(request)
    }
  }
}

spec fn keeps_spacing(before: [Hold], after: [Hold], put_off: MonotonicTime) -> Bool {
  every each in after {
    each.block.next_trial == put_off or any was in before {
      was.block.scope == each.block.scope and was.block.next_trial == each.block.next_trial
    }
  }
}

spec fn is_justified(evidence: Tally, policy: Policy) -> Bool {
  evidence.outcomes >= policy.min_outcomes
    and 100 * evidence.failures >= policy.failure_percent * evidence.outcomes
}

spec fn matches(request: Attributes, block: Block) -> Bool {
  every pair in block.scope.pairs { request.pairs.has(pair) }
}

pub fn Breaker.new(policy: Policy = Policy {}) -> Breaker {
  claim result.policy() == policy and result.blocks().is_empty()
  claim result.reported.size == 0

  Breaker { ledger: Ledger.new(policy), holds: [], now: MonotonicTime.distant_past() }
}

// Whether the breaker keeps room for this request, whatever its thresholds become.
spec fn Breaker.keeps_room_for(self, request: Attributes) -> Bool {
  request.pairs.size <= @ledger.widest
}

// Rule 3. A report only fails if its request is too wide.
pub proof fn room_is_kept(breaker: Breaker, request: Attributes) {
  require breaker.keeps_room_for(request)

  claim not is_too_wide(request, breaker.policy())

  narrower_fits(request, breaker.ledger.widest, breaker.ledger.policy)
}

// The blocks that won't have gone idle by this time.
spec fn Breaker.active_at(self, now: MonotonicTime) -> [Hold] {
  @holds.filter(each => not each.is_idle(max(@now, now), @ledger.policy))
}

// Says whether to send a request. If any closed blocks match it, they decide, and the verdict names
// the oldest. Otherwise the ramping block with the lowest share does.
pub fn Breaker.check(edit self, request: Attributes, now: MonotonicTime) -> Verdict {
  spec active = (old self).active_at(now)
  spec before = active.map(each => each.block)

  claim match result {
    :allow(_) => every block in before { not matches(request, block) }
    :refuse(block) => matches(request, block) and before.has(block)
    :admit(block) => matches(request, block) and before.has(block) and block.share > 0
    :trial(block) => matches(request, block) and @blocks().has(block) and block.share == 0
  }

  // Rule 9. The block that's named decides, and only its step counts the request.
  claim if result is :refuse(block) | :admit(block) | :trial(block) {
    any at in 0..active.size { decides(at, active, request) and @holds[at].block == block }
  }

  claim every at, was in active {
    if decides(at, active, request) and not was.is_closed() {
      hold.has_decided(was, @holds[at], result is :admit(_))
    } else {
      @holds[at].ramp == was.ramp
    }
  }

  claim if result is :allow(total) { is_count_in(total, @ledger.reports(), Attributes.of([])) }
  claim @now == max(old @now, now)
  claim is_too_wide(request, @policy()) or @keeps_room_for(request)

  // Asking never adds, removes or changes an active scope.
  claim @blocks().size == before.size
  claim every at, block in before { @blocks()[at].scope == block.scope }

  // A trial has to be due in every closed block that it passes, and puts off their next by an
  // interval.
  claim every at, block in before {
    if result is :trial(_) and block.share == 0 and matches(request, block) {
      block.next_trial <= @now and @blocks()[at].next_trial == @now + @policy().trial_interval
    } else {
      @blocks()[at].next_trial == block.next_trial
    }
  }

  // A block waits for just the requests that it has let through.
  claim every at, was in active {
    every other: Attributes {
      is_sent = if was.is_closed() {
        result is :trial(_) and matches(request, was.block)
      } else {
        result is :admit(_)
      }

      @holds[at].unanswered(other) <= was.unanswered(other) + Int(is_sent and other == request)
    }
  }

  // A request that's too wide still gets a verdict, and only its report is rejected.
  @ledger.accept(request) catch _ {}
  @advance(now)
  named = @find_strictest(each => each.covers(request)) else return :allow(@ledger.total())
  time = @now
  policy = @ledger.policy
  is_closed = @holds[named].is_closed()
  is_trial = is_closed and @holds.all(each => {
    not (each.is_closed() and each.covers(request)) or each.wants_trial(request, time, policy)
  })

  spec asked = @holds
  prove every at in 0..asked.size { decides(at, asked, request) == (at == named) }
  prove every at, block in before {
    block == asked[at].block and (block.share == 0) == asked[at].is_closed()
  }

  tell_blocks(edit @holds, request, is_trial, time, policy)
  is_admitted = not is_closed and @holds[named].decide(request, now, policy)

  // Without these two steps, the proof takes a search that a user's project may not finish.
  prove every at, each in @holds { has_same_outcomes(asked[at], each) }
  prove every at, each in @holds { rests_on(each, @reported) } by {
    prove rests_on(asked[at], @reported)
  }

  block = @holds[named].block
  if is_trial { :trial(block) } else if is_admitted { :admit(block) } else { :refuse(block) }
}

spec fn has_same_outcomes(was: Hold, each: Hold) -> Bool {
  each.block == Block { ..was.block, next_trial: each.block.next_trial }
    and identical(each.remembered(), was.remembered())
    and identical(hold.reports_of(each.ramp), hold.reports_of(was.ramp))
}

// Tells each block that matches a request about it.
fn tell_blocks(
  edit holds: List<Hold>,
  request: Attributes,
  is_trial: Bool,
  now: MonotonicTime,
  policy: Policy,
) {
  claim holds.size == old holds.size
  claim every at, was in old holds { has_noted(was, holds[at], request, is_trial, now, policy) }

  for at, edit each in holds {
    invariant every done in 0..at {
      has_noted((old holds)[done], holds[done], request, is_trial, now, policy)
    }

    if not each.covers(request) { continue }
    if not each.is_closed() {
      each.note_match(now)
    } else if is_trial {
      each.start_trial(request, now, policy)
    } else {
      each.note_refusal(request, now)
    }
  }
}

// Only a closed block that lets a trial through puts off its next, and waits for one more request.
spec fn has_noted(
  was: Hold,
  each: Hold,
  request: Attributes,
  is_trial: Bool,
  now: MonotonicTime,
  policy: Policy,
) -> Bool {
  is_tried = is_trial and was.is_closed() and was.covers(request)
  next_trial = if is_tried { now + policy.trial_interval } else { was.block.next_trial }
  is_rescheduled(was, each, next_trial) and every other: Attributes {
    each.unanswered(other) <= was.unanswered(other) + Int(is_tried and other == request)
  }
}

// Whether a block and what it remembers are as they were, apart from its next trial.
spec fn is_rescheduled(was: Hold, each: Hold, next_trial: MonotonicTime) -> Bool {
  each.block == Block { ..was.block, next_trial }
    and identical(each.grounds, was.grounds)
    and identical(each.trials, was.trials)
    and identical(each.ramp, was.ramp)
}

// Whether this is the oldest of the blocks with the lowest share that match a request.
spec fn decides(at: Int, holds: [Hold], request: Attributes) -> Bool {
  holds.get(at) is some(named) and named.covers(request) and every place, other in holds {
    if other.covers(request) { named.block.share + Int(place < at) <= other.block.share }
  }
}

// Records how a request went, and returns the changes to the blocks that this led to.
//
// If requests overlap, prefer `report_sent`. Here, one that was sent before a block can't be told
// from a trial that has the very same attributes.
pub fn Breaker.report(
  edit self,
  request: Attributes,
  outcome: Outcome,
  now: MonotonicTime,
) -> ignorable List<Change> fails TooManyAttributes {
  claim fails == is_too_wide(request, (old self).policy())
  claim if succeeds {
    @reported == old @reported + [Report { attributes: request, outcome }]
      and @keeps_room_for(request)
  } else {
    identical(self, old self)
  }

  claim if succeeds {
    every change in result {
      is_earned(
        change,
        old @holds,
        Report { attributes: request, outcome },
        max(old @now, now),
        max(old @now, now),
        @policy(),
      )
    }
  }

  @report_sent(request, outcome, max(@now, now), now)
}

// The same as `report`, where `sent` is the time that was given to `check` for this request.
pub fn Breaker.report_sent(
  edit self,
  request: Attributes,
  outcome: Outcome,
  sent: MonotonicTime,
  now: MonotonicTime,
) -> ignorable List<Change> fails TooManyAttributes {
  claim fails == is_too_wide(request, (old self).policy())
  claim if succeeds {
    @reported == old @reported + [Report { attributes: request, outcome }]
      and @keeps_room_for(request)
  } else {
    identical(self, old self)
  }

  claim if succeeds {
    every change in result {
      is_earned(
        change,
        old @holds,
        Report { attributes: request, outcome },
        sent,
        max(old @now, now),
        @policy(),
      )
    }
  }

  // Rule 14. A failure from before a block that has been cleared of its kind is held against
  // nobody.
  claim if succeeds and outcome is :failure and (old self).is_outdated(request, sent, now) {
    is_drawn_from(@ledger.reports(), (old @ledger).reports())
      and every change in result { change is :expired(_) }
  }

  // Rejecting it up front gives the same answer whether or not a block matches.
  @ledger.accept(request)
  @advance(now)
  var changes = @announce_expired()
  report = Report { attributes: request, outcome }
  destination = @destination_of(report, sent)
  if destination is :closed_blocks | :ramp { @tell_freed_parts(report) }
  match destination {
    :window => changes.append(@add_to_window(report, sent))
    :ramp => changes.append(@finish_admitted(report, sent))
    :closed_blocks | :outdated => {
      changes.append(@finish_trials(report, sent))
      @give_up_admitted(request, sent)
    }
  }

  changes
}

// Where an outcome can count.
type Destination =
  // No block matches it.
  | window
  // A closed block matches it, so it can only be a trial's.
  | closed_blocks
  // Only ramping blocks match it.
  | ramp
  // It's from before a block that has been cleared of its kind. As when that block stood, it can
  // only answer an older block's trial, and no freed part hears of it.
  | outdated

fn Breaker.destination_of(self, report: Report, sent: MonotonicTime) -> Destination {
  if @recoveries.outdates(report, sent) { return :outdated }
  at = @find_strictest(each => each.covers(report.attributes)) else return :window
  if @holds[at].is_closed() { :closed_blocks } else { :ramp }
}

// Counts an outcome that no block explains, and searches for a scope to block if that's due.
fn Breaker.add_to_window(edit self, report: Report, sent: MonotonicTime) -> List<Change>
    fails TooManyAttributes {
  proved require every each in @holds { not each.covers(report.attributes) }

  claim fails == is_too_wide(report.attributes, @policy())
  claim @reported == old @reported + [report]
  claim if succeeds {
    every change in result { change is :blocked(_) | :widened(_, _) | :displaced(_) }
  }

  @reported = proof_only(@reported + [report])
  is_failing = @ledger.add(report, @now, sent)
  @tell_freed_parts(report)
  may_search = @pacer.count_outcome(@now)
  if not (is_failing and may_search) { return [] }

  items = @ledger.tallies.size + @ledger.total().outcomes
  changes = @block_worst_suspect()
  failures_in_vain = if changes.is_empty() { @ledger.total().failures } else { 0 }
  combinations_left = @ledger.tallies.size
  @pacer.pause_after(Search { items, combinations_left, failures_in_vain }, @now)
  changes
}

spec fn Breaker.is_outdated(
  self,
  request: Attributes,
  sent: MonotonicTime,
  now: MonotonicTime,
) -> Bool {
  any each in @recoveries.latest {
    max(@now, now) - each.at < @ledger.policy.idle_timeout
      and sent <= each.since
      and each.scope.covers(request)
      and any part in each.parts {
        part.holds(Report { attributes: request, outcome: :failure })
      }
  }
}

// A block only narrows, lifts or changes its share on the outcome of a request that it let through.
spec fn is_earned(
  change: Change,
  before: [Hold],
  report: Report,
  sent: MonotonicTime,
  now: MonotonicTime,
  policy: Policy,
) -> Bool {
  match change {
    :narrowed(block, _) => passes_trial(block, before, report, sent)
      or (moves_ramp(block, block.share, before, report, sent, now, policy) and any was in before {
        was.block.scope == block.scope and 0 < block.share < was.block.share
      })
    :ramping(block) => (policy.ramp.first() == block.share
        and passes_trial(block, before, report, sent))
      or moves_ramp(block, block.share, before, report, sent, now, policy)
    :relapsed(block) => block.share == 0 and moves_ramp(block, 0, before, report, sent, now, policy)
    :recovered(block) => if policy.ramp.is_empty() {
      passes_trial(block, before, report, sent)
    } else {
      moves_ramp(block, 100, before, report, sent, now, policy)
    }
    :blocked(_) | :widened(_, _) | :expired(_) | :displaced(_) => true
    :withdrawn(_) => false
  }
}

// Whether this is a success, of a request that was sent after a closed block was made and has the
// attributes of one of its unanswered trials.
spec fn passes_trial(block: Block, before: [Hold], report: Report, sent: MonotonicTime) -> Bool {
  report.outcome is :success and any was in before {
    was.block.scope == block.scope
      and was.is_closed()
      and was.block.since < sent
      and was.unanswered(report.attributes) > 0
  }
}

// Whether a block's ramp awaits this outcome, which takes it to this share.
spec fn moves_ramp(
  block: Block,
  share: Int,
  before: [Hold],
  report: Report,
  sent: MonotonicTime,
  now: MonotonicTime,
  policy: Policy,
) -> Bool {
  any was in before {
    was.block.scope == block.scope
      and was.ramp is some(ramp)
      and ramp.since < sent
      and ramp.unanswered(report.attributes) > 0
      and ramp.step.leads_to(share, report.outcome, now, policy)
  }
}

// Changes two of the policy's settings, and returns the changes to the blocks that this led to.
//
// The breaker keeps what it knows. But no scope may be blocked on less than the thresholds ask for,
// so a block whose evidence falls short of the new ones is withdrawn.
pub fn Breaker.set_thresholds(
  edit self,
  min_outcomes: Int,
  failure_percent: Int,
  now: MonotonicTime,
) -> ignorable List<Change> fails InvalidThresholds {
  spec was = (old self).policy()
  spec active = (old self).active_at(now)

  claim succeeds
    == (1 <= min_outcomes <= was.max_outcomes
      and 1 <= failure_percent <= 100
      and fits(old @ledger.widest, min_outcomes, was))
  claim if succeeds {
    @policy() == Policy { ..was, min_outcomes, failure_percent }
  } else {
    identical(self, old self)
  }

  // Nothing new is blocked, and a block that meets the new values is untouched.
  claim if succeeds {
    identical(@holds, active.filter(each => is_justified(each.block.evidence, @policy())))
  }

  claim if succeeds {
    every each in active {
      is_justified(each.block.evidence, @policy()) or result.has(:withdrawn(each.block))
    }
  }

  claim if succeeds {
    every change in result { change is :expired(_) | :withdrawn(_) }
  }

  // Rule 11.
  claim if succeeds and identical(old self, Breaker.new(was)) {
    result.is_empty() and identical(self, Breaker.new(@policy()))
  }

  max_outcomes = @ledger.policy.max_outcomes
  highest_min_outcomes = @ledger.highest_min_outcomes()
  if not (1 <= min_outcomes <= highest_min_outcomes and 1 <= failure_percent <= 100) {
    fail InvalidThresholds { min_outcomes, failure_percent, max_outcomes, highest_min_outcomes }
  }

  // A new breaker has seen no time, so its first request's would be taken as it's given.
  if not @is_unused() { @advance(now) }
  var changes = @announce_expired()
  @ledger.set_thresholds(min_outcomes, failure_percent)
  policy = @ledger.policy
  for each in @holds {
    if not each.block.evidence.is_failing(policy) { changes.push(:withdrawn(each.block)) }
  }

  @holds.retain(each => each.block.evidence.is_failing(policy))
  changes
}

// The active blocks, oldest first.
pub fn Breaker.blocks(self) -> List<Block> {
  claim result.size <= @policy().max_blocks
  claim every block in result { is_justified(block.evidence, @policy()) }
  claim every block in result { is_backed_by(block.evidence, @reported, block.scope) }

  // Rule 2, without a word about what the evidence says.
  claim every block in result {
    @reported.count(report => block.scope.covers(report.attributes)) >= @policy().min_outcomes
  }

  @holds.map(each => each.block)
}

pub fn Breaker.tracked_combinations(self) -> Size {
  claim result <= @policy().max_combinations

  @ledger.tallies.size
}

pub fn Breaker.policy(self) -> Policy { @ledger.policy }

// Tasks that share a breaker may arrive in a different order than they read the clock in.
fn Breaker.advance(edit self, now: MonotonicTime) {
  claim @now == max(old @now, now) and identical(@holds, (old self).active_at(now))
  claim every each in @holds {
    any was in old @holds { identical(was, each) }
  }

  claim is_drawn_from(@ledger.reports(), (old @ledger).reports())
  claim every each in old @recoveries.latest {
    @now - each.at >= @ledger.policy.idle_timeout or @recoveries.latest.has(each)
  }

  if now > @now { @pacer.note_step(now - @now) }
  @now = max(@now, now)
  time = @now
  @ledger.expire(time)
  policy = @ledger.policy
  @freed_parts.retain(each => time < each.ends)
  @recoveries.expire(time, policy)

  // Without traffic there are no trials, so a retired version would keep its place forever.
  for each in @holds {
    if each.is_idle(time, policy) { @expired.push(each.block) }
  }

  @holds.retain(each => not each.is_idle(time, policy))
}

fn Breaker.announce_expired(edit self) -> List<Change> {
  changes = @expired.map(block => Change.expired(block))
  @expired.clear()
  changes
}

fn Breaker.is_unused(self) -> Bool {
  @now == MonotonicTime.distant_past() and @holds.is_empty() and @ledger.tallies.is_empty()
}

fn Breaker.is_blocked(self, request: Attributes) -> Bool {
  @holds.any(each => each.covers(request))
}

// Of the blocks that are wanted, finds the oldest with the lowest share. So closed ones come first.
fn Breaker.find_strictest(self, is_wanted: pure fn(Hold) -> Bool) -> Int? {
  claim if result is some(at) {
    0 <= at < @holds.size and is_wanted(@holds[at]) and every place, other in @holds {
      if is_wanted(other) {
        @holds[at].block.share + Int(place < at) <= other.block.share
      }
    }
  } else {
    every each in @holds { not is_wanted(each) }
  }

  var found = try @holds.find_where(is_wanted)
  if @holds[found].is_closed() { return found }
  for at in found + 1..@holds.size {
    invariant 0 <= found < at and is_wanted(@holds[found])
    invariant every place, other in @holds[..at] {
      if is_wanted(other) {
        @holds[found].block.share + Int(place < found) <= other.block.share
      }
    }

    if @holds[at].block.share < @holds[found].block.share and is_wanted(@holds[at]) { found = at }
  }

  found
}

fn Breaker.tell_freed_parts(edit self, report: Report) {
  for edit each in @freed_parts {
    match report.outcome {
      :success => each.note_success(report.attributes, edit @ledger, @now)
      :failure => each.note_failure(report.attributes)
    }
  }
}

// A block takes its outcomes out of the ledger, which may clear the other suspects. So they're left
// for the next search, and no report pays for more than one.
fn Breaker.block_worst_suspect(edit self) -> List<Change> {
  claim every change in result { change is :blocked(_) | :widened(_, _) | :displaced(_) }

  // Rule 8, for the parts that are being spared, and rule 10.
  claim every change in result {
    if change is :blocked(block) | :widened(block, _) {
      every each in @freed_parts { not each.is_cut_by(block.scope, old @ledger) }
        and every each in old @holds { not each.is_cut_by(block.scope, @now, @policy()) }
    }
  }

  Choice { suspect, scope } = @choose() else return []
  var changes = List<Change>()
  if not @has_room_for(scope) and @outweighed_by(suspect) is some(at) {
    changes.push(:displaced(@holds.remove(at).block))
  }

  changes.push(@block(suspect, scope))
  changes
}

// A suspect, and the scope that it's to be blocked by.
data Choice { suspect: Suspect, scope: Attributes }

// Finds the worst suspect that has a place, and a scope that nothing holds back.
fn Breaker.choose(self) -> Choice? {
  claim if result is some(Choice { suspect, scope }) {
    search.is_sound(suspect, @ledger)
      and @is_scope_for(scope, suspect)
      and @can_place(suspect, suspect.combination)
      and @can_place(suspect, scope)
  }

  claim if result is some(choice) {
    every each in @freed_parts { not each.is_cut_by(choice.scope, @ledger) }
      and every each in @holds { not each.is_cut_by(choice.scope, @now, @policy()) }
  }

  restraints = Restraints.new(@ledger, @freed_parts, @holds, @recoveries, @now)
  for ranked in @ranked_suspects(restraints).first_items(search.max_closer_looks) {
    suspect = search.closer_look(ranked, @ledger, restraints.ramp_successes) else continue

    // Its scope can only be narrower, so this saves working that out.
    if not @can_place(suspect, suspect.combination) { continue }
    scope = @scope_for(suspect, restraints)
    if @can_place(suspect, scope) and restraints.allow(scope) { return Choice { suspect, scope } }
  }

  none
}

// The suspects that could get a place, in the order that they're looked at.
fn Breaker.ranked_suspects(self, restraints: Restraints) -> List<Suspect> {
  claim every suspect in result { search.is_sound(suspect, @ledger) }

  var first = List<Suspect>(), last = List<Suspect>()
  for suspect in search.suspects(@ledger) {
    if not @can_place(suspect, suspect.combination) { continue }
    if restraints.put_last(suspect.combination, is_first: first.is_empty()) {
      last.push(suspect)
    } else {
      first.push(suspect)
    }
  }

  first + last
}

fn Breaker.can_place(self, suspect: Suspect, scope: Attributes) -> Bool {
  @has_room_for(scope) or @outweighed_by(suspect) is not none
}

fn Breaker.has_room_for(self, scope: Attributes) -> Bool {
  @holds.size < @ledger.policy.max_blocks or @holds.any(each => each.is_inside(scope))
}

// Finds the block with the fewest failures behind it, if the suspect has more than twice as many.
// That margin keeps faults of about the same size from taking turns.
fn Breaker.outweighed_by(self, suspect: Suspect) -> Int? {
  claim if result is some(at) { 0 <= at < @holds.size }

  weakest = try @holds.find_min_by(each => each.block.evidence.failures)
  if suspect.tally.failures > 2 * @holds[weakest].block.evidence.failures { weakest } else { none }
}

// The narrowest scope that has all of a suspect's outcomes, and each block inside it that the
// restraints let it take in.
fn Breaker.scope_for(self, suspect: Suspect, restraints: Restraints) -> Attributes {
  spec is_free = restraints.never_stop_widening()

  claim @is_scope_for(result, suspect)
  claim every each in @holds {
    if is_free and each.is_inside(suspect.combination) { each.is_inside(result) }
  }

  reports = @ledger.reports_in(suspect.combination)
  var scope = narrowest_scope(reports)
  for at, each in @holds {
    invariant suspect.combination.covers(scope)
    invariant every done in @holds[..at] {
      if is_free and done.is_inside(suspect.combination) { done.is_inside(scope) }
    }

    if not each.is_inside(suspect.combination) { continue }
    wider = scope.shared_with(each.block.scope)
    if restraints.allow_widening(wider) { scope = wider }
  }

  scope
}

spec fn Breaker.is_scope_for(self, scope: Attributes, suspect: Suspect) -> Bool {
  suspect.combination.covers(scope) and every report in @ledger.reports() {
    if suspect.combination.covers(report.attributes) { scope.covers(report.attributes) }
  }
}

// Blocks a suspect, in place of any blocks inside it.
fn Breaker.block(edit self, suspect: Suspect, scope: Attributes) -> Change {
  proved require @is_scope_for(scope, suspect)
  proved require is_justified(suspect.tally, @ledger.policy) and @has_room_for(scope)
  proved require is_count_in(suspect.tally, @ledger.reports(), suspect.combination)

  // Its evidence is the exact count of its scope in the window.
  claim result is :blocked(block) | :widened(block, _)
    and block.scope == scope
    and is_count_in(block.evidence, (old @ledger).reports(), block.scope)

  spec window = @ledger.reports()
  reports = @ledger.reports_in(suspect.combination)
  inner = @holds.filter(each => each.is_inside(scope))
  proof search.narrowing_keeps_count(suspect, window, scope)
  proof stays_backed(suspect.tally, window, @reported, scope)

  // Either the old blocks or the new part may be the one that stays broken, so both are remembered.
  share = if inner.is_empty() { reports.size } else { @ledger.policy.block_memory() / 2 }
  inherited = hold.joint_history(inner)
  history = inherited.last_items(share) + reports.last_items(share)
  prove every report in inherited { scope.covers(report.attributes) } by {
    count_of_positive(inherited, report)
  }

  // No outcome is remembered twice, since the window has none of the old blocks'.
  prove is_drawn_from(inherited + window, @reported)
  prove is_drawn_from(history, inherited + reports)
  is_wary = @recoveries.make_wary(scope, @now, @ledger.policy)
  added = Hold.new(scope, suspect.tally, history, @now, @ledger.policy, is_wary)
  @ledger.discount(suspect.combination)
  prove rests_on(added, @reported) and is_discounted(added, @ledger.reports())
  @holds.retain(each => not each.is_inside(scope))
  @holds.push(added)
  if inner.is_empty() {
    :blocked(added.block)
  } else {
    :widened(added.block, inner.map(each => each.block))
  }
}

// Gives an outcome to each closed block that covers it, and lifts, ramps or narrows those that it
// clears.
fn Breaker.finish_trials(edit self, report: Report, sent: MonotonicTime) -> List<Change> {
  claim @reported == old @reported + [report]
  claim every change in result { is_earned(change, old @holds, report, sent, @now, @policy()) }
  claim if report.outcome is :failure {
    result.is_empty() and @ledger.reports() == (old @ledger).reports()
  }

  var changes = List<Change>()
  @reported = proof_only(@reported + [report])

  // Going backward, a change only moves the blocks that are done, and new ones are never reached.
  for at in reverse 0..@holds.size {
    invariant at <= @holds.size and identical(@holds[..at], (old @holds)[..at])
    invariant if report.outcome is :failure {
      changes.is_empty() and @ledger.reports() == (old @ledger).reports()
    }

    policy = @ledger.policy
    edit each = @holds[at]
    if not each.is_closed() or sent <= each.block.since { continue }
    if not (each.covers(report.attributes) and each.finish_trial(report, policy)) { continue }

    recovered = recovered_parts(each, policy)
    if recovered.any(part => part.is_whole()) {
      changes.push(@reopen(at))
    } else if not recovered.is_empty() {
      changes.push(@narrow(at, recovered))
    }
  }

  changes
}

// Starts the ramp of a block that has passed its trials, or lifts it if the policy has none.
fn Breaker.reopen(edit self, at: Size) -> Change {
  proved require at < @holds.size and @holds[at].is_closed()

  claim at <= @holds.size and identical(@holds[..at], (old @holds)[..at])
  claim if @policy().ramp.first() is some(share) {
    result is :ramping(block) and block == Block { ..(old @holds)[at].block, share }
  } else {
    result == :recovered((old @holds)[at].block)
  }

  policy = @ledger.policy
  @recoveries.add(@holds[at].block, [Part.whole()], @holds[at].last_run(policy), @now, policy)
  share = policy.ramp.first() else return :recovered(@holds.remove(at).block)
  @holds[at].start_ramp(Share(share), @now, policy)
  :ramping(@holds[at].block)
}

// Gives an outcome to the ramp that admitted its request, if any did.
fn Breaker.finish_admitted(edit self, report: Report, sent: MonotonicTime) -> List<Change> {
  claim @reported == old @reported + [report]
  claim every change in result { is_earned(change, old @holds, report, sent, @now, @policy()) }

  @reported = proof_only(@reported + [report])
  at = @find_admitter(report.attributes, sent) else return []
  share = @holds[at].block.share
  move = @holds[at].finish_admitted(report, sent, @now, @ledger.policy)
  prove every each in @holds { rests_on(each, @reported) }

  match move {
    :stay => []
    :new_step => {
      block = @holds[at].block

      // A broken part may keep failing the higher steps, and never the first.
      if block.share < share and working_rest(@holds[at], @ledger.policy) is some(rest) {
        [:ramping(block), @narrow(at, [rest])]
      } else {
        [:ramping(block)]
      }
    }
    :lift => {
      @recoveries.add_end_of_ramp(@holds[at], @now, @ledger.policy)
      [:recovered(@holds.remove(at).block)]
    }
    :relapse => {
      closed = @holds.remove(at).relapsed(@now, @ledger.policy)
      @holds.push(closed)
      [:relapsed(closed.block)]
    }
  }
}

// Ramps that overlap may await the same attributes, and then only `sent` can tell whose they are.
fn Breaker.find_admitter(self, request: Attributes, sent: MonotonicTime) -> Int? {
  claim if result is some(at) {
    0 <= at < @holds.size and @holds[at].awaits_admitted(request, sent)
  }

  exact = @find_strictest(each => each.ramp is some(ramp) and ramp.awaits_exactly(request, sent))
  at = exact else return @find_strictest(each => each.awaits_admitted(request, sent))
  if @holds[at].awaits_admitted(request, sent) { at } else { none }
}

// Has the ramps stop waiting for an outcome that they won't count.
fn Breaker.give_up_admitted(edit self, request: Attributes, sent: MonotonicTime) {
  if @ledger.policy.ramp.is_empty() { return }
  for edit each in @holds { each.give_up_admitted(request, sent) }
}

fn Breaker.narrow(edit self, at: Size, recovered: [Part]) -> Change {
  require at < @holds.size

  claim result is :narrowed(block, _) and block == (old @holds)[at].block
  claim at <= @holds.size and identical(@holds[..at], (old @holds)[..at])

  policy = @ledger.policy
  wide = @holds.remove(at)
  latest = passed_trials(wide, recovered, policy)
  left_out: List<Attributes> = if recovered is [:rest(broken)] { broken } else { [] }
  freed = FreedPart.new(wide.block.scope, latest, left_out, @now, policy)
  room = policy.max_blocks - @holds.size
  narrower = narrower_blocks(wide, recovered, freed, @holds, room, @now, policy)
  @spare(freed)
  @recoveries.add(wide.block, recovered, latest, @now, policy)
  prove rests_on(wide, @reported) and is_discounted(wide, @ledger.reports())
  prove every each in narrower { rests_on(each, @reported) } by {
    stays_backed(each.block.evidence, wide.remembered(), @reported, each.block.scope)
  }

  prove every each in narrower { is_discounted(each, @ledger.reports()) }
  @holds.extend(narrower)

  // A quiet part may send nothing before the rest has failed again, so its trials stand in for it.
  spec window = @ledger.reports()
  prove every trial: Report {
    wide.covers(trial.attributes) or wide.trials.count_of(trial) == 0
  } by {
    // What's counted is one of its trials, and it covers those.
    count_of_positive(wide.trials, trial)
  }

  // The window has none of these trials yet, since the old block covered them.
  prove is_drawn_from(window + latest, @reported)
  for done, trial in latest {
    invariant is_drawn_from(@ledger.reports(), window + latest[..done])
    invariant every each in @holds { is_discounted(each, @ledger.reports()) }

    if @is_blocked(trial.attributes) { continue }
    @ledger.add(trial, @now) catch _ { panic("a request that was accepted stays so") }
  }

  :narrowed(wide.block, narrower.map(each => each.block))
}

// A part that keeps being blocked and freed would otherwise be kept once for each time.
fn Breaker.spare(edit self, take freed: FreedPart) {
  if @freed_parts.find_where(each => each.is_same_as(freed)) is some(at) {
    @freed_parts[at].restart(@now, @ledger.policy)
  } else {
    @freed_parts.push(freed)
  }
}
