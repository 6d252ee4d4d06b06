// A circuit breaker that finds which combination of request attributes is failing, and blocks only
// that slice of the traffic.
//
// Call `check` before a request, and unless it's refused, call `report_sent` with how it went.
//
// This file has the public types and calls, with their claims. Its parts, in breaker/, have the
// steps behind those calls and the terms of those claims. core/ has the pieces that a breaker is
// made of.

pub module

part breaker/blocking, breaker/recovering, breaker/routing, breaker/terms

import ./core/attributes
import ./core/counting { is_backed_by, is_count_in, is_drawn_from, stays_backed }
import ./core/freed { FreedPart }
import ./core/hold { Hold }
import ./core/ledger { Ledger }
import ./core/pacer { Pacer, Search }
import ./core/policy as policies
import ./core/quota { Share }
import ./core/recovery { Recoveries }
import ./core/reports { Report, narrowest_scope }
import ./core/restraints { Restraints }
import ./core/search { Suspect }
import ./core/tally
import ./core/trials { Part, narrower_blocks, passed_trials, recovered_parts, working_rest }
import ./core/width { fits, is_too_wide, narrower_fits }

must only panic explicitly

pub type Attributes = attributes.Attributes
pub type Block = hold.Block
pub type Outcome = tally.Outcome
pub type Percent = policies.Percent
pub type Policy = policies.Policy
pub type Positive = policies.Positive
pub type Tally = tally.Tally
pub type TooManyAttributes = width.TooManyAttributes

pub type Verdict =
  // No block matches. The tally is of the recent outcomes that no block explains.
  | allow(Tally)
  // Send the request in spite of this block, to see whether it has recovered.
  | trial(Block)
  // Send the request, which is within the share that this ramping block gives back.
  | admit(Block)
  // Don't send the request.
  | refuse(Block)

// What a call did to the blocks, for a log or an alert.
pub type Change =
  | blocked(Block)
  // The first block replaces the narrower ones in the list.
  | widened(Block, List<Block>)
  // Trials or a ramp showed that a part of the first block's scope works, and the list replaces it.
  // That's empty if too little is known about the rest, which is then judged by its live traffic.
  | narrowed(Block, List<Block>)
  // The block has begun a step of its ramp, whether that's the first, a higher or a lower one.
  | ramping(Block)
  // The first step of a ramp failed, and this closed block replaces it.
  | relapsed(Block)
  // Trials, and any ramp after them, showed that the scope works again.
  | recovered(Block)
  // No request had matched the block for the policy's idle_timeout.
  | expired(Block)
  // The block gave up its place to a much larger fault, which is the next change.
  | displaced(Block)
  // The block's evidence falls short of the thresholds that have just been set.
  | withdrawn(Block)

pub Change is Shown {
  fn text(self) -> Text {
    match self {
      :blocked(block) => "blocked {block}"
      :widened(block, inner) => "widened {scopes_of(inner)} to {block}"
      :narrowed(block, []) => "lifted {block.scope}, since a part of it works"
      :narrowed(block, narrower) => "narrowed {block.scope} to {scopes_of(narrower)}"
      :ramping(block) => "ramping {block.scope} at {block.share}%"
      :relapsed(block) => "closed {block} again"
      :recovered(block) => "lifted {block.scope}, which has recovered"
      :expired(block) => "lifted {block.scope}, which has no traffic"
      :displaced(block) => "lifted {block.scope}, to make room"
      :withdrawn(block) => "lifted {block}, which is short of the new thresholds"
    }
  }
}

fn scopes_of(blocks: [Block]) -> Text { blocks.map(block => "{block.scope}").join(" and ") }

// The numbers that `set_thresholds` refused.
pub data InvalidThresholds {
  min_outcomes: Int,
  failure_percent: Int,
  max_outcomes: Int,
  // The most that `min_outcomes` may be. It's below `max_outcomes` if any more would make a request
  // that the breaker has accepted too wide.
  highest_min_outcomes: Int,
}

pub InvalidThresholds is Shown {
  fn text(self) -> Text {
    reason = if @highest_min_outcomes < min(@min_outcomes, @max_outcomes) {
      ": a higher min_outcomes would reject requests as wide as one that the breaker has accepted"
    } else {
      ""
    }

    "min_outcomes must be from 1 to {@highest_min_outcomes} and failure_percent from 1 to 100, "
      + "but they're {@min_outcomes} and {@failure_percent}{reason}"
  }
}

pub port type Breaker {
  ledger: Ledger,
  holds: List<Hold>,
  now: MonotonicTime,
  pacer: Pacer = Pacer.new(),
  // The freed parts that are being spared, oldest first.
  freed_parts: List<FreedPart> = [],
  recoveries: Recoveries = Recoveries.new(),
  // The idle blocks that have been dropped and not yet announced.
  expired: List<Block> = [],
  // Every report that has been accepted.
  reported: ProofOnly<List<Report>> = proof_only([]),
}
  // No outcome is made up, counted twice in one tally, or counted for a scope that it wasn't in.
  claim every each in @holds { rests_on(each, @reported) }
  claim is_drawn_from(@ledger.reports(), @reported)
  // The outcomes that other traffic is judged by include none from a blocked scope.
  claim every each in @holds { is_discounted(each, @ledger.reports()) }
  claim every each in @holds { is_justified(each.block.evidence, @ledger.policy) }
  claim @holds.size <= @ledger.policy.max_blocks
  claim every each in @holds {
    each.is_closed() or @ledger.policy.ramp.has(each.block.share)
  }
  claim every pub method except [set_thresholds] { @policy() == (old self).policy() }
  // Rule 3. Once it keeps room for a request, it always will.
  claim every method { @ledger.widest >= old @ledger.widest }
  claim every method except [report, report_sent, add_to_window, finish_trials, finish_admitted] {
    @reported == old @reported
  }
  // Only `check` gives a block a request to wait for.
  claim every method except [check] {
    every each in @holds { awaits_nothing_new(each, old @holds) }
  }
  // Nothing brings a trial forward. A block's next trial is never more than an interval away, and
  // each call either leaves that time alone or sets it a whole interval away, as for a new block.
  claim every each in @holds {
    each.block.next_trial <= @now + @ledger.policy.trial_interval
  }
  claim every method {
    @now >= old @now and keeps_spacing(old @holds, @holds, @now + @ledger.policy.trial_interval)
  }

pub fn Breaker.new(policy: Policy = Policy {}) -> Breaker {
  claim result.policy() == policy and result.blocks().is_empty()
  claim result.reported.size == 0

  Breaker { ledger: Ledger.new(policy), holds: [], now: MonotonicTime.distant_past() }
}

// Says whether to send a request. If any closed blocks match it, they decide, and the verdict names
// the oldest. Otherwise the ramping block with the lowest share does.
pub fn Breaker.check(edit self, request: Attributes, now: MonotonicTime) -> Verdict {
  spec active = (old self).active_at(now)
  spec before = active.map(each => each.block)

  claim match result {
    :allow(_) => every block in before { not matches(request, block) }
    :refuse(block) => matches(request, block) and before.has(block)
    :admit(block) => matches(request, block) and before.has(block) and block.share > 0
    :trial(block) => matches(request, block) and @blocks().has(block) and block.share == 0
  }

  // Rule 9. The block that's named decides, and only its step counts the request.
  claim if result is :refuse(block) | :admit(block) | :trial(block) {
    any at in 0..active.size { decides(at, active, request) and @holds[at].block == block }
  }

  claim every at, was in active {
    if decides(at, active, request) and not was.is_closed() {
      hold.has_decided(was, @holds[at], result is :admit(_))
    } else {
      @holds[at].ramp == was.ramp
    }
  }

  claim if result is :allow(total) { is_count_in(total, @ledger.reports(), Attributes.of([])) }
  claim @now == max(old @now, now)
  claim is_too_wide(request, @policy()) or @keeps_room_for(request)

  // Asking never adds, removes or changes an active scope.
  claim @blocks().size == before.size
  claim every at, block in before { @blocks()[at].scope == block.scope }

  // A trial has to be due in every closed block that it passes, and puts off their next by an
  // interval.
  claim every at, block in before {
    if result is :trial(_) and block.share == 0 and matches(request, block) {
      block.next_trial <= @now and @blocks()[at].next_trial == @now + @policy().trial_interval
    } else {
      @blocks()[at].next_trial == block.next_trial
    }
  }

  // A block waits for just the requests that it has let through.
  claim every at, was in active {
    every other: Attributes {
      is_sent = if was.is_closed() {
        result is :trial(_) and matches(request, was.block)
      } else {
        result is :admit(_)
      }

      @holds[at].unanswered(other) <= was.unanswered(other) + Int(is_sent and other == request)
    }
  }

  // A request that's too wide still gets a verdict, and only its report is rejected.
  @ledger.accept(request) catch _ {}
  @advance(now)
  named = @find_strictest(each => each.covers(request)) else return :allow(@ledger.total())
  time = @now
  policy = @ledger.policy
  is_closed = @holds[named].is_closed()
  is_trial = is_closed and @holds.all(each => {
    not (each.is_closed() and each.covers(request)) or each.wants_trial(request, time, policy)
  })

  spec asked = @holds
  prove every at in 0..asked.size { decides(at, asked, request) == (at == named) }
  prove every at, block in before {
    block == asked[at].block and (block.share == 0) == asked[at].is_closed()
  }

  tell_blocks(edit @holds, request, is_trial, time, policy)
  is_admitted = not is_closed and @holds[named].decide(request, now, policy)

  // Without these two steps, the proof takes a search that a user's project may not finish.
  prove every at, each in @holds { has_same_outcomes(asked[at], each) }
  prove every at, each in @holds { rests_on(each, @reported) } by {
    prove rests_on(asked[at], @reported)
  }

  block = @holds[named].block
  if is_trial { :trial(block) } else if is_admitted { :admit(block) } else { :refuse(block) }
}

// Records how a request went, and returns the changes to the blocks that this led to.
//
// If requests overlap, prefer `report_sent`. Here, one that was sent before a block can't be told
// from a trial that has the very same attributes.
pub fn Breaker.report(
  edit self,
  request: Attributes,
  outcome: Outcome,
  now: MonotonicTime,
) -> ignorable List<Change> fails TooManyAttributes {
  claim fails == is_too_wide(request, (old self).policy())
  claim if succeeds {
    @reported == old @reported + [Report { attributes: request, outcome }]
      and @keeps_room_for(request)
  } else {
    identical(self, old self)
  }

  claim if succeeds {
    every change in result {
      is_earned(
        change,
        old @holds,
        Report { attributes: request, outcome },
        max(old @now, now),
        max(old @now, now),
        @policy(),
      )
    }
  }

  @report_sent(request, outcome, max(@now, now), now)
}

// The same as `report`, where `sent` is the time that was given to `check` for this request.
pub fn Breaker.report_sent(
  edit self,
  request: Attributes,
  outcome: Outcome,
  sent: MonotonicTime,
  now: MonotonicTime,
) -> ignorable List<Change> fails TooManyAttributes {
  claim fails == is_too_wide(request, (old self).policy())
  claim if succeeds {
    @reported == old @reported + [Report { attributes: request, outcome }]
      and @keeps_room_for(request)
  } else {
    identical(self, old self)
  }

  claim if succeeds {
    every change in result {
      is_earned(
        change,
        old @holds,
        Report { attributes: request, outcome },
        sent,
        max(old @now, now),
        @policy(),
      )
    }
  }

  // Rule 14. A failure from before a block that has been cleared of its kind is held against
  // nobody.
  claim if succeeds and outcome is :failure and (old self).is_outdated(request, sent, now) {
    is_drawn_from(@ledger.reports(), (old @ledger).reports())
      and every change in result { change is :expired(_) }
  }

  // Rejecting it up front gives the same answer whether or not a block matches.
  @ledger.accept(request)
  @advance(now)
  var changes = @announce_expired()
  report = Report { attributes: request, outcome }
  destination = @destination_of(report, sent)
  if destination is :closed_blocks | :ramp { @tell_freed_parts(report) }
  match destination {
    :window => changes.append(@add_to_window(report, sent))
    :ramp => changes.append(@finish_admitted(report, sent))
    :closed_blocks | :outdated => {
      changes.append(@finish_trials(report, sent))
      @give_up_admitted(request, sent)
    }
  }

  changes
}

// Changes two of the policy's settings, and returns the changes to the blocks that this led to.
//
// The breaker keeps what it knows. But no scope may be blocked on less than the thresholds ask for,
// so a block whose evidence falls short of the new ones is withdrawn.
pub fn Breaker.set_thresholds(
  edit self,
  min_outcomes: Int,
  failure_percent: Int,
  now: MonotonicTime,
) -> ignorable List<Change> fails InvalidThresholds {
  spec was = (old self).policy()
  spec active = (old self).active_at(now)

  claim succeeds
    == (1 <= min_outcomes <= was.max_outcomes
      and 1 <= failure_percent <= 100
      and fits(old @ledger.widest, min_outcomes, was))
  claim if succeeds {
    @policy() == Policy { ..was, min_outcomes, failure_percent }
  } else {
    identical(self, old self)
  }

  // Nothing new is blocked, and a block that meets the new values is untouched.
  claim if succeeds {
    identical(@holds, active.filter(each => is_justified(each.block.evidence, @policy())))
  }

  claim if succeeds {
    every each in active {
      is_justified(each.block.evidence, @policy()) or result.has(:withdrawn(each.block))
    }
  }

  claim if succeeds {
    every change in result { change is :expired(_) | :withdrawn(_) }
  }

  // Rule 11.
  claim if succeeds and identical(old self, Breaker.new(was)) {
    result.is_empty() and identical(self, Breaker.new(@policy()))
  }

  max_outcomes = @ledger.policy.max_outcomes
  highest_min_outcomes = @ledger.highest_min_outcomes()
  if not (1 <= min_outcomes <= highest_min_outcomes and 1 <= failure_percent <= 100) {
    fail InvalidThresholds { min_outcomes, failure_percent, max_outcomes, highest_min_outcomes }
  }

  // A new breaker has seen no time, so its first request's would be taken as it's given.
  if not @is_unused() { @advance(now) }
  var changes = @announce_expired()
  @ledger.set_thresholds(min_outcomes, failure_percent)
  policy = @ledger.policy
  for each in @holds {
    if not each.block.evidence.is_failing(policy) { changes.push(:withdrawn(each.block)) }
  }

  @holds.retain(each => each.block.evidence.is_failing(policy))
  changes
}

// The active blocks, oldest first.
pub fn Breaker.blocks(self) -> List<Block> {
  claim result.size <= @policy().max_blocks
  claim every block in result { is_justified(block.evidence, @policy()) }
  claim every block in result { is_backed_by(block.evidence, @reported, block.scope) }

  // Rule 2, without a word about what the evidence says.
  claim every block in result {
    @reported.count(report => block.scope.covers(report.attributes)) >= @policy().min_outcomes
  }

  @holds.map(each => each.block)
}

pub fn Breaker.tracked_combinations(self) -> Size {
  claim result <= @policy().max_combinations

  @ledger.tallies.size
}

pub fn Breaker.policy(self) -> Policy { @ledger.policy }
