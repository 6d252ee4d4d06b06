// A plain account of which outcomes a breaker should be holding, written from README.md and
// NOTES.md. It's told which scopes were chosen, and works out every count, when a block has to
// lift, narrow or move on its ramp, and which scopes may not be blocked.
import ./scopebreaker { Attributes, Block, Change, Outcome, Policy, Tally, Verdict }

type Pairs = List<(Text, Text)>

pub data Sent {
  pairs: List<(Text, Text)>,
  outcome: Outcome,
  at: MonotonicTime,
  // The time that the request was checked at.
  asked: MonotonicTime,
}

data Held {
  block: Block,
  grounds: List<Sent>,
  trials: List<Sent> = [],
  awaited: List<Pairs> = [],
  last_matched: MonotonicTime,
  // The first request since its trial fell due.
  first_chance: MonotonicTime? = none,
  ramp: Climb? = none,
  is_wary: Bool,
}

data Climb {
  began: MonotonicTime,
  successes: List<Sent>,
  awaited: List<(Pairs, MonotonicTime)> = [],
  // The rest is about its current step.
  level: Int = 0,
  step_began: MonotonicTime,
  admissions: List<Bool> = [],
  outcomes: List<Sent> = [],
  remembered: List<Sent> = [],
}

// A part that some trials freed from a scope.
data Freed {
  scope: Pairs,
  trials: List<Sent>,
  at: MonotonicTime,
  renewed: MonotonicTime,
  successes: List<Sent>,
  // If it's the rest of the scope, what its trials left out, and then what each failure did.
  left_out: List<List<Pairs>>,
}

// The parts of a block's scope that its trials have cleared.
data Cleared { block: Block, parts: List<Part>, trials: List<Sent>, at: MonotonicTime }

pub type Model {
  policy: Policy,
  window: List<Sent> = [],
  held: List<Held> = [],
  freed: List<Freed> = [],
  // The trials that have given traffic back, with the time that they did.
  passed: List<Sent> = [],
  cleared: List<Cleared> = [],
  // The most combinations of a request that was accepted, apart from the empty one.
  widest: Int = 0,
}

pub fn Model.new(policy: Policy) -> Model { Model { policy } }

pub fn Model.blocks(self) -> List<Block> { @held.map(held => held.block) }

// Time does the same, whichever call comes next.
pub fn Model.pass_time(edit self, now: MonotonicTime) {
  @window.retain(sent => now - sent.at < @policy.window)
  @held.retain(held => now - held.last_matched < @policy.idle_timeout)
  @freed.retain(freed => now - freed.renewed < @policy.window)
  @cleared.retain(cleared => now - cleared.at < @policy.idle_timeout)
}

// Returns the blocks that have to be withdrawn.
pub fn Model.set_thresholds(edit self, policy: Policy, now: MonotonicTime) -> List<Block> {
  @pass_time(now)
  @policy = policy
  short = @blocks().filter(block => {
    block.evidence.outcomes < policy.min_outcomes or not is_over(block.evidence, policy)
  })

  @held.retain(held => not short.has(held.block))
  short
}

pub fn Model.accepts(self, pairs: [(Text, Text)]) -> Bool {
  1 + @policy.min_outcomes * (@combinations(pairs).size - 1) <= @policy.max_combinations
}

pub fn Model.allows_minimum(self, min_outcomes: Int) -> Bool {
  1 + min_outcomes * @widest <= @policy.max_combinations
}

fn Model.note_width(edit self, pairs: [(Text, Text)]) {
  if @accepts(pairs) { @widest = max(@widest, @combinations(pairs).size - 1) }
}

pub fn Model.check(edit self, pairs: [(Text, Text)], verdict: Verdict, now: MonotonicTime) {
  @note_width(pairs)
  @pass_time(now)
  expect (verdict is :allow(_)) == not @held.any(held => held.matches(pairs))
  if verdict is :allow(tally) { expect tally == count(@window) }

  for edit held in @held {
    if held.matches(pairs) { held.last_matched = now }
  }

  if not @held.any(held => held.closes(pairs)) {
    @check_ramps(pairs, verdict, now)
    return
  }

  expect verdict is not :admit(_)
  interval = @policy.trial_interval
  if verdict is :refuse(_) {
    // A trial can't be put off for more than an interval after it could have been made.
    expect @held.any(held => held.closes(pairs) and now < (held.first_chance else now) + interval)
  }

  for edit held in @held {
    if not held.closes(pairs) { continue }
    if now >= held.block.next_trial and held.first_chance is none { held.first_chance = now }
    if verdict is not :trial(_) { continue }
    held.first_chance = none
    expect now >= held.block.next_trial
    held.block.next_trial = now + interval
    held.awaited.push(copy pairs)
  }
}

fn Model.check_ramps(edit self, pairs: [(Text, Text)], verdict: Verdict, now: MonotonicTime) {
  at = @lowest_ramp(held => held.matches(pairs)) else return
  edit held = @held[at]
  expect verdict == :admit(held.block) or verdict == :refuse(held.block)
  edit climb = held.ramp else panic("it's ramping")
  climb.admissions.push(verdict is :admit(_))
  if verdict is :admit(_) { climb.awaited.push((copy pairs, now)) }
  due = climb.admissions.size * held.block.share
  expect due / 100 <= climb.admissions.count(is_admitted => is_admitted) <= due.ceil_div(100)
}

fn Model.lowest_ramp(self, is_wanted: fn(Held) -> Bool) -> Int? {
  for share in @policy.ramp {
    if @held.find_where(held => held.block.share == share and is_wanted(held)) is some(at) {
      return at
    }
  }

  none
}

// Whether a request was sent before a block that has since been cleared of its kind.
pub fn Model.is_stale(self, sent: Sent) -> Bool {
  @cleared.any(cleared => {
    sent.at < cleared.at + @policy.idle_timeout
      and sent.asked <= cleared.block.since
      and covers(cleared.block.scope.pairs, sent.pairs)
      and is_in_any(cleared.parts, sent)
  })
}

fn Model.clear_whole(edit self, held: Held, now: MonotonicTime) {
  trials = held.trials.last_items(@policy.recovery_trials)
  @cleared.push(Cleared { block: held.block, parts: [:having([])], trials, at: now })
}

pub fn Model.report(edit self, sent: Sent, changes: [Change]) {
  @note_width(sent.pairs)
  @pass_time(sent.at)
  (asked, is_blocked, is_stale) = (sent.asked, @is_blocked(sent), @is_stale(sent))
  if not is_stale {
    if not is_blocked { @keep(sent) }
    if sent.outcome is :success { @renew(sent) } else { @excuse(sent) }
  }

  if is_stale or @held.any(held => held.closes(sent.pairs)) {
    for edit held in @held {
      edit climb = held.ramp else continue
      if climb.awaited.find((sent.pairs, asked)) is some(place) { _ = climb.awaited.remove(place) }
    }

    for at in reverse 0..@held.size {
      if @held[at].ramp is none and asked > @held[at].block.since {
        @finish_trial(at, sent, changes)
      }
    }

    return
  }

  if is_blocked {
    expected = @finish_admitted(sent, asked, changes)
    expect changes.filter(change => change is not :expired(_)) == expected
    return
  }

  for change in changes {
    if change is :displaced(block) { @held.retain(held => held.block != block) }
    if change is :blocked(block) | :widened(block, _) { @block(block, sent.at) }
  }
}

fn Model.finish_admitted(
  edit self,
  sent: Sent,
  asked: MonotonicTime,
  changes: [Change],
) -> List<Change> {
  exact = @lowest_ramp(held => held.ramp is some(climb) and climb.awaited.has((sent.pairs, asked)))
  alike = @lowest_ramp(held => {
    held.ramp is some(climb)
      and asked > climb.began
      and climb.awaited.any(one => one.0 == sent.pairs)
  })

  at = (exact else alike) else return []
  (policy, memory) = (@policy, @memory())
  edit held = @held[at]
  edit climb = held.ramp else panic("it's ramping")
  if asked <= climb.began { return [] }
  place = climb.awaited.find((sent.pairs, asked))
    else climb.awaited.find_where(one => one.0 == sent.pairs)
  _ = climb.awaited.remove(place else panic("it's awaited"))
  climb.outcomes.push(sent)
  climb.remembered = (climb.remembered + [sent]).last_items(memory)
  held.trials = (held.trials + [sent]).last_items(memory)
  if sent.outcome is :success {
    climb.successes = (climb.successes + [sent]).last_items(memory)
  }

  step = count(climb.outcomes)
  held.block.step = step

  var level = climb.level
  if is_over(step, policy) {
    if step.outcomes >= policy.min_outcomes { level -= 1 }
  } else if step.outcomes >= policy.recovery_trials
      and sent.at >= climb.step_began + policy.ramp_step {
    level += 1
  }

  if level == climb.level { return [] }
  if level == policy.ramp.size {
    @clear_whole(@held[at], sent.at)
    return [:recovered(@held.remove(at).block)]
  }

  if level < 0 {
    (scope, outcomes, grounds) = (held.block.scope, climb.outcomes, climb.remembered)
    _ = @held.remove(at)
    block = @fresh_block(scope, outcomes, sent.at)
    @hold(block, outcomes, grounds, sent.at, is_wary: true)
    return [:relapsed(block)]
  }

  has_fallen = level < climb.level
  climb = Climb {
    ..climb,
    level,
    step_began: sent.at,
    admissions: [],
    outcomes: [],
    remembered: [],
  }

  held.block.share = policy.ramp[level]
  held.block.step = Tally {}
  moved = Change.ramping(held.block)
  successes = held.trials.filter(one => one.outcome is :success).map(one => one.pairs)
  rest = @working_rest(@held[at], [], max(successes.size, 2 * policy.recovery_trials), successes)
  if not has_fallen or rest.is_empty() { return [moved] }
  var earlier = @held[at].grounds + @held[at].trials
  while earlier.last() is some(one) and one.outcome is :failure { earlier.pop() }
  if earlier.all(one => is_in_any(rest, one)) { return [moved] }
  [moved, @narrow(at, rest, changes, sent.at)]
}

fn Model.renew(edit self, success: Sent) {
  memory = @memory()
  for edit freed in @freed {
    if not freed.includes(success.pairs) { continue }
    freed.successes = (freed.successes + [success]).last_items(memory)
    around = count(@window.filter(sent => covers(freed.scope, sent.pairs)))
    if around.outcomes >= @policy.min_outcomes and is_over(around, @policy) {
      freed.renewed = success.at
    }
  }
}

fn Model.excuse(edit self, failure: Sent) {
  few = @few()
  for edit freed in @freed {
    if not (1 <= freed.left_out.size <= few and freed.includes(failure.pairs)) { continue }
    untried = failure.pairs.filter(pair => not freed.successes.any(sent => sent.pairs.has(pair)))
    if not untried.is_empty() {
      freed.left_out.push(untried.map(pair => List.filled(1, pair)))
    }
  }
}

fn Model.holds_back(self, freed: Freed, scope: [(Text, Text)], now: MonotonicTime) -> Bool {
  both = count(@window.filter(sent => freed.includes(sent.pairs) and covers(scope, sent.pairs)))
  if both.outcomes > 0 and is_over(both, @policy) { return false }

  if freed.leaves_out(scope) {
    return freed.successes.any(sent => covers(scope, sent.pairs))
  }

  shared = freed.shared()
  scope.all(pair => {
    is_free_to_vary = freed.has_name(pair.0) and not shared.any(one => one.0 == pair.0)
    freed.successes.any(sent => sent.pairs.has(pair))
      or (now - freed.at < @policy.window and is_free_to_vary)
  })
}

fn Freed.shared(self) -> Pairs {
  @trials[0].pairs.filter(pair => @trials.all(trial => trial.pairs.has(pair)))
}

fn Freed.has_name(self, name: Str) -> Bool {
  @trials.any(trial => trial.pairs.any(pair => pair.0 == name))
}

fn Freed.leaves_out(self, pairs: [(Text, Text)]) -> Bool {
  @left_out.any(scopes => scopes.any(scope => covers(scope, pairs)))
}

fn Freed.includes(self, pairs: [(Text, Text)]) -> Bool {
  covers(@shared(), pairs) and pairs.all(pair => @has_name(pair.0)) and not @leaves_out(pairs)
}

fn Model.block(edit self, block: Block, now: MonotonicTime) {
  scope = block.scope.pairs
  expect not @freed.any(freed => @holds_back(freed, scope, now))
  for held in @held {
    climb = held.ramp else continue
    for sent in climb.successes {
      expect now >= sent.at + @policy.window or not covers(scope, sent.pairs)
    }
  }

  inside = @window.filter(sent => covers(scope, sent.pairs))
  @window.retain(sent => not covers(scope, sent.pairs))

  // It may only take back what trials have cleared on failures that weren't under way before them.
  undone = @cleared.filter(cleared => cleared.trials.any(trial => covers(scope, trial.pairs)))
  fresh = count(inside.filter(sent => {
    sent.outcome is :success
      or not undone.any(cleared => sent.asked <= cleared.block.since < sent.at)
  }))

  expect fresh.outcomes >= @policy.min_outcomes and is_over(fresh, @policy)

  inner = @held.filter(held => covers(scope, held.block.scope.pairs))
  @held.retain(held => not covers(scope, held.block.scope.pairs))
  var inherited = List<Sent>()
  for at, held in inner {
    history = held.grounds + held.trials
    inherited += history.filter(sent => inner.find_where(one => one.matches(sent.pairs)) == at)
  }

  share = if inner.is_empty() { @memory() } else { @memory() / 2 }
  is_wary = @passed.any(sent => covers(scope, sent.pairs) and now < sent.at + @policy.idle_timeout)
  @hold(block, inside, inherited.last_items(share) + inside.last_items(share), now, is_wary)
}

fn Model.fresh_block(self, scope: Attributes, evidence: [Sent], now: MonotonicTime) -> Block {
  Block {
    scope,
    evidence: count(evidence),
    since: now,
    trials: Tally {},
    next_trial: now + @policy.trial_interval,
    share: 0,
    step: Tally {},
  }
}

fn Model.hold(
  edit self,
  chosen: Block,
  evidence: [Sent],
  grounds: [Sent],
  now: MonotonicTime,
  is_wary: Bool = false,
) {
  block = @fresh_block(chosen.scope, evidence, now)
  expect chosen == block
  @held.push(Held { block, grounds, last_matched: now, is_wary })
}

fn Model.finish_trial(edit self, at: Int, sent: Sent, changes: [Change]) {
  memory = @memory()
  edit held = @held[at]
  place = held.awaited.find(sent.pairs) else {
    twin = held.trials.find_last_where(one => one.pairs == sent.pairs and one.outcome is :success)
    if sent.outcome is :failure and twin is some(found) {
      held.trials[found] = sent
      held.block.trials.failures += 1
    }

    return
  }

  _ = held.awaited.remove(place)
  held.trials = (held.trials + [sent]).last_items(memory)
  held.block.trials.outcomes += 1
  if sent.outcome is :failure { held.block.trials.failures += 1 }

  working = @working_parts(@held[at], sent)
  if working.is_empty() { return }
  trials = @held[at].trials.last_items(@policy.recovery_trials)
  successes = trials.map(trial => Sent { ..trial, at: sent.at })
  if working.has(:having([])) {
    @passed = (@passed + successes).last_items(memory)
    @clear_whole(@held[at], sent.at)
  }

  if working.has(:having([])) and not @policy.ramp.is_empty() {
    @held[at].ramp = Climb { began: sent.at, step_began: sent.at, successes }
    @held[at].block.share = @policy.ramp[0]
    expect changes.has(:ramping(@held[at].block))
    return
  }

  if working.has(:having([])) {
    expect changes.has(:recovered(@held.remove(at).block))
  } else {
    _ = @narrow(at, working, changes, sent.at)
  }
}

fn Model.narrow(
  edit self,
  place: Int,
  working: [Part],
  changes: [Change],
  now: MonotonicTime,
) -> Change {
  wide = @held.remove(place)
  found = changes.first_where(change => change is :narrowed(block, _) and block == wide.block)
  some(:narrowed(_, narrower)) = found else panic("{wide.block} should have been narrowed")
  history = wide.grounds + wide.trials
  exempt = history.filter(sent => is_in_any(working, sent))
  var left =
    @newest_that_fit(history.filter(sent => not exempt.has(sent) and not @is_blocked(sent)))
  for at, block in narrower {
    scope = block.scope.pairs
    expect not exempt.any(sent => covers(scope, sent.pairs))
    if @swallowed(left, narrower[at..]) is some(inner) {
      left.retain(sent => not covers(inner, sent.pairs))
    }

    inside = left.filter(sent => covers(scope, sent.pairs))
    left.retain(sent => not covers(scope, sent.pairs))
    @hold(block, inside, inside.last_items(@memory()), now)
  }

  passed = wide.trials.filter(sent => sent.outcome is :success and is_in_any(working, sent))
  trials = passed.last_items(@policy.recovery_trials * if working is [:rest(_)] { 2 } else { 1 })
  @passed = (@passed + trials.map(trial => Sent { ..trial, at: now })).last_items(@memory())
  @cleared.push(Cleared { block: wide.block, parts: working, trials, at: now })
  @freed.push(Freed {
    scope: wide.block.scope.pairs,
    trials,
    at: now,
    renewed: now,
    successes: trials,
    left_out: if working is [:rest(broken)] { [broken] } else { [] },
  })

  for sent in trials {
    if not @is_blocked(sent) { @keep(Sent { ..sent, at: now }) }
  }

  :narrowed(wide.block, narrower)
}

// A narrowing may choose a scope and then widen it, and its change only shows the wider one.
// Returns such a scope, if that accounts for what the first of these blocks left out of its
// evidence.
fn Model.swallowed(self, left: [Sent], blocks: [Block]) -> Pairs? {
  inside = left.filter(sent => covers(blocks[0].scope.pairs, sent.pairs))
  if count(inside) == blocks[0].evidence { return none }
  scopes = inside.flat_map(sent => @combinations(sent.pairs) + [sent.pairs])
  scopes.first_where(inner => {
    own = count(left.filter(sent => covers(inner, sent.pairs)))
    own.outcomes >= @policy.min_outcomes
      and 100 * own.failures >= @policy.failure_percent * own.outcomes
      and blocks.any(block => covers(block.scope.pairs, inner))
      and count(inside.filter(sent => not covers(inner, sent.pairs))) == blocks[0].evidence
  })
}

type Part = having(Pairs) | lacking(Text) | rest(List<Pairs>)

fn is_in_any(parts: [Part], sent: Sent) -> Bool {
  parts.any(part => match part {
    :having(pairs) => covers(pairs, sent.pairs)
    :lacking(name) => not sent.pairs.any(pair => pair.0 == name)
    :rest(broken) => not broken.any(pairs => covers(pairs, sent.pairs))
  })
}

// The longest streak among the attributes and pairings of these requests, apart from those in
// anything that's `exempt`.
fn Model.longest_streak(
  self,
  requests: [Sent],
  history: [Sent],
  exempt: [Pairs] = [],
) -> (Int, Pairs) {
  var longest: (Int, Int, Pairs) = (0, 0, [])
  for pairs in Set.of(requests.flat_map(sent => @combinations(sent.pairs))) {
    if pairs.size is not 1 | 2 or exempt.any(other => covers(pairs, other)) { continue }
    own = history.filter(sent => covers(pairs, sent.pairs))
    failures = own.size - 1 - (own.find_last_where(sent => sent.outcome is :success) else -1)
    rank = (failures / pairs.size, -pairs.size, pairs)
    if rank > longest { longest = rank }
  }

  (longest.0, longest.2)
}

fn Model.working_parts(self, held: Held, latest: Sent) -> List<Part> {
  if latest.outcome is :failure { return [] }
  (untried, history) = (@untried(held, latest), held.grounds + held.trials)
  named = @named_parts(held, latest).filter(part => {
    failures = history.filter(sent => sent.outcome is :failure and is_in_any([part], sent))
    untried.is_empty() or @longest_streak(failures, history).0 < 3
  })

  if named.is_empty() {
    @working_rest(held, untried, 2 * @policy.recovery_trials, [])
  } else {
    named
  }
}

// The stuck, busy combination that a wary block's latest trial should have had, if it didn't.
fn Model.untried(self, held: Held, latest: Sent) -> List<Pairs> {
  if not held.is_wary { return [] }
  before = held.grounds + held.trials[..held.trials.size - 1]
  (length, worst) = @longest_streak(before, before, [held.block.scope.pairs])
  is_busy = @few() * length > count(before).failures
  if length >= 3 and is_busy and not covers(worst, latest.pairs) { [worst] } else { [] }
}

// Nothing that an `exempt` request has may be left out.
fn Model.working_rest(
  self,
  held: Held,
  take broken: List<Pairs>,
  needed: Int,
  exempt: [Pairs],
) -> List<Part> {
  while broken.size <= @few() {
    run = held.trials.filter(sent => is_in_any([:rest(broken)], sent)).last_items(needed)
    if run.size < needed { break }
    failure = run.last_where(sent => sent.outcome is :failure) else return [:rest(broken)]
    (length, worst) = @longest_streak([failure], held.grounds + held.trials, exempt)
    if length < 3 { break }
    broken.push(worst)
  }

  []
}

fn Model.named_parts(self, held: Held, latest: Sent) -> List<Part> {
  needed = @policy.recovery_trials
  run = held.trials.last_items(needed)
  untried = held.grounds
    .flat_map(sent => sent.pairs.map(pair => Part.lacking(pair.0)))
    .filter(part => {
      run.all(sent => is_in_any([part], sent))
        and 2 * held.grounds.count(sent => is_in_any([part], sent)) < held.grounds.size
    })

  if count(run) == Tally { outcomes: needed } and not untried.is_empty() { return untried }

  var parts = @combinations(latest.pairs).map(pairs => Part.having(pairs))
  failures = held.trials.filter(sent => sent.outcome is :failure)
  if failures.size >= needed {
    recent = failures.last_items(needed)
    for (name, _) in recent[0].pairs {
      if not recent.any(sent => is_in_any([:lacking(name)], sent)) { parts.push(:lacking(name)) }
    }
  }

  parts.filter(part => {
    inside = held.trials.filter(sent => is_in_any([part], sent))
    is_in_any([part], latest) and count(inside.last_items(needed)) == Tally { outcomes: needed }
  })
}

fn Model.keep(edit self, sent: Sent) { @window = @newest_that_fit(@window + [sent]) }

fn Model.newest_that_fit(self, outcomes: [Sent]) -> List<Sent> {
  var seen = Set<Pairs>()
  for at, sent in reverse outcomes {
    seen.extend(@combinations(sent.pairs))
    if seen.size > @policy.max_combinations { return outcomes[at + 1..] }
  }

  outcomes
}

fn Model.combinations(self, pairs: [(Text, Text)]) -> List<Pairs> {
  var all = List<Pairs>()
  for mask in 0..(1 << pairs.size) {
    var chosen: Pairs = []
    for at, pair in pairs {
      if ((mask >> at) & 1) == 1 { chosen.push(pair) }
    }

    if chosen.size <= @policy.max_width { all.push(chosen) }
  }

  all
}

fn Model.memory(self) -> Int { 10 * max(@policy.min_outcomes, @policy.recovery_trials) }

fn Model.few(self) -> Int { max(16, @policy.max_blocks) }

fn Model.is_blocked(self, sent: Sent) -> Bool { @held.any(held => held.matches(sent.pairs)) }

fn Held.matches(self, pairs: [(Text, Text)]) -> Bool { covers(@block.scope.pairs, pairs) }

fn Held.closes(self, pairs: [(Text, Text)]) -> Bool { @ramp is none and @matches(pairs) }

fn covers(scope: [(Text, Text)], pairs: [(Text, Text)]) -> Bool {
  scope.all(pair => pairs.has(pair))
}

fn count(outcomes: [Sent]) -> Tally {
  Tally { outcomes: outcomes.size, failures: outcomes.count(sent => sent.outcome is :failure) }
}

fn is_over(tally: Tally, policy: Policy) -> Bool {
  100 * tally.failures >= policy.failure_percent * tally.outcomes
}
