// The settings of a breaker.

pub type Positive = Size where it >= 1
pub type Percent = Int where 1 <= it <= 100

pub data Policy {
  // No scope is blocked on fewer outcomes than this.
  min_outcomes: Positive = 20,
  // A scope is failing when at least this share of its outcomes are failures.
  failure_percent: Percent = 50,
  // How long an outcome counts for.
  window: Duration = 10s,
  // A block lets a trial request through no more often than this.
  trial_interval: Duration = 1s,
  // How many trials in a row have to succeed to show that a slice has recovered.
  recovery_trials: Positive = 5,
  // A block is dropped once no request has matched it for this long.
  idle_timeout: Duration = 5m,
  // The most scopes that are blocked at once.
  max_blocks: Positive = 8,
  // The most attributes in a combination that's tracked.
  max_width: Size = 3,
  // The most combinations and outcomes that are kept. At either limit, the oldest outcomes go
  // early.
  max_combinations: Positive = 20_000,
  max_outcomes: Positive = 10_000,
  // The percentages of its traffic that a recovered scope gets back in turn, such as 10, 25, 50.
  // With none, its block lifts at once.
  ramp: List<Int> = [],
  // The least time that a step of the ramp lasts before it moves up.
  ramp_step: Duration = 5s,
}
  where min_outcomes <= max_outcomes
    and window > 0s
    and trial_interval > 0s
    and idle_timeout > 0s
    and ramp_step > 0s
    and every share in ramp { 1 <= share <= 99 }
    and every at in 1..ramp.size { ramp[at - 1] < ramp[at] }

// How many trials a block remembers, and how many of the outcomes that it was made on. That leaves
// enough to judge several of its parts.
pub fn Policy.block_memory(self) -> Int { 10 * max(@min_outcomes, @recovery_trials) }

// Cuts a list down to what a block remembers. It can be far over, if `min_outcomes` has been
// lowered.
pub fn Policy.trim<T>(self, edit latest: List<T>) {
  if latest.size > @block_memory() { latest.remove_range(0, latest.size - @block_memory()) }
}

// How many broken parts the rest of a scope can be told apart from. That may be more than can be
// blocked, since the traffic that works comes first.
pub fn Policy.max_broken(self) -> Int { max(@max_blocks, 16) }

// How many trials a block waits for at once. It's generous, since a block that gave up on each
// trial before its outcome came could never lift.
pub fn Policy.max_awaited(self) -> Int { max(@max_outcomes, @block_memory()) }
