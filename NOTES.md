# Notes

## Rules that must always hold
1. My request is refused only if it matches an active scope, and the verdict names that scope.
2. No scope is blocked on fewer than the minimum number of outcomes that's now in force.
3. The breaker never tracks more combinations than its limit, and that limit never forces the window
   below `min_outcomes`. To keep both, it rejects my report if `min_outcomes` such requests, with no
   attribute in common, wouldn't fit, and only then. A rejected report changes nothing, and no change
   of thresholds makes it reject a request that it has accepted before.
4. The order in which I list attributes never changes a decision.
5. Failures that a block explains are never held against other traffic.
6. A slice that has recovered gets its traffic back, with or without a ramp, and until then trials
   stay occasional. That holds even if a few busier parts of its scope stay broken, and rule 2 holds
   for each of those. But trials may never find a working part that's one of very many values, and
   one that's too quiet to succeed in every window may be blocked again. A stray failure can cost a
   freed part a slice for a while.
7. An outcome that can be told apart from a block's trials never passes for its recovery.
8. While the outage around it lasts, no new block cuts across what a freed part is successfully
   sending, unless that overlap is failing. What it's sending is judged by its latest successes. A
   relapse isn't a new block, and nothing holds it back.
9. A ramp's step never admits more than its share of the requests that it has decided, rounded up. A
   ramp moves only on outcomes of requests that it admitted, and never moves up early or skips a step.
10. No new or widened block matches a success that a ramp remembers from less than a window ago.
11. Setting the thresholds blocks nothing new. If that's done before a breaker's first request, it
    answers exactly as one that was made with them. Numbers that are out of range give an error, and
    change nothing. Those already in force change nothing either, beyond what the passing of time does.
12. Requests that have a name, and clearly work, aren't newly blocked for the failures of those that
    lack it.
13. However slow searches are, they leave my program most of its time.
14. Failures that were sent before a block began never block again what its trials have cleared, for
    as long as that recovery is remembered.

## Other rules
A block's *memory* is ten times the larger of `min_outcomes` and `recovery_trials`. *A few* is 16, or
`max_blocks` if that's more. README.md explains the other terms.

### Calls
- Names and values are compared exactly, so `EU` isn't `eu`.
- A time that's earlier than one already seen counts as the latest one seen, apart from `sent`. A
  breaker that has had no request ignores the time that's given to `set_thresholds`.
- Any call that's given the time drops idle blocks, and the next report or `set_thresholds` announces
  them, before its other changes. Only those calls make any other change to the scopes.
- New thresholds judge a block by its `evidence` alone, and a ramp's step on its next outcome. The
  outcomes of a block that's withdrawn don't return to the window, but those still under way count there.
- A request that's checked limits `min_outcomes` even if it's refused, unless it was too wide then.
- If the memory shrinks, a list is cut to it when it's next added to. A block keeps the outcomes that it
  was made on, and a waiting list only stops growing.

### Searches
- A search follows an outcome in a failing combination, and blocks one scope at most. The pause after it
  lasts 100 ms, or one outcome per 64 tracked combinations if that's sooner. If it blocks nothing, that
  count is at least one per 8 of the window's failures beyond the first 256.
- The pause also lasts until four times as long as the search seems to have taken, from its start.
  That's the longest step in my times within the next 32 outcomes. A step counts for at most 10 µs for
  each tracked combination and outcome. With 256 of those or more, it's ignored below 10 µs, and if it
  comes before any other outcome, it can count for as long as the last such wait. With fewer, it's
  ignored if it counts for less than 0.5 ms.
- A failing combination is a suspect if no one part of it explains that, and no part does better than
  luck would allow. A part that could be blocked by itself is preferred to the whole, until the rest has
  a quarter of `min_outcomes`.
- Before it's blocked, a suspect gets a closer look, at parts that are counted from its outcomes. Those
  include the ones beyond `max_width`, and the requests that have or lack some name, however many values
  it has. If it doesn't fail throughout, its worst part is judged in its place. If it's only a name that
  works, that's the worst part of the requests with the name. A search gives up after 16 such looks.
- A name also works in a slice if it clearly does in the slice's peers, which have other values for
  its names, while requests that lack it fail beside it there. That's unless the slice differs from
  those peers at odds of a billion to one, or its own requests with the name are failing on
  `min_outcomes`.
- Three things hold back a new block: a freed part (rule 8), a ramp's successes (rule 10) and late
  failures (rule 14). Suspects that a freed part holds back are looked at last. So are those that match
  a ramp's successes, unless one is the worst. A block takes in each block inside its suspect, oldest
  first, unless the last two things would then hold it back.
- If a suspect's scope would match a ramp's recent successes, its worst part with an attribute that
  they all lack is judged in its place.
- With `max_blocks` blocks, closed or ramping, a new fault displaces the one with the fewest failures in
  its evidence, if it has more than twice as many. Otherwise it isn't blocked.
- A block's evidence leaves out what the blocks inside it explained, even those that a narrowing
  chose and then widened in the same report.

### Trials
- A trial counts for all the closed blocks that it matches.
- A trial that's due may wait one more interval for a less familiar kind of request. If no request
  came during the last trial's wait, this one's starts with the first that does. While the latest trial
  is unanswered, every other one is drawn by lot from all the block's traffic, within the same wait.
- A block counts one outcome for each trial that it has let through, which must have exactly that
  trial's attributes, and ignores the others. But a failure that no trial awaits takes the place of
  the latest success that was counted with the same attributes.
- A block waits for its latest `max_outcomes` unreported trials, or its memory if that's more, and a
  ramp for as many requests. With five attributes, the default limits let those take about 35 MB in all.
- A block remembers its last trials and the last outcomes that it was made on, each up to its memory.
  Narrowing uses those, however old they are.
- An attribute's streak is how many of the outcomes that a block remembers have failed with it since
  one succeeded. If `max_width` is 2 or more, a pairing has one too, which counts half, rounded down.
  From 3 on it's stuck. A tie goes to a single attribute, and then to the one that sorts last.
- A block is wary if it's a relapse. So is a new or widened one that matches a trial which lifted,
  ramped or narrowed a block less than `idle_timeout` ago. Only the latest of those trials count, up to
  a block's memory.
- A wary block doubts the longest streak that isn't of its whole scope, if that's at least 2, and a few
  like it would outnumber the failures that it remembers. It aims a trial there after
  `recovery_trials` - 1 successes in a row (at least one), preferring a request like the last to fail.
- If what's in doubt is stuck and a trial isn't in it, that trial frees no part that has a remembered
  failure in any stuck streak. It can still free the rest, without what's in doubt.

### Narrowing and freed parts
- A part is freed when its last `recovery_trials` trials succeed. The requests that lack a name are a
  part if the last `recovery_trials` failed trials all had it. A run that would lift a block only frees
  that part, if its trials all lack a name that most of the block's outcomes had.
- If a success frees no other part, the rest of the scope is tried, which needs twice `recovery_trials`
  successes. Going back through the trials, each failure in it leaves out its longest streak, which has
  to be stuck. A few can be left out. Once a rest is freed, its first few failures with attributes that
  none of its latest successes had each leave those out too.
- What a narrowing leaves without enough evidence, or without room, is let through until it fails
  again. The successful trials that led to it count as new outcomes in the window.
- A narrowing only keeps off the part that it frees, and not other freed parts or a ramp's successes,
  since its blocks match nothing new.
- A freed part has the attributes that the trials which freed it share, and no name that they all lack.
  Those trials are its first successes, and it keeps the latest, up to a block's memory.
- Any number of freed parts are spared at once, each for one window. That starts afresh with each
  success that's reported in it, even of a blocked request, if the scope that it was freed from is then
  failing, on `min_outcomes`. Once its window has run out, a part is forgotten.
- A block may overlap a freed part if the window has outcomes in both, however few, and these fail at
  `failure_percent` or more. After the part's first window, a block may also name a value that none of
  its latest successes had.

### Ramps
- A ramping block has no more trials, and stops waiting for its unanswered ones. It keeps its evidence,
  `since`, `trials` and `next_trial`, and its outcomes stay out of the window. Any request that matches
  it keeps it from going idle, even one that another block decides.
- Which requests a step admits is drawn by lot, so kinds that come in rotation all get a turn. It depends
  only on their order, and not on their attributes or times.
- A step that's failing on `min_outcomes` moves down. One that's below the threshold on `recovery_trials`
  outcomes moves up, once it has lasted `ramp_step`. Each step starts afresh, and is announced as
  `:ramping`. A relapse is a fresh block, made on the first step's outcomes, and becomes the youngest.
- An outcome counts in one ramp at most. If several await its attributes, it goes to the one that
  admitted such a request at exactly its `sent`, or else to the one that would decide among them. A
  failure that no ramp awaits takes no success's place.
- If a closed block matches an admitted request by the time it's reported, no ramp counts the outcome.
  The ramp stops waiting for it if its `sent` is exactly when it was admitted.
- The outcomes that a ramp counts join the trials that its block remembers. When it moves to a lower
  step, it then narrows if a rest has every success among those, and twice `recovery_trials` or more.
  Some outcome that it leaves out has to be older than the latest success.
- A ramp remembers its last `recovery_trials` trials, and the successes that it counted in any step, up
  to a block's memory. Their age runs from their report, or from the ramp's start for the trials.

### Late outcomes
- A recovery is remembered from a lift, a narrowing or a ramp's start, and again from a ramp's end. A
  narrowing only clears the parts that it frees. A request that was sent at the very time that a block
  began was sent before it.
- An outcome from before a block that has been cleared of its kind counts for no ramp or freed part,
  even another block's. It can still answer the trial of an older closed block.
- Late failures of other kinds still count. But a new block that matches one of a recovery's trials has
  to be failing without those that were under way when that recovery's block began. Its evidence still
  shows them.
