# scopebreaker
This Stet package is a circuit breaker that blocks only the slice of your traffic that's failing. If version 2 of a service fails in one region, it refuses `region=eu, version=v2` and lets everything else through. The block widens if the fault spreads, and narrows or lifts as the service recovers.

## An example
Make a project with `stet new . tool empty`, and add the package with `stet add PATH/TO/THIS/FOLDER local/scopebreaker`. Save this as src/main.stet, and run it with `stet run src/main.stet`. It asks the breaker before each request, and then reports how the request went.

```stet
import local/scopebreaker { Attributes, Breaker, Outcome }

// Stands in for your real call.
fn send(region: Str) -> Outcome { if region == "eu" { :failure } else { :success } }

fn main() {
  var breaker = Breaker.new()
  for _ in 0..21 {
    for region in ["eu", "us"] {
      request = Attributes.of([("region", region), ("version", "v2")])
      sent = Clock.monotonic()
      if breaker.check(request, sent) is :refuse(block) {
        Console.print("refused by {block}")
        continue
      }

      outcome = send(region)
      changes = breaker.report_sent(request, outcome, sent, Clock.monotonic())
      for change in changes { Console.print("{change}") }
    }
  }
}
```
```text
blocked region=eu, version=v2 (20 of 20 failed)
refused by region=eu, version=v2 (20 of 20 failed)
```
For a longer story, run `stet build demo/main.stet -o tmp/demo && tmp/demo` in this folder.

## How it works
You describe each request by its *attributes*, which are names with values, in any order. A name may have several values. A *scope* is also a set of attributes, and it matches each request that has them all.

**Blocking.** The breaker keeps the *outcomes* that you report, each a success or a failure, for a *window* of ten seconds. It counts them for each *combination* of up to three attributes. A combination is *failing* if it has at least 20 outcomes and half or more are failures. The breaker then *searches* for one that fails throughout, and not just in one part, and blocks the attributes that all its outcomes share. Those outcomes are the block's *evidence*. They leave every other count, so a broken region doesn't make its versions look bad. If the rest of a wider scope fails too, the block *widens* to that.

**Recovering.** A block refuses the requests in its scope, apart from one *trial* a second. Five successful trials in a row lift it, and so do five minutes in which no request matches it. If the trials only succeed in a part of the scope, the block *narrows* to what still fails. What it lets go is a *freed part*, which may be one region, or every tenant but a few big ones. A freed part is *spared*: new blocks keep off it while it goes on succeeding and the outage around it lasts.

**Ramps.** An overloaded region passes its trials because it's idle, gets all its traffic back, and falls over again. A *ramp*, such as `Policy { ramp: [10, 25, 50] }`, prevents that. A block starts *closed*, and when its trials would lift it, it admits those percentages of its requests in turn. Each *step* moves up if its requests succeed, and down if they fail. Above the last step the block lifts, and below the first it *relapses*, which closes it again. New blocks keep off a ramp's recent successes.

**Late outcomes.** The timeouts of a hang can arrive long after it has ended. So once trials have cleared a kind of request, the breaker remembers that *recovery*, and ignores outcomes of that kind which were sent before the block began.

## Calls
| Call | What it does |
|-|-|
| `Attributes.of(pairs)` | Describes a request or a scope. |
| `Breaker.new(policy)` | Makes a breaker. You can leave the policy out. |
| `check(request, now)` | Returns `:allow(tally)` if no block matches, with a count of the window's outcomes. Otherwise it returns `:trial(block)`, a ramp's `:admit(block)`, or `:refuse(block)`. Send the request unless it's refused. |
| `report_sent(request, outcome, sent, now)` | Records a `:success` or a `:failure`, and returns any changes to the blocks. `sent` is the time that you gave to `check`. Report every request that you send, trials and timeouts included. |
| `report(request, outcome, now)` | Does the same for requests that never overlap. |
| `set_thresholds(min_outcomes, failure_percent, now)` | Changes those two settings, the *thresholds*, at once, and returns any changes to the blocks. It blocks nothing new, but *withdraws* each block whose evidence now falls short. |
| `blocks()`, `tracked_combinations()`, `policy()` | Show the breaker's state. |

A block shows its `scope`, `evidence`, `trials`, `since` and `next_trial`. It also has the `share` of requests that it admits and the tally of its `step`, which are 0 and empty while it's closed.

The package reads no clock and uses no ports, so give each call a fresh reading of the time. To share a breaker among tasks, declare `shared port Service = Breaker`, provide it by `with Service = Breaker.new() { … }`, and call `Service.check` and the others.

## Policy
The numbers above are defaults, which you can change as in `Breaker.new(Policy { min_outcomes: 50, window: 30s })`. A policy that makes no sense, such as an empty window or a `min_outcomes` above `max_outcomes`, panics where it's built.

| Field | Default | Meaning |
|-|-|-|
| `min_outcomes` | 20 | The fewest outcomes that a scope is blocked on |
| `failure_percent` | 50 | The share of failures at which a scope is failing |
| `window` | 10s | How long an outcome counts |
| `trial_interval` | 1s | The least time between a block's trials |
| `recovery_trials` | 5 | How many trials in a row have to succeed |
| `ramp` | empty | The percentages of a ramp's steps, which must rise strictly, from 1 to 99 |
| `ramp_step` | 5s | The least time before a ramp moves up, which must be positive |
| `idle_timeout` | 5m | How long a block lasts with no request matching it, and how long a recovery is remembered |
| `max_blocks` | 8 | The most scopes that are blocked at once |
| `max_width` | 3 | The most attributes in a combination that's counted |
| `max_combinations` | 20,000 | The most combinations that are counted |
| `max_outcomes` | 10,000 | The most outcomes in the window, and the most recoveries that are remembered |

## Limits
**Requests and reports**
- A report fails with `TooManyAttributes` if its request has 19 attributes or more, though `check` takes any. In general, 1 + `min_outcomes` × C must not exceed `max_combinations`, where C counts the request's combinations of 1 to `max_width` attributes. A `max_width` of 2 allows 44 attributes.
- At `max_combinations` or `max_outcomes`, the oldest outcomes are forgotten early. So leave out attributes that never repeat, such as a request id. With 18 attributes of 30 values each, too few outcomes are kept to block a broken tenant.
- A trial that's never reported slows a recovery, and a block stays for as long as all its traffic is unreported or rejected.
- With `report`, slow successes from before a block can pass for its trials and lift it, and late failures count against a scope that has recovered. With `report_sent`, those failures only count once the recovery is forgotten.

**Thresholds**
- `set_thresholds` fails with `InvalidThresholds` unless `failure_percent` is from 1 to 100, and `min_outcomes` is from 1 to the error's `highest_min_outcomes`. That's at most `max_outcomes`, and leaves room for every request that the breaker has ever accepted. One with 11 attributes lowers it to 86 for good, and one with 18 to 20.
- Raising either number can lift a block in a real outage. Its traffic returns at once, with no ramp, and it's only blocked again on `min_outcomes` new outcomes.

**Blocking**
- A slice that gets fewer than `min_outcomes` in a window isn't blocked by itself, so lengthen the window for it. A fault of more than `max_width` attributes is only found inside a counted combination that's failing. Once there are `max_blocks` blocks, only a much larger fault displaces one.
- A block on everything needs no extra evidence, so if two failing users are all the traffic in a window, everyone is blocked.
- A scope can't say that a name is missing. If anonymous requests fail while those with a `user` work, nothing is blocked, so give them a value such as `user=none`. A slice that had no signed-in request by luck can still be blocked if it's named by a flag with a single value.
- A service that fails evenly, just under the threshold, gets slices blocked by luck. At 45%, that refused up to 82% of its traffic, so raise the thresholds for it. Two faults at once, or stray failures, can also get a working slice blocked until trials clear it.
- Sparing comes first, so one freed tenant can leave an outage unblocked. A fault that no scope can set apart from a ramp's successes also gets through, until the ramp ends.

**Recovering**
- Trials may never find a working part that's one of very many values, or that comes in short bursts more than two trial intervals apart amid failing traffic. Even a working tenth of 200 users stayed shut out for an hour.
- Working requests may stay shut out with broken ones that only lack an attribute, that take three or more attributes to name, or that are in more than 16 parts (or `max_blocks`, if that's more). With more broken parts than `max_blocks`, the whole scope may be blocked again later.
- Freeing 200 small tenants from five broken ones typically takes 30 s. Parts that fail only three times in four can take minutes. If 0.5% to 5% of requests are junk that never repeats and always fails, a recovery can take 85 s in place of 6 s.
- A narrowing goes by what its trials happened to have. A route that they all missed can be blocked for a minute or two. If they all shared a value, as is usual with a dozen flags, other values need their own trials.
- A freed part may be blocked again if it's too quiet to succeed in every window. Only its latest successes (200 by default) protect it, so a part with hundreds of users loses some for a while. If 1% of its requests fail during a wide outage, it typically loses an eighth of them, and seldom over a third.
- A ramp adds at least `ramp_step` for each step, and more if the scope is quiet. A scope that fails on and off whatever its load serves less with one.
- A freed part gets no ramp. If one tenant sends for seconds on end, an overload can look like its fault, and the others are then freed at once. So they are if a busy part goes away after a relapse.

**Time and memory**
- With five attributes and full tables, a request costs about 15 µs, a breaker takes 14 MB, and a report that searches takes up to about 40 ms. With 14 attributes, a search took up to 0.8 s. Tasks that share the breaker all wait for it.
- Each search is followed by a pause three times as long, so searches get at most about a quarter of your time. Each can delay a block by about 0.2 s, or by up to 2 s with 14 attributes or ten times the default limits. A lull just after a search looks like a slow one, and can add a second. Unusually slow searches take a few tries to get their full pause.
- Searches keep running while failures can't be blocked: just under the threshold, or beside a freed part or a ramp. A request then costs from 10 µs to 1 ms, and cost 20 ms with 18 attributes at 20 requests a second. With a window of 60 s, the cost can keep growing for hours.

## What's proved
The compiler proves these for every call that returns. A *new* block is one that's announced as `:blocked` or `:widened`.

- **Refusals.** A request is refused only if it matches a block that hasn't gone idle, which the verdict names. It gets `:allow` exactly when it matches none.
- **Evidence.** Every block's evidence meets the thresholds that are now in force, and never shows more failures or successes than were reported in its scope. A new block's evidence is the exact count of its scope in the window.
- **Counts.** The window only holds outcomes that were reported, and none from a blocked scope. Each combination's count is true of the window, and so is the one in `:allow`.
- **Order.** The same attributes in any order make identical `Attributes`, which is all that a breaker sees of a request.
- **Room.** There are never more than `max_blocks` blocks or `max_combinations` counted combinations, and making room never takes the window below `min_outcomes`. That leaves out temporary tables, and one count for each wide scope that a part was lately freed from.
- **Rejections.** A report is rejected exactly when it has too many attributes, and it then changes nothing. Once a request has been checked or reported without having too many, no report with that many or fewer is ever rejected.
- **Trials.** A trial is only let through when every closed block that it matches is due for one, and it puts their next off by `trial_interval`. No call brings one forward, and a block on a scope that had none waits a whole interval.
- **Lifting.** A closed block is only announced as recovered, ramping or narrowed on a success with the exact attributes of one of its unanswered trials. With `report_sent`, that request was also sent after the block began.
- **Shares.** Of the blocks that match a request, the oldest with the lowest share decides, and no other's share is used up. A step admits its share of those requests, rounded up or down. With no `ramp`, no block ever ramps.
- **Steps.** A ramp starts at its first step, and moves one at a time, as the step's outcomes and age call for. It only moves on an outcome that was sent after it began, with the attributes of an unanswered request that it admitted. It only narrows as it moves down.
- **New blocks.** None matches a success that a ramp remembers from less than a window ago. None matches a success that a spared part remembers, unless the window shows the part failing where the two overlap.
- **Late failures.** One that was sent before a block, and is of a kind that a remembered recovery cleared, stays out of the window, and blocks and relapses nothing.
- **Thresholds.** `set_thresholds` fails exactly when a number is out of range or leaves no room for the widest request that the breaker has noted, and it then changes nothing. Otherwise it changes just those two settings, which no other call does. It blocks nothing, announces the blocks that fall short as withdrawn, and leaves the others untouched unless they've gone idle. A breaker that's set before any other call is identical to one that was made with those values.

## What's only tested
- **That anything happens.** No proof says that a fault is ever blocked, or that a block gets a trial, narrows, moves up, lifts or goes idle. Nor is it proved that lifting takes `recovery_trials` successes, or that a relapsed block waits for its first trial. The tests compare these with a plain model of the rules, in model.tests.
- **Which scopes are chosen.** Simulations expect just the failing requests to end up blocked. They have moving faults, busy parts that stay broken, anonymous failures, overloads, hangs, and outcomes that are late or lost.
- **That the changes tell the whole story.** The rules on new blocks, lifting and steps are proved of the changes that a report returns, and not of the blocks themselves.
- **What's remembered.** That's which outcomes stay in the window, which a narrowed or relapsed block counts, and which ramp gets one that several blocks match. It's also what a freed part or a ramp keeps, who is spared and for how long, and each recovery, including that late failures of other kinds can't take one back.
- **The rest of `set_thresholds`.** It keeps the window and the freed parts, setting the values in force changes no later answer, and its error names the highest minimum that accepted requests allow.
- **Running.** The pauses after searches, the costs, sharing among tasks, and that no call panics are only tested. The counts are also checked against each other at run time, and a mismatch would panic.

## Working on the package
Start with scopebreaker.stet, which has the public calls, and NOTES.md, which has the finer rules. A change has to pass `stet prove --thorough` and `stet test --thorough --scripts`.

Run two slower checks before you hand out a new version. `slow/import.sh` adds the package to a new project and releases the example above. `stet build slow/clock.stet -o tmp/clock && tmp/clock` checks that a loop keeps up on the real clock.
