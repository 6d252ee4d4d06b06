# scopebreaker
A circuit breaker that finds which combination of request attributes is failing, and blocks only that slice. If version 2 fails in one region, it refuses `region=eu, version=v2` and nothing else. The block widens if the fault spreads, and narrows or lifts as trial requests succeed.

Add it to a Stet project with `stet add PATH/TO/THIS/FOLDER local/scopebreaker`.

```stet
import local/scopebreaker { Attributes, Breaker, Outcome }

// Stands in for your real call.
fn send(region: Str) -> Outcome { if region == "eu" { :failure } else { :success } }

fn main() {
  var breaker = Breaker.new()
  for _ in 0..21 {
    for region in ["eu", "us"] {
      request = Attributes.of([("region", region), ("version", "v2")])
      sent = Clock.monotonic()
      if breaker.check(request, sent) is :refuse(block) {
        Console.print("refused by {block}")
        continue
      }

      outcome = send(region)
      changes = breaker.report_sent(request, outcome, sent, Clock.monotonic())
      for change in changes { Console.print("{change}") }
    }
  }
}
```
```text
blocked region=eu, version=v2 (20 of 20 failed)
refused by region=eu, version=v2 (20 of 20 failed)
```
demo/main.stet follows a fault as it spreads and is mended, and then a ramp. To watch it, run `stet build demo/main.stet -o tmp/demo && tmp/demo`.

## Calls
| Call | What it does |
|-|-|
| `Attributes.of(pairs)` | Describes a request by names and values, in any order. A scope has the same type, and matches each request that has all of its attributes. A name may have several values, so `feature=a, feature=b` matches a scope that names either. |
| `Breaker.new(policy)` | Makes a breaker. The policy can be left out. |
| `check(request, now)` | Returns `:allow(tally)` with the recent outcomes that no block explains, or else `:trial(block)`, `:admit(block)` or `:refuse(block)`. Send the request unless it's refused. A block has its `scope`, the `evidence` for it, its `trials`, `since` and `next_trial`. While it ramps, it also has its `share` and the tally of its `step`, which are otherwise 0 and empty. |
| `report_sent(request, outcome, sent, now)` | Records a `:success` or a `:failure`, and returns any changes to the blocks. `sent` is the time that you gave to `check`. Report every request that you send, trials and timeouts included. It fails with `TooManyAttributes`, and changes nothing, if the request is too wide for the policy (19 attributes or more, by default). |
| `report(request, outcome, now)` | The same, for requests that never overlap. Here a slow request from before a block can pass for a trial that has the very same attributes. `recovery_trials` such late successes lift the block, if they all come before a trial's failure does. Late failures also count against a scope that has recovered. |
| `set_thresholds(min_outcomes, failure_percent, now)` | Changes those two settings of a running breaker, and returns any changes to the blocks. It fails with `InvalidThresholds`, and changes nothing, unless they're from 1 to the error's `highest_min_outcomes` and from 1 to 100. |
| `blocks()`, `tracked_combinations()`, `policy()` | Show the breaker's state. |

The package reads no clock and uses no ports. To share a breaker among tasks, declare `shared port Service = Breaker`, provide it by `with Service = Breaker.new() { … }`, and call `Service.check`, `Service.report_sent` and `Service.set_thresholds`.

## Policy
Change any of these, as in `Breaker.new(Policy { min_outcomes: 50, window: 30s })`. A policy that makes no sense, such as an empty window or a `min_outcomes` above `max_outcomes`, panics where it's built.

| Field | Default | Meaning |
|-|-|-|
| `min_outcomes` | 20 | The fewest outcomes that a scope is blocked on |
| `failure_percent` | 50 | The share of failures at which a scope is failing |
| `window` | 10s | How long an outcome counts. Lengthen it if a slice gets fewer than `min_outcomes` in that time |
| `trial_interval` | 1s | The least time between a block's trials |
| `recovery_trials` | 5 | How many trials in a row have to succeed |
| `ramp` | empty | The percentages of traffic that a recovered scope gets back in turn. They must rise strictly, from 1 to 99 |
| `ramp_step` | 5s | The least time before a ramp moves up. It must be positive |
| `idle_timeout` | 5m | How long a block lasts with no request matching it |
| `max_blocks` | 8 | The most scopes that are blocked at once |
| `max_width` | 3 | The most attributes in a combination that's tracked. A wider one is only found inside a tracked one that's failing |
| `max_combinations` | 20,000 | The most combinations that are tracked |
| `max_outcomes` | 10,000 | The most outcomes that are kept in the window |

At either of the last two limits, the oldest outcomes are forgotten early. So leave out attributes that never repeat, such as a request id: they shorten the breaker's memory, and a small slice may then never reach the minimum.

The window always has room for `min_outcomes`. To keep that so, a report is rejected if 1 + `min_outcomes` × C exceeds `max_combinations`, where C counts the request's combinations of 1 to `max_width` attributes. The defaults admit 18 attributes, and a `max_width` of 2 admits 44. For more, lower `max_width` or raise `max_combinations`. `check` takes any request.

## Changing the thresholds
A service that's flaky all over can get slices blocked by luck. To ask for more evidence, or for less, without a restart:

```stet
import local/scopebreaker { Breaker }

fn on_admin_form(edit breaker: Breaker, min_outcomes: Int, failure_percent: Int) {
  changes = breaker.set_thresholds(min_outcomes, failure_percent, Clock.monotonic()) catch e {
    Console.print("not changed: {e}")
    return
  }

  for change in changes { Console.print("{change}") }
}
```
The new values apply at once, to the outcomes that the breaker has and to those still under way. The call blocks nothing new, which is left to later reports.

- **Raising either number can lift blocks.** One whose evidence falls short of the new values is `:withdrawn`, even if it's ramping or its trials keep failing. Its outcomes are lost, so a real fault is only blocked again on `min_outcomes` new ones, which a quiet slice may never get into a window. A ramp that's withdrawn gets all its traffic at once. Other blocks keep their evidence, trials, ramps and times.
- **A higher `min_outcomes` admits fewer attributes,** by the rule above. With the default limits, 100 admits ten, and 800 only four. So a value is refused if it would make too wide any request that this breaker has checked or recorded, leaving out those that were too wide at the time. The error's `highest_min_outcomes` is the most that would do, and is never above `max_outcomes`.
- **One wide request sets that ceiling for good.** After a single request with 11 attributes it's 86, and after one with 18 it's 20. Only a new breaker starts afresh.

With full tables, test/thresholds.stet measures a few µs for the call, and about 20 ms for the slowest report after it.

## How it decides
- **Blocking.** A combination is blocked if it's over the threshold, no one part of it explains that, and no part does better than luck would allow. The requests that have some name count as a part, however many values it has, and so do those that lack it. The scope is every attribute that those outcomes share, so it can be longer than `max_width`. A block on everything needs no extra evidence, so if two failing users are all the traffic in a window, everyone is blocked until trials show otherwise.
- **Failures that no scope can name.** A scope can't say that a name is missing. So if anonymous requests fail while those with a `user` work, nothing is blocked, and the failing requests get through. To have them blocked, give them a value such as `user=none`. A small slice, such as one route, is judged along with the other routes, since it may have had no signed-in request by luck. A flag with a single value has no such peers, so its own outcomes decide.
- **Just under the threshold.** Slices of a service that fails 45% of its requests evenly get blocked by luck, which refused up to 82% of its traffic. Raise the thresholds for such a service.
- **Discounting.** A block takes its outcomes out of every other count. A broken region doesn't make the versions that run there look bad.
- **Widening.** If the rest of a wider scope fails too, one block replaces those inside it.
- **Narrowing.** Trials are spread over the kinds of request in a scope. When those in one part succeed, the block is replaced by narrower ones around what still fails.
- **Busy parts that stay broken.** A part can also be the rest of a scope, such as every tenant but a few big ones. It's freed by twice `recovery_trials` successes, if each trial that failed among them has an attribute, or a pairing, that keeps failing. The broken parts are then blocked one by one, each on `min_outcomes` of its own. With five broken tenants and 200 small ones, that typically takes 30 s.
- **Sparing.** A part that trials have freed comes first, even if failing traffic then gets through, so one freed tenant can leave an outage unblocked. New and widened blocks keep off it for one window. That starts afresh with each of its successes, if the scope that it was freed from is then still failing. There are two exceptions:
  - A block may overlap the part if the window has outcomes in both, however few, and these fail at `failure_percent` or more.
  - After the first window, a block may name a value that none of the part's latest successes had. It remembers ten times the larger of `min_outcomes` and `recovery_trials`, which is 200 by default.
- **Lifting.** A block lifts, or starts its ramp, when `recovery_trials` trials in a row succeed. If they all lack a name that most of its traffic had, it only narrows. A trial with no outcome means nothing, since it may have hung. So it slows a recovery down, and a block stays for as long as all of its traffic is unreported or rejected. While trials go unanswered, every other one is drawn from all of the scope's traffic, so that such a kind of request can't take them all.
- **Late outcomes.** Once trials have cleared a kind of request, by a lift, a ramp or a narrowing, an outcome whose `sent` is from before that block began no longer counts. So the timeouts of a hang don't block a region again after it has recovered. Late failures of other kinds still count, but can't be why a block takes back the requests that passed those trials. A recovery is remembered for `idle_timeout`, and at most the latest `max_outcomes` of them are (10,000 by default). This needs `report_sent`.
- **A second recovery.** Quiet traffic can pass the trials for a scope that's mostly broken. So a block that has relapsed, or come back within `idle_timeout`, aims the last trial of a run at the busy attribute or pairing that has failed most. If that fails or doesn't come, only the rest is freed. An overloaded scope passes that trial like any other.

Recovery has these limits:
- A working part that's one of very many values, such as one user in a hundred, may never be found by trials. Even a working tenth of 200 users stayed shut out for an hour. The same goes for one that only comes in short bursts, more than two trial intervals apart, amid steady traffic that fails.
- A little junk slows a recovery. If 0.5% to 5% of requests are for routes that never repeat and always fail, it can take 85 s in place of 6 s.
- Outcomes can't always tell the broken parts from the rest:
  - If the broken requests only lack an attribute, no scope names them, and the rest may stay shut out with them. It also may if they're in more than 16 parts (or `max_blocks`, if that's more), or if only three or more attributes together set them apart.
  - A part that fails only three times in four often passes a trial, so settling can take minutes.
  - If one tenant sends for seconds on end, an overload or a flap during its run looks like a fault of its own. The others may then be freed with no ramp, as they are if a busy part goes away after a relapse.
  - A value that the rest's trials happened not to have, such as a route, can be blocked along with the broken parts until its own trials clear it. That can take a minute or two, and uses a place meanwhile.
- With more broken parts than places, the rest is freed, but the whole scope may be blocked again once it's no longer spared.
- A part that's too quiet to succeed in every window may be blocked again.
- A stray failure can cost a freed part a slice for a while. If 1% of a small region's requests fail while 30 others are down, it typically loses about an eighth of them, and seldom over a third.
- A freed part is the requests with all the attributes that its trials share. If they share one by chance, such as a route, the rest has to be freed by its own trials. That's rare with two other attributes of four values, but usual with a dozen flags.
- Only a freed part's latest successes count. After its first window, a value that's missing from them can be blocked, even if an older success in the window had it. So a part with hundreds of users loses some of them for a while.

## Costs
Searching for a block gets at most about a quarter of your time, since each search is followed by a pause three times as long. So where searches are slow, a block may come later by up to four times one search. That's about 0.2 s with the default policy and five attributes, 1 to 2 s with 14 attributes, and 2 s with ten times the default limits. A fault that takes several searches to settle pays that for each. The report that searches still takes as long as its search, and one that blocks a full window of 14 attributes took 0.8 s. slow/clock.stet measures these on the real clock.

The breaker only sees a search's time in the readings that you give it, so give each call a fresh one. A lull just after a search looks the same, and can put off the next by up to about a second with the default limits. Searches that are far slower than their tables suggest take a few tries to be believed.

With five attributes and full tables, test/load.stet measures about 15 µs a request and 14 MB. A report that searches for a scope to block took up to 40 ms. While a service fails at just under the threshold, searches keep running, and a request costs about ten times as much. They also keep running while a freed part lets failing traffic through, where test/freed.stet measures 10 to 50 µs a request. With 14 attributes, that was about 0.3 ms, and a search took 0.2 s or more. With 18 of 30 values each, the window is too short to block a broken tenant at all, and at 20 requests a second, each cost about 20 ms. With a window of 60 s, the cost can keep growing through a long incident, and passed 1 ms a request in its second hour.

## Ramps
Use a ramp if a scope can fail from too much load. An overloaded region passes its trials because it's idle, gets all its traffic at once, and falls over again. `Policy { ramp: [10, 25, 50] }` gives that traffic back in steps. Offered 200 requests a second, a region with room for 80 serves 14 without a ramp, and 34 with that one.

A scope that flaps, failing and recovering whatever its load, will serve less with a ramp, since it spends its good spells on a part of its traffic. Every recovery also takes at least `ramp_step` longer for each step, and more if the scope is quiet.

- **Steps.** A block starts closed. When its trials would lift it, it starts ramping instead, and has no more trials. Each step admits its share of the requests and refuses the rest. Their places are drawn by lot, so kinds of request that come in rotation all get a turn. A part that a narrowing frees gets its traffic at once.
- **Moves.** Only the outcome of an admitted request moves a ramp, and its `sent` must be later than the ramp's start. A step that's failing on `min_outcomes` moves down. One that's below the threshold on `recovery_trials` outcomes moves up, once it has lasted `ramp_step`. Each step starts afresh, and is announced as `:ramping`. Above the last, the block lifts as `:recovered`. Below the first, it's `:relapsed`, and is a fresh closed block made on that step's outcomes.
- **A broken part.** A ramp that has moved down a step also narrows, if the failures that it remembers are all in a few parts that never succeed, while other requests do. Otherwise such a part could keep it between steps for good.
- **Other blocks.** If closed blocks match a request, they alone decide it, and no ramp counts its outcome. Otherwise the ramp with the lowest share decides, or the oldest on a tie. A ramping block keeps its place and its evidence, its outcomes stay out of the window, and it can expire or be displaced.
- **Faults beside a ramp.** A ramp remembers its latest successes (200 by default), starting with the trials that began it. No new or widened block may match one that's less than a window old, so a fault is blocked by a scope that keeps off them. Where there's none, as when the failing requests only lack an attribute that the ramp has, those get through until the ramp ends.

With five attributes, test/ramps.stet measures about 10 µs a request during a ramp. While a ramp holds back a fault, searches keep running. That took 40 µs to about 1 ms a request, and with 18 attributes a search took up to 0.2 s.

## What's proved
Here a *new* block is one that's announced as `:blocked` or `:widened`, and not one that a narrowing or a relapse makes.

- **Refusals.** A request is refused only if it matches an active block, which the verdict names. It gets `:allow` exactly when it matches none. When a block goes idle, and so stops being active, is only tested.
- **Evidence.** Every block's evidence has at least `min_outcomes` outcomes and fails at the threshold or above, by the values now in force. It never shows more failures or more successes than have ever been reported in its scope. A new block's evidence is the exact count of the window's outcomes in its scope. Which outcomes a narrowed or relapsed block counts is only tested.
- **Discounting.** The window only holds outcomes that were reported, and none from a blocked scope. Each tracked combination's tally is a true count of the window, as is the one in `:allow`. That a narrowing leaves out what other blocks explain is only tested.
- **Limits.** There are never more than `max_blocks` blocks, or `max_combinations` tracked combinations. That leaves out the temporary tables of a search or a narrowing, and one tally for each scope wider than `max_width` that a part was lately freed from.
- **Room.** Making room for an outcome never takes the window below `min_outcomes`. A report is rejected exactly when it has too many attributes, by the rule under Policy, and it then changes nothing.
- **Sparing.** No new block matches a success that a spared part remembers, unless the window shows the part failing where the two overlap. How long a part is spared, which requests are in it, and the wider protection of its first window are only tested.
- **Order.** The same attributes in any order make identical `Attributes`, which is all that a breaker sees of a request.
- **Spacing.** A trial is let through only when every closed block that it matches is due for one, and it puts their next trials off by `trial_interval`. No call brings a trial forward. A block on a scope that had none waits a whole interval for its first trial. That a relapsed block does is only tested.
- **Lifting.** A closed block is only announced as recovered, ramping or narrowed on a success with the exact attributes of one of its unanswered trials. With `report_sent`, that request was also sent after the block began. That it takes `recovery_trials` of those in a row is only tested.
- **Shares.** A ramp's step admits its share of the requests that it decides, rounded up or down. Of the blocks that match a request, the oldest with the lowest share decides, and no other's share is used up. With no `ramp`, no block ever ramps.
- **Moves.** A ramp starts at its first step. It only moves, lifts or relapses on an outcome that was sent after it began, with the exact attributes of an admitted request that's unanswered. It then moves one step, in the direction that the step's tally and age call for. It only narrows as it moves down. Which ramp gets an outcome that several blocks match, if any does, is only tested.
- **Faults beside a ramp.** No new block matches a success that a ramp remembers from less than a window ago.
- **Thresholds.** `set_thresholds` fails exactly when a number is out of range, or `min_outcomes` is too high for the widest request that the breaker has noted, and then changes nothing. Otherwise it changes just those two settings, and no other call changes any. It blocks nothing. Active blocks that meet the new values are untouched, and the others are announced as withdrawn. A breaker that's set before any other call is identical to one that was made with those values. That the call keeps the window and the freed parts, and that setting the values in force changes no later answer, are only tested.
- **Accepted requests.** Once a request has been checked or recorded without being too wide, no report of it, or of one with no more attributes, is ever rejected. That no other request lowers the ceiling, and the number in the error, are only tested.
- **Late failures.** A failure that was sent before a block, and is of a kind that a remembered recovery cleared, stays out of the window, and blocks and relapses nothing. That each recovery is remembered, which kinds it clears, and that late failures of other kinds can't take one back, are only tested.

These gaps apply throughout, and are only tested:
- **That anything happens.** No proof says that a fault ever gets blocked, or that a block ever gets a trial, moves up, narrows or lifts.
- **That the changes tell the whole story.** The rules on new blocks, lifting and moves are proved of the changes that a report returns. That the blocks change in just those ways isn't proved.
- **What's remembered.** That's which outcomes stay in the window, and which successes a freed part or a ramp keeps.
- **That no call panics.** The proofs cover the calls that return.

## What's only tested
- Every block's exact evidence, trials and step, and when it has to lift, narrow, move on its ramp or expire, against a plain model (model.tests), also while the thresholds change. A trial that's due comes within an interval of the first request that could have had it.
- Which scopes are chosen. One test moves random faults around every 240 s, with and without stray failures, slow outcomes and lost ones. From 90 s on (180 s with a ramp), it expects exactly the failing requests to be blocked, and traffic that keeps working is never refused. Another checks that a lone fault gets nothing outside it blocked, at any `max_width` up to 3. With two faults or stray failures, a slice that works can be blocked until trials clear it, most often in a breaker's first outcomes.
- That a part which recovers gets its traffic back while up to seven others stay down, or in one shape of outage, 30. With up to 40 down, no new block refuses what it has just sent. The model checks each new block against the rules for sparing.
- That quiet traffic gets through, and just the broken requests end up blocked, while up to eight busy values or two pairings stay broken. The requests come at random, in rotation or in runs, with and without a ramp. Regions that are overloaded or fail throughout are still protected.
- That a recovered slice gets its traffic back when some outcomes are late, rejected or never reported, or the traffic comes in bursts.
- That kinds of request in rotation all get a turn, for every share and up to 64 kinds, and some rotations of up to 1,000. That an overloaded region serves more with a ramp, and that a fault beside one is still blocked.
- That signed-in requests which work are never refused while anonymous ones fail, with up to 10,000 users and 50 routes, and that a fault beside them is still blocked.
- That searches which are made to take 1 ms to 1 s leave most of the time, and that the timeouts of a hang never block again what has passed its trials.
- Tasks that share a breaker, heavy traffic, and the cost of requests with up to 30 attributes.

Two checks take over a minute, so `stet test` leaves them out. Before you hand out a new version, run `slow/import.sh`, which adds the package to a new project and releases the first example. `stet build slow/clock.stet -o tmp/clock && tmp/clock` checks that a loop keeps up on the real clock.

## What's checked at run time
A `Policy` is checked where it's built. The counts are also checked against each other as they're subtracted, and a mismatch would panic.
