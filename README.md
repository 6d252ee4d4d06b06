# scopebreaker
A circuit breaker that finds which combination of request attributes is failing, and blocks only that slice. If version 2 fails in one region, it refuses `region=eu, version=v2` and nothing else. The block widens if the fault spreads, and narrows or lifts as trial requests succeed.

Add it to a Stet project with `stet add PATH/TO/THIS/FOLDER local/scopebreaker`.

```stet
import local/scopebreaker { Attributes, Breaker, Outcome }

// Stands in for your real call.
fn send(region: Str) -> Outcome { if region == "eu" { :failure } else { :success } }

fn main() {
  var breaker = Breaker.new()
  for _ in 0..21 {
    for region in ["eu", "us"] {
      request = Attributes.of([("region", region), ("version", "v2")])
      if breaker.check(request, Clock.monotonic()) is :refuse(block) {
        Console.print("refused by {block}")
        continue
      }

      outcome = send(region)
      for change in breaker.report(request, outcome, Clock.monotonic()) { Console.print("{change}") }
    }
  }
}
```
```text
blocked region=eu, version=v2 (20 of 20 failed)
refused by region=eu, version=v2 (20 of 20 failed)
```
demo/main.stet follows a fault as it spreads and is mended. To watch it, run `stet build demo/main.stet -o tmp/demo && tmp/demo`.

## Calls
| Call | What it does |
|-|-|
| `Attributes.of(pairs)` | Describes a request by names and values, in any order. A scope has the same type, and matches each request that has all of its attributes. |
| `Breaker.new(policy)` | Makes a breaker. The policy can be left out. |
| `check(request, now)` | Returns `:allow(tally)` with the recent outcomes that no block explains, or else `:trial(block)` or `:refuse(block)`. A block has its `scope`, the `evidence` for it, its `trials`, `since` and `next_trial`. |
| `report(request, outcome, now)` | Records a `:success` or a `:failure`, and returns any changes to the blocks. Report every request that you send, trials and timeouts included. It fails with `TooManyAttributes`, and changes nothing, if that one request has more than `max_combinations` combinations (50 attributes, by default). |
| `report_sent(request, outcome, sent, now)` | The same, where `sent` is the time that you gave to `check`. Prefer it if requests overlap. With `report`, a slow request from before a block can pass for a trial that has the very same attributes, until that trial's own failure comes. |
| `blocks()`, `tracked_combinations()`, `policy()` | Show the breaker's state. |

The package reads no clock and uses no ports. To share a breaker among tasks, declare `shared port Service = Breaker`, provide it by `with Service = Breaker.new() { … }`, and call `Service.check` and `Service.report`.

## Policy
Change any of these, as in `Breaker.new(Policy { min_outcomes: 50, window: 30s })`. A policy that makes no sense, such as an empty window or a `min_outcomes` above `max_outcomes`, panics where it's built.

| Field | Default | Meaning |
|-|-|-|
| `min_outcomes` | 20 | The fewest outcomes that a scope is blocked on |
| `failure_percent` | 50 | The share of failures at which a scope is failing |
| `window` | 10s | How long an outcome counts. Lengthen it if a slice gets fewer than `min_outcomes` in that time |
| `trial_interval` | 1s | The least time between a block's trials |
| `recovery_trials` | 5 | How many trials in a row have to succeed |
| `idle_timeout` | 5m | How long a block lasts with no request matching it |
| `max_blocks` | 8 | The most scopes that are blocked at once |
| `max_width` | 3 | The most attributes in a combination that's counted |
| `max_combinations` | 20,000 | The most combinations that are tracked |
| `max_outcomes` | 10,000 | The most outcomes that are kept in the window |

At either of the last two limits, the oldest outcomes are forgotten early. So leave out attributes that never repeat, such as a request id: they shorten the breaker's memory, and a small slice may then never reach the minimum.

## How it decides
- **Blocking.** A combination is blocked if it's over the threshold, no one part of it explains that, and no part does better than luck would allow. The scope is every attribute that those outcomes share, so it can be longer than `max_width`.
- **Discounting.** A block takes its outcomes out of every other count. A broken region doesn't make the versions that run there look bad.
- **Widening.** If the rest of a wider scope fails too, one block replaces those inside it.
- **Narrowing.** Trials are spread over the kinds of request in a scope. When those in one part succeed, the block is replaced by narrower ones around what still fails. A working part that's one of hundreds of values, such as a single user, may not get enough trials to be found.

With five attributes and full tables, test/load.stet measures about 15 µs a request and 14 MB. A report that searches for a scope to block took up to 40 ms.

## What's proved
- A request is refused only if it matches an active block, which the verdict names. It's allowed, other than as a trial, exactly when it matches none.
- Every block's evidence shows at least `min_outcomes` outcomes, failing at the threshold or above. That the evidence is a true count of the outcomes in its scope is only tested.
- The tracked combinations never exceed `max_combinations`, nor the blocks `max_blocks`. (Narrowing briefly uses a second table, under the same limit.)
- The same attributes in any order make identical `Attributes`, which is all that a breaker sees of a request.
- A trial is let through only when every block that it matches is due for one, and it puts their next trials off by `trial_interval`.

## What's only tested
- The counts, the window and discounting, against a plain recount.
- Which scopes are chosen, and that they widen, narrow and lift. One test moves random faults around, and expects the blocks to settle on exactly the requests that fail.
- Tasks that share a breaker, and heavy traffic.

The counts are also checked against each other as they're used, and a mismatch would panic.
