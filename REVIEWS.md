# Reviews

The bugs below have been fixed, and so have the first of each review's points for the owner. The owner
accepts the other points as limits, which README.md gives.

## 2027-01-08, at 60d8220

### Bug: a program that imports the package can't be released
**Input.** Follow README.md in an empty folder, where PACKAGE is a clean clone of this project:
1. `stet new . tool`
2. `stet add PACKAGE local/scopebreaker`
3. Make README.md's first example src/main.stet, and remove the starter's other sources and tests.
4. `stet release`

**The right answer.** The package is added, and the program is released. SPEC.md asks for "a package
that other programs import", and README.md gives these steps. With the package at 1c837bd, just before
the work on `set_thresholds`, they end in `add: passed` and `release: passed`.

**What it did.** `stet add` exits with 3 and says that the package "is installed, but isn't fully
proved … Its author has to fix that". `stet release` exits with 1 and builds nothing:
```text
release: FAILED: the claim at deps/local.scopebreaker/core/ledger.stet:288 isn't proved.
```
The example never calls `set_thresholds`, so any user who upgrades can expect this. It happened in
two fresh projects. The user's `stet prove` fails too, with or without `--thorough`. `stet run` and
`stet build` work. `stet prove deps` passes, but the release still fails after it. This project's own
gate passed, so it doesn't catch this.

### For the owner to decide
README.md or NOTES.md names each of these, so they aren't counted as bugs. The policy starts as the
default, and requests come 10 ms apart.

1. **A valid `min_outcomes` can turn the breaker off, or keep a block for good.** Take requests with 11
   attributes, and set 100 and 50, as the ticket suggests. The call gives no error or warning.
   - In a total outage, all 6,000 reports then failed with `TooManyAttributes`, and nothing was blocked.
   - A region that had been blocked on 100 of 200 recovered, and was still blocked an hour later. It
     had passed 2,885 trials, and 357,115 requests were refused. Setting 20 again freed it in 5 trials.
   - README.md's first example doesn't catch `TooManyAttributes`. So in a service written like it, a
     number from the admin page can make every request fail, which the ticket wanted to rule out.
2. **Raising a number lifts a block in a real outage.** A region that had been healthy is blocked just
   as it reaches the threshold, so its evidence seldom meets a higher one. One that was blocked on 100
   of 200, and had failed 60 trials of 60, was lifted by setting 20 and 70. It was blocked again 20
   failures later. But a dead region with 5 requests a second was lifted by setting 100 and 50, and
   never blocked again, since it can't get 100 outcomes into a window. A ramp at 10% that's lifted in
   this way gets all its traffic at once.
3. **A withdrawn block's outcomes are lost,** though the ticket says that those which the breaker has
   "count under the new values". After 19 failures, set 21 and 50, and 2 more block the region. After
   20 failures, it takes 21 more.
4. **One freed tenant can leave an outage unblocked.** Everything fails, and then one tenant with a
   tenth of the traffic recovers, while 200 small ones don't. Ten minutes on there was no block, and all
   5,424 failing requests of the last minute were let through.

The limits on recovery that the ticket accepts aren't listed again. One was seen: with 160 of 200 tenants
broken, the other 40 were still shut out after 140 s.

### What was tried, with nothing else found
- 9,000 random runs of 4,000 requests, with tiny and huge limits, ramps, missing and repeated names, late
  and lost outcomes, and thresholds that keep changing. Nothing panicked, and the changes always added up
  to `blocks()`. A twin gave the same answers, though it had shuffled attributes, was set before its first
  request, and was set to the values in force before each report.
- 1,000 such runs without the call, here and at 1c837bd. They made the same changes, in about the same time.
- About 160 simulated incidents, with and without a ramp: a service that's 35% flaky, regional and total
  outages, partial recoveries, busy broken tenants and a fault beside a ramp. They had 20 to 5,000 requests
  a second, 4 to 44 attributes, and a change to a `min_outcomes` of 1 to 1,300 or a `failure_percent` of
  10 to 100. On the flaky service, setting 70 or 100 cut the refusals to about 1% or less. The slowest
  request took 110 ms.
- README.md's first example prints what it says, and its second compiles.

## 2027-01-08, second review, at 7a30027
This one left `set_thresholds` alone. It looked at optional attributes, the real clock, raised limits,
long runs and several cores. The release bug above is still there, and was seen again in a fresh project.

### Bug 1: when anonymous requests fail, signed-in users who never fail are blocked too
**Input.** The default policy. Request n is sent at n × 10 ms, checked, and unless it's refused, reported
at once with `report_sent`.
- If n % 5 is 0, it's `app=shop, user=U`, where U is n / 5 % 30. These always succeed.
- The others are just `app=shop`. They succeed until n is 3,000, and fail from then on.

**The right answer.** `app=shop` isn't blocked. README.md blocks a combination if "no one part of it
explains" its failures, and says that "the requests that lack some name count as a part". Here the
requests that lack `user` have every failure, and the rest have 200 successes of 200 in the window. With
10 or 20 users in place of 30, nothing is blocked. Nor is anything in the opposite case, where the
requests with a name fail and those without it work, which scopebreaker.tests covers.

**What it did.** At 36.24 s it returned `blocked app=shop (500 of 1000 failed)`. In the hour from the
fault's start, it refused 71,875 of the 72,000 signed-in requests. The same happened with 50, 100 and
1,000 users. With requests drawn at random, 60% or 80% of them anonymous, and 100 to 10,000 users, it
refused over 97% of the signed-in ones for the ten minutes that were tried.

README.md's limits on recovery say that the rest "may stay shut out" with requests that only lack an
attribute. That's about leaving a block. Here there was no wider outage, and the block shouldn't have
been made.

### Bug 2: on the real clock, slow searches run back to back and stall the caller
**Input.** One loop offers 1,000 requests a second, and gives `check` and `report_sent` fresh readings of
`Clock.monotonic()`, as README.md's example does. Sending takes no time.
- The policy is `Policy { window: 60s, max_outcomes: 100_000, max_combinations: 200_000 }`. README.md
  suggests both a longer window and more combinations.
- Requests have five attributes, drawn evenly from 5, 3, 2,000, 4 and 4 values.
- 1% of them fail for the first minute, and 45% after that.

**The right answer.** The loop keeps up, or nearly. NOTES.md has each search wait 100 ms or, with these
tables, one to three thousand outcomes. README.md says that a service just under the threshold makes a
request cost "about ten times as much", and a healthy one costs 20 µs here.

**What it did.** From 100 s until the run ended at 150 s, the loop spent nearly all its time in the
breaker. In the last 45 s it handled 2,395 requests of 45,000, and at worst 20 a second, which is 50 ms
each. Reports of up to 0.3 s followed one another with next to no pause. A shared breaker would hold up
every task in that way, healthy traffic included. With made-up times, which the timing programs in test/
use, like traffic cost under 2 ms a request.

Two other inputs stalled it too:
- The same policy, with one of the five values of the first attribute failing outright after the first
  minute. It fell 7 s behind, and handled 302 requests in one stretch of 5 s, before it had the one block.
- The default policy, with `region` and 13 flags of two values. 40% of requests are in `region=ok`, and
  the rest in 30 other regions. All fail from 5 s, and `ok` works again from 15 s. About 15 s after `ok`
  was freed, the loop fell behind, and it was still behind when the run ended at 120 s. It handled as few
  as 160 requests a second, and up to 12 reports in a row took over 50 ms each. A second run was alike.

### For the owner to decide
The policy is the default, except as said.

1. **Late timeouts block a region that has recovered, again and again.** At 100 requests a second, half in
   `eu`, that region hangs from 30 s to 90 s, and its requests time out after 60 s. It was first blocked at
   90 s, when it already worked. It then recovered 11 times in a minute, and after each but the last was
   blocked within a second, on requests whose `sent` was before the first block. 2,613 good requests
   were refused. Should an outcome that was sent before its scope recovered count?
2. **Just under the threshold, most traffic is refused.** The ticket knows of blocks by luck, at 14%. A
   service that fails 45% of its requests evenly, with eight attributes and 1,000 requests a second, had
   68% to 82% of them refused. With five attributes, 100 a second and a ramp, it was 64% in the second hour.
3. **A little junk slows a recovery.** If 0.5% to 5% of requests are for routes that never repeat and
   always fail, good traffic was refused for up to 85 s after a 20 s outage had ended. With 0.2% at 100
   requests a second, it was 6 s.
4. **A working tenth of the users can stay shut out for good.** README.md gives this limit for "one user
   in a hundred". After a total outage, 20 of 200 users recovered. In the second hour, `blocks()` had one
   block, nothing changed, and 99% of all requests were refused.
5. **The cost can keep growing in a long incident.** With a window of 60 s, 100 requests a second and 55%
   failing evenly, a request cost 0.5 ms in the second half hour, and 1.2 ms in the third. With the default
   window, it stayed under 10 µs for six hours.

### What was tried, with nothing else found
- About 2,400 random incidents of 990 s with known faults, which narrow and then end. They had up to eight
  attributes, which could be optional, skewed, repeated or of 1,000 values, up to seven faults, late
  outcomes, ramps and three thresholds. Eight minutes after a partial recovery, none refused a tenth of the
  working traffic, or let most of a sizable fault through. Four minutes after a full one, none refused anything.
- 6,000 runs with extreme policies (1 µs to endless durations, and limits of 1 to 2^56), times that go
  back or leap ahead, and odd names and values. Nothing panicked.
- Four cores that share one breaker as a `locked port`, from a project that imports the package, on the
  real clock. The broken region was blocked, ramped and lifted, and no other was refused.
- `check` on a very wide request that matches a block. That took 17 ms with 1,000 attributes, and 0.3 s
  with 5,000.
