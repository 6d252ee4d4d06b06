# Reviews

## 2027-01-08, at 60d8220

### Bug: a program that imports the package can't be released
**Input.** Follow README.md in an empty folder, where PACKAGE is a clean clone of this project:
1. `stet new . tool`
2. `stet add PACKAGE local/scopebreaker`
3. Make README.md's first example src/main.stet, and remove the starter's other sources and tests.
4. `stet release`

**The right answer.** The package is added, and the program is released. SPEC.md asks for "a package
that other programs import", and README.md gives these steps. With the package at 1c837bd, just before
the work on `set_thresholds`, they end in `add: passed` and `release: passed`.

**What it did.** `stet add` exits with 3 and says that the package "is installed, but isn't fully
proved … Its author has to fix that". `stet release` exits with 1 and builds nothing:
```text
release: FAILED: the claim at deps/local.scopebreaker/core/ledger.stet:288 isn't proved.
```
The example never calls `set_thresholds`, so any user who upgrades can expect this. It happened in
two fresh projects. The user's `stet prove` fails too, with or without `--thorough`. `stet run` and
`stet build` work. `stet prove deps` passes, but the release still fails after it. This project's own
gate passed, so it doesn't catch this.

### For the owner to decide
README.md or NOTES.md names each of these, so they aren't counted as bugs. The policy starts as the
default, and requests come 10 ms apart.

1. **A valid `min_outcomes` can turn the breaker off, or keep a block for good.** Take requests with 11
   attributes, and set 100 and 50, as the ticket suggests. The call gives no error or warning.
   - In a total outage, all 6,000 reports then failed with `TooManyAttributes`, and nothing was blocked.
   - A region that had been blocked on 100 of 200 recovered, and was still blocked an hour later. It
     had passed 2,885 trials, and 357,115 requests were refused. Setting 20 again freed it in 5 trials.
   - README.md's first example doesn't catch `TooManyAttributes`. So in a service written like it, a
     number from the admin page can make every request fail, which the ticket wanted to rule out.
2. **Raising a number lifts a block in a real outage.** A region that had been healthy is blocked just
   as it reaches the threshold, so its evidence seldom meets a higher one. One that was blocked on 100
   of 200, and had failed 60 trials of 60, was lifted by setting 20 and 70. It was blocked again 20
   failures later. But a dead region with 5 requests a second was lifted by setting 100 and 50, and
   never blocked again, since it can't get 100 outcomes into a window. A ramp at 10% that's lifted in
   this way gets all its traffic at once.
3. **A withdrawn block's outcomes are lost,** though the ticket says that those which the breaker has
   "count under the new values". After 19 failures, set 21 and 50, and 2 more block the region. After
   20 failures, it takes 21 more.
4. **One freed tenant can leave an outage unblocked.** Everything fails, and then one tenant with a
   tenth of the traffic recovers, while 200 small ones don't. Ten minutes on there was no block, and all
   5,424 failing requests of the last minute were let through.

The limits on recovery that the ticket accepts aren't listed again. One was seen: with 160 of 200 tenants
broken, the other 40 were still shut out after 140 s.

### What was tried, with nothing else found
- 9,000 random runs of 4,000 requests, with tiny and huge limits, ramps, missing and repeated names, late
  and lost outcomes, and thresholds that keep changing. Nothing panicked, and the changes always added up
  to `blocks()`. A twin gave the same answers, though it had shuffled attributes, was set before its first
  request, and was set to the values in force before each report.
- 1,000 such runs without the call, here and at 1c837bd. They made the same changes, in about the same time.
- About 160 simulated incidents, with and without a ramp: a service that's 35% flaky, regional and total
  outages, partial recoveries, busy broken tenants and a fault beside a ramp. They had 20 to 5,000 requests
  a second, 4 to 44 attributes, and a change to a `min_outcomes` of 1 to 1,300 or a `failure_percent` of
  10 to 100. On the flaky service, setting 70 or 100 cut the refusals to about 1% or less. The slowest
  request took 110 ms.
- README.md's first example prints what it says, and its second compiles.
