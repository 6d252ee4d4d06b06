# Notes

## Open questions
- The spec doesn't say whether a request may give one name two values. Here it may, as tags do:
  `feature=a, feature=b` matches a scope that names either. Keeping only the first or the last
  would let attribute order change a decision.
- The spec doesn't say whether a breaker may block everything. Here it may, as the widest scope,
  but only when no part of the traffic is seen to work.

## Rules that must always hold
1. My request is refused only if it matches an active scope, and the verdict names that scope.
2. No scope is blocked on fewer than the minimum number of outcomes.
3. The breaker never tracks more combinations than its limit.
4. The order in which I list attributes never changes a decision.
5. Failures that a block explains are never held against other traffic.
6. A slice that has recovered gets its traffic back, and until then trials stay occasional.
