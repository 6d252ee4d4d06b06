import ./helpers { tags }
import ./reports { Report }
import ./tally { Outcome }

// Each row is some attributes, their number of failures and their number of successes.
fn best(rows: [(Text, Int, Int)], policy: Policy = Policy {}) -> Text {
  var ledger = Ledger.new(policy)
  for (text, failures, successes) in rows {
    for n in 0..failures + successes {
      outcome = if n < failures { Outcome.failure } else { Outcome.success }
      ledger.add(Report { attributes: tags(text), outcome }, MonotonicTime.distant_past())
    }
  }

  worst(ledger, _ => true).map(suspect => "{suspect.combination}") else "nothing"
}

test "a region is blamed, and not the versions that it drags down" {
  expect best([("eu v1", 90, 0), ("eu v2", 90, 0), ("us v1", 0, 10), ("us v2", 0, 10)]) == "eu"
}

test "a pairing is blamed, even if it's most of the traffic" {
  expect best([("eu v1", 0, 2), ("eu v2", 900, 0), ("us v1", 0, 2), ("us v2", 0, 2)]) == "eu, v2"
}

test "a pairing with too few outcomes isn't made up for by its neighbors" {
  expect best([("eu v1", 0, 4), ("eu v2", 19, 0), ("us v2", 0, 4)]) == "nothing"
}

test "everything is blamed if everything fails" {
  expect best([("eu v1", 5, 0), ("eu v2", 5, 0), ("us v1", 5, 0), ("us v2", 5, 0)]) == "everything"
}

test "a small part that works isn't blamed" {
  expect best([("eu v1", 100, 0), ("eu v2", 90, 0), ("eu v3", 0, 3)]) == "v1"
}

test "a stray failure elsewhere doesn't widen the blame" {
  expect best([("eu", 100, 0), ("us", 4, 0)]) == "eu"
  expect best([("eu", 100, 0), ("us", 5, 0)]) == "everything"
}

test "requests that work without an attribute aren't blamed" {
  expect best([("eu beta", 100, 0), ("eu", 1, 9)]) == "beta"
}

test "a name with several values is counted once for each request" {
  expect best([("tag=a tag=b", 10, 0), ("tag=c tag=d", 10, 0), ("", 0, 10)]) == "nothing"
}

test "one lucky user doesn't clear a flaky service" {
  var rows = List.filled_by(200, user => ("user={user}", 3, 2))
  rows.push(("user=lucky", 0, 5))
  expect best(rows) == "everything"
}

test "attributes that never vary don't hide a healthy part" {
  rows: List<(Text, Int, Int)> = [("prod shop v1", 0, 4), ("prod shop v2", 19, 0)]
  expect best(rows, Policy { max_width: 2 }) == "nothing"
}

test "a suspect that doesn't stand up to a closer look doesn't hide the next one" {
  rows: List<(Text, Int, Int)> = [("a x", 19, 0), ("a y", 0, 1), ("b", 12, 8), ("c", 0, 50)]
  expect best(rows, Policy { max_width: 1 }) == "b"
}

type Side = Int where 0 <= it <= 2
type Amount = Int where 0 <= it <= 30

test "a slice that always fails is found, if it has enough outcomes" (
  cells: List<(Side, Side, Amount)>,
) {
  rows = cells.first_items(6)
    .map(((region, version, amount)) => { ("region={region} version={version}", Int(amount), 0) })

  expect (best(rows) != "nothing") == (rows.sum(row => row.1) >= 20)
}

type Tenants = Int where 1 <= it <= 40
type Successes = Int where 10 <= it <= 60

test "a part that works isn't blamed, whether it has its own value for a name or none" (
  tenants: Tenants,
  failures: Amount,
  successes: Successes,
  has_value: Bool,
) {
  working = if has_value { "shop tenant=ok" } else { "shop" }
  var rows = List.filled_by(tenants, tenant => ("shop tenant={tenant}", Int(failures), 0))
  rows.push((working, 0, successes))
  expect best(rows) == if failures >= 20 { "tenant=0" } else { "nothing" }
}

// Ten routes, on which 20 anonymous requests fail and 5 signed-in ones work.
fn anonymous_outage() -> List<(Text, Int, Int)> {
  List.filled_by(10, route => ("route={route}", 20, 0))
    + List.filled_by(50, user => ("route={user % 10} user={user}", 0, 1))
}

test "a slice that had no signed-in request by luck isn't blamed, but one that never has is" {
  (failures, blamed) = each((30, "nothing"), (300, "route=signup"))
  expect best(anonymous_outage() + [("route=signup", failures, 0)]) == blamed
}

test "a stray failure of its only signed-in request doesn't get a slice blamed" {
  rows: List<(Text, Int, Int)> = [("route=rare", 20, 0), ("route=rare user=1", 1, 0)]
  expect best(anonymous_outage() + rows) == "nothing"
}

test "slices with only anonymous requests are blamed as usual, if those work elsewhere" {
  rows: List<(Text, Int, Int)> = [
    ("route=login", 20, 0),
    ("route=signup", 19, 0),
    ("route=home", 0, 200),
  ]
  expect best(rows + [("route=home user=1", 0, 50)]) == "route=login"
}

test "a small fault among the signed-in requests is found behind many failing slices" {
  rows = List.filled_by(20, route => ("route={route}", 40, 0))
    + List.filled_by(200, user => ("route={user % 20} user={user}", 0, 1))
    + List.filled_by(20, route => ("route={route} user=broken", 1, 0))
  expect best(rows) == "user=broken"
}
