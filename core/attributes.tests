import ./helpers { tags }

expect tags("b=2 a=1 b=2") == tags("a=1 b=2")
expect "{tags("version=v2 region=eu")}" == "region=eu, version=v2"
expect "{tags("")}" == "everything"

test "a scope covers the requests that have all of its attributes" {
  request = tags("region=eu version=v2 flag=a flag=b")
  expect tags(each("", "region=eu", "flag=a", "flag=b version=v2")).covers(request)
  expect not tags(each("region=us", "region=EU", "region=eu version=v1", "eu=region"))
    .covers(request)
}

test "a name and a value can't be mistaken for another pair that prints the same" {
  expect Attributes.of([("a=b", "c")]) != Attributes.of([("a", "b=c")])
}

expect tags("a=1 b=1 c=1").shared_with(tags("a=1 b=2 c=1 d=1")) == tags("a=1 c=1")

test "each combination comes once, and they're only counted if they all fit" {
  expected = ["", "a", "b", "c", "a b", "a c", "b c"].map(text => tags(text))
  expect tags("a b c").combinations(2).sorted() == expected.sorted()
  expect count_choices(3, 2, 7) == 7 and count_choices(3, 2, each(0..7)) is none
}

test "a huge set is given up on early" {
  expect count_choices(each(1000, 1_000_000), 1000, 500) is none
}

test "combinations are counted as they'd be built" {
  (count, max_width, limit) = (each(0..=6), each(0, 1, 3, 9), each(0, 1, 25, 26, 64))
  all = Attributes.of(List.filled_by(count, at => ("name{at}", copy "")))
  built = all.combinations(max_width).size
  expect count_choices(count, max_width, limit) == if built <= limit { built } else { none }
}
