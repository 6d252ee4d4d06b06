// Sets of attributes. One type describes both a request and a scope, which is the slice of requests
// that have all of its attributes.

must only panic explicitly

// A name and its value, such as ("region", "eu").
pub type Attribute = (Text, Text)

// The pairs are sorted and have no repeats, so nothing that follows can see the caller's order.
pub type Attributes { pub readonly pairs: List<Attribute> }
  claim @pairs.strictly_sorted((x, y) => x < y)

pub Attributes is Equal
pub Attributes is Ordered

pub Attributes is Shown {
  fn text(self) -> Text {
    if @pairs.is_empty() { return "everything" }
    @pairs.map(((name, value)) => if value.is_empty() { name } else { "{name}={value}" }).join(", ")
  }
}

// Names and values are compared exactly. A name may have several values.
pub fn Attributes.of(pairs: [Attribute]) -> Attributes {
  claim every pair in pairs { result.pairs.has(pair) }
  claim every pair in result.pairs { pairs.has(pair) }

  var sorted = pairs.sorted()
  sorted.dedup()
  Attributes { pairs: sorted }
}

// Whether a request, or a narrower scope, has every attribute of this scope.
pub fn Attributes.covers(self, other: Attributes) -> Bool {
  claim result == every pair in @pairs { other.pairs.has(pair) }

  @pairs.all(pair => other.pairs.has(pair))
}

pub fn Attributes.covers_any(self, requests: [Attributes]) -> Bool {
  requests.any(request => @covers(request))
}

pub fn Attributes.is_in_any(self, scopes: [Attributes]) -> Bool {
  scopes.any(scope => scope.covers(self))
}

pub fn Attributes.has_name(self, name: Str) -> Bool { @pairs.any(pair => pair.0 == name) }

// Returns the narrowest scope that covers both.
pub fn Attributes.shared_with(self, other: Attributes) -> Attributes {
  claim result.covers(self) and result.covers(other)
  claim every wider: Attributes {
    if wider.covers(self) and wider.covers(other) { wider.covers(result) }
  }

  Attributes { pairs: @pairs.filter(pair => other.pairs.has(pair)) }
}

// Returns each way to choose up to `max_width` of the attributes, starting with the empty one.
// There can be very many, so `count_choices` should have been asked first.
pub fn Attributes.combinations(self, max_width: Size) -> List<Attributes> {
  claim result.size == choices(@pairs.size, max_width)
  claim every scope: Attributes {
    result.count_of(scope) == Int(scope.pairs.size <= max_width and scope.covers(self))
  }

  var found: List<Attributes> = [Attributes { pairs: [] }]
  for done, pair in @pairs {
    invariant every scope: Attributes {
      found.count_of(scope) == Int(is_choice(scope, @pairs[..done], max_width))
    }

    invariant found.size == choices(done, max_width)
    invariant every width in 0..=max_width { narrow_count(found, width) == choices(done, width) }

    spec before = found
    prove every scope in before { is_choice(scope, @pairs[..done], max_width) }

    for at in 0..found.size {
      invariant every scope: Attributes {
        found.count_of(scope)
          == before.count_of(scope)
            + if ends_with(scope, pair, max_width) {
              before[..at].count_of(shortened(scope))
            } else {
              0
            }
      }

      invariant found[..before.size] == before
      invariant found.size == before.size + narrow_count(before[..at], max_width - 1)
      invariant every width in 0..=max_width {
        narrow_count(found, width) == choices(done, width) + narrow_count(before[..at], width - 1)
      }

      if found[at].pairs.size >= max_width { continue }
      longer = Attributes { pairs: found[at].pairs + [pair] }
      found.push(longer)
    }

    prove every scope: Attributes {
      found.count_of(scope) == Int(is_choice(scope, @pairs[..done + 1], max_width))
    } by {
      one_more_pair(scope, self, done, max_width)
    }
  }

  found
}

// How many ways there are to choose up to `width` of `count` things, by Pascal's rule.
pub spec fn choices(count: Int, width: Int) -> Int {
  claim result >= Int(width >= 0)

  if width < 0 { return 0 }
  if count <= 0 { 1 } else { choices(count - 1, width) + choices(count - 1, width - 1) }
}

// Counts the combinations of this many attributes without building them. Returns none if there are
// more than `limit`.
pub fn count_choices(count: Size, max_width: Size, limit: Size) -> Int? {
  claim (result is none) == (choices(count, max_width) > limit)
  claim if result is some(total) { total == choices(count, max_width) }

  // The count so far for each width, which stops just past the limit.
  widest = min(max_width, count)
  proof spare_width(count, widest, max_width)
  var row: List<Int> = List.filled(widest + 1, 1)
  for done in 0..count {
    // The row is one of Pascal's triangle, summed up to each width.
    invariant every at in 0..row.size { row[at] == min(choices(done, at), limit + 1) }

    for next in reverse 1..row.size {
      // Going backward, each sum reads a count that doesn't have this attribute yet.
      invariant every at in 0..row.size {
        row[at] == min(choices(if at < next { done } else { done + 1 }, at), limit + 1)
      }

      row[next] = min(row[next] + row[next - 1], limit + 1)
    }

    // The count only grows, so a huge request is given up on early.
    if row[widest] > limit {
      proof choices_grow(done + 1, count, widest)
      return none
    }
  }

  if row[widest] <= limit { row[widest] } else { none }
}

// Nobody can choose more things than there are.
proof fn spare_width(count: Int, narrower: Int, wider: Int) {
  require 0 <= count and min(count, wider) <= narrower <= wider
  decreases count

  claim choices(count, narrower) == choices(count, wider)

  if count > 0 {
    spare_width(count - 1, narrower, wider)
    spare_width(count - 1, narrower - 1, wider - 1)
  }
}

pub proof fn choices_grow(fewer: Int, more: Int, width: Int) {
  require fewer <= more
  decreases more - fewer

  claim choices(fewer, width) <= choices(more, width)

  if fewer < more { choices_grow(fewer, more - 1, width) }
}

spec fn narrow_count(scopes: [Attributes], width: Int) -> Int {
  scopes.count(scope => scope.pairs.size <= width)
}

// Whether a scope is one of the ways to choose up to `max_width` of these pairs.
spec fn is_choice(scope: Attributes, pairs: [Attribute], max_width: Int) -> Bool {
  scope.pairs.size <= max_width and every pair in scope.pairs { pairs.has(pair) }
}

spec fn ends_with(scope: Attributes, pair: Attribute, max_width: Int) -> Bool {
  0 < scope.pairs.size <= max_width and scope.pairs[scope.pairs.size - 1] == pair
}

spec fn shortened(scope: Attributes) -> Attributes {
  Attributes { pairs: scope.pairs[..max(scope.pairs.size - 1, 0)] }
}

// Both are sorted, so a choice either leaves out the newest pair or ends with it.
proof fn one_more_pair(scope: Attributes, all: Attributes, at: Int, max_width: Int) {
  require 0 <= at < all.pairs.size

  claim Int(is_choice(scope, all.pairs[..at + 1], max_width))
    == Int(is_choice(scope, all.pairs[..at], max_width)) + Int(
      ends_with(scope, all.pairs[at], max_width)
        and is_choice(shortened(scope), all.pairs[..at], max_width)
    )
}

// There are no more different choices from the first `count` pairs than `choices` says.
pub proof fn few_choices(scopes: [Attributes], all: Attributes, count: Int, width: Int) {
  require 0 <= count <= all.pairs.size, scopes.all_distinct(scope => scope)
  require every scope in scopes { is_choice(scope, all.pairs[..count], width) }
  decreases count

  claim scopes.size <= choices(count, width)

  // Those that end with the last pair are narrower choices from the others, once it's taken off.
  if count > 0 {
    pair = all.pairs[count - 1]
    ending = scopes.filter(scope => ends_with(scope, pair, width))
    others = scopes.filter(scope => not ends_with(scope, pair, width))
    prove every scope in others { is_choice(scope, all.pairs[..count - 1], width) }

    prove every scope in ending {
      is_choice(shortened(scope), all.pairs[..count - 1], width - 1)
    }

    few_choices(others, all, count - 1, width)
    few_choices(ending.map(scope => shortened(scope)), all, count - 1, width - 1)
  }
}

// Every call takes its attributes in this form, so their order and repeats can't affect a decision.
pub proof fn order_is_ignored(a: [Attribute], b: [Attribute]) {
  require every pair in a { b.has(pair) }
  require every pair in b { a.has(pair) }

  claim identical(Attributes.of(a), Attributes.of(b))

  same_members_sorted(Attributes.of(a).pairs, Attributes.of(b).pairs, (x, y) => x < y)
}
