// Sets of attributes. One type describes both a request and a scope, which is the slice of requests
// that have all of its attributes.

must only panic explicitly

// A name and its value, such as ("region", "eu").
pub type Attribute = (Text, Text)

// The pairs are sorted and have no repeats, so nothing that follows can see the caller's order.
pub type Attributes { pub readonly pairs: List<Attribute> }

pub Attributes is Equal
pub Attributes is Ordered

pub Attributes is Shown {
  fn text(self) -> Text {
    if @pairs.is_empty() { return "everything" }
    @pairs.map(((name, value)) => if value.is_empty() { name } else { "{name}={value}" }).join(", ")
  }
}

// Names and values are compared exactly. A name may have several values.
pub fn Attributes.of(pairs: [Attribute]) -> Attributes {
  claim every pair in pairs { result.pairs.has(pair) }
  claim every pair in result.pairs { pairs.has(pair) }
  claim result.pairs.strictly_sorted((x, y) => x < y)

  var sorted = pairs.sorted()
  sorted.dedup()
  Attributes { pairs: sorted }
}

// Whether a request, or a narrower scope, has every attribute of this scope.
pub fn Attributes.covers(self, other: Attributes) -> Bool {
  claim result == every pair in @pairs { other.pairs.has(pair) }

  @pairs.all(pair => other.pairs.has(pair))
}

// Returns the narrowest scope that covers both.
pub fn Attributes.shared_with(self, other: Attributes) -> Attributes {
  Attributes { pairs: @pairs.filter(pair => other.pairs.has(pair)) }
}

// Returns each way to choose up to `max_width` of the attributes, starting with the empty one.
// Returns none, without building them all, if there are more than `limit`.
pub fn Attributes.combinations(self, max_width: Size, limit: Size) -> List<Attributes>? {
  var found: List<Attributes> = [Attributes { pairs: [] }]
  for pair in @pairs {
    for at in 0..found.size {
      if found[at].pairs.size >= max_width { continue }
      if found.size >= limit { return none }
      found.push(Attributes { pairs: found[at].pairs + [pair] })
    }
  }

  if found.size <= limit { found } else { none }
}

// Every call takes its attributes in this form, so their order and repeats can't affect a decision.
pub proof fn order_is_ignored(a: [Attribute], b: [Attribute]) {
  require every pair in a { b.has(pair) }
  require every pair in b { a.has(pair) }

  claim identical(Attributes.of(a), Attributes.of(b))

  same_members_sorted(Attributes.of(a).pairs, Attributes.of(b).pairs, (x, y) => x < y)
}
