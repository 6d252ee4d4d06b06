// A block, and what the breaker keeps while it holds one.

import ./attributes { Attributes }
import ./tally { Tally }

must only panic explicitly

pub data Block {
  // The block applies to the requests that have all of these attributes.
  scope: Attributes,
  // The outcomes that the scope was blocked on.
  evidence: Tally,
  since: MonotonicTime,
}

pub Block is Shown {
  fn text(self) -> Text { "{@scope} ({@evidence})" }
}

pub type Hold { pub readonly block: Block }

pub fn Hold.new(take scope: Attributes, evidence: Tally, now: MonotonicTime) -> Hold {
  Hold { block: Block { scope, evidence, since: now } }
}

pub fn Hold.covers(self, request: Attributes) -> Bool { @block.scope.covers(request) }

pub fn Hold.is_inside(self, scope: Attributes) -> Bool { scope.covers(@block.scope) }
