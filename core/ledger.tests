import ./helpers { tags }

fn failure(text: Str) -> Report { Report { attributes: tags(text), outcome: :failure } }

test "an outcome counts until the window has passed" {
  var ledger = Ledger.new(Policy { window: 10s })
  start = Clock.monotonic()
  ledger.add(failure("region=eu"), start)
  ledger.expire(start + 10s - 1us)
  expect ledger.total() == Tally { outcomes: 1, failures: 1 }
  ledger.expire(start + 10s)
  expect ledger.tallies.is_empty()
}

test "a flood of new values pushes out the oldest outcomes" {
  var ledger = Ledger.new(Policy { min_outcomes: 7, max_combinations: 22 })
  for id in 0..1000 { ledger.add(failure("region=eu id={id}"), Clock.monotonic()) }
  expect ledger.tallies.size == 22 and ledger.total().outcomes == 10
  expect ledger.tallies.has(tags("id=990")) and not ledger.tallies.has(tags("id=989"))
}

test "a request that could never fit is rejected, and changes nothing" {
  var ledger = Ledger.new(Policy { min_outcomes: 1, max_combinations: 4 })
  now = Clock.monotonic()
  ledger.add(failure("a b"), now)
  before = ledger
  expect ledger.add(failure("a b c"), now) fails TooManyAttributes {
    attributes: 3,
    max_combinations: 4,
  }

  expect ledger == before
}

// Each bit of a Mask stands for one attribute, which lets the model count without the real code.
type Mask = u8 where it < 16
type Step = add(Mask, Outcome) | discount(Mask) | wait | set_minimum(Minimum)
type Minimum = Int where 1 <= it <= 4
type Room = Int where 1 <= it <= 12
data Kept { mask: u8, outcome: Outcome, second: Int }

fn from_mask(mask: u8) -> Attributes {
  bits: List<u8> = [1, 2, 4, 8]
  tags(bits.filter(bit => (mask & bit) != 0).map(bit => "bit={bit}").join(" "))
}

fn recount(kept: [Kept]) -> Map<Attributes, Tally> {
  var tallies = Map<Attributes, Tally>()
  for mask in [u8(0), 1, 2, 4, 8, 3, 5, 6, 9, 10, 12] {
    inside = kept.filter(each => (each.mask & mask) == mask)
    failures = inside.count(each => each.outcome is :failure)
    if inside.size > 0 {
      tallies[from_mask(mask)] = Tally { outcomes: inside.size, failures }
    }
  }

  tallies
}

// The combinations of one outcome, apart from the empty one.
fn own_count(mask: u8) -> Int {
  recount([Kept { mask, outcome: :failure, second: 0 }]).size - 1
}

test "the tallies equal a recount of the newest outcomes that fit" (steps: List<Step>, room: Room) {
  var min_outcomes = each(1, 2)
  policy = Policy {
    min_outcomes,
    window: 3s,
    max_width: 2,
    max_combinations: room,
    max_outcomes: 6,
  }

  start = Clock.monotonic()
  var ledger = Ledger.new(policy), kept = List<Kept>(), second = 0, widest = 0
  for step in steps {
    match step {
      :add(mask, outcome) => {
        report = Report { attributes: from_mask(mask), outcome }
        if 1 + min_outcomes * own_count(mask) > room {
          expect ledger.add(report, start + second * 1s) fails TooManyAttributes { .. }
          continue
        }

        ledger.add(report, start + second * 1s)
        widest = max(widest, own_count(mask))
        kept.push(Kept { mask, outcome, second })
        while kept.size > 6 or recount(kept).size > room { _ = kept.remove(0) }
      }
      :discount(mask) => {
        ledger.discount(from_mask(mask))
        kept.retain(each => (each.mask & mask) != mask)
      }
      :set_minimum(minimum) => {
        is_allowed = minimum <= ledger.highest_min_outcomes()
        expect is_allowed == (1 + minimum * widest <= room)
        if not is_allowed { continue }
        ledger.set_thresholds(minimum, 50)
        min_outcomes = minimum
      }
      :wait => {
        second += 1
        ledger.expire(start + second * 1s)
        kept.retain(each => second - each.second < 3)
      }
    }

    expect ledger.tallies == recount(kept)

    // The first of these is tracked, and the others are too wide for that.
    for mask in [u8(3), 7, 15] {
      inside = kept.filter(each => (each.mask & mask) == mask)
      expect ledger.running_count(from_mask(mask), start + second * 1s)
        == Tally { outcomes: inside.size, failures: inside.count(each => each.outcome is :failure) }
    }
  }
}
