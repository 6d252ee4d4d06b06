test "of its first n requests, a quota admits its share, rounded up or down" {
  for share in 1..=99 {
    var quota = Quota.new(Share(share)), admitted = 0
    for n in 1..=1000 {
      if quota.decide() { admitted += 1 }
      expect n * share / 100 <= admitted <= (n * share).ceil_div(100)
    }
  }
}

test "kinds of request in strict rotation all get a turn, at any share" {
  kinds = each(List.filled_by(64, n => n + 1) + [89, 100, 144, 200, 256, 1000])
  for share in 1..=99 {
    var quota = Quota.new(Share(share)), has_had_turn = List.filled(kinds, false), rounds = 0
    while has_had_turn.has(false) {
      for edit turn in has_had_turn {
        if quota.decide() { turn = true }
      }

      // By this round, a fair share would be 15 turns each.
      rounds += 1
      expect rounds * share <= 15 * 100
    }
  }
}
