const game = Rules {
  levels: Map.of_pairs([("stars", :highest), ("seconds", :lowest), ("attempts", :sum)]),
}

fn one_level(completed: Bool, stats: [(Text, Int)]) -> Map<Text, Level> {
  Map.of_pairs([("forest", Level { completed, stats: Map.of_pairs(stats) })])
}

test "each statistic follows its own rule" {
  account = one_level(true, [("stars", 2), ("seconds", 47), ("attempts", 5)])
  guest = one_level(true, [("stars", 3), ("seconds", 52), ("attempts", 2)])
  best = one_level(true, [("stars", 3), ("seconds", 47), ("attempts", 7)])
  expect combine(game, account, guest) == best
  expect combine(game, guest, account) == best
}

test "what only one save has is kept, and needs no rule" {
  tried = one_level(false, [("hints", 1)])
  won = one_level(true, [("seconds", 95)])
  expect combine(Rules {}, tried, won) == one_level(true, [("hints", 1), ("seconds", 95)])
  expect combine(Rules {}, won, tried) == one_level(true, [("hints", 1), ("seconds", 95)])
  expect combine(Rules {}, Map(), won) == won
  expect combine(Rules {}, won, Map()) == won
}

test "a statistic in both saves needs a rule, and has to fit" {
  hinted = one_level(true, [("hints", 1)])
  expect combine(game, hinted, hinted) fails Conflict.no_rule("levels", "hints")

  tried = one_level(false, [("hints", 2)])
  expect combine(game, hinted, tried) fails Conflict.no_rule("levels", "hints")
  expect combine(game, tried, hinted) fails Conflict.no_rule("levels", "hints")

  endless = one_level(true, [("attempts", Int.max_value())])
  expect combine(game, endless, endless) fails Conflict.too_large("attempts")
}

test "a catch-up keeps the account's sums, and combines the rest as a merge does" {
  account = one_level(true, [("stars", 2), ("seconds", 47), ("attempts", 5)])
  guest = one_level(true, [("stars", 3), ("seconds", 52), ("attempts", each(2, Int.max_value()))])
  best = one_level(true, [("stars", 3), ("seconds", 47), ("attempts", 5)])
  expect catch_up(game, account, guest) == best
}

test "a catch-up takes a sum that the account doesn't have" {
  guest = one_level(true, [("attempts", 2)])
  expect catch_up(game, each(one_level(true, []), Map()), guest) == guest
}

test "a win beats a failed try in a catch-up too" {
  tried = one_level(false, [("seconds", 4)])
  won = one_level(true, [("seconds", 95)])
  expect catch_up(game, tried, won) == won
  expect catch_up(game, won, tried) == won
}

test "a catch-up needs a rule only for a statistic whose values differ" {
  tried = one_level(false, [("hints", 1)])
  won = one_level(true, [("hints", 1)])
  expect catch_up(Rules {}, tried, won) == won

  again = one_level(each(false, true), [("hints", 2)])
  expect catch_up(game, won, again) fails Conflict.no_rule("levels", "hints")
}
