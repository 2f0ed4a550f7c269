const game = Rules {
  levels: Map.of_pairs([("stars", :highest), ("seconds", :lowest), ("attempts", :sum)]),
}

fn one_level(completed: Bool, stats: [(Text, Int)]) -> Map<Text, Level> {
  Map.of_pairs([("forest", Level { completed, stats: Map.of_pairs(stats) })])
}

test "each statistic follows its own rule" {
  account = one_level(true, [("stars", 2), ("seconds", 47), ("attempts", 5)])
  guest = one_level(true, [("stars", 3), ("seconds", 52), ("attempts", 2)])
  best = one_level(true, [("stars", 3), ("seconds", 47), ("attempts", 7)])
  expect combine(game, account, guest) == best
  expect combine(game, guest, account) == best
}

test "what only one save has is kept, and needs no rule" {
  tried = one_level(false, [("hints", 1)])
  won = one_level(true, [("seconds", 95)])
  expect combine(Rules {}, tried, won) == one_level(true, [("hints", 1), ("seconds", 95)])
  expect combine(Rules {}, won, tried) == one_level(true, [("hints", 1), ("seconds", 95)])
  expect combine(Rules {}, Map(), won) == won
  expect combine(Rules {}, won, Map()) == won
}

test "a statistic in both saves needs a rule, and has to fit" {
  hinted = one_level(true, [("hints", 1)])
  expect combine(game, hinted, hinted) fails Conflict.no_rule("levels", "hints")

  tried = one_level(false, [("hints", 2)])
  expect combine(game, hinted, tried) fails Conflict.no_rule("levels", "hints")
  expect combine(game, tried, hinted) fails Conflict.no_rule("levels", "hints")

  endless = one_level(true, [("attempts", Int.max_value())])
  expect combine(game, endless, endless) fails Conflict.too_large("attempts")
}
