const game = Rules { rewards: Map.of_pairs([("welcome", Map.of_pairs([("coins", 500)]))]) }

test "a reward that's looked up needs a rule" {
  expect look_up(game, Set.of(["welcome"])) == game.rewards
  expect look_up(game, Set.of(["a"])) fails Conflict.no_rule("rewards", "a")
}

test "only a reward that's in both saves is a duplicate, and needs a rule" {
  expect duplicates(game, Set.of(["welcome", "a"]), Set.of(["b", "welcome"])) == game.rewards
  expect duplicates(game, Set.of(["a"]), Set.of(["a"])) fails Conflict.no_rule("rewards", "a")
}
