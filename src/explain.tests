import ./merge
import ./progress { Balance, Brought, Level }
import ./rules { Permanent, Rules }

test "a guest with nothing adds nothing" {
  expect page(itemized(merge.combine(Rules {}, Progress {}, Brought {}, Progress {}).report)) == """
    Levels: nothing to add
    Purchases: nothing to add
    One-time rewards: nothing to add
    Balances: nothing to add

    """
}

test "the cases that the example doesn't have" {
  game = Rules {
    purchases: Map.of_pairs([("skin", :permanent(Permanent {}))]),
    currencies: Map.of_pairs([("coins", :sum)]),
    rewards: Map.of_pairs([("badge", Map())]),
  }

  account = Progress {
    purchases: Map.of_pairs([("r1", "no_ads"), ("r2", "skin")]),
    balances: Map.of_pairs([("coins", Balance { earned: Int.max_value() })]),
    rewards: Set.of(["badge"]),
  }

  guest = Progress {
    levels: Map.of_pairs([("lake", Level { completed: false })]),
    purchases: Map.of_pairs([("r1", "no_ads"), ("r3", "skin")]),
    balances: Map.of_pairs([("coins", Balance { paid: 1 })]),
    rewards: Set.of(["badge"]),
  }

  expect page(itemized(merge.combine(game, account, Brought {}, guest).report)) == """
    Levels
      lake: not completed yet
    Purchases
      skin: added, with receipt r3
      no_ads: already in the account, with receipt r1
      skin: paid for in both saves, and has no refund
    One-time rewards
      badge: collected in both saves, and counted once (nothing)
    Balances
      coins: 9,223,372,036,854,775,808
        earned: 9,223,372,036,854,775,807 in the account + 0 as a guest = 9,223,372,036,854,775,807
        paid: 0 in the account + 1 as a guest = 1

    """
}

fn forest(completed: Bool, seconds: Int?) -> Progress {
  var level = Level { completed }
  if seconds is some(time) { level.stats["seconds"] = time }
  Progress { levels: Map.of_pairs([("forest", level)]) }
}

fn forest_line(account: Progress, guest: Progress) -> Text {
  game = Rules { levels: Map.of_pairs([("seconds", :lowest)]) }
  itemized(merge.combine(game, account, Brought {}, guest).report)[1].trim()
}

test forest_line {
  forest(true, none), forest(false, none)  => "forest: already completed"
  forest(true, none), forest(true, none)   => "forest: already completed"
  forest(false, none), forest(true, none)  => "forest: completed as a guest"
  forest(false, none), forest(false, none) => "forest: not completed yet"
  forest(true, 2000), forest(true, 1000)   => "forest: already completed; seconds 1,000 (was 2,000)"
  forest(true, 47), forest(true, 47)       => "forest: already completed; seconds 47"
  forest(true, 47), forest(false, none)    => "forest: already completed; seconds 47"
}

// The numbers that a player would read in the line with this label, or none if there's no such
// line.
fn numbers_in(explanation: Str, label: Str) -> List<Int>? {
  line = try explanation.lines().first_where(each => each.trim().starts_with(label))
  line.words().filter_map(word => word.replace(",", "").to_int())
}

fn having(coins: Balance, receipt: Str) -> Progress {
  Progress {
    purchases: Map.of_pairs([(receipt, "no_ads")]),
    balances: Map.of_pairs([("coins", coins)]),
    rewards: Set.of(["welcome"]),
  }
}

// This goes by the saves from before and after, and doesn't look at the report.
test "the sums that a player reads lead from the two saves to the combined one" {
  account = Balance { earned: each(0, 300, 4_000), paid: each(0, 7) }
  guest = Balance { earned: each(0, 200, 1_000), paid: each(0, 50) }
  (reward, refund) = (each(0, 500), each(0, 1_200))
  game = Rules {
    purchases: Map.of_pairs([
      ("no_ads", :permanent(Permanent { refund: Map.of_pairs([("coins", refund)]) })),
    ]),
    currencies: Map.of_pairs([("coins", :sum)]),
    rewards: Map.of_pairs([("welcome", Map.of_pairs([("coins", reward)]))]),
  }

  merged = merge.combine(game, having(account, "r1"), Brought {}, having(guest, "r2"))
  explanation = page(itemized(merged.report))
  now = merged.progress.balances["coins"]
  expect numbers_in(explanation, "coins:") == [now.earned + now.paid]

  // A line or a term that would only have zeros is left out.
  taken = account.earned + guest.earned - now.earned
  earned: List<Int> = if taken == 0 {
    [account.earned, guest.earned, now.earned]
  } else {
    [account.earned, guest.earned, taken, now.earned]
  }

  paid: List<Int> = if refund == 0 {
    [account.paid, guest.paid, now.paid]
  } else {
    [account.paid, guest.paid, refund, now.paid]
  }

  forgiven: List<Int> = [reward - taken]
  expect numbers_in(explanation, "earned:") == unless_zeros(earned)
  expect numbers_in(explanation, "paid:") == unless_zeros(paid)
  expect numbers_in(explanation, "forgiven:") == unless_zeros(forgiven)
}

fn unless_zeros(numbers: [Int]) -> List<Int>? {
  if numbers.all(number => number == 0) { none } else { copy numbers }
}

test "a reserved guest's save names its account" {
  guest = Guest {
    id: "g",
    status: :reserved(saves.Reservation { account: "aino", token: "t1" }),
    progress: having(Balance { earned: 1_000, paid: 2_000 }, "r1"),
  }

  expect save(:guest(guest)) == """
    Guest g, reserved for account aino
      0 completed levels, 1 purchase, 1 one-time reward
      coins: 1,000 earned, 2,000 paid

    """
}
