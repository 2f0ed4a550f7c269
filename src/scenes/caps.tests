// A cap drops what's over it and says so, but never what was paid for or had before a catch-up.
import server/scenarios { CommandResult, read_file, run_command, write_file }
import ../progress { Balance }
import ./fixtures { rules_with_caps, with_caps }
import ./helpers {
  account_in, all_saves, catching_up, caught_up, guest_in, merge_command, nothing_new,
  preview_command, recover_command, write_guest,
}

const usual_caps = `{"coins": 9999, "gems": 200, "energy": 5, "reindeer_hat": 1, "keys": 10}`
const raised_caps = `{"coins": 50000, "keys": 99}`

const rich_account = `
  {"rewards": ["welcome"], "balances": {
    "coins": {"earned": 9000}, "gems": {"earned": 70, "paid": 20}, "energy": {"earned": 3},
    "reindeer_hat": {"earned": 1}, "keys": {"earned": 4}
  }}
  `

const rich_guest = `
  {"purchases": {"G1": "pouch"}, "rewards": ["welcome"], "balances": {
    "coins": {"earned": 3000}, "gems": {"earned": 60, "paid": 80}, "energy": {"earned": 8},
    "reindeer_hat": {"earned": 1}, "keys": {"earned": 3}
  }}
  `

const capped_merge = """
  Levels: nothing to add
  Purchases
    pouch: added, with receipt G1
  One-time rewards
    welcome: collected in both saves, and counted once (500 coins)
  Balances
    coins: 9,999
      earned: 9,000 in the account + 3,000 as a guest - 500 from duplicate rewards = 11,500
      dropped: 1,501 over the cap of 9,999
    gems: 200
      earned: 70 in the account + 60 as a guest = 130
      paid: 20 in the account + 80 as a guest = 100
      dropped: 30 over the cap of 200
    energy: 5
      earned: the higher of 3 in the account and 8 as a guest = 8
      dropped: 3 over the cap of 5
    reindeer_hat: 1
      earned: 1 in the account + 1 as a guest = 2
      dropped: 1 over the cap of 1
    keys: 7
      earned: 4 in the account + 3 as a guest = 7

  """

test "a merge drops what's over a cap, and still says so once the caps are raised" with scenarios {
  with_caps(usual_caps, rich_account, rich_guest, () => {
    heading = "Preview of guest g1 joining account aino. Nothing has been changed.\n"
    expect run_command(preview_command) == CommandResult { stdout: heading + capped_merge }
    expect run_command(merge_command)
      == CommandResult { stdout: "Guest g1 has joined account aino.\n" + capped_merge }

    merged = read_file("account/save.json")
    write_file("rules.json", rules_with_caps(raised_caps))
    expect run_command(each(merge_command, preview_command, recover_command))
      == CommandResult { stdout: "Guest g1 had already joined account aino.\n" + capped_merge }
    expect read_file("account/save.json") == merged
  })
}

test "a balance may reach its cap, which may be 0, and needn't have one" with scenarios {
  account = `
    {"rewards": ["welcome"], "balances": {
      "coins": {"earned": 800}, "snowballs": {"earned": 4}, "keys": {"earned": 6},
      "gems": {"earned": 20000}
    }}
    `

  guest = `
    {"rewards": ["welcome"], "balances": {
      "coins": {"earned": 700}, "keys": {"earned": 5}, "gems": {"earned": 1}
    }}
    `

  with_caps(`{"coins": 1000, "snowballs": 0, "keys": 10, "sleds": 3}`, account, guest, () => {
    expected = """
      Guest g1 has joined account aino.
      Levels: nothing to add
      Purchases: nothing to add
      One-time rewards
        welcome: collected in both saves, and counted once (500 coins)
      Balances
        coins: 1,000
          earned: 800 in the account + 700 as a guest - 500 from duplicate rewards = 1,000
        snowballs: 0
          earned: 4 in the account + 0 as a guest = 4
          dropped: 4 over the cap of 0
        keys: 10
          earned: 6 in the account + 5 as a guest = 11
          dropped: 1 over the cap of 10
        gems: 20,001
          earned: 20,000 in the account + 1 as a guest = 20,001

      """
    expect run_command(merge_command) == CommandResult { stdout: expected }
  })
}

test "a cap never drops what was paid for" with scenarios {
  both = `{"balances": {"gems": {"earned": 15, "paid": 160}, "reindeer_hat": {"paid": 1}}}`
  with_caps(usual_caps, both, both, () => {
    expect run_command(merge_command).stdout.ends_with("""
      Balances
        gems: 320
          earned: 15 in the account + 15 as a guest = 30
          paid: 160 in the account + 160 as a guest = 320
          dropped: 30 over the cap of 200
        reindeer_hat: 2
          paid: 1 in the account + 1 as a guest = 2

      """)
  })
}

test "caps that aren't reached leave no sign in the save" with scenarios {
  with_caps(`{}`, rich_account, rich_guest, () => {
    uncapped = run_command("{preview_command} --json").stdout
    write_file("rules.json", rules_with_caps(`{"coins": 11500, "gems": 230, "keys": 99}`))
    expect run_command(merge_command).exit_code == 0
    expect read_file("account/save.json") == uncapped and not uncapped.contains("dropped")
  })
}

test "a cap that isn't a whole amount is refused by name" with scenarios {
  amount = each("-1", "1.5", `"9"`, "null", "[9]", "9223372036854775808")
  with_caps(each(`{"coins": ` + amount + "}", "null", "[]"), rich_account, rich_guest, () => {
    before = all_saves()
    refused = run_command(each(merge_command, catching_up("guest")))
    expect refused.exit_code == 2 and refused.stdout == "" and refused.stderr.contains("caps")
    expect all_saves() == before
  })
}

const capped_catch_up = """
  Levels: nothing to add
  Purchases: nothing to add
  One-time rewards
    kaamos: collected only as a guest, and kept
  Balances
    coins: 9,999
      earned: 9,999 in the account + 40 as a guest = 10,039
      dropped: 40 over the cap of 9,999
    keys: 10
      earned: 7 in the account + 5 as a guest = 12
      dropped: 2 over the cap of 10
  Other balances and totals stay as the account had them.

  """

// Merges the guest, and leaves a free copy of it that has gone on to collect a reward.
fn merge_and_play_tablet(receipts: [(Text, Text)] = []) {
  var tablet = guest_in("guest")
  tablet.progress.rewards.add("kaamos")
  for (receipt, product) in receipts { tablet.progress.purchases[receipt] = product }
  write_guest("tablet", tablet)
  expect run_command(merge_command).exit_code == 0
}

test "what a catch-up drops doesn't come back when the caps are raised" with scenarios {
  with_caps(usual_caps, rich_account, rich_guest, () => {
    merge_and_play_tablet()
    expect run_command(catching_up("tablet") + " --preview").stdout.ends_with(capped_catch_up)
    expect run_command(catching_up("tablet"))
      == CommandResult { stdout: caught_up + capped_catch_up }

    write_file("rules.json", rules_with_caps(raised_caps))
    expect run_command(catching_up(each("tablet", "guest")))
      == CommandResult { stdout: nothing_new }
    expect run_command("show account").stdout == """
      Account aino
        0 completed levels, 1 purchase, 2 one-time rewards
        coins: 9,999 earned, 0 paid
        gems: 100 earned, 100 paid
        energy: 5 earned, 0 paid
        reindeer_hat: 1 earned, 0 paid
        keys: 10 earned, 0 paid

      When guest g1 joined:
      {capped_merge}
      When guest g1 caught up:
      {capped_catch_up}
      """
  })
}

test "a cap never makes a catch-up lower what the account had" with scenarios {
  with_caps(`{}`, rich_account, rich_guest, () => {
    merge_and_play_tablet([("G2", "pouch")])
    write_file("rules.json", rules_with_caps(`{"coins": 9999, "gems": 250, "energy": 5}`))
    expect run_command(catching_up("tablet")).stdout.ends_with("""
      Balances
        coins: 11,500
          earned: 11,500 in the account + 40 as a guest = 11,540
          dropped: 40 over the cap of 9,999
        gems: 310
          earned: 130 in the account + 0 as a guest = 130
          paid: 100 in the account + 80 as a guest = 180
        keys: 12
          earned: 7 in the account + 5 as a guest = 12
      Other balances and totals stay as the account had them.

      """)
    expect account_in("account").progress.balances["energy"] == Balance { earned: 8 }
  })
}
