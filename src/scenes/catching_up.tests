// A catch-up credits what's new in a folder, once, and refuses what it can't work out.
import server/scenarios { CommandResult, run_command, write_file }
import ../main { with_files }
import ../progress { Balance, Level }
import ../saves { Guest, Owner, Reservation }
import ./fixtures {
  catch_up_rules, hat_rules, joined_explanation, tablet_explanation, with_copies,
  with_refunded_guest,
}
import ./helpers {
  account_in, all_saves, catching_up, caught_up, changed_reason, copy_reason, edit_account,
  edit_guest, guest_in, held_reason, not_caught_up, nothing_new, refused_as, write_guest,
}

test "a copy that was played on is previewed, caught up once, and shown" with scenarios {
  with_copies(() => {
    before = all_saves()
    expect run_command("merge tablet account --rules rules.json") == refused_as(copy_reason)
    heading = "Preview of guest g1 catching up with account aino. Nothing has been changed.\n"
    expect run_command(catching_up("tablet") + " --preview")
      == CommandResult { stdout: heading + tablet_explanation }
    expect all_saves() == before

    progress = guest_in("tablet").progress
    expect run_command(catching_up("tablet"))
      == CommandResult { stdout: caught_up + tablet_explanation }
    expect guest_in("tablet")
      == Guest { id: "g1", status: :absorbed(Owner { account: "aino" }), progress }

    after = all_saves()
    expect run_command(catching_up("tablet") + each("", " --preview"))
      == CommandResult { stdout: nothing_new }
    expect run_command("show account").stdout == """
      Account aino
        3 completed levels, 5 purchases, 3 one-time rewards
        coins: 340 earned, 0 paid
        gems: 0 earned, 360 paid
        energy: 3 earned, 0 paid

      When guest g1 joined:
      {joined_explanation}
      When guest g1 caught up:
      {tablet_explanation}
      """
    expect run_command("merge tablet eero --rules rules.json") == refused_as(held_reason)
    expect all_saves() == after
  })
}

test "a payment that clears late is credited, and one that was revoked stays gone" with scenarios {
  with_copies(() => {
    edit_account(account => {
      account.progress.purchases.swap_remove("G1")
      account.progress.balances["gems"].paid = 20
    })

    expected = """
      Levels: nothing to add
      Purchases
        pouch: added, with receipt G5
      One-time rewards
        sauna: collected only as a guest, and kept
      Balances
        gems: 100
          paid: 20 in the account + 80 as a guest = 100
        energy: 5
          earned: the higher of 3 in the account and 5 as a guest = 5
      Other balances and totals stay as the account had them.

      """
    expect run_command(catching_up("phone")) == CommandResult { stdout: caught_up + expected }
  })
}

fn expect_already_joined(folder: Str) {
  heading = "Guest g1 had already joined account aino.\n"
  for command in ["merge", "preview"] {
    expect run_command("{command} {folder} account --rules rules.json")
      == CommandResult { stdout: heading + joined_explanation }
  }

  expect run_command("recover {folder} account")
    == CommandResult { stdout: heading + joined_explanation }
}

test "every folder that the account took has already joined, until it changes again"
    with scenarios {
  with_copies(() => {
    first = account_in("account").absorbed["g1"].guest_progress
    write_guest("first", Guest { ..guest_in("phone"), progress: first })
    for folder in ["tablet", "phone"] { expect run_command(catching_up(folder)).exit_code == 0 }
    for folder in ["first", "tablet", "phone"] { expect_already_joined(folder) }

    edit_guest("tablet", tablet => { tablet.progress.purchases["G6"] = "pouch" })
    expect run_command("recover tablet account") == refused_as(changed_reason)
    expect run_command(catching_up("tablet")).exit_code == 0
    expect_already_joined("tablet")

    shown = run_command("show account").stdout
    expect shown.lines().filter_map(line => line.strip_prefix("  pouch: added, with receipt "))
      == ["G1", "G2", "G3", "G5", "G6"]
  })
}

test "a folder with nothing new is absorbed, and leaves no explanation" with scenarios {
  with_copies(() => {
    shown = run_command("show account")
    var progress = account_in("account").absorbed["g1"].guest_progress
    if each(false, true) { progress.balances["coins"].earned += 1 }
    absorbed: saves.Status = :absorbed(Owner { account: "aino" })
    status = each(:free, :reserved(Reservation { account: "aino", token: "t1" }), absorbed)
    write_guest("tablet", Guest { id: "g1", status, progress })

    expect run_command(catching_up("tablet")) == CommandResult { stdout: nothing_new }
    expect guest_in("tablet") == Guest { id: "g1", status: absorbed, progress }
    expect run_command("show account") == shown
    expect_already_joined("tablet")
    expect run_command("merge tablet eero --rules rules.json") == refused_as(held_reason)
  })
}

test "catching up a folder that was taken doesn't undo a correction, until it changes"
    with scenarios {
  with_refunded_guest(() => {
    edit_account(account => {
      account.progress.levels["forest"].stats["stars"] = 1
      account.progress.levels.swap_remove("lake")
    })

    corrected = account_in("account")
    var played = guest_in("copy")
    played.progress.levels["fell"] = Level { completed: true, stats: Map.of_pairs([("stars", 1)]) }
    write_guest("played", played)
    write_file("empty.json", "\{}")

    folder = each("guest", "copy")
    command = "catch-up {folder} account --rules {each("rules.json", "empty.json")}"
    expect run_command("{command} --preview") == CommandResult { stdout: nothing_new }
    expect run_command(command) == CommandResult { stdout: nothing_new }
    expect account_in("account") == corrected
    expect guest_in(folder).status == :absorbed(Owner { account: "aino" })

    expected = """
      Levels
        forest: already completed; stars 3 (was 1)
        lake: completed as a guest; stars 2
        fell: completed as a guest; stars 1
      Purchases: nothing to add
      One-time rewards: nothing to add
      Balances: nothing to add
      Other balances and totals stay as the account had them.

      """
    expect run_command(catching_up("played")) == CommandResult { stdout: caught_up + expected }
  })
}

test "a catch-up refuses another account's guest, and one that hasn't joined" with scenarios {
  with_copies(() => {
    before = all_saves()
    option = each("", " --preview")
    expect run_command(catching_up("phone", "eero") + option) == refused_as(held_reason)
    expect run_command(catching_up("tablet", "eero") + option)
      == refused_as("the account hasn't absorbed this guest; run `savemerge merge`")
    expect all_saves() == before
  })
}

test "a catch-up is refused for a consumable that doesn't say what it gives" with scenarios {
  with_copies(() => {
    before = all_saves()
    write_file("rules.json", catch_up_rules.replace(`, "gives": {"gems": 80}`, ""))
    expect run_command(catching_up(each("phone", "tablet")) + each("", " --preview"))
      == refused_as("the rules for purchases don't say what pouch gives")
    expect all_saves() == before
  })
}

test "a catch-up waits for a permanent product's rule to say what it gives" with scenarios {
  with_refunded_guest(() => {
    var tablet = guest_in("copy")
    tablet.progress.purchases["T1"] = "sauna_hat"
    tablet.progress.purchases["T2"] = "no_ads"
    tablet.progress.balances["hats"] = Balance { paid: 1 }
    write_guest("tablet", tablet)
    before = all_saves()
    expect run_command(catching_up("tablet") + each("", " --preview"))
      == refused_as("the rules for purchases don't say what sauna_hat gives")
    expect all_saves() == before

    write_file(
      "rules.json",
      hat_rules.replace(`"permanent"}`, `"permanent", "gives": {"hats": 1}}`),
    )
    expected = """
      Levels: nothing to add
      Purchases
        sauna_hat: added, with receipt T1
        no_ads: added, with receipt T2
        no_ads: paid for in both saves, so you get 100 gems
      One-time rewards: nothing to add
      Balances
        gems: 220
          paid: 120 in the account + 0 as a guest + 100 refunded = 220
        hats: 1
          paid: 0 in the account + 1 as a guest = 1
      Other balances and totals stay as the account had them.

      """
    expect run_command(catching_up("tablet")) == CommandResult { stdout: caught_up + expected }
  })
}

test "a released folder is caught up once its product's gives isn't null" with scenarios {
  game = `
    {
      "purchases": {"no_ads": {"kind": "permanent", "gives": GIVES}},
      "currencies": {"coins": "sum"},
      "rewards": {"kaamos": {"coins": 40}},
      "caps": {"coins": 200}
    }
    `

  tablet = `
    {
      "kind": "guest", "id": "g1", "status": {"state": "reserved", "account": "aino", "token": "t2"},
      "progress": {"purchases": {"T1": "no_ads"}, "rewards": ["kaamos"]}
    }
    `

  account = `
    {
      "kind": "account", "id": "aino", "progress": {"balances": {"coins": {"earned": 300}}},
      "absorbed": {"g1": {"guest_progress": {}, "expecting": ["t2"], "report": {
        "levels": {}, "new_purchases": {}, "shared_purchases": {}, "refunds": {},
        "new_rewards": [], "duplicate_rewards": {}, "balances": {}
      }}}
    }
    `

  with_files([("tablet/save.json", tablet), ("account/save.json", account)], () => {
    expect run_command("recover tablet account") == CommandResult { stdout: not_caught_up }

    write_file("rules.json", game.replace("GIVES", "null"))
    expect run_command(catching_up("tablet"))
      == refused_as("the rules for purchases don't say what no_ads gives")

    write_file("rules.json", game.replace("GIVES", `{}`))
    expected = """
      Levels: nothing to add
      Purchases
        no_ads: added, with receipt T1
      One-time rewards
        kaamos: collected only as a guest, and kept
      Balances
        coins: 300
          earned: 300 in the account + 40 as a guest = 340
          dropped: 40 over the cap of 200
      Other balances and totals stay as the account had them.

      """
    expect run_command(catching_up("tablet")) == CommandResult { stdout: caught_up + expected }
  })
}
