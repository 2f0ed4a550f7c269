// Wherever a merge or a catch-up stops, the guest ends up wholly in one account, or as it was.
import io
import server/scenarios {
  CommandResult, check_all_or_nothing, main_host, power_loss, read_file, run_command,
  set_disk_fault, write_file,
}
import ../saves { Guest, Owner }
import ./faults {
  LastWrite, expect_guest_in_one_place, is_credited, owners, recover_and_check, recover_copy,
  run_until_disk_fails, syncs_per_write, write_killed_merge,
}
import ./fixtures {
  account_save, expect_saves_untouched, explanation, guest_save, with_copies, with_example,
  with_progress, write_laptop, write_second_guest,
}
import ./helpers {
  account_in, all_saves, backup_reason, catching_up, changed_reason, copy_reason, copy_save,
  edit_guest, guest_in, merge_command, not_caught_up, paid_gems, preview_command, recover_command,
  refused_as, rival_command, save_in,
}

test "recovery leaves saves alone that had no merge" with scenarios {
  with_example(() => {
    expect run_command(recover_command)
      == CommandResult { stdout: "Nothing to recover. Guest vieras-7 is free to play.\n" }
    expect_saves_untouched()
  })
}

test "recovery releases a guest whose merge wasn't committed" with scenarios {
  with_example(() => {
    before = (guest_in("guest"), account_in("account"))
    write_killed_merge("guest", :reserved)
    released = "The merge wasn't made. Guest vieras-7 is released, and free to play.\n"
    expect run_command(recover_command) == CommandResult { stdout: released }
    expect (guest_in("guest"), account_in("account")) == before
  })
}

test "a guest that only the current account can release goes on to be merged" with scenarios {
  account = `{"balances": {"coins": {"earned": 100}, "hats": {"paid": 1}}, "rewards": ["welcome"]}`
  guest = `
    {"balances": {"coins": {"earned": 50}, "hats": {"earned": 1, "paid": 1}}, "rewards": ["welcome"]}
    `

  game = `
    {
      "currencies": {"coins": "sum", "hats": "sum"},
      "rewards": {"welcome": {"coins": 500}},
      "caps": {"hats": 1}
    }
    `

  with_progress(account, guest, () => {
    write_file("rules.json", game)
    copy_save("account", "backup")
    write_killed_merge("guest", :reserved)
    expect run_command("recover guest backup") == refused_as(backup_reason)
    expect run_command(recover_command) == CommandResult {
      stdout: "The merge wasn't made. Guest g1 is released, and free to play.\n",
    }

    expected = """
      Levels: nothing to add
      Purchases: nothing to add
      One-time rewards
        welcome: collected in both saves, and counted once (500 coins)
      Balances
        coins: 0
          earned: 100 in the account + 50 as a guest - 150 from duplicate rewards = 0
          forgiven: 350 from duplicate rewards, already spent
        hats: 2
          earned: 0 in the account + 1 as a guest = 1
          paid: 1 in the account + 1 as a guest = 2
          dropped: 1 over the cap of 1

      """
    expect run_command(merge_command)
      == CommandResult { stdout: "Guest g1 has joined account aino.\n" + expected }
    expect run_command(recover_command)
      == CommandResult { stdout: "Guest g1 had already joined account aino.\n" + expected }

    shown = """
      Guest g1, absorbed by account aino
        0 completed levels, 0 purchases, 1 one-time reward
        coins: 50 earned, 0 paid
        hats: 1 earned, 1 paid

      """
    expect run_command("show guest") == CommandResult { stdout: shown }
  })
}

test "recovery finishes a merge that was committed, and explains it" with scenarios {
  with_example(() => {
    absorbed = Guest { ..guest_in("guest"), status: :absorbed(Owner { account: "aino" }) }
    write_killed_merge("guest", :committed)
    after = (absorbed, account_in("account"))
    heading = "Guest vieras-7 had already joined account aino.\n"
    expect run_command(recover_command) == CommandResult { stdout: heading + explanation }
    expect (guest_in("guest"), account_in("account")) == after
  })
}

test "a guest that was played after the commit keeps what it has bought since" with scenarios {
  with_example(() => {
    write_killed_merge("guest", :committed)
    edit_guest("guest", guest => { guest.progress.purchases["GPA.2003"] = "gem_pouch" })
    before = all_saves()

    expect run_command(each(recover_command, merge_command)) == refused_as(changed_reason)
    expect all_saves() == before
  })
}

test "a recovery that fails can be run again" with scenarios {
  with_example(() => {
    was_committed = each(false, true)
    write_killed_merge("guest", if was_committed { :committed } else { :reserved })

    _ = simulate(() => run_command(recover_command))
    expect_guest_in_one_place()
    expect run_command(recover_command).exit_code == 0
    power_loss()
    expect owners().size == if was_committed { 1 } else { 0 }
    expect guest_in("guest").status is :absorbed(_) or not was_committed
    expect guest_in("guest").status is :free or was_committed
  })
}

test "one guest's merge or recovery leaves another's killed merge recoverable" with scenarios {
  with_example(() => {
    write_second_guest()
    (first, second) = (guest_in("guest"), guest_in("second"))
    (first_write, second_write) = (each(LastWrite.all), each(LastWrite.all))
    write_killed_merge("guest", first_write)
    record = account_in("account").absorbed.get(first.id)
    write_killed_merge("second", second_write)

    merges_again = each(false, true)
    if merges_again {
      expect run_command("merge second account --rules rules.json").exit_code == 0
    }

    expect recover_and_check("second", second) == (merges_again or second_write is :committed)
    expect recover_and_check("guest", first) == (first_write is :committed)
    expect account_in("account").absorbed.get(first.id) == record
  })
}

test "a full disk stops a merge, and says what to do" with scenarios {
  with_example(() => {
    set_disk_fault(:full)
    stopped = run_command(merge_command)
    expect stopped.exit_code == 3 and stopped.stderr.contains("run `savemerge recover`")
    expect_saves_untouched()
  })
}

test "whatever fails, recovery leaves the saves as they were or wholly merged" with scenarios {
  with_example(() => {
    before = (guest_in("guest"), account_in("account"))
    merged = run_command("{preview_command} --json").stdout
    if each(false, true) { write_killed_merge("guest", :reserved) }

    exit_code = simulate(() => run_command(merge_command)).exit_code
    expect_guest_in_one_place()
    expect run_command(recover_command).exit_code == 0
    guest = guest_in("guest")
    power_loss()

    expect guest_in("guest") == guest
    if guest.status is :absorbed(_) {
      expect read_file("account/save.json") == merged and guest.progress == before.0.progress
    } else {
      expect exit_code != 0 and guest == before.0
      expect account_in("account").progress == before.1.progress
    }
  })
}

test "whatever fails, a second account never gets the guest too" with scenarios {
  with_example(() => {
    simulate(() => {
      for command in [merge_command, rival_command, recover_command, rival_command] {
        _ = run_command(command)
        expect_guest_in_one_place()
      }
    })

    power_loss()
    expect_guest_in_one_place()
    _ = run_command(merge_command)
    _ = run_command(rival_command)
    expect owners().size == 1 and guest_in("guest").status is :absorbed(_)
  })
}

test "a merge doesn't build on a reservation that a killed run never synced" with scenarios {
  with_example(() => {
    // The account expects the guest, or is an older copy that doesn't know of it.
    write_killed_merge("guest", :reserved)
    if each(false, true) { write_file("account/save.json", account_save) }
    write_file("guest/staged", save_in("guest"))
    write_file("guest/save.json", guest_save)
    main_host().run_function(() => io.rename("guest/staged", "guest/save.json", durable: false))

    _ = simulate(() => run_command(merge_command))
    expect_guest_in_one_place()
  })
}

test "the account is all old or all new, even if the second try fails too" with scenarios {
  with_example(() => check_all_or_nothing(merge_command, reads: ["show account"]))
}

test "whatever fails, a folder is wholly caught up or as it was, and is credited once"
    with scenarios {
  with_copies(() => {
    (folder, gems) = each(("tablet", 360), ("phone", 180))
    (guest, progress) = (guest_in(folder), account_in("account").progress)
    exit_code = simulate(() => run_command(catching_up(folder))).exit_code
    expect guest_in(folder).status is not :free or not is_credited(folder)

    if each(true, false) {
      recover_copy(folder, guest)
      recovered = guest_in(folder)
      power_loss()
      expect guest_in(folder) == recovered
      if not is_credited(folder) {
        expect exit_code != 0 and account_in("account").progress == progress
      }
    }

    expect run_command(catching_up(folder)).exit_code == 0
    power_loss()
    expect paid_gems() == gems and guest_in(folder).status is :absorbed(_)
    expect account_in("account").absorbed["g1"].catch_ups.size == 1
  })
}

test "whatever fails, a copy that was credited never joins another account" with scenarios {
  with_copies(() => {
    commands = [
      catching_up("tablet"),
      "recover tablet account",
      "merge tablet eero --rules rules.json",
    ]
    simulate(() => {
      for command in commands { _ = run_command(command) }
    })

    power_loss()
    _ = run_command(commands[1])
    _ = run_command(commands[2])
    expect is_credited("tablet") != is_credited("tablet", "eero")
  })
}

test "a catch-up is all or nothing, even if the second try fails too" with scenarios {
  with_copies(() => check_all_or_nothing(catching_up("tablet"), reads: ["show account"]))
}

test "wherever two copies' catch-ups stop, each can be recovered or finished" with scenarios {
  with_copies(() => {
    write_laptop()
    (tablet, laptop) = (guest_in("tablet"), guest_in("laptop"))
    _ = run_until_disk_fails(catching_up("tablet"), each(0..=4) * syncs_per_write)
    _ = run_until_disk_fails(catching_up("laptop"), each(0..=4) * syncs_per_write)
    if each(true, false) { recover_copy("laptop", laptop) }
    recover_copy("tablet", tablet)

    for folder in ["laptop", "tablet"] { expect run_command(catching_up(folder)).exit_code == 0 }
    expect paid_gems() == 100 + 3 * 80 + 100
    expect account_in("account").progress.balances["coins"].earned == 340
  })
}

test "a folder that was copied while it was reserved is recovered by itself" with scenarios {
  with_copies(() => {
    tablet = guest_in("tablet")
    _ = run_until_disk_fails(catching_up("tablet"), 2 * syncs_per_write)
    expect guest_in("tablet").status is :reserved(_)
    expect run_command("merge tablet account --rules rules.json") == refused_as(copy_reason)

    copy_save("tablet", "twin")
    expect run_command(each("recover tablet account", catching_up("tablet"))).exit_code == 0
    expect run_command("recover twin account") == CommandResult { stdout: not_caught_up }
    expect guest_in("twin") == tablet
  })
}
