// A copy of the account can take a guest in, but can't free one that another copy may have.
import server/scenarios { CommandResult, read_file, run_command, write_file }
import ./faults {
  expect_guest_in_one_place, has_guest, is_credited, owners, run_until_disk_fails, syncs_per_write,
  write_killed_merge,
}
import ./fixtures { account_save, joined_account, tablet_explanation, with_copies, with_example }
import ./helpers {
  account_in, catching_up, caught_up, changed_reason, copy_save, guest_in, held_reason,
  merge_command, paid_gems, recover_command, refused_as, rival_command,
}

test "an account that's restored from a backup can take its guest again" with scenarios {
  with_example(() => {
    expect run_command(merge_command).exit_code == 0
    merged = read_file("account/save.json")
    write_file("account/save.json", account_save)
    expect run_command(merge_command).exit_code == 0
    expect read_file("account/save.json") == merged
  })
}

test "a restored backup of the account can catch a folder up again" with scenarios {
  with_copies(() => {
    expect run_command(catching_up("tablet")).exit_code == 0
    write_file("account/save.json", joined_account)
    expect run_command("recover tablet account") == refused_as(changed_reason)
    expect run_command(catching_up("tablet"))
      == CommandResult { stdout: caught_up + tablet_explanation }
  })
}

test "a backup of the account can't release a guest that the account has" with scenarios {
  with_example(() => {
    copy_save("account", "backup")
    write_killed_merge("guest", :committed)
    refused = run_command("recover guest backup")
    expect refused.exit_code == 1 and refused.stderr.contains("doesn't know of the guest")
    expect guest_in("guest").status is :reserved(_)
  })
}

test "the account can't release a guest that its backup has absorbed" with scenarios {
  with_example(() => {
    copy_save("account", "backup")
    expect run_until_disk_fails(merge_command, 2 * syncs_per_write) == 3
    expect run_until_disk_fails("merge guest backup --rules rules.json", 2 * syncs_per_write) == 3
    expect has_guest("backup")

    expect run_command(recover_command).exit_code == 1
    expect run_command(rival_command).exit_code == 1

    // The guest isn't stuck, since its own account can still take it.
    expect run_command(merge_command).exit_code == 0
    expect owners() == ["account"] and guest_in("guest").status is :absorbed(_)
  })
}

test "a copy of the account from an earlier attempt can't free the guest for a rival"
    with scenarios {
  with_example(() => {
    expect run_until_disk_fails(merge_command, 2 * syncs_per_write) == 3
    expect guest_in("guest").status is :reserved(_)
    copy_save("account", "backup")

    // The second attempt makes two writes to release the guest, and then the usual four.
    expect run_until_disk_fails(merge_command, each(0..6 * syncs_per_write)) == 3
    _ = run_command("recover guest backup")
    expect_guest_in_one_place()
    _ = run_command(rival_command)
    expect owners().size == 1 or guest_in("guest").status is :reserved(_)
    expect_guest_in_one_place()
  })
}

test "wherever merges into copies of an account stop, no copy frees a guest that another has"
    with scenarios {
  with_example(() => {
    // The backup is from before the first attempt, or from after it.
    copy_save("account", "backup")
    _ = run_until_disk_fails(merge_command, each(0..=4) * syncs_per_write)
    if each(false, true) { copy_save("account", "backup") }

    copies = ["account", "backup"]
    _ = run_until_disk_fails(
      "merge guest {each(copies)} --rules rules.json",
      each(0..=6) * syncs_per_write,
    )

    if copies.any(has_guest) {
      for folder in copies {
        if not has_guest(folder) { _ = run_command("recover guest {folder}") }
      }

      expect run_command(rival_command).exit_code == 1
    }

    // Nor is the guest stuck, or counted twice.
    folder = each(copies)
    expect run_command("merge guest {folder} --rules rules.json").exit_code == 0
    expect account_in(folder).progress.balances["gems"].paid == 200
  })
}

test "no copy of the account frees a folder that another has caught up" with scenarios {
  with_copies(() => {
    // The backup is from before the first attempt, or from after it.
    copy_save("account", "backup")
    _ = run_until_disk_fails(catching_up("tablet"), each(0..=4) * syncs_per_write)
    if each(false, true) { copy_save("account", "backup") }

    copies = ["account", "backup"]
    _ = run_until_disk_fails(catching_up("tablet", each(copies)), each(0..=5) * syncs_per_write)
    if copies.any(folder => is_credited("tablet", folder)) {
      for folder in copies { _ = run_command("recover tablet {folder}") }
      expect run_command("merge tablet eero --rules rules.json") == refused_as(held_reason)
    }

    // Nor is it stuck, or credited twice.
    for folder in copies {
      expect run_command(catching_up("tablet", folder)).exit_code == 0
      expect paid_gems(folder) == 360
    }
  })
}
