// A guest joins one account, once, and just as its preview says.
import server/scenarios { CommandResult, read_file, run_command, write_file }
import ../progress { Balance }
import ../saves
import ./fixtures {
  account_save, expect_saves_untouched, explanation, guest_save, rules_file, with_example,
  write_second_guest,
}
import ./helpers {
  copy_reason, held_reason, merge_command, preview_command, recover_command, refused_as,
  rival_command, save_in,
}

test "a preview itemizes the merge, and changes nothing" with scenarios {
  with_example(() => {
    heading = "Preview of guest vieras-7 joining account aino. Nothing has been changed.\n"
    expect run_command(preview_command) == CommandResult { stdout: heading + explanation }
    expect_saves_untouched()
  })
}

test "a preview can print the combined save" with scenarios {
  with_example(() => {
    :account(combined) = saves.decode(run_command("{preview_command} --json").stdout) else {
      panic("it isn't an account's save")
    }

    expect combined.id == "aino"
    expect combined.progress.summary() == "4 completed levels, 3 purchases, 4 one-time rewards"
    expect combined.progress.balances["gems"] == Balance { earned: 35, paid: 200 }
    expect_saves_untouched()
  })
}

test "a merge writes the save that was previewed, and keeps its explanation" with scenarios {
  with_example(() => {
    previewed = run_command("{preview_command} --json").stdout
    heading = "Guest vieras-7 has joined account aino.\n"
    expect run_command(merge_command) == CommandResult { stdout: heading + explanation }
    expect read_file("account/save.json") == previewed
    expect run_command("show account").stdout.ends_with("vieras-7 joined:\n" + explanation)
    expect run_command("show guest").stdout
      .starts_with("Guest vieras-7, absorbed by account aino\n")
  })
}

test "a merge ignores what a product gives" with scenarios {
  with_example(() => {
    previewed = run_command("{preview_command} --json").stdout
    (was, now) = each(
      (`, "gives": { "gems": 80 }`, ""),
      (`"gives": { "gems": 80 }`, `"gives": { "gold": 1 }`),
      (`, "gives": {}`, ""),
      (`"gives": {}`, `"gives": { "gems": 5 }`),
    )
    expect rules_file.contains(was)
    write_file("rules.json", rules_file.replace(was, now))
    expect run_command(merge_command).exit_code == 0
    expect read_file("account/save.json") == previewed
  })
}

test "merging again adds nothing, even under other rules" with scenarios {
  with_example(() => {
    expect run_command(merge_command).exit_code == 0
    merged = read_file("account/save.json")
    write_file("rules.json", `{}`)

    heading = "Guest vieras-7 had already joined account aino.\n"
    command = each(merge_command, preview_command)
    expect run_command(command) == CommandResult { stdout: heading + explanation }
    expect read_file("account/save.json") == merged
  })
}

test "a later merge keeps an earlier guest's explanation" with scenarios {
  with_example(() => {
    write_second_guest()
    expect run_command(merge_command).exit_code == 0
    expect run_command("merge second account --rules rules.json").exit_code == 0

    heading = "Guest vieras-7 had already joined account aino.\n"
    expect run_command(recover_command) == CommandResult { stdout: heading + explanation }
    history = "When guest vieras-7 joined:\n{explanation}\nWhen guest vieras-8 joined:\n"
    expect run_command("show account").stdout.contains(history)
  })
}

test "an absorbed guest is refused to another account, and its copy to the same one"
    with scenarios {
  with_example(() => {
    expect run_command(merge_command).exit_code == 0

    expect run_command(rival_command) == refused_as(held_reason)

    write_file("copy/save.json", guest_save)
    expect run_command("merge copy account --rules rules.json") == refused_as(copy_reason)
  })
}

test "rules that are incomplete or misspelled are refused" with scenarios {
  with_example(() => {
    write_file("rules.json", `{}`)
    command = each(preview_command, merge_command)
    expect run_command(command) == refused_as("the rules for purchases don't cover no_ads")

    write_file("rules.json", `{"levels":{"stars":"best"}}`)
    expect run_command(command).exit_code == 2
    expect_saves_untouched()
  })
}

test "saves that can't be combined are refused, with the reason" with scenarios {
  with_example(() => {
    (was, now, reason) = each(
      ("GPA.2002", "GPA.1001", "receipt GPA.1001 is for a different product in each save"),
      (`"paid": 80`, `"paid": 9223372036854775807`, "the combined gems would be too large to save"),
    )
    changed = guest_save.replace(was, now)
    write_file("guest/save.json", changed)
    expect run_command(merge_command) == refused_as(reason)
    expect save_in("guest") == changed
    expect save_in("account") == account_save
  })
}
