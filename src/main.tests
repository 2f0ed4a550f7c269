// These tests run the real main on a simulated machine.
import server/scenarios { CommandResult, read_file_bytes, run_command, write_file }
import ./progress { Balance }

const guest_save: [u8] = embed "../example/guest/save.json"
const account_save: [u8] = embed "../example/account/save.json"
const rules_file: [u8] = embed "../example/rules.json"
const explanation: Str = embed "../example/explanation.txt"

const preview_command = "preview guest account --rules rules.json"

fn with_example(scene: fn()) {
  files: [(Str, [u8])] = [
    ("guest/save.json", guest_save),
    ("account/save.json", account_save),
    ("rules.json", rules_file),
  ]
  scenarios.run(main, autostart: false, files: files, scene)
}

test "show prints what a save holds" with scenarios {
  with_example(() => {
    expected = """
      Account aino
        2 completed levels, 1 purchase, 3 one-time rewards
        coins: 250 earned, 0 paid
        gems: 35 earned, 20 paid
        energy: 3 earned, 0 paid

      """
    expect run_command("show account") == CommandResult { stdout: expected }
  })
}

test "a name can't forge a line or steer the terminal" with scenarios {
  with_example(() => {
    write_file("guest/save.json", `{"kind":"guest","id":"a\n\u001b[2J","progress":{}}`)
    expect run_command("show guest").stdout.lines()[0] == "Guest a\u{fffd}\u{fffd}[2J"
  })
}

test "a missing or damaged save is named" with scenarios {
  with_example(() => {
    missing = "savemerge: \"nowhere/save.json\": no such file or folder\n"
    expect run_command("show nowhere") == CommandResult { exit_code: 2, stderr: missing }

    write_file("guest/save.json", `{"kind":"guest","id":"g","progress":{"skins":[]}}`)
    damaged = run_command("show guest")
    expect damaged.exit_code == 2
    expect damaged.stderr.starts_with(`savemerge: "guest/save.json": "progress": line 1: the name`)
  })
}

fn expect_saves_untouched() {
  expect read_file_bytes("guest/save.json") == guest_save
  expect read_file_bytes("account/save.json") == account_save
}

test "a preview itemizes the merge, and changes nothing" with scenarios {
  with_example(() => {
    heading = "Preview of guest vieras-7 joining account aino. Nothing has been changed.\n"
    expect run_command(preview_command) == CommandResult { stdout: heading + explanation }
    expect_saves_untouched()
  })
}

test "a preview can print the combined save" with scenarios {
  with_example(() => {
    :account(combined) = saves.decode(run_command("{preview_command} --json").stdout) else {
      panic("it isn't an account's save")
    }

    expect combined.id == "aino"
    expect combined.progress.summary() == "4 completed levels, 3 purchases, 4 one-time rewards"
    expect combined.progress.balances["gems"] == Balance { earned: 35, paid: 200 }
    expect_saves_untouched()
  })
}

test "the folders have to be a guest's and then an account's" with scenarios {
  with_example(() => {
    swapped = "savemerge: \"account\": this is an account's save, not a guest's\n"
    expect run_command("preview account guest --rules rules.json")
      == CommandResult { exit_code: 2, stderr: swapped }

    same = "savemerge: \"guest\": this is a guest's save, not an account's\n"
    expect run_command("preview guest guest --rules rules.json")
      == CommandResult { exit_code: 2, stderr: same }
  })
}

test "rules that are incomplete or misspelled are refused" with scenarios {
  with_example(() => {
    write_file("rules.json", `{}`)
    incomplete = "savemerge: the rules for purchases don't cover no_ads\n"
    expect run_command(preview_command) == CommandResult { exit_code: 1, stderr: incomplete }

    write_file("rules.json", `{"levels":{"stars":"best"}}`)
    expect run_command(preview_command).exit_code == 2
  })
}
