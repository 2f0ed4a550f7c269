// These tests run the real main on a simulated machine. The ones here are about the command line,
// and src/scenes/ has a file for each of the other rules.
import server/scenarios { CommandResult, run_command, start_command, write_file }
import ./scenes/fixtures { expect_saves_untouched, explanation, guest_save, with_example }
import ./scenes/helpers { merge_command }

pub fn with_files(files: [(Str, [u8])], scene: fn()) {
  scenarios.run(main, autostart: false, files: files, scene)
}

test "show prints what a save holds" with scenarios {
  with_example(() => {
    expected = """
      Account aino
        2 completed levels, 1 purchase, 3 one-time rewards
        coins: 250 earned, 0 paid
        gems: 35 earned, 20 paid
        energy: 3 earned, 0 paid

      """
    expect run_command("show account") == CommandResult { stdout: expected }
  })
}

test "a name can't forge a line or steer the terminal" with scenarios {
  with_example(() => {
    write_file("guest/save.json", `{"kind":"guest","id":"a\n\u001b[2J","progress":{}}`)
    expect run_command("show guest").stdout.lines()[0] == "Guest a\u{fffd}\u{fffd}[2J, free to play"
  })
}

test "a missing or damaged save is named" with scenarios {
  with_example(() => {
    missing = "savemerge: \"nowhere/save.json\": no such file or folder\n"
    expect run_command("show nowhere") == CommandResult { exit_code: 2, stderr: missing }

    write_file("guest/save.json", `{"kind":"guest","id":"g","progress":{"skins":[]}}`)
    damaged = run_command("show guest")
    expect damaged.exit_code == 2
    expect damaged.stderr.starts_with(`savemerge: "guest/save.json": "progress": line 1: the name`)
  })
}

test "the folders have to be a guest's and then an account's" with scenarios {
  with_example(() => {
    swapped = "savemerge: \"account\": this is an account's save, not a guest's\n"
    expect run_command("preview account guest --rules rules.json")
      == CommandResult { exit_code: 2, stderr: swapped }

    write_file("second/save.json", guest_save)
    two_guests = "savemerge: \"second\": this is a guest's save, not an account's\n"
    expect run_command("preview guest second --rules rules.json")
      == CommandResult { exit_code: 2, stderr: two_guests }

    same = "savemerge: \"guest\": a save can't be merged into itself\n"
    expect run_command("preview guest guest --rules rules.json")
      == CommandResult { exit_code: 2, stderr: same }
  })
}

test "a wrong command line exits with 2, and changes nothing" with scenarios {
  with_example(() => {
    wrong = run_command(each("", "join guest account", "merge guest account", "recover guest"))
    expect wrong.exit_code == 2 and wrong.stdout == "" and wrong.stderr.contains("--help")
    expect run_command("{merge_command} --help").exit_code == 0
    expect_saves_untouched()
  })
}

test "a folder's name can be spelled in any of the usual ways" with scenarios {
  with_example(() => {
    (start, end) = (each("", "./"), each("", "/", "/.", "/./"))
    folders = "{start}guest{end} {start}account{end}"
    heading = "Guest vieras-7 has joined account aino.\n"
    expect run_command("merge {folders} --rules rules.json")
      == CommandResult { stdout: heading + explanation }
  })
}

test "a merge whose output is lost says so, and show has the explanation" with scenarios {
  with_example(() => {
    merging = start_command(merge_command)
    merging.close_output()
    expect merging.wait_for_exit(1m) == 4
    expect run_command("show account").stdout.ends_with(explanation)
  })
}

test "the help is printed, and exits with 4 if it's lost" with scenarios {
  with_example(() => {
    command = each("--help", "-h", "help merge", "catch-up --help")
    printed = run_command(command)
    expect printed.exit_code == 0 and printed.stderr == ""
    expect printed.stdout.starts_with("usage: savemerge") and printed.stdout.ends_with("--help\n")

    helping = start_command(command)
    helping.close_output()
    expect helping.wait_for_exit(1m) == 4
  })
}
