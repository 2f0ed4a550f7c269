// These tests run the real main on a simulated machine.
import server/scenarios { CommandResult, run_command, write_file }

const guest_save: [u8] = embed "../example/guest/save.json"
const account_save: [u8] = embed "../example/account/save.json"

fn with_example(scene: fn()) {
  files: [(Str, [u8])] = [("guest/save.json", guest_save), ("account/save.json", account_save)]
  scenarios.run(main, autostart: false, files: files, scene)
}

test "show prints what a save holds" with scenarios {
  with_example(() => {
    expected = """
      Account aino
        2 completed levels, 1 purchase, 3 one-time rewards
        coins: 250 earned, 0 paid
        gems: 35 earned, 20 paid
        energy: 3 earned, 0 paid

      """
    expect run_command("show account") == CommandResult { stdout: expected }
  })
}

test "a name can't forge a line or steer the terminal" with scenarios {
  with_example(() => {
    write_file("guest/save.json", `{"kind":"guest","id":"a\n\u001b[2J","progress":{}}`)
    expect run_command("show guest").stdout.lines()[0] == "Guest a\u{fffd}\u{fffd}[2J"
  })
}

test "a missing or damaged save is named" with scenarios {
  with_example(() => {
    missing = "savemerge: \"nowhere/save.json\": no such file or folder\n"
    expect run_command("show nowhere") == CommandResult { exit_code: 2, stderr: missing }

    write_file("guest/save.json", `{"kind":"guest","id":"g","progress":{"skins":[]}}`)
    damaged = run_command("show guest")
    expect damaged.exit_code == 2
    expect damaged.stderr.starts_with(`savemerge: "guest/save.json": "progress": line 1: the name`)
  })
}
