// No link or replaced folder lets a command change a save that the game has locked.
import file_details
import io
import sim
import system
import server/scenarios { CommandResult, main_host, run_command, start_command, write_file }
import ./faults { LastWrite, write_killed_merge }
import ./fixtures { account_save, guest_save, with_example }
import ./helpers { catching_up, copy_save, merge_command, preview_command, recover_command }

test "a save that's a link into a subfolder is refused by every command" with scenarios {
  with_example(() => {
    (folder, contents) = each(("guest", guest_save[..]), ("account", account_save[..]))
    write_file("{folder}/slot1/save.json", contents)
    main_host().run_function(() => {
      io.remove("./{folder}/save.json")
      file_details.make_symlink("slot1/save.json", "./{folder}/save.json")
    })

    command = each(
      merge_command,
      preview_command,
      recover_command,
      catching_up("guest"),
      catching_up("guest") + " --preview",
      "show {folder}",
    )
    reason = "it's a link to a file that isn't directly in this folder"
    expect run_command(command)
      == CommandResult { exit_code: 2, stderr: "savemerge: \"{folder}/save.json\": {reason}\n" }
    main_host().run_function(() => {
      expect io.read("guest/save.json") == guest_save
        and io.read("account/save.json") == account_save
    })
  })
}

// How a folder's name comes to lead to another folder.
type Swap = restore | repoint

// Copies `folder` to `new`, and makes it a link if it's one that will be pointed elsewhere.
fn prepare_swap(folder: Str, swap: Swap) {
  copy_save(folder, "new")
  if swap is :restore { return }
  main_host().run_function(() => {
    io.rename("./{folder}", "old")
    file_details.make_symlink("old", "./{folder}")
  })
}

// Puts `new` in the place of `folder`, and leaves the folder that was there at `old`.
fn swap_in(folder: Str, swap: Swap) {
  match swap {
    :restore => {
      io.rename("./{folder}", "old")
      io.rename("new", "./{folder}")
    }
    :repoint => {
      io.remove("./{folder}")
      file_details.make_symlink("new", "./{folder}")
    }
  }
}

// Unlike `save_in`, this reads through a folder that's a link.
fn save_behind_links(folder: Str) -> List<u8> {
  main_host().run_function(() => io.read(system.any_path("{folder}/save.json")))
}

test "a folder that's replaced during the wait for either lock is refused as in use"
    with scenarios {
  with_example(() => {
    (awaited, replaced, swap) = (each("guest", "account"), each("guest", "account"), each(Swap.all))
    prepare_swap(replaced, swap)
    command = each(merge_command, preview_command, recover_command, catching_up("guest"))
    main_host().run_function(() => {
      restore = io.lock(system.any_path("{awaited}/"))
      waiting = start_command(command)
      expect waiting.wait_for_exit(2s) is none
      _game = io.lock("new/")
      swap_in(replaced, swap)
      _ = take restore

      expect waiting.wait_for_exit(1m) == 1
      expect waiting.stderr()
        == "savemerge: \"{replaced}\" is in use by the game or by another merge\n"
    })

    expect save_behind_links("guest") == guest_save and save_behind_links("account") == account_save
    expect save_behind_links("old") == save_behind_links(replaced)
  })
}

table Writer | arguments: Str                              | last_write: LastWrite {
  merge      | merge_command                               | :nothing
  catch_up   | "catch-up guest account --rules rules.json" | :committed
  release    | recover_command                             | :reserved
  finish     | recover_command                             | :committed
}

const most_file_operations = 130

test "whenever a folder is replaced by one that the game has locked, that one never changes"
    with scenarios {
  set_time_limit(120s)
  with_example(() => {
    (writer, replaced, swap) = (each(Writer.all), each("guest", "account"), each(Swap.all))
    write_killed_merge("guest", writer.last_write)
    if writer is :catch_up {
      write_file("guest/save.json", guest_save.replace("GPA.2002", "GPA.2003"))
    }

    before = (save_behind_links("guest"), save_behind_links("account"))
    played = save_behind_links(replaced)
    prepare_swap(replaced, swap)
    _game = main_host().run_function(() => io.lock("new/"))
    operation = each(1..=most_file_operations)
    (ran, swapped) = sim.pause_at_file_operation(
      operation,
      1m,
      () => run_command(writer.arguments),
      _ => main_host().run_function(() => swap_in(replaced, swap)),
    )

    if operation == most_file_operations { expect swapped is none }  // So none was left out.
    if swapped is none { return }
    expect save_behind_links(replaced) == played
    if ran.exit_code == 1 or ran.exit_code == 2 {
      expect (save_behind_links("guest"), save_behind_links("account")) == before
        and save_behind_links("old") == played
    }
  })
}
