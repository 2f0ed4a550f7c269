// savemerge: absorbs a guest's game into an existing player's save. README.md describes it.
must only panic explicitly

import cli
import io
import ./explain
import ./folders { Pair, WriteFailed, has_write_failed }
import ./rules
import ./saves
import ./standing
import ./transfer

// Every write goes through the two methods that require it to be safe (src/safety.stet). None
// follows a write that failed, after which the disk may not hold what the Pair does.
claim never uses files except [files.read, folders.lock, Pair.save_guest, Pair.save_account]

claim never uses files except [
  files.read,
  io.Folder.open_to_edit,
  io.Folder.lock,
  folders.LockedSave.replace,
]

claim before folders.LockedSave.replace(_, _) { folders.LockedSave.replace never failed }

// Absorbs a guest's game into an existing player's save.
type Command =
  | preview(guest: cli.File, account: cli.File, Preview)   // explain a merge without making it
  | merge(guest: cli.File, account: cli.File, Merge)       // absorb the guest into the account
  | catch_up(guest: cli.File, account: cli.File, CatchUp)  // add what a guest has gained since
  | recover(guest: cli.File, account: cli.File)            // finish or undo what was interrupted
  | show(folder: cli.File)                                 // print what a save folder holds

data Preview {
  rules: cli.File,  // the game's rules for merging
  json: Bool,       // print the combined save in place of the explanation
}

data Merge {
  rules: cli.File,  // the game's rules for merging
}

data CatchUp {
  rules: cli.File,  // the game's rules for merging
  preview: Bool,    // explain the catch-up without making it
}

Command is cli.Cli
Preview is cli.Cli { rules as "--rules FILE" }
Merge is cli.Cli { rules as "--rules FILE" }
CatchUp is cli.Cli { rules as "--rules FILE" }

// Returns what to print. The folders are unlocked by then, so a slow reader holds nobody up.
fn run(command: Command) -> Text {
  claim if command is :preview(_, _, _) | :show(_) { folders.LockedSave.replace never called }
  claim if command is :catch_up(_, _, options) and options.preview {
    folders.LockedSave.replace never called
  }

  claim (fails WriteFailed) == has_write_failed()
  claim succeeds or fails WriteFailed or folders.LockedSave.replace never called

  // Only opening the files or the transfer itself can stop a command. It has no refusals of its
  // own.
  claim if fails {
    folders.read_rules failed _
      or folders.read_save failed _
      or Pair.open failed _
      or transfer.preview failed _
      or transfer.join failed _
      or transfer.preview_catch_up failed _
      or transfer.make_catch_up failed _
      or transfer.recover failed _
  }

  // What's printed is the explanation of what this run worked out or did.
  claim if succeeds {
    match command {
      :preview(_, _, options) => any transfer.preview returned outcome {
        result
          == if options.json {
            saves.encode(:account(outcome.account))
          } else {
            explain.preview(outcome)
          }
      }
      :merge(_, _, _) => any transfer.join returned outcome { result == explain.merged(outcome) }
      :catch_up(_, _, options) => if options.preview {
        any transfer.preview_catch_up returned outcome {
          result == explain.caught_up(outcome, true)
        }
      } else {
        any transfer.make_catch_up returned outcome { result == explain.caught_up(outcome, false) }
      }
      :recover(_, _) => any transfer.recover returned recovery {
        result == explain.recovered(recovery)
      }
      :show(_) => any folders.read_save returned save { result == explain.save(save) }
    }
  }

  match command {
    :preview(guest, account, options) => {
      game = folders.read_rules(options.rules.path())
      pair = Pair.open(guest.path(), account.path())
      outcome = transfer.preview(game, pair.guest, pair.account)
      if options.json { saves.encode(:account(outcome.account)) } else { explain.preview(outcome) }
    }
    :merge(guest, account, options) => {
      game = folders.read_rules(options.rules.path())
      var pair = Pair.open(guest.path(), account.path())
      explain.merged(transfer.join(game, edit pair))
    }
    :catch_up(guest, account, options) => {
      game = folders.read_rules(options.rules.path())
      var pair = Pair.open(guest.path(), account.path())
      outcome = if options.preview {
        transfer.preview_catch_up(game, pair.guest, pair.account)
      } else {
        transfer.make_catch_up(game, edit pair)
      }

      explain.caught_up(outcome, options.preview)
    }
    :recover(guest, account) => {
      var pair = Pair.open(guest.path(), account.path())
      explain.recovered(transfer.recover(edit pair))
    }
    :show(folder) => explain.save(folders.read_save(folder.path()))
  }
}

// Returns the exit code. A plain print would end the program with 101 if the output were lost.
fn print(output: Str) -> u8 {
  io.write_stdout(output) catch e { return io.report(4, "savemerge: output was lost: {e}") }
  0
}

fn main() -> u8 {
  // The exit code says whether anything was changed, and whether a recovery is needed.
  claim if result == 1 or result == 2 { folders.LockedSave.replace never called }
  claim (result == 3) == has_write_failed()

  // 0 means that the help was printed, or that the command was carried out and its output was.
  claim if result == 0 {
    (any cli.read failed e { e.reason is :help } and io.write_stdout returned _)
      or any run returned output { io.write_stdout(output.bytes) returned _ }
  }

  // A valid command line is always run, and a command that was carried out is never called refused.
  claim cli.read failed _ or run called
  claim if run returned _ { result == 0 or result == 4 }

  command = cli.read<Command>("savemerge", prints_help: false) catch e {
    return if e.reason is :help {
      print(e.help.map(line => "{line}\n").join(""))
    } else {
      cli.report(e)
    }
  }

  output = run(command) catch e {
    exit_code: u8 = match e {
      rules.Conflict(_) | standing.Refusal(_) | folders.InUse(_) => 1
      folders.BadFile(_) | io.Error(_) => 2
      WriteFailed(_) => 3
    }

    return io.report(exit_code, "savemerge: {e}")
  }

  print(output)
}
