// savemerge: absorbs a guest's game into an existing player's save. README.md describes it.
import cli
import io
import ./explain
import ./folders
import ./merge
import ./rules
import ./saves { Account }

// Absorbs a guest's game into an existing player's save.
type Command =
  | preview(guest: cli.File, account: cli.File, Preview)  // explain a merge without making it
  | show(folder: cli.File)                                // print what a save folder holds

data Preview {
  rules: cli.File,  // the game's rules for merging
  json: Bool,       // print the combined save in place of the explanation
}

Command is cli.Cli
Preview is cli.Cli { rules as "--rules FILE" }

fn preview(guest_folder: Path, account_folder: Path, options: Preview) -> Text {
  game = folders.read_rules(options.rules.path())
  guest = folders.read_guest(guest_folder)
  account = folders.read_account(account_folder)
  merged = merge.combine(game, account.progress, guest.progress)
  if options.json {
    return saves.encode(:account(Account { ..account, progress: merged.progress }))
  }

  heading = "Preview of guest {guest.id} joining account {account.id}. Nothing has been changed."
  explain.page([heading] + explain.itemized(merged.report))
}

// Returns what to print.
fn run(command: Command) -> Text {
  match command {
    :preview(guest, account, options) => preview(guest.path(), account.path(), options)
    :show(folder) => explain.page(explain.save(folders.read_save(folder.path())))
  }
}

fn main() -> u8 {
  command = cli.read<Command>("savemerge") catch e { return cli.report(e) }
  output = run(command) catch e {
    exit_code: u8 = match e {
      rules.Conflict(_) => 1
      folders.BadFile(_) | io.Error(_) => 2
    }

    return io.report(exit_code, "savemerge: {e}")
  }

  io.write_stdout(output) catch e { return io.report(4, "savemerge: output was lost: {e}") }
  0
}
