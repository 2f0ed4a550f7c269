// savemerge: absorbs a guest's game into an existing player's save. README.md describes it.
import cli
import io
import ./explain
import ./folders

// Absorbs a guest's game into an existing player's save.
type Command =
  | show(folder: cli.File)  // print what a save folder holds

Command is cli.Cli

// Returns what to print.
fn run(command: Command) -> Text {
  match command {
    :show(folder) => explain.page(explain.save(folders.read_save(folder.path())))
  }
}

fn main() -> u8 {
  command = cli.read<Command>("savemerge") catch e { return cli.report(e) }
  output = run(command) catch e { return io.report(2, "savemerge: {e}") }
  io.write_stdout(output) catch e { return io.report(4, "savemerge: output was lost: {e}") }
  0
}
