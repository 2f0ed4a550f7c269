// Puts saves into words for the player.
import printf
import ./progress { Progress }
import ./saves { Save }

// Names come from the save files, so none may start a line of its own or steer the terminal.
pub fn page(lines: [Text]) -> Text {
  lines.map(line => printf.replace_control_chars(line) + "\n").join("")
}

fn holdings(progress: Progress) -> List<Text> {
  var lines: List<Text> = ["  {progress.summary()}"]
  for name, balance in progress.balances {
    lines.push("  {name}: {balance.earned.with_commas()} earned, {balance.paid.with_commas()} paid")
  }

  lines
}

pub fn save(shown: Save) -> List<Text> {
  match shown {
    :guest(guest) => ["Guest {guest.id}"] + holdings(guest.progress)
    :account(account) => ["Account {account.id}"] + holdings(account.progress)
  }
}
