// Puts saves, merges and catch-ups into words for the player.
import printf
import ./balances { Settlement }
import ./progress { Bundle, Progress }
import ./reports { LevelChange, Report }
import ./saves { Absorption, Guest, Save }
import ./transfer { CaughtUp, Outcome, Recovery }

// Names come from the save files, so none may start a line of its own or steer the terminal.
fn page(lines: [Text]) -> Text {
  lines.map(line => printf.replace_control_chars(line) + "\n").join("")
}

fn holdings(progress: Progress) -> List<Text> {
  var lines: List<Text> = ["  {progress.summary()}"]
  for name, balance in progress.balances {
    lines.push("  {name}: {balance.earned.with_commas()} earned, {balance.paid.with_commas()} paid")
  }

  lines
}

fn amounts(bundle: Bundle) -> Text {
  if bundle.is_empty() { return "nothing" }
  bundle.map((name, amount) => "{amount.with_commas()} {name}").join(", ")
}

fn level_line(name: Str, change: LevelChange) -> Text {
  status = if change.before is some(before) and before.completed {
    "already completed"
  } else if change.after.completed {
    "completed as a guest"
  } else {
    "not completed yet"
  }

  stats = change.after.stats.map((stat, now) => {
    if change.before is some(before) and before.stats.get(stat) is some(was) and was != now {
      "{stat} {now.with_commas()} (was {was.with_commas()})"
    } else {
      "{stat} {now.with_commas()}"
    }
  })

  if stats.is_empty() { "{name}: {status}" } else { "{name}: {status}; {stats.join(", ")}" }
}

fn purchase_lines(report: Report) -> List<Text> {
  added =
    report.added_purchases.map((receipt, product) => "{product}: added, with receipt {receipt}")
  shared = report.shared_purchases.map((receipt, product) => {
    "{product}: already in the account, with receipt {receipt}"
  })

  refunded = report.refunds.map((product, refund) => {
    outcome = if refund.is_empty() { "and has no refund" } else { "so you get {amounts(refund)}" }
    "{product}: paid for in both saves, {outcome}"
  })

  added + shared + refunded
}

fn reward_lines(report: Report) -> List<Text> {
  kept = report.added_rewards.map(reward => "{reward}: collected only as a guest, and kept")
  duplicates = report.duplicate_rewards.map((reward, gave) => {
    "{reward}: collected in both saves, and counted once ({amounts(gave)})"
  })

  kept + duplicates
}

fn earned_working(line: Settlement) -> Text {
  account = "{line.account.earned.with_commas()} in the account"
  guest = "{line.guest.earned.with_commas()} as a guest"
  match line.rule {
    :highest => "the higher of {account} and {guest}"
    :sum if line.taken_back == 0 => "{account} + {guest}"
    :sum => "{account} + {guest} - {line.taken_back.with_commas()} from duplicate rewards"
  }
}

fn paid_working(line: Settlement) -> Text {
  account = "{line.account.paid.with_commas()} in the account"
  guest = "{line.guest.paid.with_commas()} as a guest"
  if line.refunded == 0 { return "{account} + {guest}" }
  "{account} + {guest} + {line.refunded.with_commas()} refunded"
}

fn balance_lines(name: Str, line: Settlement) -> List<Text> {
  total = i128(line.combined.earned) + line.combined.paid  // Each part may be as large as an Int.
  var lines: List<Text> = ["{name}: {"{total}".with_commas()}"]
  if line.account.earned > 0 or line.guest.earned > 0 {
    before_cap = i128(line.combined.earned) + (line.dropped?.amount else 0)
    lines.push("  earned: {earned_working(line)} = {"{before_cap}".with_commas()}")
  }

  if line.forgiven > 0 {
    lines.push("  forgiven: {line.forgiven.with_commas()} from duplicate rewards, already spent")
  }

  if line.combined.paid > 0 {
    lines.push("  paid: {paid_working(line)} = {line.combined.paid.with_commas()}")
  }

  if line.dropped is some(dropped) {
    (amount, cap) = (dropped.amount.with_commas(), dropped.cap.with_commas())
    lines.push("  dropped: {amount} over the cap of {cap}")
  }

  lines
}

fn section(title: Str, lines: [Text]) -> List<Text> {
  if lines.is_empty() { return ["{title}: nothing to add"] }
  var all: List<Text> = [title]
  for line in lines { all.push("  {line}") }
  all
}

fn itemized(report: Report) -> List<Text> {
  balances = report.balances.entry_list().flat_map(entry => balance_lines(entry.key, entry.value))
  section("Levels", report.levels.map((name, change) => level_line(name, change)))
    + section("Purchases", purchase_lines(report))
    + section("One-time rewards", reward_lines(report))
    + section("Balances", balances)
}

fn itemized_catch_up(report: Report) -> List<Text> {
  itemized(report) + ["Other balances and totals stay as the account had them."]
}

fn history(guest_id: Str, absorption: Absorption) -> List<Text> {
  catch_ups = absorption.catch_ups.flat_map(later => {
    report = later.report else return []
    ["", "When guest {guest_id} caught up:"] + itemized_catch_up(report)
  })

  ["", "When guest {guest_id} joined:"] + itemized(absorption.report) + catch_ups
}

fn guest_heading(guest: Guest) -> Text {
  match guest.status {
    :free => "Guest {guest.id}, free to play"
    :reserved(reservation) => "Guest {guest.id}, reserved for account {reservation.account}"
    :absorbed(owner) => "Guest {guest.id}, absorbed by account {owner.account}"
  }
}

pub fn save(shown: Save) -> Text {
  match shown {
    :guest(guest) => page([guest_heading(guest)] + holdings(guest.progress))
    :account(account) => {
      merges = account.absorbed.entry_list().flat_map(entry => history(entry.key, entry.value))
      page(["Account {account.id}"] + holdings(account.progress) + merges)
    }
  }
}

pub fn merged(outcome: Outcome) -> Text {
  joined = if outcome.is_new { "has joined" } else { "had already joined" }
  heading = "Guest {outcome.guest_id} {joined} account {outcome.account.id}."
  page([heading] + itemized(outcome.report()))
}

pub fn preview(outcome: Outcome) -> Text {
  if not outcome.is_new { return merged(outcome) }
  joining = "guest {outcome.guest_id} joining account {outcome.account.id}"
  page(["Preview of {joining}. Nothing has been changed."] + itemized(outcome.report()))
}

pub fn caught_up(outcome: CaughtUp, is_preview: Bool) -> Text {
  (guest, account) = (outcome.guest_id, outcome.account.id)
  report = outcome.report else return page(["Guest {guest} has nothing new for account {account}."])

  heading = if is_preview {
    "Preview of guest {guest} catching up with account {account}. Nothing has been changed."
  } else {
    "Guest {guest} has caught up with account {account}."
  }

  page([heading] + itemized_catch_up(report))
}

pub fn recovered(recovery: Recovery) -> Text {
  match recovery {
    :nothing_to_do(guest) => page(["Nothing to recover. Guest {guest} is free to play."])
    :released(guest) =>
      page(["The merge wasn't made. Guest {guest} is released, and free to play."])
    :not_caught_up(guest) =>
      page(["The catch-up wasn't made. Guest {guest} is as it was, and free to play."])
    :finished(outcome) => merged(outcome)
  }
}
