// Settles and caps the account's balances. A merge adds the guest's, less the rewards that both
// have collected, and a catch-up credits what's new.
import json { Json }
import ./bundles { amount_of, mentions, total, worth }
import ./progress { Amount, Balance, Bundle }
import ./rules { Conflict, CurrencyRule, Rules, add, fits }

// How one combined balance was worked out.
pub data Settlement {
  rule: CurrencyRule,
  account: Balance,
  guest: Balance,
  taken_back: Amount,  // The part of the duplicate rewards that was still there.
  forgiven: Amount,    // The part that had already been spent.
  refunded: Amount,
  combined: Balance,  // After any cap.
  dropped: Dropped? = none,
}

// A line that no cap has cut is saved just as earlier versions wrote it.
pub Settlement is Json { omits_defaults = true }

// How much a cap took from the earned part, and what the cap was at the time.
pub data Dropped { amount: Amount, cap: Amount }

spec fn amount_dropped(line: Settlement) -> Int { line.dropped?.amount else 0 }

spec fn earned_before_cap(line: Settlement) -> Int { line.combined.earned + amount_dropped(line) }

// The excess over the cap was dropped, as far as there was more earned than `floor`. The line has
// the amount and the cap, unless nothing was dropped.
pub spec fn follows_cap(line: Settlement, cap: Amount?, floor: Int) -> Bool {
  most = cap else return line.dropped is none
  spec earned = earned_before_cap(line)
  spec due = min(earned + line.combined.paid - most, earned - floor)

  if line.dropped is some(dropped) {
    due > 0 and dropped.amount == due and dropped.cap == most
  } else {
    due <= 0
  }
}

pub spec fn held(balances: Map<Text, Balance>, name: Str) -> Balance {
  balances.get(name) else Balance {}
}

// `duplicated` is what the rewards that are in both saves gave to each of them.
pub spec fn counts_once(line: Settlement, duplicated: Int) -> Bool {
  spec earned = earned_before_cap(line)

  match line.rule {
    :sum => earned == max(0, line.account.earned + line.guest.earned - duplicated)
      and earned == line.account.earned + line.guest.earned - line.taken_back
      and line.taken_back + line.forgiven == duplicated
    :highest => earned == max(line.account.earned, line.guest.earned)
      and line.taken_back == 0
      and line.forgiven == 0
  }
}

// What one of the account's balances meets in a merge or a catch-up.
data Incoming {
  guest: Balance,
  duplicated: Amount,
  refunded: Amount,
  floor: Amount,  // No cap takes the earned part below this.
}

fn settle(name: Str, rule: CurrencyRule, account: Balance, incoming: Incoming) -> Settlement {
  Incoming { guest, duplicated, refunded, .. } = incoming

  // A refund is for money, so it counts as paid for.
  paid = add(name, add(name, account.paid, guest.paid), refunded)
  (pooled, owed) = match rule {
    :sum => (add(name, account.earned, guest.earned), duplicated)
    // Only one save's balance is kept, and so only one copy of any reward.
    :highest => (max(account.earned, guest.earned), 0)
  }

  taken_back = min(owed, pooled)
  Settlement {
    rule,
    account,
    guest,
    taken_back,
    forgiven: owed - taken_back,
    refunded,
    combined: Balance { earned: pooled - taken_back, paid },
  }
}

// Drops what's over the cap from the earned part, but not below `floor`. What was paid for is never
// lost, so the total may stay over the cap.
fn capped(line: Settlement, cap: Amount?, floor: Amount) -> Settlement {
  most = cap else return line
  room = max(most - line.combined.paid, floor)
  if line.combined.earned <= room { return line }
  Settlement {
    ..line,
    combined: Balance { ..line.combined, earned: room },
    dropped: Dropped { amount: line.combined.earned - room, cap: most },
  }
}

// Returns a line for each name. `incoming_for` is given the name, and what the account has of it.
fn settle_each(
  rules: Rules,
  account: Map<Text, Balance>,
  names: Set<Text>,
  incoming_for: fn(Str, Balance) -> Incoming,
) -> Map<Text, Settlement> {
  var lines = Map<Text, Settlement>()
  for name in names {
    rule = rules.currencies.get(name) else fail Conflict.no_rule("currencies", name)
    was = account.get(name) else Balance {}
    incoming = incoming_for(name, was)
    lines[name] = capped(settle(name, rule, was, incoming), rules.caps.get(name), incoming.floor)
  }

  lines
}

// Returns the account's balances, with each one that has a line as that line leaves it.
pub fn settled(account: Map<Text, Balance>, lines: Map<Text, Settlement>) -> Map<Text, Balance> {
  claim every name: Text {
    result.get(name) == (lines.get(name)?.combined else account.get(name))
  }

  var combined = account
  for name, line in lines { combined[name] = line.combined }
  combined
}

pub spec fn is_involved(
  account: Map<Text, Balance>,
  guest: Map<Text, Balance>,
  duplicates: Map<Text, Bundle>,
  refunds: Map<Text, Bundle>,
  name: Str,
) -> Bool {
  account.has(name) or guest.has(name) or mentions(duplicates, name) or mentions(refunds, name)
}

// Each currency or item that's involved has a rule, and its totals fit.
pub spec fn can_combine(
  rules: Rules,
  account: Map<Text, Balance>,
  guest: Map<Text, Balance>,
  duplicates: Map<Text, Bundle>,
  refunds: Map<Text, Bundle>,
) -> Bool {
  every name: Text {
    if is_involved(account, guest, duplicates, refunds, name) {
      rules.currencies.get(name) is some(rule)
        and (rule is :highest or fits(held(account, name).earned + held(guest, name).earned))
        and fits(held(account, name).paid + held(guest, name).paid + worth(refunds, name))
        and fits(worth(duplicates, name))
    }
  }
}

fn names_in(
  account: Map<Text, Balance>,
  guest: Map<Text, Balance>,
  duplicated: Bundle,
  refunded: Bundle,
) -> Set<Text> {
  claim every name: Text {
    result.has(name)
      == (account.has(name) or guest.has(name) or duplicated.has(name) or refunded.has(name))
  }

  var names = Set.of(account.keys())
  names.extend(guest.keys())
  names.extend(duplicated.keys())
  names.extend(refunded.keys())
  names
}

// Settles each currency or item that either save holds, or that a duplicate or a refund gives.
pub fn combine(
  rules: Rules,
  account: Map<Text, Balance>,
  guest: Map<Text, Balance>,
  duplicates: Map<Text, Bundle>,
  refunds: Map<Text, Bundle>,
) -> Map<Text, Settlement> {
  claim succeeds == can_combine(rules, account, guest, duplicates, refunds)
  claim if succeeds {
    every name: Text {
      result.has(name) == is_involved(account, guest, duplicates, refunds, name)
    }
  }

  claim if succeeds {
    every name, line in result {
      rules.currencies.get(name) == line.rule
        and line.account == held(account, name)
        and line.guest == held(guest, name)
        and line.refunded == worth(refunds, name)
        and line.combined.paid == line.account.paid + line.guest.paid + line.refunded
        and counts_once(line, worth(duplicates, name))
        and follows_cap(line, rules.caps.get(name), 0)
    }
  }

  duplicated = total(duplicates)
  refunded = total(refunds)
  names = names_in(account, guest, duplicated, refunded)
  prove every name: Text {
    names.has(name) == is_involved(account, guest, duplicates, refunds, name)
  }

  settle_each(rules, account, names, (name, _) => Incoming {
    guest: guest.get(name) else Balance {},
    duplicated: duplicated.get(name) else 0,
    refunded: refunded.get(name) else 0,
    floor: 0,
  })
}

// What a catch-up has to credit: all that its receipts give, and each reward and each refund.
pub data Credits { bought: Bundle, rewards: Map<Text, Bundle>, refunds: Map<Text, Bundle> }

pub spec fn is_credited(credits: Credits, name: Str) -> Bool {
  credits.bought.has(name) or mentions(credits.rewards, name) or mentions(credits.refunds, name)
}

// Each credited balance has a rule, and its totals fit.
pub spec fn can_credit(rules: Rules, account: Map<Text, Balance>, credits: Credits) -> Bool {
  every name: Text {
    spec was = held(account, name)
    if is_credited(credits, name) {
      rules.currencies.get(name) is some(rule)
        and fits(worth(credits.rewards, name) + if rule is :sum { was.earned } else { 0 })
        and fits(was.paid + amount_of(credits.bought, name) + worth(credits.refunds, name))
    }
  }
}

// The line has what's credited as the guest's part, and takes nothing back.
pub spec fn is_credit(
  rules: Rules,
  line: Settlement,
  was: Balance,
  credits: Credits,
  name: Str,
) -> Bool {
  rules.currencies.get(name) == line.rule
    and line.account == was
    and line.guest.earned == worth(credits.rewards, name)
    and line.guest.paid == amount_of(credits.bought, name)
    and line.refunded == worth(credits.refunds, name)
    and line.combined.paid == line.account.paid + line.guest.paid + line.refunded
    and counts_once(line, 0)
    and follows_cap(line, rules.caps.get(name), was.earned)
}

// Returns the names that are credited, in the account's order, with the new ones last.
fn credited_names(
  account: Map<Text, Balance>,
  paid: Bundle,
  earned: Bundle,
  refunded: Bundle,
) -> Set<Text> {
  claim every name: Text {
    result.has(name) == (paid.has(name) or earned.has(name) or refunded.has(name))
  }

  var credited = Set.of(paid.keys())
  credited.extend(earned.keys())
  credited.extend(refunded.keys())
  Set.of(account.keys()).filter(name => credited.has(name)).union(credited)
}

// Settles each currency or item that a catch-up credits.
pub fn credit(
  rules: Rules,
  account: Map<Text, Balance>,
  credits: Credits,
) -> Map<Text, Settlement> {
  claim succeeds == can_credit(rules, account, credits)
  claim if succeeds {
    every name: Text { result.has(name) == is_credited(credits, name) }
  }

  claim if succeeds {
    every name, line in result { is_credit(rules, line, held(account, name), credits, name) }
  }

  earned = total(credits.rewards)
  refunded = total(credits.refunds)
  names = credited_names(account, credits.bought, earned, refunded)
  prove every name: Text { names.has(name) == is_credited(credits, name) }

  settle_each(rules, account, names, (name, was) => Incoming {
    guest: Balance { earned: earned.get(name) else 0, paid: credits.bought.get(name) else 0 },
    duplicated: 0,
    refunded: refunded.get(name) else 0,
    // A catch-up never lowers a balance, so a cap only drops what the rewards have added.
    floor: was.earned,
  })
}

// Compares a line with the one that there would be without caps. The player has less by just what
// it says was dropped, and a cap never cuts into what there's room for.
spec fn loses_only_dropped(line: Settlement, plain: Settlement, cap: Amount?) -> Bool {
  if cap is some(most) and plain.combined.earned + plain.combined.paid > most {
    line.combined.paid == plain.combined.paid
      and line.combined.earned == plain.combined.earned - amount_dropped(line)
      and line.combined.earned + line.combined.paid >= most
      and Settlement { ..line, combined: plain.combined, dropped: none } == plain
  } else {
    line == plain and line.dropped is none
  }
}

spec fn without_caps(rules: Rules) -> Rules { Rules { ..rules, caps: Map() } }

pub proof fn a_merge_only_loses_what_it_drops(
  rules: Rules,
  account: Map<Text, Balance>,
  guest: Map<Text, Balance>,
  duplicates: Map<Text, Bundle>,
  refunds: Map<Text, Bundle>,
) {
  claim if combine(without_caps(rules), account, guest, duplicates, refunds) returns plain {
    combine(rules, account, guest, duplicates, refunds) returns lines
      and every name: Text { lines.has(name) == plain.has(name) }
      and every name, line in lines { loses_only_dropped(line, plain[name], rules.caps.get(name)) }
  } else {
    combine(rules, account, guest, duplicates, refunds) fails
  }
}

pub proof fn a_catch_up_only_loses_what_it_drops(
  rules: Rules,
  account: Map<Text, Balance>,
  credits: Credits,
) {
  claim if credit(without_caps(rules), account, credits) returns plain {
    credit(rules, account, credits) returns lines
      and every name: Text { lines.has(name) == plain.has(name) }
      and every name, line in lines { loses_only_dropped(line, plain[name], rules.caps.get(name)) }
  } else {
    credit(rules, account, credits) fails
  }
}
