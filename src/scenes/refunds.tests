// A permanent product that was paid for twice is refunded, and no receipt earns two refunds.
import server/scenarios { CommandResult, run_command, write_file }
import ../progress { Progress }
import ../saves { Guest }
import ./fixtures {
  expect_saves_untouched, rules_file, with_example, with_progress, with_refunded_guest,
}
import ./helpers { edit_account, merge_command, preview_command, refused_as, write_guest }

test "a second purchase is refunded though the first was restored, and only once" with scenarios {
  account = `{"purchases": {"A1": "no_ads"}, "balances": {"gems": {"paid": 20}}}`
  guest = `{"purchases": {"G1": "no_ads", "A1": "no_ads"}}`
  with_progress(account, guest, () => {
    refunded = """
      Guest g1 has joined account aino.
      Levels: nothing to add
      Purchases
        no_ads: added, with receipt G1
        no_ads: already in the account, with receipt A1
        no_ads: paid for in both saves, so you get 100 gems
      One-time rewards: nothing to add
      Balances
        gems: 120
          paid: 20 in the account + 0 as a guest + 100 refunded = 120

      """
    expect run_command(merge_command) == CommandResult { stdout: refunded }

    write_file(
      "second/save.json",
      `{"kind": "guest", "id": "g2", "progress": {"purchases": {"A1": "no_ads", "G1": "no_ads"}}}`,
    )
    not_again = """
      Guest g2 has joined account aino.
      Levels: nothing to add
      Purchases
        no_ads: already in the account, with receipt A1
        no_ads: already in the account, with receipt G1
      One-time rewards: nothing to add
      Balances
        gems: 120
          paid: 120 in the account + 0 as a guest = 120

      """
    expect run_command("merge second account --rules rules.json")
      == CommandResult { stdout: not_again }
  })
}

test "two new receipts beside a restored one earn one refund" with scenarios {
  account = `{"purchases": {"A1": "no_ads"}}`
  guest = `{"purchases": {"A1": "no_ads", "G1": "no_ads", "G2": "no_ads"}}`
  with_progress(account, guest, () => {
    expected = """
      Preview of guest g1 joining account aino. Nothing has been changed.
      Levels: nothing to add
      Purchases
        no_ads: added, with receipt G1
        no_ads: added, with receipt G2
        no_ads: already in the account, with receipt A1
        no_ads: paid for in both saves, so you get 100 gems
      One-time rewards: nothing to add
      Balances
        gems: 100
          paid: 0 in the account + 0 as a guest + 100 refunded = 100

      """
    expect run_command(preview_command) == CommandResult { stdout: expected }
  })
}

fn write_guest_with_no_ads(folder: Str, id: saves.Id, receipts: [Text]) {
  purchases = Map<Text, Text>.of(receipts, receipt => (receipt, "no_ads"))
  write_guest(folder, Guest { id, progress: Progress { purchases } })
}

test "a revoked receipt that another guest restored earns no refund, and needs no rule"
    with scenarios {
  with_refunded_guest(() => {
    edit_account(account => { account.progress.purchases.swap_remove("G1") })
    write_guest_with_no_ads("second", "g2", ["G1"])
    write_file("no_products.json", `{"currencies": {"gems": "sum"}}`)
    expected = """
      Levels: nothing to add
      Purchases
        no_ads: added, with receipt G1
      One-time rewards: nothing to add
      Balances
        gems: 120
          paid: 120 in the account + 0 as a guest = 120

      """
    operands = "second account --rules {each("rules.json", "no_products.json")}"
    heading = "Preview of guest g2 joining account aino. Nothing has been changed.\n"
    expect run_command("preview {operands}") == CommandResult { stdout: heading + expected }
    expect run_command("merge {operands}")
      == CommandResult { stdout: "Guest g2 has joined account aino.\n" + expected }
  })
}

test "a new receipt beside a revoked one still earns the refund" with scenarios {
  with_refunded_guest(() => {
    edit_account(account => { account.progress.purchases.swap_remove("G1") })
    write_guest_with_no_ads("third", "g3", ["G1", "H1"])
    expected = """
      Guest g3 has joined account aino.
      Levels: nothing to add
      Purchases
        no_ads: added, with receipt G1
        no_ads: added, with receipt H1
        no_ads: paid for in both saves, so you get 100 gems
      One-time rewards: nothing to add
      Balances
        gems: 220
          paid: 120 in the account + 0 as a guest + 100 refunded = 220

      """
    expect run_command("merge third account --rules rules.json")
      == CommandResult { stdout: expected }
  })
}

test "a product that was bought again needs a rule, though a receipt was restored" with scenarios {
  account = `{"purchases": {"A1": "sled"}}`
  guest = `{"purchases": {"A1": "sled", "G1": "sled"}}`
  with_progress(account, guest, () => {
    expect run_command(merge_command) == refused_as("the rules for purchases don't cover sled")
  })
}

test "a misspelled refund is refused, and not taken for no refund" with scenarios {
  with_example(() => {
    write_file("rules.json", rules_file.replace(`"refund"`, `"refunds"`))
    refused = run_command(merge_command)
    expect refused.exit_code == 2 and refused.stderr.contains("refunds")
    expect_saves_untouched()
  })
}
