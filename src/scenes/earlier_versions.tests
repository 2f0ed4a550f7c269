// What earlier versions of savemerge wrote still opens, and stays as it was.
import server/scenarios { CommandResult, run_command, write_file }
import ../saves { Guest, Reservation }
import ./fixtures { joined_account, with_copies, with_progress }
import ./helpers { account_in, merge_command, preview_command, recover_command, write_guest }

// An earlier version committed this merge, in which a failed try won and no refund was given.
const earlier_account = `
  {
    "kind": "account",
    "id": "aino",
    "progress": {
      "levels": {"forest": {"completed": true, "stats": {"seconds": 4}}},
      "purchases": {"A1": "no_ads", "G1": "no_ads"}
    },
    "absorbed": {"g1": {
      "guest_progress": {
        "levels": {"forest": {"completed": false, "stats": {"seconds": 4}}},
        "purchases": {"A1": "no_ads", "G1": "no_ads"}
      },
      "report": {
        "levels": {"forest": {
          "before": {"completed": true, "stats": {"seconds": 95}},
          "after": {"completed": true, "stats": {"seconds": 4}}
        }},
        "new_purchases": {"G1": "no_ads"},
        "shared_purchases": {"A1": "no_ads"},
        "refunds": {},
        "new_rewards": [],
        "duplicate_rewards": {},
        "balances": {}
      }
    }}
  }
  `

test "a merge that an earlier version committed keeps its result and explanation" with scenarios {
  with_progress(`{}`, `{}`, () => {
    write_file("account/save.json", earlier_account)
    committed = account_in("account")
    progress = committed.absorbed["g1"].guest_progress
    status: saves.Status = :reserved(Reservation { account: "aino", token: "t1" })
    write_guest("guest", Guest { id: "g1", status, progress })

    as_saved = """
      Levels
        forest: already completed; seconds 4 (was 95)
      Purchases
        no_ads: added, with receipt G1
        no_ads: already in the account, with receipt A1
      One-time rewards: nothing to add
      Balances: nothing to add

      """
    heading = "Guest g1 had already joined account aino.\n"
    command = each(preview_command, merge_command, recover_command)
    expect run_command(command) == CommandResult { stdout: heading + as_saved }
    expect run_command("show account").stdout.ends_with("When guest g1 joined:\n" + as_saved)
    expect account_in("account") == committed
  })
}

test "an account that has had no catch-up is saved as it was before there were any" with scenarios {
  with_copies(() => {
    expect saves.encode(:account(account_in("account"))).bytes == joined_account
  })
}
