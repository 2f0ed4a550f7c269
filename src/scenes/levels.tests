// A failed try never replaces a win.
import server/scenarios { CommandResult, run_command }
import ./fixtures { with_progress }
import ./helpers { merge_command, preview_command }

test "a guest's failed try doesn't replace the account's win" with scenarios {
  account = `
    {"levels": {
      "forest": {"completed": true, "stats": {"seconds": 95, "score": 500, "attempts": 3}}
    }}
    `

  guest = `
    {"levels": {
      "forest": {"completed": false, "stats": {"seconds": 4, "score": 900, "attempts": 2}}
    }}
    `

  with_progress(account, guest, () => {
    expected = """
      Guest g1 has joined account aino.
      Levels
        forest: already completed; seconds 95, score 500, attempts 5 (was 3)
      Purchases: nothing to add
      One-time rewards: nothing to add
      Balances: nothing to add

      """
    expect run_command(merge_command) == CommandResult { stdout: expected }
  })
}

test "a guest's win replaces the account's failed try" with scenarios {
  account = `
    {"levels": {
      "forest": {
        "completed": false,
        "stats": {"seconds": 4, "score": 900, "attempts": 3, "falls": 6}
      }
    }}
    `

  guest = `
    {"levels": {
      "forest": {"completed": true, "stats": {"seconds": 95, "score": 500, "attempts": 1}}
    }}
    `

  with_progress(account, guest, () => {
    expected = """
      Preview of guest g1 joining account aino. Nothing has been changed.
      Levels
        forest: completed as a guest; seconds 95 (was 4), score 500 (was 900), attempts 4 (was 3), falls 6
      Purchases: nothing to add
      One-time rewards: nothing to add
      Balances: nothing to add

      """
    expect run_command(preview_command) == CommandResult { stdout: expected }
  })
}

test "a level that both or neither completed follows the rules alone" with scenarios {
  account = `
    {"levels": {
      "forest": {"completed": true, "stats": {"seconds": 95, "score": 500}},
      "lake": {"completed": false, "stats": {"seconds": 9, "score": 40}}
    }}
    `

  guest = `
    {"levels": {
      "forest": {"completed": true, "stats": {"seconds": 80, "score": 400}},
      "lake": {"completed": false, "stats": {"seconds": 12, "score": 70}}
    }}
    `

  with_progress(account, guest, () => {
    expected = """
      Preview of guest g1 joining account aino. Nothing has been changed.
      Levels
        forest: already completed; seconds 80 (was 95), score 500
        lake: not completed yet; seconds 9, score 70 (was 40)
      Purchases: nothing to add
      One-time rewards: nothing to add
      Balances: nothing to add

      """
    expect run_command(preview_command) == CommandResult { stdout: expected }
  })
}
