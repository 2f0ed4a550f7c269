# savemerge

Someone plays as a guest for a week, and then remembers an old account. savemerge absorbs the
guest's save into the account's, once, and gives the player an itemized explanation. It can be
killed at any moment, and the two folders may be on different disks. It runs on Linux.

## Try it

    stet build    # writes tmp/main
    cp -R example tmp/try && cd tmp/try
    ../main preview guest account --rules rules.json          # explains, and changes nothing
    ../main preview guest account --rules rules.json --json   # prints the combined save
    ../main merge guest account --rules rules.json
    ../main recover guest account    # after a kill: finishes the merge, or releases the guest
    ../main show account             # what a save holds, and its past merges

[example/explanation.txt](example/explanation.txt) has the whole explanation. Here both saves had
collected 600 coins of rewards, and had spent most of them:

    coins: 0
      earned: 250 in the account + 120 as a guest - 370 from duplicate rewards = 0
      forgiven: 230 from duplicate rewards, already spent

| Exit code | Meaning |
|-|-|
| 0 | Done. Running `merge` or `recover` again is harmless. |
| 1 | Refused, with nothing changed: the guest is another account's, a rule is missing, or a folder is in use. |
| 2 | A wrong command line, or a file that can't be read. Nothing was changed. |
| 3 | A write failed. Run `recover`. |
| 4 | The work was done, but its output was lost. `show` prints the explanation again. |

## Saves
Each folder has a `save.json`, like [the guest's](example/guest/save.json) and
[the account's](example/account/save.json). Other files are left alone. Its `progress` has:

- `levels`: whether each is `completed`, and any whole-number `stats`.
- `purchases`: the product for each store receipt.
- `balances`: how much of each currency or item was `earned`, and how much was `paid` for.
- `rewards`: the one-time rewards that have been collected.

The game has to give each save its own `id`, hold an `flock` on the folder while it runs, and keep
the fields that savemerge adds: a guest's `status`, and an account's `expecting` and `absorbed`. It
mustn't play a guest whose `status` is `reserved` or `absorbed`.

## Rules
See [example/rules.json](example/rules.json).

| Section | For each | The rule |
|-|-|-|
| `levels` | statistic | Keep the `highest`, the `lowest` or the `sum`. |
| `purchases` | product | `consumable`, or `permanent` with a `refund` for a player who paid in both saves. |
| `currencies` | currency or item | Keep the `sum` or the `highest` of the earned parts. Paid parts are always added. |
| `rewards` | one-time reward | What it gives. If both saves have it, one copy comes out of the earned sum, down to zero. The rest is forgiven. |

## How it survives a kill
With both folders locked, a merge makes four writes. Each is one rename, and is synced before the
next begins.

| Write | After a kill here, `recover` |
|-|-|
| 1. The account notes that it expects the guest | removes the note |
| 2. The guest is reserved for the account | releases the guest |
| 3. The account takes the combined progress, and the explanation | finishes the transfer |
| 4. The guest is marked as absorbed | prints the explanation |

## What's proved, and what's tested
Proved:
- **A guest goes into at most one account, once.** Each write keeps this true, so it holds wherever
  a kill falls between them (src/safety.stet). That assumes distinct ids, and that nothing else
  changes or copies the saves. NOTES.md says what happens with copies.
- **No receipt, paid balance or completed level is lost** from either save by any write.
- **A reward that's in both saves counts once,** as the table of rules says, and no balance is below
  zero. The explanation that's saved has the true balances, from before and after.
- A recovery that succeeds leaves the guest absorbed if the account has it, and otherwise free. It
  never changes the account's progress.
- `preview` and `show` never write a save.

Only tested:
- That each write is atomic, durable and reads back as it was meant, and that the locks keep runs
  apart. Simulations try kills, power cuts, disk errors and races at the file operations, and
  test/kill.sh kills the built program at each write, sync and rename.
- That a merge or a recovery succeeds when it should, and that the preview matches the merge.
- Level statistics, which purchases get a refund, and the rest of the explanation and its wording.
- Size. Saves with 100,000 levels, purchases and rewards each merge in about a second.

Checked on every run: a save has no negative amount and no unknown or repeated field, and no total
overflows.
