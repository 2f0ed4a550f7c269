# savemerge

Someone plays as a guest for a week, and then remembers an old account. savemerge absorbs the
guest's save into the account's, once, and gives the player an itemized explanation. It can be
killed at any moment, and the two folders may be on different disks. It runs on Linux.

## Try it

    stet build    # writes tmp/main
    cp -R example tmp/try && cd tmp/try
    ../main preview guest account --rules rules.json          # explains, and changes nothing
    ../main preview guest account --rules rules.json --json   # prints the combined save
    ../main merge guest account --rules rules.json
    ../main recover guest account    # after a kill: finishes the merge, or releases the guest
    ../main show account             # what a save holds, and its past merges

[example/explanation.txt](example/explanation.txt) has the whole explanation. Here both saves had
collected 600 coins of rewards, and had spent most of them:

    coins: 0
      earned: 250 in the account + 120 as a guest - 370 from duplicate rewards = 0
      forgiven: 230 from duplicate rewards, already spent

| Exit code | Meaning |
|-|-|
| 0 | Done. Running `merge` or `recover` again is harmless. |
| 1 | Refused, with nothing changed: the guest is another account's, a rule is missing, or a folder is in use. |
| 2 | A wrong command line, or a file that can't be read. Nothing was changed. |
| 3 | A write failed. Run `recover`. |
| 4 | The work was done, but its output was lost. `show` prints the explanation again. |

## Saves
Each folder has a `save.json`, like [the guest's](example/guest/save.json) and
[the account's](example/account/save.json). Other files are left alone. Its `progress` has:

- `levels`: whether each is `completed`, and any whole-number `stats`.
- `purchases`: the product for each store receipt.
- `balances`: how much of each currency or item was `earned`, and how much was `paid` for.
- `rewards`: the one-time rewards that have been collected.

The game has to give each save its own `id`, hold an `flock` on the folder while it runs, and keep
the fields that savemerge adds: a guest's `status`, and an account's `expecting` and `absorbed`. It
mustn't play a guest whose `status` is `reserved` or `absorbed`. It mustn't credit currency for a
receipt that it restores, since a merge adds both saves' paid balances in full.

## Rules
See [example/rules.json](example/rules.json).

| Section | For each | The rule |
|-|-|-|
| `levels` | statistic | Keep the `highest`, the `lowest` or the `sum`. If just one save completed the level, `highest` and `lowest` keep that save's value. |
| `purchases` | product | `consumable`, or `permanent` with a `refund` for a player who paid in both saves. |
| `currencies` | currency or item | Keep the `sum` or the `highest` of the earned parts. Paid parts are always added. |
| `rewards` | one-time reward | What it gives. If both saves have it, one copy comes out of the earned sum, down to zero. The rest is forgiven. |

A permanent product is refunded when the account has a receipt for it and the guest brings one that
the account doesn't have, whatever receipts they share. There's one refund for each product in a
merge. If the account already holds all of the guest's receipts for the product, there's no refund,
even for a player who paid twice, since the saves can't show whether one was given before.

## How it survives a kill
With both folders locked, a merge makes four writes. Each is one rename, and is synced before the
next begins.

| Write | After a kill here, `recover` |
|-|-|
| 1. The account notes that it expects the guest | removes the note |
| 2. The guest is reserved for the account | releases the guest |
| 3. The account takes the combined progress, and the explanation | finishes the transfer |
| 4. The guest is marked as absorbed | prints the explanation |

## Limits
The two folders are the only record, so:
- **A copy of the guest's folder** from before the merge looks like another free guest to a
  *different* account. The account that absorbed the original refuses it. If the copy is merged
  first, that account refuses the real guest, with whatever it has bought since. `recover` with an
  old copy leaves the real guest reserved until it's merged.
- **A copy of the account that's taken in the middle of a merge,** by a program that ignores the
  lock, can't be told from the real one. If that merge is killed after its commit and `recover` is
  given the copy, it frees a guest that the real account has.
- **If the game drops an account's `absorbed` field,** that looks like a restored backup, and the
  guest can be added to it a second time.
- **If the account's folder is lost while the guest is reserved,** the guest can only be merged into
  a save with that account's id. There's no forced release, since the account may have committed.

## What's proved, and what's tested
Proved of every write, and so wherever a kill falls between them (src/safety.stet):
- **A guest goes into at most one account, once.**
- **No receipt, paid balance or completed level is lost** from either save.
- **An interrupted merge stays recoverable.** One guest's merge or recovery never touches another
  guest's unfinished merge, record or explanation.

The first and last of those assume distinct ids, and that nothing but savemerge changes a reserved
or absorbed guest or the fields that it adds, or copies a save. The limits above, and NOTES.md's
rule on backups, say what happens with copies.

Proved of the combined save (src/merge.stet):
- **A reward that's in both saves counts once,** as the table of rules says, and no balance is below
  zero.
- **Just the refunds that are due are paid.** Each paid balance is exactly what the two saves had
  paid for, plus those refunds. A receipt that the account already holds never earns a refund, and
  having it in the guest's save too never costs one.
- **A failed try never replaces a result from a level that the other save completed.** It does add
  to a `sum`, and a statistic that only the failed try has is kept.
- Each level's statistics follow their rules, and no level, receipt or reward is made up.
- **The explanation that's saved is true.** It has each of the guest's levels and receipts, each new
  or duplicate reward, each refund and each balance, with the values from before and after.

Proved of the commands, once the saves and the rules have been read (src/transfer.stet,
src/main.stet):
- **A merge commits just the save that the preview gives** for the same saves and rules, even if
  it's cut short afterward. `preview` and `show` never write a save.
- **A valid merge is accepted,** and only a write that fails can stop it. It's refused only if the
  guest is another account's, is a copy of an absorbed one or has changed since it was absorbed, a
  rule that's needed is missing, a receipt is for two products, or a total or the save is too large.
- **Recovery accepts whatever a kill has left** of this account's guest, if no save has been copied,
  and only a write that fails can stop it. It leaves the guest absorbed if the account has it, and
  otherwise free, and says which. It never changes the account's progress or its explanations.
- A reserved guest is only committed under a token that the same run drew.
- Exit codes 1 and 2 mean that no save was written, and 3 that a write failed. Apart from `--help`,
  0 means that the command was carried out and its output was printed. A command that was carried out
  exits with 0 or 4.
- Both saves are read after their locks are taken, and each is written back to the file that it came
  from. No write follows one that failed.
- No index, sum or lookup in savemerge's own code can crash it. Running out of memory can.

The proofs stop at the calls that lock, read and replace a file, at the JSON, and at the words that
are printed. So these are only tested:
- That each write is atomic and durable, that a step which a killed run never synced isn't built on,
  and that the locks keep runs apart. Simulations try kills, power cuts, disk errors and races at
  the file operations, with two guests and with two accounts. test/kill.sh kills the built program
  at each write, sync and rename.
- That a save reads back as it was written, that valid files are read and damaged ones refused, and
  that each command uses the folders and rules that it was given.
- That each token that's drawn is new, and that a copy of the account from before or between
  attempts can't release a guest that another copy has.
- Putting the saved explanation into words, and the messages.
- Size. Saves with 100,000 levels, purchases and rewards each merge in about a second, and the time
  grows in step with the files, for each of the shapes in test/growth.py.

Checked on every run: a save has no negative amount and no unknown or repeated field, and hasn't
been changed since it was read by a program that ignores the lock.
