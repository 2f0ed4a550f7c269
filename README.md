# savemerge

Someone plays as a guest for a week, and then remembers an old account. savemerge absorbs the
guest's save into the account's, once, and gives the player an itemized explanation. It can be
killed at any moment, and the two folders may be on different disks. It runs on Linux.

## Try it

    stet build    # writes tmp/main
    cp -R example tmp/try && cd tmp/try
    ../main preview guest account --rules rules.json          # explains, and changes nothing
    ../main preview guest account --rules rules.json --json   # prints the combined save
    ../main merge guest account --rules rules.json
    ../main catch-up guest account --rules rules.json         # if it was played on; has --preview
    ../main recover guest account    # after a kill: finishes the work, or releases the guest
    ../main show account             # what a save holds, and its past merges and catch-ups

[example/explanation.txt](example/explanation.txt) has the whole explanation. Here both saves had
collected 600 coins of rewards, and had spent most of them:

    coins: 0
      earned: 250 in the account + 120 as a guest - 370 from duplicate rewards = 0
      forgiven: 230 from duplicate rewards, already spent

| Exit code | Meaning |
|-|-|
| 0 | Done. Running `merge`, `catch-up` or `recover` again is harmless. |
| 1 | Refused, with nothing changed: the guest is another account's or needs the other of `merge` and `catch-up`, a rule is missing, or a folder is in use or was replaced during the wait for a lock. |
| 2 | A wrong command line, or a file that can't be read. Nothing was changed. |
| 3 | A write failed. Run `recover`. |
| 4 | The work was done, but its output, or the help, was lost. `show` prints the explanation again. |

## Saves
Each folder has a `save.json`, like [the guest's](example/guest/save.json) and
[the account's](example/account/save.json). It may be a link, but only to a file that's directly in the
same folder. Other files are left alone. Its `progress` has:

- `levels`: whether each is `completed`, and any whole-number `stats`.
- `purchases`: the product for each store receipt.
- `balances`: how much of each currency or item was `earned`, and how much was `paid` for.
- `rewards`: the one-time rewards that have been collected.

The game has to give each save its own `id`, hold an `flock` on the folder while it runs, and keep
the fields that savemerge adds: a guest's `status`, and an account's `expecting` and `absorbed`. It
mustn't play a guest whose `status` is `reserved` or `absorbed`. It mustn't credit currency for a
receipt that it restores, since a merge adds both saves' paid balances in full. It has to record every
statistic for a win, since a statistic that only a failed try has is kept.

## Rules
See [example/rules.json](example/rules.json).

| Section | For each | The rule |
|-|-|-|
| `levels` | statistic | Keep the `highest`, the `lowest` or the `sum`. If just one save completed the level, `highest` and `lowest` keep that save's value. |
| `purchases` | product | `consumable`, or `permanent` with a `refund` for a player who paid in both saves. Either kind needs `gives` for a catch-up, such as `{"gems": 80}`, or `{}` if there's nothing to credit. A merge doesn't use it. |
| `currencies` | currency or item | Keep the `sum` or the `highest` of the earned parts. Paid parts are always added. |
| `rewards` | one-time reward | What it gives. If both saves have it, one copy comes out of the earned sum, down to zero. The rest is forgiven. |
| `caps` | currency or item, if it has one | The most that its total may be, as a whole amount of 0 or more. It still needs its rule in `currencies`. |

A permanent product is refunded when the account has a receipt for it and the guest brings a *new*
one, which the account doesn't hold and no guest has brought there before. There's one refund for each
product in a merge. If none of the guest's receipts for the product is new, there's no refund, even
for a player who paid twice, since the saves can't always show whether one was given before.

### Caps
A merge or a catch-up works out each balance that it lists as if there were no caps, with the same
refusals. Then it drops what's over the cap, and says so:

    coins: 9,999
      earned: 9,000 in the account + 3,000 as a guest = 12,000
      dropped: 2,001 over the cap of 9,999

That line is saved. A reward still counts as collected, and what was dropped doesn't come back if the
cap is raised. Two things are never dropped, so **a balance can stay over its cap:**
- **What was paid for,** including refunds. A player who paid for two hats keeps both.
- **In a catch-up, what the account had already,** earned or paid. Only what the new rewards add can
  be dropped.

An account from which nothing was dropped is written just as before. Earlier versions of savemerge
refuse one whose explanation has a `dropped` line, and refuse rules that have `caps`.

## Catching up
A guest's game may be played on after it has joined, as a copy on another device, or a payment may
clear late. `merge` refuses such a folder, and `catch-up` takes it, if it's free or this account's and
the account has absorbed its guest id, and refuses any other. `--preview` explains the catch-up, and changes nothing.

The folder's balances are ignored, since the saves can't show how much of them was counted. A receipt
or reward is *new* if the account doesn't hold it and no guest has brought it there before. So one
that a guest brought, and that the game then revoked, stays gone.

| What comes over | How | It needs a rule for |
|-|-|-|
| New receipts | Each credits what its product `gives`, as paid. They earn refunds as in a merge. | each one's product, with `gives` |
| New rewards | What they give, in total, meets the earned balance by its rule. Nothing is taken back. | each one |
| Levels | As in a merge, except that a `sum` which the account has stays as it is. | each statistic whose two values differ |

Each credited balance needs a rule too. A missing rule, a receipt for two products, or a total or a
save that's too large refuses the catch-up.

A folder whose progress equals one that the account has already taken for that guest id, by a merge or
a catch-up, has nothing new and needs no rule, whatever the account now holds.

### What it leaves behind
- **The folder** is marked as absorbed, even if nothing was new, and keeps its progress. Until that
  changes, `merge` and `recover` answer that it had already joined, with the merge's explanation.
- **The account** has one more entry in `absorbed.GUEST.catch_ups`, with the folder's
  `guest_progress` and, if the account gained anything, the `report` that `show` prints. So it grows
  by about the folder's size each time. A folder that it has taken already adds no entry.
- **A kill** before the commit may leave a token in `absorbed.GUEST.expecting`, which stays there.

An account with neither field is written just as before. Earlier versions of savemerge refuse one that
has them, and refuse rules that have `gives`.

## How it survives a kill
With both folders locked, a merge makes four writes. Each is one rename, and is synced before the
next begins.

| Write | After a kill here, `recover` |
|-|-|
| 1. The account notes that it expects the guest | removes the note |
| 2. The guest is reserved for the account | releases the guest |
| 3. The account takes the combined progress, and the explanation | finishes the transfer |
| 4. The guest is marked as absorbed | prints the explanation |

A catch-up of a free folder makes the same four writes, and each copy has its own token. After a kill
at 1 or 2, `recover` says that the catch-up wasn't made, and the folder is free. After 3 or 4, it says
that the guest had already joined. A folder that's the account's already is never released: it's just
written again, in place of 1 and 2. If a kill leaves no sign of the catch-up, the folder is as it was,
and `recover` refuses it with 1 and names `catch-up`. Wherever the kill fell, running `catch-up` again
finishes the work.

## Limits
The two folders are the only record, so:
- **A copy of the guest's folder** from before the merge looks like another free guest to a
  *different* account. That lasts until it's caught up. If the copy is merged first, the real guest
  has to be caught up. After a killed merge, `recover` with an old copy leaves the real guest
  reserved until it's merged.
- **A catch-up doesn't bring** coins that were earned by play, currency with no new receipt, or more
  attempts at a level that the account has counted. Nor does it take off what the folder has spent.
- **A folder that differs at all from those that were taken is worked out afresh,** so it can bring
  back a level or a statistic that support has corrected.
- **A catch-up that's killed may leave no trace,** if the kill came before the first write, or before
  the commit for a folder that was the account's already. `recover` then exits with 1, and names
  `catch-up`. The folder is as it was.
- **A copy of the account that's taken in the middle of a merge or a catch-up,** by a program that ignores the
  lock, can't be told from the real one. If that run is killed after its commit and `recover` is
  given the copy, it frees a guest that the real account has.
- **If the game drops an account's `absorbed` field,** that looks like a restored backup, and the
  guest can be added to it a second time. If it drops `catch_ups`, what was revoked can come back.
  Either way, a revoked receipt can then earn its refund again.
- **If the account's folder is lost while the guest is reserved,** the guest can only be merged into
  a save with that account's id. There's no forced release, since the account may have committed.
- **A reservation doesn't hold off a stale copy.** If the real guest's merge is killed after it's
  reserved, and an old copy is then merged, `merge` and `recover` refuse the real guest. Its catch-up
  leaves behind the coins that it earned by play.
- **A catch-up can miss paid currency.** If a receipt reaches the account first without its gems,
  because the game or another guest restored it, it isn't new, and the gems never arrive.
- **One purchase can be credited twice.** If a folder that only restored a receipt is caught up, it
  credits what the product gives. Merging the guest that bought it then adds its paid balance in full.
- **A preview's `--json` works as a finished merge** if it's installed as the account's save. The
  guest is then still free, and can join another account.

**Two Unicode spellings of a name are two names.** A reward `kesä` that has one character for `ä` in
one save, and two in the other, counts twice, with no warning.

**A merge takes all of a guest's receipts and rewards,** even one that the game has revoked from the
account. If a guest has brought that receipt before, it earns no refund. A catch-up leaves out only
those that a guest has brought before.

## What's proved, and what's tested
Proved of every write, and so wherever a kill falls between them (src/safety.stet):
- **A guest goes into at most one account, once.**
- **A merge loses no receipt, paid balance or completed level** from either save.
- **An interrupted merge stays recoverable.** One guest's merge or recovery never touches another
  guest's unfinished merge, record or explanation.

The first and last of those assume that each save has its own id and isn't copied, and that only
savemerge changes a reserved or absorbed guest, or the fields that it adds. The limits above, and
NOTES.md's rule on backups, say what happens with copies.

Proved of every write too, however many copies of a guest there are:
- **A catch-up never lowers a balance,** or loses a completed level, receipt or reward of the account.
- **A catch-up adds no receipt or reward that a guest has brought before.** The write that credits a
  folder also records it, and no write drops such a record or changes its explanation.
- **Catching up a folder that the account has already taken never changes its progress.**
- **One receipt never earns an account two refunds,** whatever the game revokes, so long as it keeps
  `absorbed`. Each refund that a merge or a catch-up records is for a receipt that no guest had
  brought, and the same write marks it as brought for good.
- **A copy that has been caught up is never released, and joins no other account.** That assumes one
  copy of the account, and that no two attempts draw the same token (the random id of an attempt).
- **One copy's catch-up or recovery never spoils another's.** An unfinished catch-up can still be
  recovered, whatever the other copies do.

Proved of the combined save (src/merge.stet):
- **A reward that's in both saves counts once,** as the table of rules says, before any cap. No
  balance is below zero.
- **Just the refunds that are due are paid.** Each paid balance is exactly what the two saves had
  paid for, plus those refunds. A receipt that the account already holds, or that a guest has
  brought before, never earns a refund, and having it in the guest's save too never costs one.
- **A failed try never replaces a result from a level that the other save completed.** It does add
  to a `sum`, and a statistic that only the failed try has is kept.
- Each level's statistics follow their rules, and no level, receipt or reward is made up.
- **The explanation that's saved is true.** It has each of the guest's levels and receipts, each new
  or duplicate reward, each refund and each balance, with the values from before and after.

Proved of what a catch-up works out for a folder that hasn't been taken (src/catch_up.stet):
- **Just the new receipts and rewards are added, and each is credited once,** with the refunds that
  are due, as the table for catching up says, less what a cap drops. Every other balance stays as
  it was.

  That doesn't mean that all that was paid for arrives. A receipt that the account holds already
  credits nothing, even if it was restored there without its gems. Nor does all that was revoked stay
  gone: a receipt or reward that the account got for itself, and then lost, counts as new.
- Levels follow that table, and a failed try never replaces a win.
- **The explanation that's saved is true,** and has just the changed levels, the new receipts, refunds
  and rewards, and the credited balances. If there's none, the account's progress is as it was.

Proved of caps, in a merge and in a catch-up (src/balances.stet):
- **Just the excess is dropped,** but never what was paid for, or what the account had before a
  catch-up. So a balance can stay over its cap.
- **The explanation that's saved has exactly how much was dropped,** and the cap at the time. The
  balance is lower by just that much than it would have been without caps.
- **A balance that has no cap, or isn't over it, comes out as if there were no caps,** and so does
  its explanation. A missing rule or too large a total is refused just as it is without caps.

Proved of the commands, once the saves and the rules have been read (src/transfer.stet,
src/main.stet):
- **A merge commits just the save that the preview gives** for the same saves and rules, even if
  it's cut short afterward. `preview` and `show` never write a save.
- **A valid merge is accepted,** and only a write that fails can stop it. It's refused only if the
  guest is another account's, is a copy of an absorbed one or has changed since it was absorbed, a
  rule that's needed is missing, a receipt is for two products, or a total or the save is too large.
- **A catch-up commits just what its preview gives,** and `--preview` never writes a save. It's
  refused only for the reasons under "Catching up", and otherwise only a write that fails can stop it.
- **Recovery accepts whatever a killed merge has left,** if no save has been copied, and any killed
  catch-up that left a trace. A folder whose progress has changed since the commit, as by a late
  payment, needs `catch-up` instead.
- **Recovery leaves the folder absorbed if the work was committed, and otherwise free,** and says
  which. Only a write that fails can stop it. It never changes the account's progress or its
  explanations.
- A merge or a catch-up only commits a reserved guest under a token that it drew itself.
- Exit codes 1 and 2 mean that no save was written, and 3 that a write failed. 0 means that the help
  was printed, or that the command was carried out and its output was printed. A command that was
  carried out exits with 0 or 4.
- Each save is read after its folder has been locked, and is written only through the open folder
  whose lock was taken, and never by its path. No write follows one that failed.
- No index, sum or lookup in savemerge's own code can crash it. Running out of memory can.

The proofs stop at the calls that lock, read and replace a file, at the JSON, and at the words that
are printed. So these are only tested:
- That each write is atomic and durable, that a step which a killed run never synced isn't built on,
  and that the locks keep runs apart. Simulations try kills, power cuts, disk errors and races at
  the file operations, with two guests, two copies of one, and two accounts. test/kill.sh kills the
  built program at each write, sync and rename of a merge and of a catch-up.
- That a link which leaves the folder is refused, that a folder which has been replaced is noticed,
  and that neither lets a command change a save that the game has locked. One test replaces a folder
  before each file operation in turn.
- That a save reads back as it was written, that valid files are read and damaged ones refused, and
  that each command uses the folders and rules that it was given.
- That what a cap dropped stays gone through a series of catch-ups as the caps change, and that caps
  which aren't reached leave the same bytes in the save.
- That each token that's drawn is new, and that a copy of the account from before or between
  attempts can't release a guest that another copy has absorbed or caught up.
- Putting the saved explanation into words, the totals that it prints, the order of its lines, and
  the messages.
- Size. Saves with 100,000 levels, purchases and rewards each merge in under two seconds and catch up
  in about three, and the time grows in step with the files, for each of the shapes in test/growth.py.

Checked on every run: a save has no negative amount and no unknown or repeated field. Just before a
save is replaced, it's read again, and the write fails if another program has changed it or replaced
its folder. A change that comes after that check is lost, so the game still has to take the lock.
