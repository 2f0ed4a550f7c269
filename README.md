# savemerge

Someone plays a game as a guest for a week, and then remembers an old account. savemerge is a Linux
command that absorbs the guest's save into the account's, once, and gives the player an itemized
explanation. It keeps everything that was completed or paid for, and counts a reward that both saves
collected just once. It can be killed at any moment, and the two saves may be on different disks.

## Try it
Build the program, and copy the example, which has a guest, an account and the game's rules:

    stet build
    rm -rf tmp/try && cp -R example tmp/try && cd tmp/try

A preview explains the merge and changes nothing. The second command makes the merge.

    ../main preview guest account --rules rules.json
    ../main merge guest account --rules rules.json

Both print [the same explanation](example/explanation.txt). The two saves had collected the same 600
coins of rewards, and had spent most of them, so part of it reads:

      coins: 0
        earned: 250 in the account + 120 as a guest - 370 from duplicate rewards = 0
        forgiven: 230 from duplicate rewards, already spent

The player also has a copy of the guest's game on a tablet, and went on playing there. A *catch-up*
adds what that copy has gained:

    ../main catch-up tablet account --rules rules.json

It prints:

    Guest vieras-7 has caught up with account aino.
    Levels
      tunturi-2: completed as a guest; stars 3, seconds 58, attempts 2
    Purchases
      gem_pouch: added, with receipt GPA.2003
    One-time rewards: nothing to add
    Balances
      gems: 315
        earned: 35 in the account + 0 as a guest = 35
        paid: 200 in the account + 80 as a guest = 280
    Other balances and totals stay as the account had them.

If a run is interrupted, `recover` finishes it or frees the guest. `show` prints what a save holds,
with the explanations of its past merges and catch-ups.

    ../main recover guest account
    ../main show account

`preview --json` prints the combined save in place of the explanation, and `catch-up --preview`
explains a catch-up without making it.

| Exit code | Meaning |
|-|-|
| 0 | The work is done. Running `merge`, `catch-up` or `recover` again is harmless. |
| 1 | The command was refused, and changed nothing. The guest is another account's, or needs the other of `merge` and `catch-up`, or this copy of the account can't release it. Or a rule is missing, a receipt is for a different product in each save, or a total or the save would be too large. Or a folder is in use, or was replaced during the wait for a lock. |
| 2 | The command line is wrong, or a file can't be read. Nothing was changed. |
| 3 | A write failed. Run `recover`. |
| 4 | The work was done, but its output, or the help, was lost. `show` prints the explanation again. |

## Saves
Each folder has a `save.json`, like [the guest's](example/guest/save.json) and
[the account's](example/account/save.json). It may be a link, but only to a file that's directly in
the same folder. Other files are left alone. A save's `progress` has its `levels`, the product for
each store receipt in `purchases`, the `earned` and `paid` parts of its `balances`, and the one-time
`rewards` that it has collected.

The game has to do its part:
- It gives each save its own `id`, and holds an `flock` on the folder while it runs.
- It keeps the fields that savemerge adds: a guest's `status`, and an account's `expecting` and
  `absorbed`. It doesn't play a guest whose `status` is `reserved` or `absorbed`.
- It credits no currency for a receipt that it restores, since a merge adds both paid balances in full.
- It records every statistic for a win, since a statistic that only a failed try has is kept.

## Rules
The game's rules are in a file like [example/rules.json](example/rules.json).

| Section | What it says |
|-|-|
| `levels` | Each statistic keeps the `highest` value, the `lowest` or the `sum`. If just one save completed the level, `highest` and `lowest` keep that save's value. |
| `purchases` | Each product is `consumable`, or `permanent` with a `refund`. A catch-up also needs what it `gives`, such as `{"gems": 80}`, or `{}` if there's nothing to credit. |
| `currencies` | Each currency or item keeps the `sum` or the `highest` of the earned parts. Paid parts are always added. |
| `rewards` | Each one-time reward has what it gives. If both saves have it, one copy comes out of the earned sum, down to zero, and the rest is forgiven. |
| `caps` | A currency or item may have a limit on its total, which is a whole amount of 0 or more. |

**What's new.** An account remembers each folder that it has *taken*, by a merge or a catch-up. All the
receipts and rewards in those folders count as *brought*, even if the game later revokes them. A
receipt or reward is *new* if the account doesn't hold it and no guest has brought it.

**Refunds.** If the account has a permanent product and the guest has a new receipt for it, the player
gets one refund for that product, which counts as paid for. If none of the guest's receipts for it is
new, there's no refund even for a player who paid twice, since one may have been given before.

**Caps** come last. What's over a cap is dropped, the explanation says how much, and it doesn't come
back if the cap is raised. A cap never drops what was paid for, or what the account had before a
catch-up, so a balance can stay over its cap.

## Catching up
A guest's game may be played on after it has joined, or a payment may clear late. `merge` and
`recover` refuse such a folder. `catch-up` accepts it if the account has absorbed its guest id, and
it isn't another account's. It ignores the folder's balances, since the saves can't show how much of
them was counted.

| What comes over | How | It needs a rule for |
|-|-|-|
| New receipts | Each credits what its product `gives`, as paid. They earn refunds as in a merge. | each one's product, with `gives` |
| New rewards | What they give, in total, meets the earned balance by its rule. Nothing is taken back. | each one |
| Levels | They combine as in a merge, except that a `sum` which the account has stays as it is. | each statistic whose two values differ |

Each credited balance needs a rule too. A folder whose progress the account has already taken for
that guest id has nothing new, and needs no rule. Either way, the folder ends up marked as absorbed.

## How it survives a kill
With both folders locked, a merge or a catch-up makes four writes. Each is one rename, and is synced
before the next begins. Each attempt has a *token*, which is a random id that ties the guest's
reservation to the account that expects it.

| Write | After a kill here |
|-|-|
| 1. The account notes that it expects the guest, under a token. | `recover` leaves the guest free. |
| 2. The guest is reserved for the account, under that token. | `recover` releases the guest. |
| 3. The account takes the progress and the explanation. This is the *commit*. | `recover` finishes the work. |
| 4. The guest is marked as absorbed, and keeps its progress. | `recover` says that it had already joined. |

A folder that's the account's already is never released, so it's just written again in place of 1 and
2. Wherever the kill fell, running the same command again also finishes the work.

## Limits
The two folders are the only record, so copies and losses have limits:
- **A copy of the guest's folder** from before the merge looks like another free guest to a
  *different* account, until it's caught up. If the copy is merged first, the real guest has to be
  caught up. After a killed merge, `recover` with an old copy leaves the real guest reserved until
  it's merged.
- **A reservation doesn't hold off a stale copy.** If the real guest's merge is killed after it's
  reserved, and an old copy is then merged, `merge` and `recover` refuse the real guest. Its catch-up
  leaves behind the coins that it earned by play.
- **A copy of the account that's made in the middle of a run,** by a program that ignores the lock,
  can't be told from the real one. If that run is killed after its commit and `recover` is given the
  copy, it frees a guest that the real account has.
- **If the game drops an account's `absorbed` field,** that looks like a restored backup, and the
  guest can be added a second time. If it drops the `catch_ups` inside that field, what was revoked can
  come back. Either way, a revoked receipt can then earn its refund again.
- **If the account's folder is lost while the guest is reserved,** the guest can only be merged into
  a save with that account's id. There's no forced release, since the account may have committed.
- **A preview's `--json` works as a finished merge** if it's installed as the account's save. The
  guest is then still free, and can join another account.

A catch-up has limits of its own:
- **It leaves behind** coins that were earned by play, currency with no new receipt, and more attempts
  at a level that the account has counted. Nor does it take off what the folder has spent.
- **It can miss paid currency.** If a receipt reaches the account first without its gems, because the
  game or another guest restored it, it isn't new, and the gems never arrive.
- **One purchase can be credited twice.** Catching up a folder that only restored a receipt credits
  what the product gives. Merging the guest that bought it then adds its paid balance in full.
- **A folder that differs at all from those that were taken is worked out afresh,** so it can bring
  back a level or a statistic that support has corrected. It also makes the account's save grow by
  about the folder's size.
- **A kill may leave no trace,** if it came before the first write, or before the commit for a folder
  that was the account's already. The folder is as it was, and `recover` exits with 1 and names
  `catch-up`.

And in general:
- **What was revoked can come back.** A merge adds all of a guest's receipts and rewards. A catch-up
  leaves out those that were brought, but one that the account got for itself, and then lost, is new.
- **Two Unicode spellings of a name are two names.** A reward `kesä` that has one character for `ä` in
  one save, and two in the other, counts twice, with no warning.
- **A program that ignores the lock can lose a change.** Just before a save is replaced, it's read
  again, and the write fails if it has changed. A change that comes after that check is lost.
- **Earlier versions of savemerge** refuse rules that have `gives` or `caps`, and an account that
  records a catch-up, even an unfinished one, or an amount that a cap dropped. Any other account is
  written just as they wrote it.

## What's proved, and what's only tested
`stet prove` checks the proofs, and `stet test --scripts` runs the tests. What's proved about the
writes holds wherever a kill falls between them.

**A guest goes into at most one account, once.** That's proved, if each save has its own id and isn't
copied, and only savemerge changes a reserved or absorbed guest, or the fields that it adds. It's also
proved that a copy which has been caught up is never released and joins no other account, if there's
one copy of the account and no token is drawn twice, and that a reserved guest is only committed under
a token that the same run drew. It's only tested that each token is new, and that a backup of the
account can't release a guest that another copy has.

**Nothing that was completed or paid for is lost.** It's proved that a merge loses no receipt, paid
balance or completed level from either save, and that a catch-up never lowers a balance, or loses a
completed level, receipt or reward of the account. Each statistic is proved to follow its rule, so a
failed try never replaces a win. It's also proved that no level, receipt or reward is made up.

**Rewards and receipts count once.** It's proved that a reward in both saves counts once, before any
cap, and that no balance is below zero. A catch-up is proved to add just the new receipts and rewards,
to credit each once, less what a cap drops, and to leave every other balance alone. The write that
credits a folder also records it for good, and catching up a folder that was taken never changes the
account's progress.

**Just the refunds that are due are paid.** It's proved that after a merge each paid balance is
exactly what the two saves had paid for, plus those refunds. A receipt that isn't new never earns a
refund or costs one, and no receipt earns an account two, so long as the game keeps `absorbed`.

**A cap drops just the excess.** That's proved, with the two exceptions under "Rules", and so is that
the saved explanation has exactly what was dropped, and the cap at the time. A balance that isn't over
a cap, and a refusal for a missing rule or too large a total, are proved to be as they would be without
caps. It's only tested that what was dropped stays gone as the caps change, and that caps which
aren't reached leave the same bytes in the save.

**The preview and the explanation are true.** It's proved that a merge or a catch-up commits just what
its preview gives for the same saves and rules, and that a preview and `show` never write a save. The
saved explanation is proved to list just what became of the levels, receipts, rewards, refunds and
balances, with the values from before and after, and no later write changes it. Putting it into words,
the totals that are printed and the order of the lines are only tested.

**An interrupted run can be recovered.** It's proved that `recover` accepts whatever a killed merge
has left, under the same assumptions as the first promise, and any killed catch-up that left a trace,
unless the folder's progress has changed since the commit. It leaves the folder absorbed if the work
was committed, and otherwise free, says which, and never changes the account's progress. No run spoils
another guest's unfinished merge, or another copy's unfinished catch-up. It's only tested that each
write is atomic and durable, and that a step which a killed run never synced isn't built on.
Simulations try kills, power cuts and disk errors, and test/kill.sh kills the built program at each
write, sync and rename.

**A valid command is carried out, and its exit code is true.** Once the files have been read, it's
proved that a merge, a catch-up or a recovery is only refused for the reasons under exit code 1, and
that otherwise only a failed write can stop it. Codes 1 and 2 mean that no save was written, 3 that a
write failed, and 0 that the work was done, or the help was asked for, and the output was printed. A
command that was carried out exits with 0 or 4, and no write follows one that failed. No index, sum or
lookup in savemerge's own code can crash it, though running out of memory can. It's checked on every
run that a save has no negative amount and no unknown or repeated field. It's only tested that a save
reads back as it was written, that valid files are read and damaged ones refused, that each command
uses the folders and rules that it was given, and what the messages say.

**A save that the game has locked is left alone.** It's proved that a save is only replaced if it was
read after its folder was locked, and only through the open folder whose lock was taken. It's only
tested that the locks keep runs apart, that a link which leaves the folder is refused, and that a
replaced folder is noticed.

**Speed is only tested.** Saves with 100,000 levels, purchases and rewards each merge in under two
seconds and catch up in about three. The time grows in step with the files, for each of the shapes in
test/growth.py.
