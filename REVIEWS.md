# Reviews
Both bugs below have since been fixed, and so have points 3, 12 and 13. The owner has settled that the
other points stay as they are.

## 2027-01-09, of 5aceb26
One bug, which needs unlucky timing. No sum was found that breaks its rule.

### Bug: a folder that's replaced during the wait for its lock is merged while the game holds it
In a copy of example/, a restore replaces the guest's folder while holding its lock, and the game then
starts in the new folder. Both take the `flock` that README.md asks for.

    mkdir eero; echo '{"kind": "account", "id": "eero", "progress": {}}' > eero/save.json
    # The restore:
    flock guest sh -c 'sleep 2; cp -R guest new; mv guest old; mv new guest; sleep 1' &
    # The game, which reads its save and writes it back when it ends:
    (sleep 2.5; flock guest sh -c 'cp guest/save.json held; sleep 6; cp held guest/save.json') &
    sleep 1; savemerge merge guest account --rules rules.json
    wait;    savemerge merge guest eero --rules rules.json

**The right answer:** the first merge exits with 1 and changes nothing, as it does if the folder isn't
replaced. `guest` is locked for the whole of its five seconds, and README.md refuses a folder that's
in use.

**What it did,** three times out of three: it printed `Guest vieras-7 has joined account aino.` and
exited with 0, while the game held the lock. The game's write then left the guest free, and it joined
eero too. Both accounts have its 80 paid gems, against rule 1.

The same happens to the account's folder, and to one that's reached by a link which is pointed
elsewhere. There the game's write undoes a merge that exited with 0. The guest is marked as absorbed,
the account has none of it, and `recover` refuses. Only another `merge` mends that.

### For the owner to decide
Each of these was seen, follows a ticket or a documented rule, and could hurt a player or the game.

1. **A catch-up can lose paid gems.** The tablet buys `gem_pouch` with receipt T1. Before it's caught
   up, the game restores T1 into the account, without gems, as README.md demands. `catch-up` says
   "nothing new" and absorbs the tablet, and the 80 gems never arrive. It's the same if another guest
   that restored T1 is merged first. T1 isn't *new*, but rule 2 says that nothing paid for is lost.
2. **A catch-up brings back a revoked purchase, and pays for it.** The account bought `gem_pouch`
   itself, with A1. After the merge, A1 is restored into the tablet, and revoked from the account.
   `catch-up` adds A1 and 80 paid gems. The account's own revoked rewards come back too. That fits the
   ticket's meaning of *new*, but not its aim that "one that the game revoked stays gone". README.md
   promised that without the exception, and now gives it.
3. **A permanent product with no `gives` loses its item in a catch-up.** With the rule
   `"hat": {"kind": "permanent"}`, a paid hat on the tablet arrives as a receipt with no hat. There's no
   warning, and the receipt is then no longer new. A consumable with no `gives` is refused.
4. **Balances end over their caps** (both open questions in NOTES.md). Two paid hats under a cap of 1
   print `reindeer_hat: 2`. 200 earned gems and a caught-up pouch under a cap of 200 print `gems: 280`,
   though dropping 80 earned would have left the total no lower than it was. Nothing printed mentions
   the cap. A later merge of an empty guest then drops those 80.
5. **A reward that a cap dropped is still taken back.** An account has 9,999 coins, and a guest's
   `welcome` adds 500, all dropped. A second guest has spent its own `welcome`. The account ends with
   9,499.
6. **A misspelled cap is ignored.** `"caps": {"coinz": 9999}` leaves 12,000 coins, with no warning.
7. **Merging a stale copy first loses the real guest's balances.** With 5,000 earned coins and 50 paid
   gems that have no receipt, the real guest's catch-up says "nothing new", and absorbs it.
8. **Paying twice isn't always refunded.** Two new `no_ads` receipts earn one refund if the account has
   the product, and none if it hasn't.
9. **The limits in README.md can pay a guest out twice:** a copy joins a second account, a mid-merge
   copy of the account frees a committed guest, and a dropped `absorbed` field turns 200 paid gems
   into 280.
10. **The check for a writer that ignores the lock can miss one.** A receipt that was written to the
    account just before the commit's rename was lost, with exit code 0.

### What was tried, and held
- About 70,000 random steps of play, revocation, merges, catch-ups and recoveries, with five guest
  folders, two accounts, changing rules and caps, and 5,500 kills. Every result, preview and `dropped`
  line matched a separate model in Python.
- 30 merges at once into one account, and 30 accounts racing for one guest. A failure of each sync,
  SIGTERM, SIGINT and SIGHUP, and output that's closed or full.
- 18 odd values for `caps` and a cap. Saves that are cut short, doubled, or have repeated names.
  The largest amounts, and names with control characters, quotes and emoji.
- Linked, nested and oddly named folders, linked saves, files that look like temporary ones, and
  rules from a pipe. A save keeps its owner and mode.
- 200,000 statistics, products or rewards (under 6 s), 2 million levels (13 s), and a save just under
  1 GiB (13 s). One that would be larger is refused.

## 2027-01-09, a second look, of 261f8b4
One more bug, which needs an unusual layout of folders but no unlucky timing. The code hasn't changed
since the review above, so its bug and its list still stand.

### Bug: a save that's a link into a subfolder is merged while the game holds that folder
In a copy of example/, the guest's folder is a slot, and a link above it names the current save.

    mkdir eero; echo '{"kind": "account", "id": "eero", "progress": {}}' > eero/save.json
    mkdir saves; mv guest saves/slot1; ln -s slot1/save.json saves/save.json
    # The game, which locks its folder, reads its save and writes it back when it ends:
    flock saves/slot1 sh -c 'cp saves/slot1/save.json held; sleep 7; cp held saves/slot1/save.json' &
    sleep 1; savemerge merge saves account --rules rules.json
    wait;    savemerge merge saves/slot1 eero --rules rules.json

**The right answer:** the first merge is refused, and changes nothing. NOTES.md allows a link only to a
file "in the same folder", and README.md refuses a folder that's in use. A link that leads out of both
folders does exit with 2, and naming `saves/slot1` itself exits with 1.

**What it did,** three times out of three: it printed `Guest vieras-7 has joined account aino.` at once,
exited with 0, and rewrote the save in the locked folder. The game's write then left the guest free, and
it joined eero too. Both accounts have its 80 paid gems, against rule 1.

With the account laid out that way, the game's write undoes the merge. The guest is marked as absorbed,
the account has none of it, and `recover` refuses. A link that leads up is followed too, if the guest's
folder is inside the account's.

### For the owner to decide
Each was seen, and follows a ticket or a documented rule. The numbers go on from the list above.

11. **One pouch can be credited twice.** A second guest buys `gem_pouch` with receipt P, and P is
    restored into the first guest's tablet, without gems. Catching up the tablet and then merging the
    second guest adds 160 paid gems. The other order adds 80. The game kept all of README.md's rules.
12. **One receipt can be refunded twice.** The example's GPA.2001 earns 100 gems, and the game then
    revokes it from the account. A new guest that has only restored it earns 100 more. README.md says
    that a merge brings back a revoked receipt, but not that its refund is paid again.
13. **Running `catch-up` again undoes a correction to a level.** After the merge, support lowers the
    account's stars and removes a level, say for cheating. A catch-up of the same, unchanged folder
    puts both back, though README.md calls a second run harmless.
14. **A preview's `--json` works as a finished merge.** Installed as the account's save, it has the
    guest's gems, while the guest is still free and joins another account.
15. **A reservation doesn't hold off a stale copy,** which makes case 7 easier to reach. The real guest's
    merge is killed after it's reserved, and an old copy is then merged. `recover` and `merge` now
    refuse the real guest, and its catch-up leaves its 5,000 coins behind.
16. **Two Unicode spellings of a name are two names.** The reward `kesä`, with one character for `ä` in
    one save and two in the other, counts twice, with no warning.

### What was tried, and held
- Every series of up to seven steps with two copies of a guest, an account and its backup: merges,
  catch-ups and recoveries, killed at each rename, with backups, restores and a late payment. None of the
  7,606 states freed a folder that had been taken, miscounted paid gems, or left a folder stuck.
- About 6,000 errors, injected one at a time into the system calls of a merge, a catch-up and a recovery.
  Each exit code fitted the saves, and a second run finished the work. The exception is that the runtime
  stops with 101, before the commit, if the system refuses `getrandom` or every `fcntl`.
- Three earlier versions, built from the history. On their own examples they write the same bytes as
  today's, and today's finishes what they left when killed at each rename.
- A sync and a reader that each take 70 s, a pipe that doesn't block, a run that's suspended while it
  waits for a lock, and low limits on open files and file size.
- Folders on two kinds of file system, names that aren't UTF-8, `..` after a link, hard-linked backups
  and extended attributes. About 60 odd spellings of JSON, and saves that the game has re-sorted.
- Ten more shapes at a size of 100,000, such as that many absorbed guests, catch-ups or tokens, and
  names of several megabytes. Each took under 2 s.
