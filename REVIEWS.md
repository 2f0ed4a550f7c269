# Reviews

## 2027-01-09, of 5aceb26
One bug, which needs unlucky timing. No sum was found that breaks its rule.

### Bug: a folder that's replaced during the wait for its lock is merged while the game holds it
In a copy of example/, a restore replaces the guest's folder while holding its lock, and the game then
starts in the new folder. Both take the `flock` that README.md asks for.

    mkdir eero; echo '{"kind": "account", "id": "eero", "progress": {}}' > eero/save.json
    # The restore:
    flock guest sh -c 'sleep 2; cp -R guest new; mv guest old; mv new guest; sleep 1' &
    # The game, which reads its save and writes it back when it ends:
    (sleep 2.5; flock guest sh -c 'cp guest/save.json held; sleep 6; cp held guest/save.json') &
    sleep 1; savemerge merge guest account --rules rules.json
    wait;    savemerge merge guest eero --rules rules.json

**The right answer:** the first merge exits with 1 and changes nothing, as it does if the folder isn't
replaced. `guest` is locked for the whole of its five seconds, and README.md refuses a folder that's
in use.

**What it did,** three times out of three: it printed `Guest vieras-7 has joined account aino.` and
exited with 0, while the game held the lock. The game's write then left the guest free, and it joined
eero too. Both accounts have its 80 paid gems, against rule 1.

The same happens to the account's folder, and to one that's reached by a link which is pointed
elsewhere. There the game's write undoes a merge that exited with 0. The guest is marked as absorbed,
the account has none of it, and `recover` refuses. Only another `merge` mends that.

### For the owner to decide
Each of these was seen, follows a ticket or a documented rule, and could hurt a player or the game.

1. **A catch-up can lose paid gems.** The tablet buys `gem_pouch` with receipt T1. Before it's caught
   up, the game restores T1 into the account, without gems, as README.md demands. `catch-up` says
   "nothing new" and absorbs the tablet, and the 80 gems never arrive. It's the same if another guest
   that restored T1 is merged first. T1 isn't *new*, but rule 2 says that nothing paid for is lost.
2. **A catch-up brings back a revoked purchase, and pays for it.** The account bought `gem_pouch`
   itself, with A1. After the merge, A1 is restored into the tablet, and revoked from the account.
   `catch-up` adds A1 and 80 paid gems. The account's own revoked rewards come back too. That fits the
   ticket's meaning of *new*, but not its aim that "one that the game revoked stays gone". README.md
   promised that without the exception, and now gives it.
3. **A permanent product with no `gives` loses its item in a catch-up.** With the rule
   `"hat": {"kind": "permanent"}`, a paid hat on the tablet arrives as a receipt with no hat. There's no
   warning, and the receipt is then no longer new. A consumable with no `gives` is refused.
4. **Balances end over their caps** (both open questions in NOTES.md). Two paid hats under a cap of 1
   print `reindeer_hat: 2`. 200 earned gems and a caught-up pouch under a cap of 200 print `gems: 280`,
   though dropping 80 earned would have left the total no lower than it was. Nothing printed mentions
   the cap. A later merge of an empty guest then drops those 80.
5. **A reward that a cap dropped is still taken back.** An account has 9,999 coins, and a guest's
   `welcome` adds 500, all dropped. A second guest has spent its own `welcome`. The account ends with
   9,499.
6. **A misspelled cap is ignored.** `"caps": {"coinz": 9999}` leaves 12,000 coins, with no warning.
7. **Merging a stale copy first loses the real guest's balances.** With 5,000 earned coins and 50 paid
   gems that have no receipt, the real guest's catch-up says "nothing new", and absorbs it.
8. **Paying twice isn't always refunded.** Two new `no_ads` receipts earn one refund if the account has
   the product, and none if it hasn't.
9. **The limits in README.md can pay a guest out twice:** a copy joins a second account, a mid-merge
   copy of the account frees a committed guest, and a dropped `absorbed` field turns 200 paid gems
   into 280.
10. **The check for a writer that ignores the lock can miss one.** A receipt that was written to the
    account just before the commit's rename was lost, with exit code 0.

### What was tried, and held
- About 70,000 random steps of play, revocation, merges, catch-ups and recoveries, with five guest
  folders, two accounts, changing rules and caps, and 5,500 kills. Every result, preview and `dropped`
  line matched a separate model in Python.
- 30 merges at once into one account, and 30 accounts racing for one guest. A failure of each sync,
  SIGTERM, SIGINT and SIGHUP, and output that's closed or full.
- 18 odd values for `caps` and a cap. Saves that are cut short, doubled, or have repeated names.
  The largest amounts, and names with control characters, quotes and emoji.
- Linked, nested and oddly named folders, linked saves, files that look like temporary ones, and
  rules from a pipe. A save keeps its owner and mode.
- 200,000 statistics, products or rewards (under 6 s), 2 million levels (13 s), and a save just under
  1 GiB (13 s). One that would be larger is refused.
