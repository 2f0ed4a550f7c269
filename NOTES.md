# Notes

## Open questions
None.

## Rules that must always hold
1. My guest game goes into one account at most, and only once, wherever the program is killed.
2. I never lose anything that I paid for, and I get just the refunds that I'm due. A receipt that my
   account already holds never earns one.
3. A level that I completed in either save stays completed. A try that failed never replaces my best
   result from a run that I completed in the other save.
4. A one-time reward that I earned in both saves counts once.
5. None of my balances goes below zero.
6. After a kill, recovery leaves my guest game either wholly in the account, or free to play as it
   was, whatever other guests have done with that account meanwhile. After a killed catch-up, it
   leaves the folder wholly caught up or as it was, whatever other copies have done.
7. The preview changes nothing, and the explanation that I get is what really happened. A later
   merge or catch-up doesn't change it.
8. My merge, catch-up or recovery is only refused for a reason that README.md or this page gives, and
   then nothing is changed.
9. However many copies I catch up, however often, and wherever the program is killed, each new
   receipt and reward is credited exactly once.
10. A catch-up never lowers a balance, and never loses a completed level or a receipt that my account
    holds.
11. A copy that has been caught up can't join another account.
12. The explanation tells me exactly how much a cap dropped, even after the caps have changed.
13. A balance that has no cap, or ends within it, comes out just as it would if there were no caps.
14. While the game holds the lock on the folder that my save is in, no command changes that save,
    however the folder was named.
15. One receipt never earns me two refunds, in any series of merges, catch-ups and revocations.
16. Catching up a folder that my account has already taken never changes my progress.

Where a save has been copied or lost, or the game has dropped a field, rules 1, 6, 9, 11, 15 and 16
have the limits in README.md, and the rule on backups below. So do rules 2 and 9, where a receipt has
been restored into another save.

## Other rules
- A rule that's needed and missing refuses the merge. Every currency or item needs one. A reward
  needs one only if both saves have it, and so does a statistic, whoever completed the level. A
  product needs one only if the account has it and the guest brings a receipt for it that the account
  doesn't hold and that no guest has brought before.
- A statistic that only a failed try has is kept, so the game has to record every statistic for a win.
- A duplicate reward that's been spent comes out of what both saves have earned together, so the
  account can end up with fewer earned coins than it had. The rest is forgiven, and isn't a debt.
- A duplicate reward is worth what the rules say today, whatever it gave when it was collected.
- Nothing is taken back from a currency whose rule is `highest`, since only one save's balance is kept.
- A refund counts as paid for. Both receipts are kept.
- A receipt that's in both saves is kept once. Paid balances are still added in full, because the
  saves can't show that it was credited twice.
- An account never works out a merge again once it has it, even if the rules or savemerge have
  changed. Its results, its refunds and its explanation stay as they were.
- A receipt that's for a different product in each save refuses the merge.
- An absorbed guest's folder keeps its progress. Nothing is deleted.
- `merge` and `recover` refuse a guest whose progress has changed since it was absorbed or caught up,
  and name `catch-up`.
- A copy of the account from before the merge, such as a backup, can't release the guest, since the
  current copy may have it. It can absorb the guest, because it's the same account. Once it has begun
  to, no copy can release the guest, and if that merge is killed before its commit, only `merge` can
  finish it.
- A guest that wasn't yet reserved when its merge was killed is free to join another account. The
  first account then keeps its note in `expecting`, which has no effect.
- `merge` picks up after an interrupted merge into the same account, with no need for `recover`.
- A command waits five seconds for a folder's lock, and then gives up.
- If either folder is replaced, or a link to it or to its save is pointed elsewhere, while a command
  waits for either lock, the folder is refused as in use, even if nobody has locked the new one. If
  that happens later, the next write to that folder fails, and the new one is left alone.
- A `save.json` has to be a regular file, or a link that ends at one directly in the same folder,
  whatever it passes on the way. Every command refuses any other with 2. A folder may be a link.
- A kill may leave a hidden temporary file in a folder. The next write there removes it.
- An amount has to fit in 63 bits, and a save in 1 GiB. A merge that would exceed either is refused.

## Other rules for a catch-up
- A guest has *brought* every receipt and reward that its folder had when it was merged or caught up,
  even one that the account held already. So a restored receipt that's later revoked stays gone too.
- A receipt is only for two products if the account holds it for another. One that was revoked is
  passed over, whatever its product.
- A permanent product's `gives` is credited for each new receipt, beside any refund.
- A balance is credited if a new receipt, refund or reward names it, even with 0, or with too little
  to be the `highest`. Of the new names, those from receipts come first, then rewards, then refunds.
- Whether a folder was taken goes by all of its progress, balances included, in any order, and not by
  its status. Such a folder isn't refused for a receipt that the account now holds for another product.
- A copy of the account from before a catch-up can't release the folder, and can catch it up, just as
  for a merge.
- `recover` answers for a catch-up that was committed as it does afterward: the guest had already
  joined. `show` has the catch-up's explanation.
- A killed catch-up's token stays in the account even after `recover`, since another copy may be
  reserved under it. Its only effect is that `recover` tells any free copy of that guest that the
  catch-up wasn't made, and doesn't refuse it.

## Other rules for a cap
- A cap comes last, after duplicate rewards and refunds. A total that's too large is refused even if
  a cap would have cut it.
- Where rule 2 or 10 leaves a balance over its cap, the `dropped` line has just what was dropped. If
  that's nothing, there's no such line.
- A catch-up only drops what its own rewards add. So 80 new paid gems don't push out 80 earned ones,
  as they would in a merge.
- A merge caps every balance, even one that only the account has. A catch-up caps only those that it
  credits.
- A reward counts as collected even if all that it gave was dropped. So it's a duplicate, at its full
  worth, if a later guest has it too.
