# Notes

## Open questions
1. **Should a completed level take a statistic that only a failed try has?** The owner's rule is that
   a statistic which only one save has is kept. So if the account completed a level and has no
   `seconds` for it, a guest's failed try of 4 becomes its time. That replaces nothing, but from then
   on it looks like a win, and it beats a later guest's winning 95. Dropping such a statistic under
   `highest` and `lowest` would stop that. So would a game that records every statistic for a win.

## Rules that must always hold
1. My guest game goes into one account at most, and only once, wherever the program is killed.
2. I never lose anything that I paid for, and I get just the refunds that I'm due. A receipt that my
   account already holds never earns one.
3. A level that I completed in either save stays completed. A try that failed never replaces my best
   result from a run that I completed in the other save.
4. A one-time reward that I earned in both saves counts once.
5. None of my balances goes below zero.
6. After a kill, recovery leaves my guest game either wholly in the account, or free to play as it
   was, whatever other guests have done with that account meanwhile.
7. The preview changes nothing, and the explanation that I get is what really happened. A later
   merge doesn't change it.
8. My merge or recovery is only refused for a reason that README.md or this page gives, and then
   nothing is changed.

Where a save has been copied or lost, or the game has dropped a field, rules 1 and 6 have the limits
in README.md, and the rule on backups below.

## Other rules
- A rule that's needed and missing refuses the merge. Every currency or item needs one. A reward
  needs one only if both saves have it, and so does a statistic, whoever completed the level. A
  product needs one only if the account has it and the guest brings a new receipt for it.
- A duplicate reward that's been spent comes out of what both saves have earned together, so the
  account can end up with fewer earned coins than it had. The rest is forgiven, and isn't a debt.
- A duplicate reward is worth what the rules say today, whatever it gave when it was collected.
- Nothing is taken back from a currency whose rule is `highest`, since only one save's balance is kept.
- A refund counts as paid for. Both receipts are kept.
- A receipt that's in both saves is kept once. Paid balances are still added in full, because the
  saves can't show that it was credited twice.
- An account never works out a merge again once it has it, even if the rules or savemerge have
  changed. Its results, its refunds and its explanation stay as they were.
- A receipt that's for a different product in each save refuses the merge.
- An absorbed guest's folder keeps its progress. Nothing is deleted.
- A guest whose progress has changed since it was absorbed is refused, and both saves are left as
  they are for a person to sort out.
- A copy of the account from before the merge, such as a backup, can't release the guest, since the
  current copy may have it. It can absorb the guest, because it's the same account. Once it has begun
  to, no copy can release the guest, and if that merge is killed before its commit, only `merge` can
  finish it.
- A guest that wasn't yet reserved when its merge was killed is free to join another account. The
  first account then keeps its note in `expecting`, which has no effect.
- `merge` picks up after an interrupted merge into the same account, with no need for `recover`.
- A command waits five seconds for a folder's lock, and then gives up.
- A `save.json` has to be a regular file, or a link to one in the same folder.
- A kill may leave a hidden temporary file in a folder. The next write there removes it.
- An amount has to fit in 63 bits, and a save in 1 GiB. A merge that would exceed either is refused.
