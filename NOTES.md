# Notes

## Open questions
SPEC.md is a brief, so these were decided here. The owner may want otherwise.

1. **Who pays for a duplicate reward that's been spent?** The second copy is taken out of what both
   saves have earned together, so the account can end up with fewer earned coins than it had. Only
   what that can't cover is forgiven. It isn't carried as a debt, which would be a balance below
   zero by another name.
2. **What about a copy of the guest's folder?** The folders are the only record, so a copy that was
   made before the merge looks like another free guest to a *different* account. Stopping that
   would take a server. The account that absorbed the original refuses the copy. It also works the
   other way: once an old copy has been merged, the real guest is refused, with whatever it has bought
   since. And `recover` with an old copy leaves the real guest reserved until it's merged.
3. **One receipt is in both saves,** as after "restore purchases". It's kept once, but the paid
   balances are still added in full, since taking any back could lose something that was paid for.
   So if both saves were credited for one pouch of 80 gems, the player gets 160. To count it once,
   the rules would have to say what each product gives.
4. **No save format was given,** so README.md defines one, and says what the game has to do. If the
   game drops an account's `absorbed` field, that looks like a restored backup, and the guest can be
   added to it a second time.
5. **A copy of the account that's taken in the middle of a merge,** by a program that ignores the
   lock, can't be told from the real one. If that merge is killed after its commit and `recover` is
   given the copy, it frees a guest that the real account has. To stop that, a reservation could be
   tied to one folder, but then a folder that had been moved couldn't release its guest.
6. **If the account's folder is lost while the guest is reserved,** nothing can release the guest,
   since the account may have committed. It can only be merged into a save with that account's id.
   A forced release would free it, at the risk of its being in two accounts.

## Rules that must always hold
1. My guest game goes into one account at most, and only once, wherever the program is killed.
2. I never lose anything that I paid for, and I get just the refunds that I'm due. A receipt that my
   account already holds never earns one.
3. A level that I completed in either save stays completed. A try that failed never replaces my best
   result from a run that I completed in the other save.
4. A one-time reward that I earned in both saves counts once.
5. None of my balances goes below zero.
6. After a kill, recovery leaves my guest game either wholly in the account, or free to play as it
   was, whatever other guests have done with that account meanwhile. (Where a save has been copied
   or lost, see the questions above and the rule on backups below.)
7. The preview changes nothing, and the explanation that I get is what really happened. A later
   merge doesn't change it.
8. My merge or recovery is only refused for a reason that README.md or this page gives, and then
   nothing is changed.

## Other rules
- A rule that's needed and missing refuses the merge. Every currency or item needs one. A reward
  needs one only if both saves have it, and so does a statistic, whoever completed the level. A
  product needs one only if the account has it and the guest brings a new receipt for it.
- A duplicate reward is worth what the rules say today, whatever it gave when it was collected.
- Nothing is taken back from a currency whose rule is `highest`, since only one save's balance is kept.
- A refund counts as paid for. Both receipts are kept.
- A receipt that's for a different product in each save refuses the merge.
- An absorbed guest's folder keeps its progress. Nothing is deleted.
- A guest whose progress has changed since it was absorbed is refused, and both saves are left as
  they are for a person to sort out.
- A copy of the account from before the merge, such as a backup, can't release the guest, since the
  current copy may have it. It can absorb the guest, because it's the same account. Once it has begun
  to, no copy can release the guest, and if that merge is killed before its commit, only `merge` can
  finish it.
- A guest that wasn't yet reserved when its merge was killed is free to join another account. The
  first account then keeps its note in `expecting`, which has no effect.
- `merge` picks up after an interrupted merge into the same account, with no need for `recover`.
- A command waits five seconds for a folder's lock, and then gives up.
- A `save.json` has to be a regular file, or a link to one in the same folder.
- A kill may leave a hidden temporary file in a folder. The next write there removes it.
- An amount has to fit in 63 bits, and a save in 1 GiB. A merge that would exceed either is refused.
