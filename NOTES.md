# Notes

## Rules that must always hold
1. My guest game goes into one account at most, and only once, wherever the program is killed. A copy
   that has been caught up can't join another account either.
2. I never lose anything that I paid for, in a merge or a catch-up, and I get just the refunds that I'm
   due. A receipt that my account already holds never earns one, and no receipt earns two, in any
   series of merges, catch-ups and revocations.
3. A level that I completed in either save stays completed. A try that failed never replaces my best
   result from a run that I completed in the other save.
4. A one-time reward that I earned in both saves counts once. However many copies I catch up, however
   often, and wherever the program is killed, each new receipt and reward is credited exactly once.
   Catching up a folder that my account has already taken never changes my progress.
5. None of my balances goes below zero, and a catch-up never lowers one.
6. A balance that has no cap, or ends within it, comes out just as it would if there were no caps.
7. After a kill, recovery leaves my guest game either wholly in the account, or as it was, whatever
   other guests or copies have done with that account meanwhile. One that was free is free to play.
8. The preview changes nothing, and the explanation that I get is what really happened, including
   exactly how much a cap dropped. No later merge, catch-up or change of the caps alters it.
9. My merge, catch-up or recovery is only refused for a reason that README.md or this page gives, and
   then nothing is changed.
10. While the game holds the lock on the folder that my save is in, no command changes that save,
    however the folder was named.

Where a save has been copied or lost, the game has dropped a field, or a receipt has been restored
into another save, rules 1, 2, 4 and 7 have the limits in README.md, and the rule on backups below.

## Merging
- Every currency or item needs a rule, even one that has a cap. A reward needs one only if both saves
  have it, and so does a statistic, whoever completed the level. A product needs one only if the
  account has it and the guest has a new receipt for it. A merge doesn't use `gives`.
- A duplicate reward that's been spent comes out of what both saves have earned together, so the
  account can end up with fewer earned coins than it had. What's forgiven isn't a debt.
- A duplicate reward is worth what the rules say today, whatever it gave when it was collected.
- Nothing is taken back from a currency whose rule is `highest`, since only one save's balance is kept.
- A receipt that's in both saves is kept once. After a refund, both of the product's receipts are kept.
- An account never works out a merge again, even if the rules or savemerge have changed. For any folder
  that it has absorbed or caught up, `merge` and `recover` answer that the guest had already joined,
  with the merge's explanation, until that folder's progress changes. `show` has a catch-up's.

## Catching up
- `"gives": null` is the same as leaving `gives` out.
- A permanent product's `gives` is credited for each new receipt, beside any refund.
- A receipt is only for two products if the account holds it for another. One that was revoked is
  passed over, whatever its product.
- A balance is credited if a new receipt, refund or reward names it, even with 0, or with too little
  to be the `highest`. Of the new names, those from receipts come first, then rewards, then refunds.
- Whether a folder was taken goes by all of its progress, balances included, in any order, and not by
  its status. Such a folder isn't refused for a receipt that the account now holds for another product.
- A folder that wasn't taken before adds an entry to the account's `absorbed.GUEST.catch_ups`, with its
  `guest_progress` and, if the account gained anything, the `report` that `show` prints.

## Caps
- A total that's too large is refused even if a cap would have cut it.
- A merge caps every balance, even one that only the account has. A catch-up caps only those that it
  credits, and only drops what its own rewards add. So 80 new paid gems don't push out 80 earned ones,
  as they would in a merge.
- Where a balance stays over its cap, the `dropped` line has just what was dropped. If that's nothing,
  there's no such line.
- A reward counts as collected even if all that it gave was dropped. So it's a duplicate, at its full
  worth, if a later guest has it too.
- A cap whose name matches no balance, such as a misspelled one, is ignored with no warning.

## Kills and backups
- A copy of the account from before a merge or a catch-up, such as a backup, can't release the guest,
  since the current copy may have it. It can absorb the guest or catch it up, because it's the same
  account. Once it has begun to, no copy can release the guest, and if that run is killed before its
  commit, only `merge` or `catch-up` can finish it.
- A guest that wasn't yet reserved when its merge was killed is free to join another account. The first
  account's note in `expecting`, which `recover` would have removed, then stays and has no effect.
- A killed catch-up's token stays in `absorbed.GUEST.expecting` even after `recover`, since another
  copy may be reserved under it. Its only effect is that `recover` tells any free copy of that guest
  that the catch-up wasn't made, and doesn't refuse it.
- A kill may leave a hidden temporary file in a folder. The next write there removes it.

## Folders and files
- A command waits five seconds for a folder's lock, and then gives up.
- A link to a folder or to its save that's pointed elsewhere counts as replacing the folder. During the
  wait for either lock, that's refused even if nobody has locked the new one. If it happens later, the
  next write to that folder fails, and the new one is left alone.
- A `save.json` has to be a regular file, or a link that ends at one in the same folder, whatever it
  passes on the way. Every command refuses any other with 2. A folder may be a link.
- An amount has to fit in 63 bits, and a save in 1 GiB.
