# Notes

## Open questions
SPEC.md is a brief, so these were decided here. The owner may want otherwise.

1. **Who pays for a duplicate reward that's been spent?** The second copy is taken out of what both
   saves have earned together, so the account can end up with fewer earned coins than it had. Only
   what that can't cover is forgiven. It isn't carried as a debt, which would be a balance below
   zero by another name.
2. **What about a copy of the guest's folder?** The folders are the only record, so a copy that was
   made before the merge looks like another free guest to a *different* account. Stopping that
   would take a server. The account that absorbed the original refuses the copy.
3. **One receipt is in both saves,** as after "restore purchases". It's kept once, but the paid
   balances are still added in full, since taking any back could lose something that was paid for.
4. **No save format was given,** so README.md defines one, and says what the game has to do.

## Rules that must always hold
1. My guest game goes into one account at most, and only once, wherever the program is killed.
2. I never lose anything that I paid for.
3. A level that I completed in either save stays completed.
4. A one-time reward that I earned in both saves counts once.
5. None of my balances goes below zero.
6. After a kill, recovery leaves my guest game either wholly in the account, or free to play as it
   was.
7. The preview changes nothing, and the explanation that I get is what really happened.

## Other rules
