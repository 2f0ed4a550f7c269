Levels
  metsä-1: already completed; stars 3 (was 2), seconds 47, attempts 7 (was 5)
  metsä-2: completed as a guest; attempts 7 (was 3), stars 1, seconds 95
  tunturi-1: completed as a guest; stars 2, seconds 70, attempts 1
Purchases
  no_ads: added, with receipt GPA.2001
  gem_pouch: added, with receipt GPA.2002
  no_ads: paid for in both saves, so you get 100 gems
One-time rewards
  kaamos_event: collected only as a guest, and kept
  welcome: collected in both saves, and counted once (500 coins, 10 gems)
  first_win: collected in both saves, and counted once (100 coins, 2 energy)
Balances
  coins: 0
    earned: 250 in the account + 120 as a guest - 370 from duplicate rewards = 0
    forgiven: 230 from duplicate rewards, already spent
  gems: 235
    earned: 35 in the account + 10 as a guest - 10 from duplicate rewards = 35
    paid: 20 in the account + 80 as a guest + 100 refunded = 200
  energy: 5
    earned: the higher of 3 in the account and 5 as a guest = 5
  reindeer_hat: 1
    earned: 0 in the account + 1 as a guest = 1
