{
  "levels": { "stars": "highest", "seconds": "lowest", "attempts": "sum" },
  "purchases": {
    "no_ads": { "kind": "permanent", "refund": { "gems": 100 }, "gives": {} },
    "gem_pouch": { "kind": "consumable", "gives": { "gems": 80 } }
  },
  "currencies": { "coins": "sum", "gems": "sum", "energy": "highest", "reindeer_hat": "sum" },
  "caps": { "coins": 9999, "reindeer_hat": 1 },
  "rewards": {
    "welcome": { "coins": 500, "gems": 10 },
    "first_win": { "coins": 100, "energy": 2 },
    "juhannus_event": { "gems": 25 },
    "kaamos_event": { "reindeer_hat": 1 }
  }
}
