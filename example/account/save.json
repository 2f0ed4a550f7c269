{
  "kind": "account",
  "id": "aino",
  "progress": {
    "levels": {
      "metsä-1": { "completed": true, "stats": { "stars": 2, "seconds": 47, "attempts": 5 } },
      "metsä-2": { "completed": false, "stats": { "attempts": 3 } },
      "järvi-1": { "completed": true, "stats": { "stars": 3, "seconds": 61, "attempts": 1 } }
    },
    "purchases": { "GPA.1001": "no_ads" },
    "balances": {
      "coins": { "earned": 250 },
      "gems": { "earned": 35, "paid": 20 },
      "energy": { "earned": 3 }
    },
    "rewards": ["welcome", "first_win", "juhannus_event"]
  }
}
