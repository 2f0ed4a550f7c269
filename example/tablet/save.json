{
  "kind": "guest",
  "id": "vieras-7",
  "progress": {
    "levels": {
      "metsä-1": { "completed": true, "stats": { "stars": 3, "seconds": 52, "attempts": 2 } },
      "metsä-2": { "completed": true, "stats": { "stars": 1, "seconds": 95, "attempts": 4 } },
      "tunturi-1": { "completed": true, "stats": { "stars": 2, "seconds": 70, "attempts": 1 } },
      "tunturi-2": { "completed": true, "stats": { "stars": 3, "seconds": 58, "attempts": 2 } }
    },
    "purchases": { "GPA.2001": "no_ads", "GPA.2002": "gem_pouch", "GPA.2003": "gem_pouch" },
    "balances": {
      "coins": { "earned": 180 },
      "gems": { "earned": 10, "paid": 160 },
      "energy": { "earned": 4 },
      "reindeer_hat": { "earned": 1 }
    },
    "rewards": ["welcome", "first_win", "kaamos_event"]
  }
}
