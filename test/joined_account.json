{
  "kind": "account",
  "id": "aino",
  "progress": {
    "levels": {
      "forest": {
        "completed": true,
        "stats": {
          "seconds": 95,
          "attempts": 5
        }
      },
      "lake": {
        "completed": true,
        "stats": {
          "seconds": 70,
          "attempts": 1
        }
      }
    },
    "purchases": {
      "A1": "no_ads",
      "G1": "pouch"
    },
    "balances": {
      "coins": {
        "earned": 300,
        "paid": 0
      },
      "gems": {
        "earned": 0,
        "paid": 100
      },
      "energy": {
        "earned": 3,
        "paid": 0
      }
    },
    "rewards": [
      "welcome",
      "juhannus"
    ]
  },
  "expecting": {},
  "absorbed": {
    "g1": {
      "guest_progress": {
        "levels": {
          "forest": {
            "completed": false,
            "stats": {
              "seconds": 4,
              "attempts": 2
            }
          },
          "lake": {
            "completed": true,
            "stats": {
              "seconds": 70,
              "attempts": 1
            }
          }
        },
        "purchases": {
          "G1": "pouch"
        },
        "balances": {
          "coins": {
            "earned": 200,
            "paid": 0
          },
          "gems": {
            "earned": 0,
            "paid": 80
          }
        },
        "rewards": [
          "welcome"
        ]
      },
      "report": {
        "levels": {
          "forest": {
            "before": {
              "completed": true,
              "stats": {
                "seconds": 95,
                "attempts": 3
              }
            },
            "after": {
              "completed": true,
              "stats": {
                "seconds": 95,
                "attempts": 5
              }
            }
          },
          "lake": {
            "after": {
              "completed": true,
              "stats": {
                "seconds": 70,
                "attempts": 1
              }
            }
          }
        },
        "new_purchases": {
          "G1": "pouch"
        },
        "shared_purchases": {},
        "refunds": {},
        "new_rewards": [],
        "duplicate_rewards": {
          "welcome": {
            "coins": 500
          }
        },
        "balances": {
          "coins": {
            "rule": "sum",
            "account": {
              "earned": 600,
              "paid": 0
            },
            "guest": {
              "earned": 200,
              "paid": 0
            },
            "taken_back": 500,
            "forgiven": 0,
            "refunded": 0,
            "combined": {
              "earned": 300,
              "paid": 0
            }
          },
          "gems": {
            "rule": "sum",
            "account": {
              "earned": 0,
              "paid": 20
            },
            "guest": {
              "earned": 0,
              "paid": 80
            },
            "taken_back": 0,
            "forgiven": 0,
            "refunded": 0,
            "combined": {
              "earned": 0,
              "paid": 100
            }
          },
          "energy": {
            "rule": "highest",
            "account": {
              "earned": 3,
              "paid": 0
            },
            "guest": {
              "earned": 0,
              "paid": 0
            },
            "taken_back": 0,
            "forgiven": 0,
            "refunded": 0,
            "combined": {
              "earned": 3,
              "paid": 0
            }
          }
        }
      }
    }
  }
}
