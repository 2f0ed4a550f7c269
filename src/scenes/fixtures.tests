// The saves and rules that the scenes start from. Each `with_` function runs a scene on one set.
import server/scenarios { run_command, write_file }
import ../main { with_files }
import ./helpers { copy_save, guest_in, merge_command, paid_gems, save_in, write_guest }

pub const guest_save: [u8] = embed "../../example/guest/save.json"
pub const account_save: [u8] = embed "../../example/account/save.json"
pub const rules_file: [u8] = embed "../../example/rules.json"
pub const explanation: Str = embed "../../example/explanation.txt"

// The saves and rules in example/, and an empty account, eero, that's a rival for the guest.
pub fn with_example(scene: fn()) {
  files: [(Str, [u8])] = [
    ("guest/save.json", guest_save),
    ("account/save.json", account_save),
    ("eero/save.json", `{"kind":"account","id":"eero","progress":{}}`),
    ("rules.json", rules_file),
  ]
  with_files(files, scene)
}

pub fn expect_saves_untouched() {
  expect save_in("guest") == guest_save
  expect save_in("account") == account_save
}

// A guest with its own id, level and receipt, so that an account shows which guests it has.
pub fn write_second_guest() {
  write_file(
    "second/save.json",
    `
      {"kind": "guest", "id": "vieras-8", "progress": {
        "levels": {"suo-1": {"completed": true}},
        "purchases": {"GPA.3001": "gem_pouch"},
        "balances": {"gems": {"paid": 80}},
        "rewards": ["welcome"]
      }}
      `,
  )
}

const short_rules = `
  {
    "levels": {"seconds": "lowest", "score": "highest", "attempts": "sum"},
    "purchases": {"no_ads": {"kind": "permanent", "refund": {"gems": 100}}},
    "currencies": {"gems": "sum"}
  }
  `

// Starts with account aino and guest g1, whose progress is given as JSON.
pub fn with_progress(account: Str, guest: Str, scene: fn()) {
  account_file = `{"kind": "account", "id": "aino", "progress": ` + account + "}"
  guest_file = `{"kind": "guest", "id": "g1", "progress": ` + guest + "}"
  files: [(Str, [u8])] = [
    ("account/save.json", account_file),
    ("guest/save.json", guest_file),
    ("rules.json", short_rules),
  ]
  with_files(files, scene)
}

pub fn rules_with_caps(caps: Str) -> Text {
  `
    {
      "purchases": {"pouch": {"kind": "consumable", "gives": {"gems": 80}}},
      "currencies": {
        "coins": "sum", "gems": "sum", "energy": "highest", "reindeer_hat": "sum", "keys": "sum",
        "snowballs": "sum"
      },
      "rewards": {"welcome": {"coins": 500}, "kaamos": {"coins": 40, "keys": 5}},
      "caps": CAPS
    }
    `.replace("CAPS", caps)
}

// As `with_progress`, under rules that have these caps.
pub fn with_caps(caps: Str, account: Str, guest: Str, scene: fn()) {
  with_progress(account, guest, () => {
    write_file("rules.json", rules_with_caps(caps))
    scene()
  })
}

pub const catch_up_rules = `
  {
    "levels": {"seconds": "lowest", "attempts": "sum"},
    "purchases": {
      "no_ads": {"kind": "permanent", "refund": {"gems": 100}, "gives": {}},
      "pouch": {"kind": "consumable", "gives": {"gems": 80}}
    },
    "currencies": {"coins": "sum", "gems": "sum", "energy": "highest"},
    "rewards": {
      "welcome": {"coins": 500},
      "kaamos": {"coins": 40},
      "juhannus": {"coins": 25},
      "sauna": {"energy": 5}
    }
  }
  `

// The version before catch-ups wrote this account, when it absorbed guest g1 from the phone.
pub const joined_account: [u8] = embed "../../test/joined_account.json"

// A free copy of g1, which was played on after the phone had joined.
const tablet_save = `
  {"kind": "guest", "id": "g1", "progress": {
    "levels": {
      "forest": {"completed": true, "stats": {"seconds": 80, "attempts": 9}},
      "lake": {"completed": true, "stats": {"seconds": 75, "attempts": 4}},
      "fell": {"completed": true, "stats": {"seconds": 61, "attempts": 2}}
    },
    "purchases": {"G1": "pouch", "G2": "pouch", "G3": "pouch", "G4": "no_ads"},
    "balances": {"coins": {"earned": 9000}, "gems": {"paid": 15}},
    "rewards": ["welcome", "juhannus", "kaamos"]
  }}
  `

// The folder that joined, after a payment and a reward came late.
const phone_save = `
  {"kind": "guest", "id": "g1", "status": {"state": "absorbed", "account": "aino"}, "progress": {
    "levels": {
      "forest": {"completed": false, "stats": {"seconds": 4, "attempts": 2}},
      "lake": {"completed": true, "stats": {"seconds": 70, "attempts": 1}}
    },
    "purchases": {"G1": "pouch", "G5": "pouch"},
    "balances": {"coins": {"earned": 200, "paid": 0}, "gems": {"earned": 0, "paid": 160}},
    "rewards": ["welcome", "sauna"]
  }}
  `

// Account aino has absorbed guest g1, and `tablet` and `phone` both have something new for it.
pub fn with_copies(scene: fn()) {
  files: [(Str, [u8])] = [
    ("account/save.json", joined_account),
    ("tablet/save.json", tablet_save),
    ("phone/save.json", phone_save),
    ("eero/save.json", `{"kind":"account","id":"eero","progress":{}}`),
    ("rules.json", catch_up_rules),
  ]
  with_files(files, scene)
}

// Another free copy, which shares the tablet's new receipts and has one of its own.
pub fn write_laptop() {
  var laptop = guest_in("tablet")
  laptop.progress.purchases.swap_remove("G3")
  laptop.progress.purchases["G7"] = "pouch"
  write_guest("laptop", laptop)
}

pub const joined_explanation = """
  Levels
    forest: already completed; seconds 95, attempts 5 (was 3)
    lake: completed as a guest; seconds 70, attempts 1
  Purchases
    pouch: added, with receipt G1
  One-time rewards
    welcome: collected in both saves, and counted once (500 coins)
  Balances
    coins: 300
      earned: 600 in the account + 200 as a guest - 500 from duplicate rewards = 300
    gems: 100
      paid: 20 in the account + 80 as a guest = 100
    energy: 3
      earned: the higher of 3 in the account and 0 as a guest = 3

  """

pub const tablet_explanation = """
  Levels
    forest: already completed; seconds 80 (was 95), attempts 5
    fell: completed as a guest; seconds 61, attempts 2
  Purchases
    pouch: added, with receipt G2
    pouch: added, with receipt G3
    no_ads: added, with receipt G4
    no_ads: paid for in both saves, so you get 100 gems
  One-time rewards
    kaamos: collected only as a guest, and kept
  Balances
    coins: 340
      earned: 300 in the account + 40 as a guest = 340
    gems: 360
      paid: 100 in the account + 160 as a guest + 100 refunded = 360
  Other balances and totals stay as the account had them.

  """

pub const hat_rules = `
  {
    "levels": {"stars": "highest"},
    "purchases": {
      "no_ads": {"kind": "permanent", "refund": {"gems": 100}, "gives": {}},
      "sauna_hat": {"kind": "permanent"}
    },
    "currencies": {"gems": "sum", "hats": "sum"}
  }
  `

const two_levels = `
  {"levels": {
    "forest": {"completed": true, "stats": {"stars": 3}},
    "lake": {"completed": true, "stats": {"stars": 2}}
  }, "purchases": {"G1": "no_ads"}}
  `

// Guest g1 has joined with two levels, and its receipt G1 earned a refund. `copy` is a free copy.
pub fn with_refunded_guest(scene: fn()) {
  account = `
    {
      "levels": {"forest": {"completed": true, "stats": {"stars": 1}}},
      "purchases": {"A1": "no_ads"},
      "balances": {"gems": {"paid": 20}}
    }
    `

  with_progress(account, two_levels, () => {
    write_file("rules.json", hat_rules)
    copy_save("guest", "copy")
    expect run_command(merge_command).exit_code == 0 and paid_gems() == 120
    scene()
  })
}
