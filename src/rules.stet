// The game's rules for combining two saves, as its rules file gives them.
import json { Json }
import ./progress { Amount, Bundle }

// Which value a level keeps when both saves have recorded the same statistic. If just one of them
// completed the level, `highest` and `lowest` keep that one's.
pub type StatRule = highest | lowest | sum

// A permanent product is only of use once, so a player who has bought it in both saves gets a
// refund.
pub type ProductRule = consumable(Consumable) | permanent(Permanent)
pub data Consumable { gives: Bundle? = none }
pub data Permanent { refund: Bundle = Map(), gives: Bundle? = none }
pub ProductRule is Json { tag = :member("kind") }

// What a catch-up credits for one receipt, or none if the rule doesn't say.
pub fn ProductRule.gives(self) -> Bundle? {
  match self {
    :consumable(consumable) => consumable.gives
    :permanent(permanent) => permanent.gives
  }
}

// What becomes of the earned part of a balance. `highest` suits something that refills, like
// energy.
pub type CurrencyRule = sum | highest

pub data Rules {
  levels: Map<Text, StatRule> = Map(),
  purchases: Map<Text, ProductRule> = Map(),
  currencies: Map<Text, CurrencyRule> = Map(),
  rewards: Map<Text, Bundle> = Map(),  // What each one-time reward gives.
  caps: Map<Text, Amount> = Map(),     // The most that a balance's total may be.
}

pub Rules is Json

// Why two saves can't be combined. The merger refuses, and doesn't guess.
pub type Conflict =
  | no_rule(section: Text, name: Text)
  | no_gives(product: Text)
  | receipt_differs(receipt: Text)
  | too_large(name: Text)

pub Conflict is Shown {
  fn text(self) -> LogLine {
    match self {
      :no_rule(section, name) => "the rules for {section} don't cover {name}"
      :no_gives(product) => "the rules for purchases don't say what {product} gives"
      :receipt_differs(receipt) => "receipt {receipt} is for a different product in each save"
      :too_large(name) => "the combined {name} would be too large to save"
    }
  }
}

pub fn decode(contents: [u8]) -> Rules { json.decode_strict<Rules>(contents) }

pub spec fn fits(total: Int) -> Bool { Int.min_value() <= total <= Int.max_value() }

// Adds two amounts of `name`, and refuses a total that a save can't hold.
pub fn add(name: Str, first: Int, second: Int) -> Int {
  claim succeeds == fits(first + second)
  claim if succeeds { result == first + second }

  first.checked_add(second) else fail Conflict.too_large(name)
}

// Multiplies an amount of `name`, and refuses a total that a save can't hold.
pub fn multiply(name: Str, amount: Int, count: Int) -> Int {
  claim succeeds == fits(amount * count)
  claim if succeeds { result == amount * count }

  amount.checked_mul(count) else fail Conflict.too_large(name)
}
