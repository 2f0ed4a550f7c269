// The game's rules for combining two saves, as its rules file gives them.
import json { Json }

// Which value a level keeps when both saves have recorded the same statistic.
pub type StatRule = highest | lowest | sum

pub data Rules { levels: Map<Text, StatRule> = Map() }

pub Rules is Json

// Why two saves can't be combined. The merger refuses, and doesn't guess.
pub type Conflict = no_rule(section: Text, name: Text) | too_large(name: Text)

pub Conflict is Shown {
  fn text(self) -> LogLine {
    match self {
      :no_rule(section, name) => "the rules for {section} don't cover {name}"
      :too_large(name) => "the combined {name} would be too large to save"
    }
  }
}

pub fn decode(contents: [u8]) -> Rules { json.decode_strict<Rules>(contents) }

// Adds two amounts of `name`, and refuses a total that a save can't hold.
pub fn add(name: Str, first: Int, second: Int) -> Int {
  claim succeeds == (Int.min_value() <= first + second <= Int.max_value())
  claim if succeeds { result == first + second }

  first.checked_add(second) else fail Conflict.too_large(name)
}
