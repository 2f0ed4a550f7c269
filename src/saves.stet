// The contents of save.json, which is a guest's save or an account's.
import json { Json }
import ./progress { Progress }

pub type Id = Text where not it.is_empty(), "can't be blank"

pub data Guest { id: Id, progress: Progress }
pub data Account { id: Id, progress: Progress }

pub type Save = guest(Guest) | account(Account)

pub Save is Json {
  tag = :member("kind")
  is_saved = true
}

// An unknown or repeated name is refused. It might be something that was paid for, and skipping it
// would lose it when the save is written back.
pub fn decode(contents: [u8]) -> Save { json.decode_strict<Save>(contents) }

pub fn encode(save: Save) -> Text { json.pretty(json.encode(save)) + "\n" }
