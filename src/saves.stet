// The contents of save.json, which is a guest's save or an account's.
import json { Json }
import ./merge { Report }
import ./progress { Progress }

pub type Id = Text where not it.is_empty(), "can't be blank"

// Whose a guest's game is. Only a free one may be played, or reserved for an account.
pub type Status = free | reserved(Reservation) | absorbed(Owner)
pub data Reservation { account: Id, token: Text }  // Each attempt at a merge has its own token.
pub data Owner { account: Id }
pub Status is Json { tag = :member("state") }

pub data Guest { id: Id, status: Status = :free, progress: Progress }

// The guest's progress as the account took it in, and what the player was told.
pub data Absorption { guest_progress: Progress, report: Report }

// `absorbed` is in the same file as `progress`, so that one rename commits both.
pub data Account {
  id: Id,
  progress: Progress,
  expecting: Map<Text, Text> = Map(),  // By guest id, the token of a merge that isn't committed.
  absorbed: Map<Text, Absorption> = Map(),  // By guest id.
}

pub type Save = guest(Guest) | account(Account)

pub Save is Json {
  tag = :member("kind")
  is_saved = true
}

// The account that has reserved or absorbed this guest.
pub fn Guest.holder(self) -> Text? {
  match @status {
    :free => none
    :reserved(reservation) => reservation.account
    :absorbed(owner) => owner.account
  }
}

// An unknown or repeated name is refused. It might be something that was paid for, and skipping it
// would lose it when the save is written back.
pub fn decode(contents: [u8]) -> Save { json.decode_strict<Save>(contents) }

pub fn encode(save: Save) -> Text { json.pretty(json.encode(save)) + "\n" }
