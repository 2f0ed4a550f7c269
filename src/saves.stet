// The contents of save.json, which is a guest's save or an account's.
import json { Json }
import ./progress { Brought, Progress }
import ./reports { Report }

pub type Id = Text where not it.is_empty(), "can't be blank"

// Whose a guest's game is. Only a free one may be played, or reserved for an account.
pub type Status = free | reserved(Reservation) | absorbed(Owner)
pub data Reservation { account: Id, token: Text }  // Each attempt at a merge has its own token.
pub data Owner { account: Id }
pub Status is Json { tag = :member("state") }

pub data Guest { id: Id, status: Status = :free, progress: Progress }

// The guest's progress as the account took it in, and what the player was told.
pub data Absorption {
  guest_progress: Progress,
  report: Report,
  catch_ups: List<CatchUp> = [],  // The oldest is first.
  // The token of each catch-up that isn't committed. Several copies of the guest may have one.
  expecting: Set<Text> = Set(),
}

// Until a guest catches up, its record is just as earlier versions wrote it.
pub Absorption is Json { omits_defaults = true }

// A folder's progress as a catch-up took it in. There's no report if the account gained nothing.
pub data CatchUp { guest_progress: Progress, report: Report? }

// `absorbed` is in the same file as `progress`, so that one rename commits both.
pub data Account {
  id: Id,
  progress: Progress,
  expecting: Map<Text, Text> = Map(),  // By guest id, the token of a merge that isn't committed.
  absorbed: Map<Text, Absorption> = Map(),  // By guest id.
}

pub type Save = guest(Guest) | account(Account)

pub Save is Json {
  tag = :member("kind")
  is_saved = true
}

// The account that has reserved or absorbed this guest.
pub fn Guest.holder(self) -> Text? {
  match @status {
    :free => none
    :reserved(reservation) => reservation.account
    :absorbed(owner) => owner.account
  }
}

// Whether the merge or a catch-up took in a folder with just this progress.
pub fn Absorption.has_taken(self, progress: Progress) -> Bool {
  @guest_progress == progress or @catch_ups.any(later => later.guest_progress == progress)
}

// Whether the account is waiting for any merge or catch-up of this guest under the token.
pub fn Account.uses_token(self, guest_id: Str, token: Str) -> Bool {
  @expecting.get(guest_id) == token
    or (@absorbed.get(guest_id) is some(absorption) and absorption.expecting.has(token))
}

pub spec fn had_receipt(absorption: Absorption, receipt: Str) -> Bool {
  absorption.guest_progress.purchases.has(receipt)
    or any later in absorption.catch_ups { later.guest_progress.purchases.has(receipt) }
}

pub spec fn had_reward(absorption: Absorption, reward: Str) -> Bool {
  absorption.guest_progress.rewards.has(reward)
    or any later in absorption.catch_ups { later.guest_progress.rewards.has(reward) }
}

fn Absorption.brought(self) -> Brought {
  claim every receipt: Text { result.receipts.has(receipt) == had_receipt(self, receipt) }
  claim every reward: Text { result.rewards.has(reward) == had_reward(self, reward) }

  var brought = Brought.of(@guest_progress)
  for at, later in @catch_ups {
    invariant every receipt: Text {
      brought.receipts.has(receipt)
        == (@guest_progress.purchases.has(receipt)
          or any done in @catch_ups[..at] { done.guest_progress.purchases.has(receipt) })
    }

    invariant every reward: Text {
      brought.rewards.has(reward)
        == (@guest_progress.rewards.has(reward)
          or any done in @catch_ups[..at] { done.guest_progress.rewards.has(reward) })
    }

    brought.add(Brought.of(later.guest_progress))
  }

  brought
}

pub spec fn was_brought_receipt(account: Account, receipt: Str) -> Bool {
  any _, absorption in account.absorbed { had_receipt(absorption, receipt) }
}

pub spec fn was_brought_reward(account: Account, reward: Str) -> Bool {
  any _, absorption in account.absorbed { had_reward(absorption, reward) }
}

// Returns the receipts and rewards of every folder that the account has taken, of any guest.
pub fn Account.brought(self) -> Brought {
  claim every receipt: Text {
    result.receipts.has(receipt) == was_brought_receipt(self, receipt)
  }

  claim every reward: Text {
    result.rewards.has(reward) == was_brought_reward(self, reward)
  }

  var brought = Brought {}
  for _, absorption in @absorbed {
    invariant every receipt: Text {
      brought.receipts.has(receipt)
        == any id, done in @absorbed { not _rest.has(id) and had_receipt(done, receipt) }
    }

    invariant every reward: Text {
      brought.rewards.has(reward)
        == any id, done in @absorbed { not _rest.has(id) and had_reward(done, reward) }
    }

    brought.add(absorption.brought())
  }

  brought
}

// An unknown or repeated name is refused. It might be something that was paid for, and skipping it
// would lose it when the save is written back.
pub fn decode(contents: [u8]) -> Save { json.decode_strict<Save>(contents) }

pub fn encode(save: Save) -> Text { json.pretty(json.encode(save)) + "\n" }
