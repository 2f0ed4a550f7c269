import file_details
import system { FakeDisk, any_path }
import tasks

fn disk_with_saves() -> FakeDisk {
  var disk = FakeDisk.new()
  disk.files["guest/save.json"] = copy `{"kind":"guest","id":"g","progress":{}}`.bytes
  disk.files["account/save.json"] = copy `{"kind":"account","id":"a","progress":{}}`.bytes
  disk
}

with Fs, Disk, FileInfo, FileControl = disk_with_saves()

test "a folder that the game has locked isn't opened" {
  folder: Path = if each(false, true) { "guest" } else { "account" }
  _game = io.lock("{folder}/")
  began = Clock.monotonic()
  expect Pair.open("guest", "account") fails InUse { folder: folder.display() }
  expect 5s <= Clock.monotonic() - began < 6s
}

test "both folders stay locked for as long as the saves are open" {
  folder: Path = if each(false, true) { "guest" } else { "account" }
  var pair = Pair.open("guest", "account")
  pair.save_account(pair.account)
  pair.save_guest(pair.guest)
  expect io.lock("{folder}/", 0s, shared: true) fails io.Error { reason: :busy, .. }

  _ = take pair
  _game = io.lock("{folder}/", 0s)
}

test "a save that the game wrote without the lock isn't overwritten" {
  var pair = Pair.open("guest", "account")
  newer = `{"kind":"account","id":"a","progress":{"purchases":{"r1":"no_ads"}}}`
  io.save("account/save.json", newer)
  expect pair.save_account(pair.account) fails WriteFailed {
    cause: io.Error { reason: :changed, .. },
  }

  expect io.read_text("account/save.json") == newer
}

// Where a file or a link may be, as a path from the folder that's given to the program.
table Place | below: Str {
  same      | ""
  subfolder | "/slot"
  deeper    | "/slot/older"
  parent    | "/.."
  sibling   | "/../elsewhere"
}

// Another name for the save, directly in the given folder, that no link leads to.
type Decoy = nothing | copied | hard_link

fn rewrite_both(guest: Path, account: Path) {
  var pair = Pair.open(guest, account)
  pair.save_account(pair.account)
  pair.save_guest(pair.guest)
}

test "wherever links lead, a save is only used under the lock of the folder that it's in" (
  is_guest: Bool,
  hops: List<Place>,
  end: Place,
  decoy: Decoy,
  is_folder_linked: Bool,
) {
  side = if is_guest { "guest" } else { "account" }
  in_place = "/here/{side}"
  for folder in ["{side}/slot/older", "elsewhere"] { io.make_folders(any_path(folder)) }
  (home, real) = (any_path("{in_place}{end.below}/"), any_path("{in_place}{end.below}/real.json"))
  io.rename("./{side}/save.json", real)
  match decoy {
    :nothing => {}
    :copied => io.copy_file(real, "./{side}/decoy.json")
    :hard_link => file_details.make_hard_link(real, "./{side}/decoy.json")
  }

  var target = real
  for index, hop in hops.first_items(5) {
    link = any_path("{in_place}{hop.below}/link {index}")
    file_details.make_symlink(target, link)
    target = link
  }

  file_details.make_symlink(target, "./{side}/save.json")
  file_details.make_symlink(any_path(side), "alias")
  given: Path = if is_folder_linked { "alias" } else { any_path(side) }
  (guest, account): (Path, Path) = if is_guest { (given, "account") } else { ("guest", given) }

  before = io.read(real)
  game = io.lock(home)
  _ = rewrite_both(guest, account) catch _ {}
  expect io.read(real) == before

  _ = take game
  if end is :same {
    rewrite_both(guest, account)
    expect io.read(real) == saves.encode(read_save(given)).bytes and io.read(real) != before
  } else {
    expect rewrite_both(guest, account) fails BadFile { .. }
    expect read_save(given) fails BadFile { .. }
  }
}

test "a save's link that's pointed elsewhere during the wait for the account is refused" {
  target = each("other.json", "slot/save.json")
  io.make_folders("guest/slot")
  io.copy_file("guest/save.json", any_path("guest/{target}"))
  _ = tasks.all(
    () => {
      _game = io.lock("account/")
      _ = tasks.sleep(2s)
      io.remove("guest/save.json")
      file_details.make_symlink(any_path(target), "guest/save.json")
    },
    () => {
      _ = tasks.sleep(1s)
      if target == "other.json" {
        expect Pair.open("guest", "account") fails InUse { folder: "guest" }
      } else {
        expect Pair.open("guest", "account") fails BadFile { path: "guest/save.json", .. }
      }
    },
  )
}

test "a save is written on a disk that can't sync a folder" {
  Fs.can_sync_folders = false
  rewrite_both("guest", "account")
}
