import system { FakeDisk }

fn disk_with_saves() -> FakeDisk {
  var disk = FakeDisk.new()
  disk.files["guest/save.json"] = copy `{"kind":"guest","id":"g","progress":{}}`.bytes
  disk.files["account/save.json"] = copy `{"kind":"account","id":"a","progress":{}}`.bytes
  disk
}

with Fs, Disk, FileInfo, FileControl = disk_with_saves()

test "a folder that the game has locked isn't opened" {
  folder: Path = if each(false, true) { "guest" } else { "account" }
  _game = io.lock("{folder}/")
  began = Clock.monotonic()
  expect Pair.open("guest", "account") fails InUse { folder: folder.display() }
  expect 5s <= Clock.monotonic() - began < 6s
}

test "both folders stay locked for as long as the saves are open" {
  folder: Path = if each(false, true) { "guest" } else { "account" }
  var pair = Pair.open("guest", "account")
  pair.save_account(pair.account)
  pair.save_guest(pair.guest)
  expect io.lock("{folder}/", 0s, shared: true) fails io.Error { reason: :busy, .. }

  _ = take pair
  _game = io.lock("{folder}/", 0s)
}

test "a save that the game wrote without the lock isn't overwritten" {
  var pair = Pair.open("guest", "account")
  newer = `{"kind":"account","id":"a","progress":{"purchases":{"r1":"no_ads"}}}`
  io.save("account/save.json", newer)
  expect pair.save_account(pair.account) fails WriteFailed {
    cause: io.Error { reason: :changed, .. },
  }

  expect io.read_text("account/save.json") == newer
}
