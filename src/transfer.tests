import ./progress { Progress }

test "a combined save that couldn't be read back is refused" {
  guest = Guest { id: "g", progress: Progress {} }
  account = Account { id: "a", progress: Progress {} }
  size = saves.encode(:account(absorbing(Rules {}, guest, account))).size
  expect absorbing(Rules {}, guest, account, max_bytes: size).absorbed.has("g")
  expect absorbing(Rules {}, guest, account, max_bytes: size - 1) fails Conflict.too_large(
    "account"
  )
}
