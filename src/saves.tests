import json

fn guest_with(progress: Str) -> Text { `{"kind":"guest","id":"g","progress":` + progress + "}" }

test "a save reads back as it was written" (save: Save) { expect decode(encode(save)) == save }

test "a save that can't be carried over exactly is refused" {
  progress = each(
    `{"skins":["gold"]}`,
    `{"purchases":{"r1":"no_ads","r1":"gem_pack"}}`,
    `{"balances":{"coins":{"earned":-1}}}`,
    `{"balances":{"coins":{"paid":1.5}}}`,
    `{"balances":{"coins":{"paid":9223372036854775808}}}`,
    `{"levels":{"one":{"stats":{"stars":3}}}}`,
  )

  expect decode(guest_with(progress)) fails json.Error { .. }
}

test "a save needs its kind and an id" {
  expect decode(`{"id":"g","progress":{}}`) fails json.Error { .. }
  expect decode(`{"kind":"guest","id":"","progress":{}}`) fails json.Error { .. }
}
