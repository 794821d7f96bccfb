import ./fixtures { sticker_of }

test "each feature has six details, in three pairs of lookalikes" {
  detail = each(Detail.all)
  expect detail.feature.details().size == 6
  expect Detail.all.count(other => other.gist == detail.gist) == 2
  expect detail.lookalike().feature == detail.feature
  expect detail.phrase.ends_with(detail.name)
}

test "a sticker needs all six features, in any order" {
  expect Sticker.of([:fox, :fez, :banjo, :canoe, :moon]) is none

  sticker = sticker_of([:rope, :cat, :moon, :canoe, :banjo, :fez, :fox])
  expect Feature.all.map(feature => sticker.detail(feature).name).join(" ")
    == "fox fez banjo canoe moon rope"
  expect sticker.shows(:fox) and not sticker.shows(:cat)
}

test "any detail can be drawn" {
  var rng = random.new(1), stickers = List<Sticker>()
  for _ in 0..100 { stickers.push(Sticker.random(edit rng)) }
  expect Detail.all.all(detail => stickers.any(sticker => sticker.shows(detail)))
}
