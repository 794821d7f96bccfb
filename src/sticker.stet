// What a sticker can show. It has six features, and each of them is one of six details.
import random

// `question` is how the player asks about the feature without naming a detail.
pub table Feature | question: Str {
  animal          | "What animal was on it?"
  hat             | "What did it have on its head?"
  prop            | "What was it holding?"
  ride            | "What was it riding?"
  backdrop        | "What was in the background?"
  border          | "What was the border like?"
}

// `gist` is all that a dim memory gives up. Each one fits exactly two details.
pub table Detail | feature: Feature | phrase: Str    | gist: Str {
  owl            | :animal          | "an owl"       | "some sort of bird"
  penguin        | :animal          | "a penguin"    | "some sort of bird"
  cat            | :animal          | "a cat"        | "something with pointed ears"
  fox            | :animal          | "a fox"        | "something with pointed ears"
  walrus         | :animal          | "a walrus"     | "something fat and damp"
  frog           | :animal          | "a frog"       | "something fat and damp"
  bowler         | :hat             | "a bowler"     | "something with a brim"
  stetson        | :hat             | "a stetson"    | "something with a brim"
  crown          | :hat             | "a crown"      | "something made of metal"
  helmet         | :hat             | "a helmet"     | "something made of metal"
  fez            | :hat             | "a fez"        | "something with a tassel"
  nightcap       | :hat             | "a nightcap"   | "something with a tassel"
  trumpet        | :prop            | "a trumpet"    | "something musical"
  banjo          | :prop            | "a banjo"      | "something musical"
  lollipop       | :prop            | "a lollipop"   | "something to eat"
  carrot         | :prop            | "a carrot"     | "something to eat"
  umbrella       | :prop            | "an umbrella"  | "something held up high"
  balloon        | :prop            | "a balloon"    | "something held up high"
  unicycle       | :ride            | "a unicycle"   | "something that rolls"
  skateboard     | :ride            | "a skateboard" | "something that rolls"
  canoe          | :ride            | "a canoe"      | "something that floats"
  bathtub        | :ride            | "a bathtub"    | "something that floats"
  rocket         | :ride            | "a rocket"     | "something that flies"
  broomstick     | :ride            | "a broomstick" | "something that flies"
  rain           | :backdrop        | "rain"         | "bad weather"
  snow           | :backdrop        | "snow"         | "bad weather"
  moon           | :backdrop        | "the moon"     | "something in the night sky"
  comet          | :backdrop        | "a comet"      | "something in the night sky"
  mountains      | :backdrop        | "mountains"    | "big pointed things"
  pyramids       | :backdrop        | "pyramids"     | "big pointed things"
  stars          | :border          | "stars"        | "a row of little shapes"
  hearts         | :border          | "hearts"       | "a row of little shapes"
  waves          | :border          | "waves"        | "a line going up and down"
  zigzags        | :border          | "zigzags"      | "a line going up and down"
  chains         | :border          | "chains"       | "something you could tie up a boat with"
  rope           | :border          | "rope"         | "something you could tie up a boat with"
}

// Makes an array that's indexed by `Int(feature)`.
pub fn by_feature<T>(make: fn(Feature) -> T) -> [T; 6] {
  [make(:animal), make(:hat), make(:prop), make(:ride), make(:backdrop), make(:border)]
}

pub fn Feature.details(self) -> List<Detail> { Detail.all.filter(detail => detail.feature == self) }

// The other detail that has the same gist.
pub fn Detail.lookalike(self) -> Detail {
  Detail.all.first_where(other => other != self and other.gist == @gist)
    else panic("each gist fits two details")
}

pub fn Feature.random_detail(self, edit rng: random.Rng) -> Detail {
  rng.choice(@details()) else panic("each feature has details")
}

// The real sticker, or the player's description of it.
pub type Sticker { details: [Detail; 6] = [:owl, :bowler, :trumpet, :unicycle, :rain, :stars] }
  claim every feature: Feature { @details[Int(feature)].feature == feature }

// Returns none unless there's a detail for every feature. A later detail replaces an earlier one.
pub fn Sticker.of(details: [Detail]) -> Sticker? {
  if not Feature.all.all(feature => details.any(detail => detail.feature == feature)) {
    return none
  }

  var sticker = Sticker {}
  for detail in details { sticker.details[Int(detail.feature)] = detail }
  sticker
}

pub fn Sticker.random(edit rng: random.Rng) -> Sticker {
  var details = List<Detail>()
  for feature in Feature.all { details.push(feature.random_detail(edit rng)) }
  Sticker.of(details) else panic("a detail was drawn for every feature")
}

pub fn Sticker.detail(self, feature: Feature) -> Detail { @details[Int(feature)] }

pub fn Sticker.shows(self, detail: Detail) -> Bool {
  claim result == @details.has(detail)

  @detail(detail.feature) == detail
}
