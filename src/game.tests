import ./fixtures { fox_deal }

test "an open question gets a name, a gist or nothing, by the memory's strength" {
  var game = Game.new(fox_deal([(:mabel, :fez, :strong), (:dev, :fez, :fair), (:len, :fez, :hazy)]))
  expect game.ask(:mabel, :open(:hat)) == :named(:fez)
  expect game.ask(:dev, :open(:hat)) == :gist("something with a tassel")
  expect game.ask(:len, :open(:hat)) == :gist("something with a tassel")
  expect game.ask(:otto, :open(:hat)) == :blank
}

test "a leading question overwrites a weak memory, which then comes back as a certainty" {
  var game = Game.new(fox_deal())
  expect game.ask(:dev, :leading(:crown)) == :agreed(:crown, 2)
  expect game.memory(:dev, :hat).source == :question(0)
  expect game.ask(:dev, :open(:hat)) == :named(:crown)
  expect game.ask(:dev, :leading(:fez)) == :corrected(:crown, 2)
}

test "the right suggestion revives a faint memory, with the real flourish, and plants nothing" {
  var game = Game.new(fox_deal())
  expect game.ask(:dev, :leading(:fez)) == :agreed(:fez, 0)
  expect game.memory(:dev, :hat).source == :glimpse
}

test "how weak a memory has to be depends on its owner" {
  (collector, strength, is_overwritten) = each(
    (Collector.iris, Strength.faint, true),
    (Collector.iris, Strength.hazy, false),
    (Collector.dev, Strength.hazy, true),
    (Collector.dev, Strength.fair, false),
    (Collector.mabel, Strength.fair, true),
    (Collector.mabel, Strength.strong, false),
  )

  var game = Game.new(fox_deal([(collector, :fez, strength)]))
  answer = game.ask(collector, :leading(:crown))
  expect if is_overwritten { answer is :agreed(:crown, _) } else { answer == :corrected(:fez, 0) }
}

test "a strong mistake is defended like the truth" {
  var game = Game.new(fox_deal([(:iris, :bowler, :strong)]))
  expect game.ask(:iris, :leading(:fez)) == :corrected(:bowler, 3)
  expect game.memory(:iris, :hat).source == :mistake
}

test "a planted detail travels from one collector to the next, with its flourish" {
  var game = Game.new(fox_deal())
  expect game.ask(:mabel, :leading(:rocket)) == :agreed(:rocket, 1)
  expect game.pass_evening() == [Meeting { host: :mabel, guest: :dev }]
  expect game.ask(:dev, :open(:ride)) == :named(:rocket)
  expect game.ask(:len, :open(:ride)) == :blank

  _ = game.pass_evening()
  expect game.ask(:len, :leading(:canoe)) == :corrected(:rocket, 1)
  expect game.ask(:otto, :open(:ride)) == :blank
}

test "both sides of a meeting are heard" {
  var game = Game.new(fox_deal())
  _ = game.ask(:mabel, :leading(:rocket))
  _ = game.ask(:dev, :leading(:owl))
  _ = game.pass_evening()
  expect game.memory(:dev, :ride).detail == :rocket
  expect game.memory(:mabel, :animal).detail == :owl
}

test "an original mistake spreads by itself, but not over a strong memory" {
  var game = Game.new(fox_deal([(:mabel, :bowler, :strong), (:len, :fez, :strong)]))
  _ = game.pass_evening()
  _ = game.pass_evening()
  expect game.memory(:dev, :hat).detail == :bowler
  expect game.memory(:len, :hat).detail == :fez
}
