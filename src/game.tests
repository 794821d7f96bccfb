import ./fixtures { fox_deal }

test "an open question gets a name, a gist or nothing, by the memory's strength" {
  var game = Game.new(fox_deal([(:mabel, :fez, :strong), (:dev, :fez, :fair), (:len, :fez, :hazy)]))
  expect game.ask(:mabel, :open(:hat)) == :named(:fez)
  expect game.ask(:dev, :open(:hat)) == :gist("something with a tassel")
  expect game.ask(:len, :open(:hat)) == :blank
  expect game.ask(:otto, :open(:hat)) == :blank
}

test "a leading question overwrites a weak memory, which then comes back as a certainty" {
  var game = Game.new(fox_deal())
  expect game.ask(:dev, :leading(:crown)) == :agreed(:crown, 2)
  expect game.memory(:dev, :hat).source == :question(0)
  expect game.ask(:dev, :open(:hat)) == :named(:crown)
  expect game.ask(:dev, :leading(:fez)) == :corrected(:crown, 2)
}

test "the right suggestion revives a faint memory, with the real flourish, and plants nothing" {
  var game = Game.new(fox_deal())
  expect game.ask(:dev, :leading(:fez)) == :agreed(:fez, 0)
  expect game.memory(:dev, :hat).source == :glimpse
}

test "how weak a memory has to be depends on its owner" {
  collector = each(Collector.all)
  strength = each(Strength.all)
  is_overwritten = match collector {
    :mabel | :len => strength != :strong
    :dev | :otto => strength is :faint | :hazy
    :iris => strength == :faint
  }

  var game = Game.new(fox_deal([(collector, :fez, strength)]))
  answer = game.ask(collector, :leading(:crown))
  expect if is_overwritten { answer is :agreed(:crown, _) } else { answer == :corrected(:fez, 0) }
}

test "a strong mistake is defended like the truth" {
  var game = Game.new(fox_deal([(:iris, :bowler, :strong)]))
  expect game.ask(:iris, :leading(:fez)) == :corrected(:bowler, 3)
  expect game.memory(:iris, :hat).source == :mistake
}

test "a planted detail travels from one collector to the next, with its flourish" {
  var game = Game.new(fox_deal())
  expect game.ask(:mabel, :leading(:rocket)) == :agreed(:rocket, 1)
  expect game.pass_evening() == [Meeting { host: :mabel, guest: :dev }]
  expect game.ask(:dev, :open(:ride)) == :named(:rocket)
  expect game.ask(:len, :open(:ride)) == :blank

  _ = game.pass_evening()
  expect game.ask(:len, :leading(:canoe)) == :corrected(:rocket, 1)
  expect game.ask(:otto, :open(:ride)) == :blank
}

test "both sides of a meeting are heard" {
  var game = Game.new(fox_deal())
  _ = game.ask(:mabel, :leading(:rocket))
  _ = game.ask(:dev, :leading(:owl))
  _ = game.pass_evening()
  expect game.memory(:dev, :ride).detail == :rocket
  expect game.memory(:mabel, :animal).detail == :owl
}

test "an original mistake spreads by itself, but not over a strong memory" {
  var game = Game.new(fox_deal([(:mabel, :bowler, :strong), (:len, :fez, :strong)]))
  _ = game.pass_evening()
  _ = game.pass_evening()
  expect game.memory(:dev, :hat).detail == :bowler
  expect game.memory(:len, :hat).detail == :fez
}

test "a memory is traced through each conversation to the question that planted it" {
  var game = Game.new(fox_deal([(:iris, :bowler, :strong)]))
  _ = game.ask(:otto, :open(:ride))
  _ = game.ask(:mabel, :leading(:rocket))
  while not game.is_last_day() { _ = game.pass_evening() }

  trail = game.trail(:len, :ride)
  expect trail.first_owner == :mabel and trail.origin == :question(1)
  expect trail.route.map(step => (step.day, step.listener)) == [(0, :dev), (1, :len)]
  expect game.trail(:otto, :hat) is Trail { first_owner: :iris, origin: :mistake, .. }
  expect game.trail(:otto, :ride) == Trail { first_owner: :otto, origin: :glimpse, route: [] }
}

type Move = ask(Collector, Question) | evening

fn play(seed: Int, moves: [Move]) -> Game {
  var game = Game.new(Deal.new(seed))
  for move in moves {
    match move {
      :ask(collector, question) => _ = game.ask(collector, question)
      :evening => if not game.is_last_day() { _ = game.pass_evening() }
    }
  }

  game
}

test "leaving out the open questions changes nobody's beliefs" (seed: Int, moves: List<Move>) {
  with_open = play(seed, moves)
  without_open = play(seed, moves.filter(move => move is not :ask(_, :open(_))))
  for collector in Collector.all {
    for feature in Feature.all {
      expect Memory { ..with_open.memory(collector, feature), source: :glimpse }
        == Memory { ..without_open.memory(collector, feature), source: :glimpse }
    }
  }
}

test "a memory has the real flourish only if it began as a glimpse" (seed: Int, moves: List<Move>) {
  game = play(seed, moves)
  for collector in Collector.all {
    for feature in Feature.all {
      expect (game.memory(collector, feature).flourish == game.deal.real_flourish(feature))
        == (game.trail(collector, feature).origin == :glimpse)
    }
  }
}
