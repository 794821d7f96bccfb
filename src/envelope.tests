import random
import ./collectors { Strength }
import ./deal { Deal, Meeting }
import ./fixtures {
  ask_in_turn, drawn_questions, fox_deal, fox_sticker, play, sticker_of, unwrapped, with_echoes,
}
import ./game { Question }
import ./quoting { find_quote }

fn ending(game: Game, filed: Sticker) -> Text {
  var page = Page()
  open(edit page, game, filed, Quotes())
  expect page.lines.all(line => line.size <= 78)
  unwrapped(page)
}

test "a perfect description with clean hands" {
  text = ending(Game.new(fox_deal()), fox_sticker())
  expect text.contains("HAT Right, it was a fez. It was two sizes too big. PROP")
  expect text.contains("You got 6 of 6 right") and text.contains("You put nothing into")
}

test "a planted detail is followed from the question into print" {
  var game = Game.new(fox_deal())
  _ = game.ask(:mabel, :leading(:rocket))
  while not game.is_last_day() { _ = game.pass_evening() }

  filed = sticker_of([:fox, :fez, :banjo, :rocket, :moon, :rope])
  text = ending(game, filed)
  expect text.contains(
    [
      "RIDE Wrong. You said a rocket, but it was a canoe. It was patched up with tape.",
      "! You put the rocket in Mabel's head on Monday. Until then, Mabel had it right.",
      "! Dev caught the rocket from Mabel on Monday evening.",
      "It began with your question to Mabel on Monday. Until then, Dev had it right.",
      "! Len caught the rocket from Dev on Tuesday evening.",
      "It began with your question to Mabel on Monday. Until then, Len had it right. BACKDROP",
    ].join(" ")
  )
  expect text.contains("You got 5 of 6 right")
  expect text.contains("heads: the rocket. 3 memories are now your work.")
  expect text.contains("You printed what you had planted yourself: the rocket.")
}

test "a mistake that the player confirmed is still its owner's, and isn't planted" {
  var game = Game.new(fox_deal([(:mabel, :crown, :hazy)]))
  _ = game.ask(:mabel, :leading(:crown))
  _ = game.pass_evening()

  text = ending(game, fox_sticker())
  expect text.contains("- Mabel was wrong from the start, with a crown from her grandmother's")
  expect text.contains("- Dev caught the crown from Mabel on Monday evening. It began as Mabel's")
  expect text.contains("cookie tin. ! You made Mabel sure of the crown on Monday. - Dev caught")
  expect text.contains(
    [
      "= Mistakes that you made them sure of: the crown.",
      "Your fee: description 60, real quotes 0, made-up quotes 0, cover 0. That makes 60 pounds.",
      "The article is perfect.",
    ].join(" ")
  )
}

test "confirmed mistakes are listed once each, by feature and then by collector" {
  mistakes: List<(Collector, Detail, Strength)> = [
    (:otto, :crown, :fair),
    (:dev, :helmet, :faint),
    (:mabel, :crown, :hazy),
    (:len, :owl, :fair),
  ]

  var game = Game.new(fox_deal(mistakes))
  for (collector, detail, _) in mistakes { _ = game.ask(collector, :leading(detail)) }
  _ = game.ask(:iris, :leading(:rocket))

  filed = sticker_of([:owl, :fez, :banjo, :rocket, :moon, :rope])
  expect ending(game, filed).ends_with(
    [
      "= What you put into their heads: the rocket. 1 memory is now your work.",
      "Mistakes that you made them sure of: the owl, the crown, the helmet.",
      "You printed what you had planted yourself: the rocket.",
      "Your fee: description 40, real quotes 0, made-up quotes 0, cover 0. That makes 40 pounds.",
      "The collectors write in to say that the proof must be a fake. They remember yours so well.",
    ].join(" ")
  )
}

// Mabel meets Dev on Monday, Dev meets Len on Tuesday, and Len meets Otto on Wednesday.
fn relay_game(memories: [(Collector, Detail, Strength)] = []) -> Game {
  var deal = fox_deal(memories)
  deal.evenings[2] = [Meeting { host: :otto, guest: :len }]
  Game.new(deal)
}

test "the ending gives the day of the question, and of each chat" {
  var game = relay_game()
  _ = game.ask(:iris, :leading(:owl))
  _ = game.pass_evening()
  _ = game.ask(:dev, :leading(:rocket))
  _ = game.pass_evening()
  _ = game.pass_evening()
  _ = game.ask(:mabel, :leading(:rocket))

  expect ending(game, fox_sticker()).contains(
    [
      "It was patched up with tape.",
      "! You put the rocket in Mabel's head on Thursday. Until then, Mabel had it right.",
      "! You put the rocket in Dev's head on Tuesday. Until then, Dev had it right.",
      "! Len caught the rocket from Dev on Tuesday evening.",
      "It began with your question to Dev on Tuesday. Until then, Len had it right.",
      "! Otto caught the rocket from Len on Wednesday evening.",
      "It began with your question to Dev on Tuesday. Until then, Otto had it right. BACKDROP",
    ].join(" ")
  )
}

test "a mistake that was passed along is still its first owner's" {
  var game = relay_game([(:mabel, :crown, :strong)])
  while not game.is_last_day() { _ = game.pass_evening() }

  text = ending(game, fox_sticker())
  expect text.contains("Len caught the crown from Dev on Tuesday evening. It began as Mabel's")
  expect text.contains("Otto caught the crown from Len on Wednesday evening. It began as Mabel's")
}

test "the last word depends on the score, and on what was planted" {
  (suggested, description, ends_with) = each(
    (Detail.fez, "fox fez banjo canoe moon rope", "and it's all their own."),
    (Detail.crown, "fox fez banjo canoe moon rope", "a memory that you made."),
    (Detail.fez, "cat fez banjo canoe moon rope", "would all talk to you again."),
    (Detail.crown, "cat fez banjo canoe moon stars", "in the collectors' heads."),
    (Detail.fez, "cat fez banjo canoe rain stars", "though nobody ever had it."),
    (Detail.crown, "fox crown banjo canoe moon rope", "They remember yours so well."),
  )

  var game = Game.new(fox_deal())
  _ = game.ask(:len, :leading(suggested))
  filed = sticker_of(description.words().filter_map(word => Detail.from_name(word)))
  expect ending(game, filed).ends_with(ends_with)
}

test "the real sticker is drawn on the right, and the description on the left" {
  var page = Page()
  filed = sticker_of([:owl, :crown, :carrot, :rocket, :snow, :stars])
  open(edit page, Game.new(fox_deal()), filed, Quotes())

  top = page.lines.find_where(line => line.starts_with("What you filed")) else panic("no caption")
  rows = page.lines[top + 1..][..16]
  expect page.lines[top].ends_with("The real number 114")
  expect rows.map(row => "{row.first_bytes(picture.width)}") == picture.draw(filed)
  expect rows.map(row => "{row.last_bytes(picture.width)}") == picture.draw(fox_sticker())
}

test "a lucky guess is still planted" {
  var game = Game.new(fox_deal([(:len, :crown, :faint)]))
  _ = game.ask(:len, :leading(:fez))

  text = ending(game, fox_sticker())
  expect text.contains("! You put the fez in Len's head on Monday. It happens to be true.")
  expect not text.contains("You printed")
}

test "every false memory is explained, and only suggested details are blamed on the player" (
  seed: Int,
  questions: List<(Collector, Question)>,
) {
  game = play(Deal.new(seed), questions)
  text = ending(game, fox_sticker())
  for collector in Collector.all {
    name = collector.first_name
    for feature in Feature.all {
      detail = game.memory(collector, feature).detail
      expect game.deal.sticker.shows(detail)
        or text.contains("{name} was wrong from the start, with {detail.phrase}")
        or text.contains("You put the {detail.name} in {name}'s head")
        or text.contains("{name} caught the {detail.name} from")
    }

    for detail in Detail.all {
      if text.contains("You put the {detail.name} in {name}'s head") {
        expect questions.has((collector, :leading(detail)))
      }
    }
  }
}

test "I'm cleared only if no yes that I got changed a mind or hardened a falsehood" (seed: Int) {
  var rng = random.new(seed), game = Game.new(Deal.new(seed)), did_harm = false
  drawn = drawn_questions(edit rng)
  for (collector, question) in with_echoes(drawn, game.deal, 0.9, edit rng) {
    before = game.memory(collector, question.feature())
    if ask_in_turn(edit game, collector, question) is :agreed(detail, _) {
      is_surer = game.memory(collector, detail.feature).strength != before.strength
      if detail != before.detail or (is_surer and not game.deal.sticker.shows(detail)) {
        did_harm = true
      }
    }
  }

  text = ending(game, game.deal.sticker)
  expect text.contains("You put nothing") == not did_harm
  expect text.contains("it's all their own") == not did_harm
}

test "a quote on the rumor's feature earns the cover only if it has the rumored detail" {
  var game = Game.new(fox_deal([(:iris, :fez, :strong)])), quotes = Quotes(), page = Page()
  (collector, hat, cover) = each(
    (Collector.mabel, Detail.crown, 30),
    (Collector.mabel, Detail.fez, 0),
    (Collector.iris, Detail.crown, 0),
    (Collector.iris, Detail.fez, 0),
  )

  _ = game.ask(collector, :leading(:crown))
  quotes.choose(find_quote(game.exchanges, collector, :hat) else panic("the reply was vivid"))
  filed = sticker_of([:fox, hat, :banjo, :canoe, :moon, :rope])
  open(edit page, game, filed, quotes)
  expect unwrapped(page).contains(", cover {cover}. ")
}
