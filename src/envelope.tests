import ./deal { Deal }
import ./fixtures { fox_deal, fox_sticker }
import ./game { Question }

// The ending as one line, so that the tests don't depend on where it wraps.
fn ending(game: Game, filed: Sticker) -> Text {
  var page = Page()
  open(edit page, game, filed)
  expect page.lines.all(line => line.size <= 78)
  page.lines.join(" ").words().list().join(" ")
}

test "a perfect description with clean hands" {
  text = ending(Game.new(fox_deal()), fox_sticker())
  expect text.contains("HAT Right, it was a fez. It was two sizes too big. PROP")
  expect text.contains("You got 6 of 6 right") and text.contains("You put nothing into")
}

test "a planted detail is followed from the question into print" {
  var game = Game.new(fox_deal())
  _ = game.ask(:mabel, :leading(:rocket))
  while not game.is_last_day() { _ = game.pass_evening() }

  filed = Sticker.of([:fox, :fez, :banjo, :rocket, :moon, :rope]) else panic("it has all six")
  text = ending(game, filed)
  expect text.contains(
    [
      "RIDE Wrong. You said a rocket, but it was a canoe. It was patched up with tape.",
      "! You put the rocket in Mabel's head on Monday. Until then, Mabel had it right.",
      "! Dev caught the rocket from Mabel on Monday evening.",
      "It began with your question to Mabel on Monday. Until then, Dev had it right.",
      "! Len caught the rocket from Dev on Tuesday evening.",
      "It began with your question to Mabel on Monday. Until then, Len had it right. BACKDROP",
    ].join(" ")
  )
  expect text.contains("You got 5 of 6 right")
  expect text.contains("heads: the rocket. 3 memories are now your work.")
  expect text.contains("You printed what you had planted yourself: the rocket.")
}

test "a mistake isn't the player's fault, even if the player repeated it" {
  var game = Game.new(fox_deal([(:mabel, :crown, :hazy)]))
  _ = game.ask(:mabel, :leading(:crown))
  _ = game.pass_evening()

  text = ending(game, fox_sticker())
  expect text.contains("- Mabel was wrong from the start, with a crown from her grandmother's")
  expect text.contains("- Dev caught the crown from Mabel on Monday evening. It began as Mabel's")
  expect text.contains("You put nothing into anybody's head.")
}

test "a lucky guess is still planted" {
  var game = Game.new(fox_deal([(:len, :crown, :faint)]))
  _ = game.ask(:len, :leading(:fez))

  text = ending(game, fox_sticker())
  expect text.contains("! You put the fez in Len's head on Monday. It happens to be true.")
  expect not text.contains("You printed")
}

test "every false memory is explained, and only suggested details are blamed on the player" (
  seed: Int,
  questions: List<(Collector, Question)>,
) {
  var game = Game.new(Deal.new(seed))
  for index, (collector, question) in questions {
    _ = game.ask(collector, question)
    if index % 4 == 3 and not game.is_last_day() { _ = game.pass_evening() }
  }

  text = ending(game, fox_sticker())
  for collector in Collector.all {
    name = collector.first_name
    for feature in Feature.all {
      detail = game.memory(collector, feature).detail
      expect game.deal.sticker.shows(detail)
        or text.contains("{name} was wrong from the start, with {detail.phrase}")
        or text.contains("You put the {detail.name} in {name}'s head")
        or text.contains("{name} caught the {detail.name} from")
    }

    for detail in Detail.all {
      if text.contains("You put the {detail.name} in {name}'s head") {
        expect questions.has((collector, :leading(detail)))
      }
    }
  }
}
