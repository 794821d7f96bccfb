import random
import ./collectors { Collector, Strength }
import ./deal { Deal, Meeting, Recollection, Witness }
import ./game { Answer, Game, Question }
import ./page { Page }
import ./session { Session }
import ./sticker { Detail, Feature, Sticker, by_feature }

pub fn sticker_of(details: [Detail]) -> Sticker { Sticker.of(details) else panic("it has all six") }

pub fn fox_sticker() -> Sticker { sticker_of([:fox, :fez, :banjo, :canoe, :moon, :rope]) }

// A case about `fox_sticker`. Everybody has a faint, true memory of everything, apart from the
// given ones, and saw the hat best. One pair meets each evening: Mabel and Dev, then Dev and Len,
// then Iris and Otto.
pub fn fox_deal(memories: [(Collector, Detail, Strength)] = []) -> Deal {
  recollections = by_feature(feature => {
    Recollection { detail: fox_sticker().detail(feature), strength: :faint }
  })

  var witnesses = [Witness { recollections, best_seen: :hat }; 5]
  for (collector, detail, strength) in memories {
    witnesses[Int(collector)].recollections[Int(detail.feature)] = Recollection { detail, strength }
  }

  Deal {
    sticker: fox_sticker(),
    flourishes: [0; 6],
    witnesses,
    evenings: [
      [Meeting { host: :mabel, guest: :dev }],
      [Meeting { host: :dev, guest: :len }],
      [Meeting { host: :iris, guest: :otto }],
    ],
    rumor: :crown,
  }
}

// Most games use all sixteen questions. Half of the questions are about one feature, so that
// planted details often meet.
pub fn drawn_questions(edit rng: random.Rng) -> List<(Collector, Question)> {
  favorite = Feature.all[rng.below(6)]
  count = if rng.chance(0.7) { 16 } else { rng.below(16) }
  var questions = List<(Collector, Question)>()
  for _ in 0..count {
    collector = Collector.all[rng.below(5)]
    feature = if rng.chance(0.5) { favorite } else { Feature.all[rng.below(6)] }
    detail = feature.random_detail(edit rng)
    questions.push((collector, if rng.chance(0.5) { :open(feature) } else { :leading(detail) }))
  }

  questions
}

// `rng.chance` uses up a draw even for a chance of 0. This doesn't, so adding a kind of move that's
// turned off leaves each seed's game as it was. Some tests count on a rare game among their seeds.
pub fn happens(chance: F64, edit rng: random.Rng) -> Bool { chance > 0.0 and rng.chance(chance) }

// Turns some of the leading questions into ones that suggest what the collector was dealt. A drawn
// question seldom names somebody's own mistake, and a drawn game nearly always plants something.
pub fn with_echoes(
  questions: [(Collector, Question)],
  deal: Deal,
  chance: F64,
  edit rng: random.Rng,
) -> List<(Collector, Question)> {
  var echoed = copy questions
  for index, (collector, question) in questions {
    if question is :leading(detail) and happens(chance, edit rng) {
      echoed[index] = (collector, :leading(deal.recollection(collector, detail.feature).detail))
    }
  }

  echoed
}

// Asks as a session does, so that every fourth question brings on the evening, if there's one left.
pub fn ask_in_turn(edit game: Game, collector: Collector, question: Question) -> Answer {
  answer = game.ask(collector, question)
  if game.exchanges.size % 4 == 0 and not game.is_last_day() { _ = game.pass_evening() }
  answer
}

pub fn play(deal: Deal, questions: [(Collector, Question)]) -> Game {
  var game = Game.new(deal)
  for (collector, question) in questions { _ = ask_in_turn(edit game, collector, question) }
  game
}

// The line that a player would type to ask it.
pub fn typed(collector: Collector, question: Question) -> Text {
  match question {
    :open(feature) => "{collector.name} {feature.name}"
    :leading(detail) => "{collector.name} {detail.name}"
  }
}

// A page as one line, so that a test doesn't depend on where it wraps.
pub fn unwrapped(page: Page) -> Text { page.lines.join(" ").words().list().join(" ") }

// Types a line, and returns all that it prints, unwrapped. Every row has to fit the screen.
pub fn reply_to(edit session: Session, line: Str) -> Text {
  page = session.respond(line)
  expect page.lines.all(row => row.size <= 78)
  unwrapped(page)
}
