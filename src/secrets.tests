// Checks that nothing is given away before the envelope. Each drawn case gets a twin, with other
// secrets but the same answers and gossip. The same lines must then print the same text in both.
import random
import ./collectors { Collector, Strength }
import ./deal { Deal, Recollection }
import ./fixtures { drawn_questions, play, sticker_of, typed }
import ./game { Answer, Exchange, Game, Memory, Question }
import ./session { Session }
import ./sticker { Feature, Sticker }

type Questions = List<(Collector, Question)>

// All that the player is meant to learn, besides the rumor and what each collector saw best. It
// doesn't use `Game.notes`, so that a secret which gets into the notes is caught.
fn told(game: Game) -> (List<Exchange>, List<(Collector, Collector, Feature)>) {
  chats = game.conversations.map(chat => (chat.speaker, chat.listener, chat.told.detail.feature))
  (game.exchanges, chats)
}

// Draws some of one feature's secrets again. It favors details that are already believed, so that
// a planted memory often turns into a mistake or a real glimpse.
fn redraw(game: Game, edit rng: random.Rng) -> Deal {
  var deal = copy game.deal
  feature = Feature.all[rng.below(6)]
  choices = feature.details() + Collector.all.map(each => game.memory(each, feature).detail)
  if rng.chance(0.5) {
    details = Feature.all.map(each => deal.sticker.detail(each))
    deal.sticker = sticker_of(details + [choices[rng.below(choices.size)]])
    deal.flourishes[Int(feature)] = rng.below(6)
  }

  for collector in Collector.all {
    if rng.chance(0.3) {
      deal.witnesses[Int(collector)].recollections[Int(feature)] = Recollection {
        detail: choices[rng.below(choices.size)],
        strength: Strength.all[rng.below(4)],
      }
    }
  }

  deal
}

fn twin_of(game: Game, questions: Questions, edit rng: random.Rng) -> Game {
  var twin = copy game
  for _ in 0..200 {
    candidate = play(redraw(twin, edit rng), questions)
    if told(candidate) == told(game) { twin = candidate }
  }

  // Who meets on the evenings to come is a secret too.
  var deal = copy twin.deal
  deal.evenings = deal.evenings[..game.day] + Deal.new(rng.below(1_000_000)).evenings[game.day..]
  play(deal, questions)
}

// Follows each question with a try at quoting the answer and a line that costs nothing, and the
// last with all such lines. The draft is right as far as it goes, but is never finished.
fn lines_for(questions: Questions, real: Sticker, edit rng: random.Rng) -> List<Text> {
  var lines = List<Text>()
  asides: List<Text> = [
    "", "notes", "people", "options", "help", "file", "len sombrero", "hat", "len, what fez?",
    "quotes", "unquote hat", "quote dev hat", "quote iris rope", "quote len",
  ]
  for (collector, question) in questions {
    asked = typed(collector, question)
    lines += [asked, "quote {asked}", asides[rng.below(asides.size)]]
  }

  draft = rng.sample(Feature.all, 5).map(feature => "{real.detail(feature).name}")
  late_question = if questions.size == 16 { "len crown" } else { "Len, what did the animal have?" }
  lines + asides + draft + [late_question, "len", "quit"]
}

// Those lines end by putting the last question to Len, if there is one and there's time.
fn with_repeat(questions: Questions) -> Questions {
  (_, last) = questions.last() else return questions
  if questions.size == 16 { questions } else { questions + [(Collector.len, last)] }
}

// Returns the game and its twin, as they stood at the end.
fn play_twins(seed: Int) -> (Game, Game) {
  var rng = random.new(seed)
  deal = Deal.new(rng.below(1_000_000))

  // Games stop at every length, since an early screen mustn't give away a later answer.
  questions = copy drawn_questions(edit rng).first_items(rng.below(20))
  game = play(deal, with_repeat(questions))
  twin = twin_of(game, with_repeat(questions), edit rng)

  var session = Session.new(deal), other = Session.new(twin.deal)
  expect session.opening(7).lines == other.opening(7).lines
  for line in lines_for(questions, deal.sticker, edit rng) {
    expect not session.is_over() and not other.is_over()
    expect session.respond(line).lines == other.respond(line).lines
  }

  (game, twin)
}

test "two cases that give the same answers print the same text" (seed: Int) { _ = play_twins(seed) }

// Whether some answer, with the memory behind it in a game and in its twin, is such an example.
fn differ(twins: [(Game, Game)], is_example: fn(Answer, Memory, Memory) -> Bool) -> Bool {
  twins.any(((game, twin)) => game.exchanges.any(exchange => {
    (collector, feature) = (exchange.collector, exchange.question.feature())
    is_example(exchange.answer, game.memory(collector, feature), twin.memory(collector, feature))
  }))
}

test "the twins differ in each kind of secret, even where the player has asked" {
  var twins = List<(Game, Game)>()
  for seed in 0..60 { twins.push(play_twins(seed)) }

  expect twins.count(((game, twin)) => game.deal.sticker != twin.deal.sticker) > 50
  expect twins.any(((game, twin)) => game.deal.evenings != twin.deal.evenings)
  expect twins.any(
    ((game, twin)) => game.conversations.map(chat => chat.told.detail)
      != twin.conversations.map(chat => chat.told.detail)
  )
  expect differ(twins, (answer, one, other) => answer is :blank and one.strength != other.strength)
  expect differ(twins, (answer, one, other) => answer is :gist(_) and one.detail != other.detail)
  expect differ(
    twins,
    (answer, one, other) => answer is :named(_)
      and one.source is :mistake
      and other.source is :glimpse,
  )
  expect differ(
    twins,
    (answer, one, other) => answer is :agreed(_, _)
      and one.source is :question(_)
      and other.source is :glimpse,
  )
}
