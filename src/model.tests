// Plays drawn games against a plain model of the rules in README.md and NOTES.md. The game works
// out a memory's story afterward, from its record. The model keeps no record: each belief carries
// its story along.
// It must stay apart from game.stet, fee.stet and envelope.stet, or one slip would change both.
import random
import ./collectors { Collector, Strength }
import ./deal { Deal, Flourish }
import ./fixtures { drawn_questions, happens, reply_to, typed, with_echoes }
import ./game { Answer, Question }
import ./session { Session }
import ./sticker { Detail, Feature }
import ./voices { flourish_text }

const weekdays: [Str; 4] = ["Monday", "Tuesday", "Wednesday", "Thursday"]

type Beginning = seen | mistaken(Collector) | suggested(Collector, Size)

data Belief {
  detail: Detail,
  flourish: Flourish,
  strength: Strength,
  beginning: Beginning,
  tellers: List<(Collector, Size)> = [],  // who passed it on, and on which day
}

type Model {
  deal: Deal,
  beliefs: Map<(Collector, Feature), Belief> = Map(),
  topics: Map<Collector, Feature> = Map(),
  confirmed_on: Map<(Collector, Feature), Size> = Map(),
  vivid_replies: Map<(Collector, Feature), Belief> = Map(),  // as each was when last given
  quotes: Map<Feature, (Collector, Belief)> = Map(),
  last_question: Question? = none,
  day: Size = 0,
}

fn Model.new(deal: Deal) -> Model {
  var model = Model { deal }
  for collector in Collector.all {
    witness = deal.witnesses[Int(collector)]
    model.topics[collector] = witness.best_seen
    for recalled in witness.recollections {
      feature = recalled.detail.feature
      is_true = recalled.detail == deal.sticker.detail(feature)
      model.beliefs[(collector, feature)] = Belief {
        detail: recalled.detail,
        flourish: if is_true {
          deal.flourishes[Int(feature)]
        } else {
          deal.imagined_flourish(collector, feature)
        },
        strength: recalled.strength,
        beginning: if is_true { :seen } else { :mistaken(collector) },
      }
    }
  }

  model
}

fn Model.belief(self, collector: Collector, feature: Feature) -> Belief {
  @beliefs.get((collector, feature)) else panic("everybody has all six")
}

fn Model.topic(self, collector: Collector) -> Feature {
  @topics.get(collector) else panic("everybody has a topic")
}

// Returns whether the listener was won over.
fn Model.hear(edit self, listener: Collector, heard: Belief) -> Bool {
  held = @belief(listener, heard.detail.feature)
  is_weak = match listener {
    :mabel | :len => held.strength != :strong
    :dev | :otto => held.strength is :faint | :hazy
    :iris => held.strength == :faint
  }

  is_won_over = is_weak and held.detail != heard.detail
  kept = if is_won_over { heard } else { held }
  @beliefs[(listener, heard.detail.feature)] = Belief { ..kept, strength: :strong }
  is_won_over
}

fn Model.answer(edit self, collector: Collector, question: Question) -> Answer {
  @last_question = question
  match question {
    :open(feature) => {
      held = @belief(collector, feature)
      match held.strength {
        :strong => :named(held.detail)
        :fair => :gist(held.detail.gist)
        :hazy | :faint => :blank
      }
    }
    :leading(detail) => {
      was = @belief(collector, detail.feature)
      if was.beginning == :mistaken(collector)
          and was.detail == detail
          and was.strength != :strong {
        @confirmed_on[(collector, detail.feature)] = @day
      }

      flourish = @deal.imagined_flourish(collector, detail.feature)
      beginning = Beginning.suggested(collector, @day)
      _ = @hear(collector, Belief { detail, flourish, strength: :strong, beginning })
      @topics[collector] = detail.feature

      held = @belief(collector, detail.feature)
      @vivid_replies[(collector, detail.feature)] = held
      if held.detail == detail { return :agreed(detail, held.flourish) }
      :corrected(held.detail, held.flourish)
    }
  }
}

// Returns what the player is told.
fn Model.quote(edit self, collector: Collector, feature: Feature) -> Text {
  name = collector.first_name
  said = @vivid_replies.get((collector, feature))
    else return "{name} has said nothing quotable about the {feature.name}."
  @quotes[feature] = (collector, said)
  "Quoting {name} on the {said.detail.name}: \"{flourish_text(feature, said.flourish)}.\""
}

fn Model.chat(edit self, speaker: Collector, listener: Collector, topic: Feature) {
  var told = @belief(speaker, topic)
  told.tellers.push((speaker, @day))
  if @hear(listener, told) { @topics[listener] = topic }
}

// Returns the evening's news.
fn Model.evening(edit self) -> Text {
  var news = List<Text>()
  for meeting in copy @deal.evenings[@day] {
    (host, guest) = (meeting.host.first_name, meeting.guest.first_name)
    (first, second) = (@topic(meeting.host), @topic(meeting.guest))
    @chat(meeting.host, meeting.guest, first)
    @chat(meeting.guest, meeting.host, second)
    news.push("{host} has {guest} over.")
    news.push(
      if first == second {
        "They both talk about the {first.name}."
      } else {
        "{host} talks about the {first.name}, and {guest} the {second.name}."
      }
    )
  }

  @day += 1
  news.join(" ")
}

const mistake_sources: [Str; 5] = [
  "her grandmother's cookie tin",
  "a poster at his dentist's",
  "the cover of her Latin primer",
  "a fairground ride",
  "his nursery wallpaper",
]

fn Model.story(self, collector: Collector, feature: Feature) -> Text? {
  held = @belief(collector, feature)
  (name, thing) = (collector.first_name, held.detail.name)
  caught = held.tellers.last().map(
    ((
      teller,
      day,
    )) => "{name} caught the {thing} from {teller.first_name} on {weekdays[day]} evening."
  )

  story = match held.beginning {
    :seen => return none
    :mistaken(first) => "- {try caught} It began as {first.first_name}'s mistake."
    :suggested(first, day) => if caught is some(opening) {
      "! {opening} It began with your question to {first.first_name} on {weekdays[day]}."
    } else {
      "! You put the {thing} in {name}'s head on {weekdays[day]}."
    }
  }

  real = @deal.sticker.detail(feature)
  if held.detail == real { return "{story} It happens to be true." }
  if @deal.recollection(collector, feature).detail != real { return story }
  "{story} Until then, {name} had it right."
}

fn Model.quote_story(self, filed: Detail) -> Text? {
  (collector, said) = try @quotes.get(filed.feature)
  opening = "{collector.first_name}'s quote was"
  if said.detail != filed {
    return "- {opening} cut, since you didn't file the {said.detail.name}."
  }

  match said.beginning {
    :seen => "- {opening} real."
    :mistaken(first) => "- {opening} made up. It began as {first.first_name}'s mistake."
    :suggested(first, day) =>
      "! {opening} made up. It began with your question to {first.first_name} on {weekdays[day]}."
  }
}

// What the ending says of one feature.
fn Model.account(self, filed: Detail) -> Text {
  feature = filed.feature
  real = @deal.sticker.detail(feature)
  var parts: List<Text> = [
    feature.name.upper_ascii(),
    if filed == real { "Right," } else { "Wrong. You said {filed.phrase}, but" },
    "it was {real.phrase}. {flourish_text(feature, @deal.flourishes[Int(feature)])}.",
  ]

  for collector in Collector.all {
    recalled = @deal.recollection(collector, feature).detail
    if recalled != real {
      parts.push("- {collector.first_name} was wrong from the start,")
      parts.push("with {recalled.phrase} from {mistake_sources[Int(collector)]}.")
    }

    if @confirmed_on.get((collector, feature)) is some(day) {
      parts.push(
        "! You made {collector.first_name} sure of the {recalled.name} on {weekdays[day]}."
      )
    }
  }

  in_turn = Collector.all.sorted_by(each => @belief(each, feature).tellers.size)
  parts += in_turn.filter_map(each => @story(each, feature))
  if @quote_story(filed) is some(story) { parts.push(story) }
  parts.join(" ")
}

fn listed(details: [Detail]) -> Text { details.map(detail => "the {detail.name}").join(", ") }

// Returns the sentences about the fee, and whether a made-up quote was printed.
fn Model.pay(self, filed: [Detail], right: Int) -> (Text, Bool) {
  var earned = 0, lost = 0, cover = 0
  for _, (_, said) in @quotes {
    if not filed.has(said.detail) { continue }
    if said.beginning is :seen { earned += 5 } else { lost -= 10 }
    if said.detail == @deal.rumor { cover = 30 }
  }

  sum = 10 * right + earned + lost + cover
  parts = "description {10 * right}, real quotes {earned}, made-up quotes {lost}, cover {cover}"
  ("Your fee: {parts}. That makes {if sum < 0 { 0 } else { sum }} pounds.", lost < 0)
}

// What the ending says of the player, after the score.
fn Model.reckoning(self, filed: [Detail], right: Int) -> Text {
  var planted = List<Detail>(), confirmed = List<Detail>(), count = 0
  for feature in Feature.all {
    for collector in Collector.all {
      held = @belief(collector, feature)
      if @confirmed_on.has((collector, feature)) { confirmed.push_unique(held.detail) }
      if held.beginning is :suggested(_, _) {
        planted.push_unique(held.detail)
        count += 1
      }
    }
  }

  var parts = List<Text>()
  if count > 0 {
    work = if count == 1 { "1 memory is" } else { "{count} memories are" }
    parts.push("What you put into their heads: {listed(planted)}. {work} now your work.")
  }

  if confirmed.size > 0 {
    parts.push("Mistakes that you made them sure of: {listed(confirmed)}.")
  }

  is_cleared = parts.is_empty()
  if is_cleared { parts.push("You put nothing into anybody's head.") }

  printed = planted.filter(detail => filed.has(detail) and not @deal.sticker.shows(detail))
  if printed.size > 0 {
    parts.push("You printed what you had planted yourself: {listed(printed)}.")
  }

  (fee, is_flawed) = @pay(filed, right)
  counted = if is_flawed and right == 6 { 5 } else { right }
  "{parts.join(" ")} {fee} {last_paragraph(printed.size > 0, counted, is_cleared)}"
}

table last_paragraph(printed_a_plant: Bool, right: Int, is_cleared: Bool) -> Str {
  true | _     | _     => "The collectors write in to say that the proof must be a fake. They remember yours so well."
  _    | 0..=3 | _     => "Your editor moves you to the crossword. It was a lovely sticker, though nobody ever had it."
  _    | 4..=5 | true  => "The magazine runs a small correction. The collectors would all talk to you again."
  _    | 4..=5 | false => "The magazine runs a small correction. Nobody can run one in the collectors' heads."
  _    | _     | true  => "Your editor frames the article. Five people have their sticker back, and it's all their own."
  _    | _     | false => "The article is perfect. But somebody is going to treasure a memory that you made."
}

// Usually quotes somebody on what they've been asked about, and otherwise anybody, or drops a
// quote.
fn quote_on_both(
  edit session: Session,
  edit model: Model,
  asked: [(Collector, Question)],
  edit rng: random.Rng,
) {
  (asked_of, question) = asked[rng.below(asked.size)]
  collector = if rng.chance(0.8) { asked_of } else { Collector.all[rng.below(5)] }
  feature = question.feature()
  topic = if rng.chance(0.5) { feature.name } else { feature.random_detail(edit rng).name }
  if rng.chance(0.1) {
    _ = model.quotes.swap_remove(feature)
    text = reply_to(edit session, "unquote {topic}")
    expect text.starts_with("No quote for the {feature.name}. ")
  } else {
    text = reply_to(edit session, "quote {collector.name} {topic}")
    expect text.starts_with("{model.quote(collector, feature)} ")
  }
}

// Plays one game on both, and returns the model as it stood at the end.
fn play_both(
  seed: Int,
  echo_chance: F64 = 0.0,
  quote_chance: F64 = 0.0,
  repeat_chance: F64 = 0.0,
) -> Model {
  var rng = random.new(seed)
  deal = Deal.new(rng.below(1_000_000))
  var session = Session.new(deal), model = Model.new(deal)
  questions = drawn_questions(edit rng)
  for index, (collector, drawn) in with_echoes(questions, deal, echo_chance, edit rng) {
    repeated = if happens(repeat_chance, edit rng) { model.last_question } else { none }
    question = repeated else drawn
    line: Text = if repeated is none { typed(collector, question) } else { collector.name }
    text = reply_to(edit session, line)
    reply = voices.reply(collector, model.answer(collector, question))
    heard = "You: \"{voices.question_text(question)}\" {collector.first_name}: \"{reply}\""
    today = weekdays[index / 4]
    left = 3 - index % 4
    if left > 0 {
      expect text == "{heard} [{today}: {left.with_noun("question", "questions")} left today]"
    } else if index < 15 {
      expect text.starts_with("{heard} == {today} evening =")
      expect text.ends_with(
        "= {model.evening()} [{weekdays[index / 4 + 1]}: 4 questions left today]"
      )
    } else {
      expect text.starts_with("{heard} == Thursday evening =")
    }

    if happens(quote_chance, edit rng) {
      quote_on_both(edit session, edit model, questions[..=index], edit rng)
    }
  }

  // The player takes somebody's word for each feature.
  filed = Feature.all.map(feature => model.belief(Collector.all[rng.below(5)], feature).detail)
  ending = reply_to(edit session, "file {filed.map(detail => detail.name).join(" ")}")
  (accounts, some(verdict)) = ending.cut_text(" == You got ") else panic("it has a score")
  expect accounts[accounts.find_bytes("ANIMAL") else 0..]
    == filed.map(detail => model.account(detail)).join(" ")
  right = filed.count(detail => deal.sticker.shows(detail))
  expect verdict.starts_with("{right} of 6 right =")
  expect verdict.ends_with("= {model.reckoning(filed, right)}")
  model
}

test "every reply, every evening and the ending agree with the model" (seed: Int) {
  _ = play_both(seed)
}

test "they also agree on late questions, and on details that pass through several heads" {
  var beliefs = List<Belief>()
  for seed in 0..400 { beliefs += play_both(seed).beliefs.values() }

  expect beliefs.any(each => each.beginning is :suggested(_, 3))
  expect beliefs.any(each => each.beginning is :suggested(_, 1) and each.tellers.size == 2)
  expect beliefs.any(each => each.beginning is :mistaken(_) and each.tellers.size >= 2)
}

test "they also agree when the player repeats what people were dealt" {
  var models = List<Model>()
  for seed in 0..200 { models += [play_both(seed, 0.5), play_both(seed, 1.0)] }

  for day in 0..4 {
    expect models.any(model => model.confirmed_on.values().has(day))
  }

  expect models.any(model => model.confirmed_on.size >= 3)
}

test "they also agree when the player quotes people" (seed: Int) {
  _ = play_both(seed, each(0.0, 0.7), quote_chance: 0.8)
}

test "they also agree on late quotes, and on quotes of what was passed around" {
  var quoted = List<Belief>()
  for seed in 0..600 {
    quoted += play_both(seed, 0.3, quote_chance: 1.0).quotes.values().map(each => each.1)
  }

  expect quoted.any(each => each.beginning is :suggested(_, 3))
  passed_on = quoted.filter(each => not each.tellers.is_empty())
  expect passed_on.any(each => each.beginning is :seen)
  expect passed_on.any(each => each.beginning is :mistaken(_))
  expect passed_on.any(each => each.beginning is :suggested(_, _))
}

test "they also agree when the player puts the last question again" (seed: Int) {
  _ = play_both(seed, 0.3, quote_chance: 0.5, repeat_chance: 0.6)
}
