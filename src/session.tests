import random
import ./fixtures { drawn_questions, fox_deal, reply_to, typed, unwrapped }

test "no screen gives a plural detail a singular verb" {
  detail = each(Detail.mountains, :pyramids, :stars, :hearts, :waves, :zigzags, :chains)
  var session = Session.new(Deal { ..fox_deal([(:iris, detail, :strong)]), rumor: detail })
  var text = unwrapped(session.opening(1))
  for collector in Collector.all {
    for topic in [detail.name, detail.feature.name, detail.lookalike().name] {
      text += " {reply_to(edit session, "{collector.name} {topic}")}"
    }
  }

  for line in ["notes", "file fox fez banjo canoe moon rope"] {
    text += " {reply_to(edit session, line)}"
  }

  for verb in ["was", "is"] {
    for slip in ["there {verb} {detail.name}", "{detail.name} {verb} "] {
      expect not text.lower_ascii().contains(slip)
    }
  }
}

test "a question is repeated as it was understood, and answered" {
  var session = Session.new(fox_deal())
  expect session.respond("iris crown").lines.join("\n").trim() == """
    You:   "It was wearing a crown, wasn't it?"
    Iris:  "A crown. Quite so. It was tied on with string. I would say as much
           under oath."

    [Monday: 3 questions left today]
    """
}

test "only a question that's understood uses up time" {
  var session = Session.new(fox_deal())
  line = each(
    "",
    "help",
    "notes",
    "people",
    "options",
    "mabel",
    "hat",
    "fez",
    "mabel sombrero",
    "len fox fez",
    "len otto hat",
  )
  expect reply_to(edit session, line).ends_with("[Monday: 4 questions left today]")
  expect session.game == Game.new(fox_deal())
}

test "no question is spent on a topic that the player didn't choose" {
  var session = Session.new(fox_deal())
  line = each(
    "Mabel, tell me about the animal and the border",
    "Mabel, what animal was wearing the crown?",
    "Mabel, what was behind the animal?",
  )
  expect reply_to(edit session, line).ends_with("[Monday: 4 questions left today]")
  expect session.game == Game.new(fox_deal())
}

test "asking about the star of the sticker doesn't plant a border of stars" {
  var session = Session.new(fox_deal())
  _ = session.respond("Mabel, what was the star of the sticker?")
  expect reply_to(edit session, "file fox fez banjo canoe moon rope")
    .contains("You put nothing into anybody's head.")
}

test "a line that names a detail suggests it, unless it may only mention it" (seed: Int) {
  var rng = random.new(seed), session = Session.new(fox_deal())
  collector = Collector.all[rng.below(5)]
  feature = each(Feature.all[rng.below(5)], :border)
  detail = feature.random_detail(edit rng)
  asked = each(0, 3, 15, 16)
  for _ in 0..asked { _ = session.respond("len hat") }
  if rng.chance(0.5) { _ = session.respond("file fox") }

  asking_word =
    each("what", "WHAT", "What's", "what’s", "(which)", "Which?", "Anything", "whether", "any", "")
  is_asking = asking_word is not "whether" | "any" | ""
  fillers = "was it the a around at about do you think".words().list()
  places = rng.sample("behind by in on over under with".words().list(), rng.below(3))
  border_words = rng.sample(
    "border edge frame".words().list(),
    if feature == :border { rng.below(2) } else { 0 },
  )
  is_elsewhere = feature == :border and not places.is_empty() and border_words.is_empty()
  var words = rng.sample(fillers, rng.below(6)) + places + border_words
  words += [collector.first_name, detail.name, asking_word]
  rng.shuffle(edit words)

  before = copy session
  text = reply_to(edit session, words.join(" "))
  if asked < 16 and not is_asking and not is_elsewhere {
    latest = session.game.exchanges[asked]
    expect (latest.collector, latest.question) == (collector, :leading(detail))
    return
  }

  refusal: Text = if asked == 16 {
    "There's no time to ask anybody."
  } else if is_asking {
    [
      "That names the {detail.name}, so it would be a leading question.",
      "Type \"{collector.name} {detail.name}\" to suggest it, or ask without naming it.",
    ].join(" ")
  } else {
    [
      "That would suggest a border of {detail.name}.",
      "Type \"{collector.name} {detail.name}\" if you mean that.",
    ].join(" ")
  }

  expect session == before
  expect text == "{refusal} {reply_to(edit session, "")}"
}

test "only Thursday evening reminds me to choose my quotes" {
  var session = Session.new(fox_deal())
  for asked in 1..=16 {
    text = reply_to(edit session, "len hat")
    expect text.contains("Choose any quotes before the description is complete.") == (asked == 16)
  }
}

test "the day's last question brings on the evening" {
  var session = Session.new(fox_deal())
  for _ in 0..3 { _ = session.respond("len hat") }
  rows = session.respond("dev owl").lines
  expect rows.any(row => row.contains("Monday evening"))
  expect rows.has("Mabel has Dev over. Mabel talks about the hat, and Dev the animal.")
  expect rows.last() == "[Tuesday: 4 questions left today]"
}

test "after sixteen questions, there's only the description to write" {
  var session = Session.new(fox_deal())
  for _ in 0..15 { _ = session.respond("len hat") }
  expect reply_to(edit session, "len hat").contains("[Which animal?")
  expect reply_to(edit session, "len crown").starts_with("There's no time to ask anybody.")
  expect session.game.exchanges.size == 16
}

type Input = open(Collector, Feature) | leading(Collector, Detail) | detail(Detail) | file | notes

test "any playthrough ends with the sticker that was dealt" (seed: Int, inputs: List<Input>) {
  var session = Session.new(Deal.new(seed)), lines = session.opening(seed).lines
  typed = inputs.map(input => match input {
    :open(collector, feature) => "{collector.name} {feature.name}"
    :leading(collector, detail) => "{collector.name} {detail.name}"
    :detail(detail) => "{detail.name}"
    :file => "file"
    :notes => "notes"
  })

  for line in typed + ["file fox fez banjo canoe moon rope"] {
    if not session.is_over() { lines += session.respond(line).lines }
  }

  expect lines.all(line => line.size <= 78 and not line.has('\n'))
  for feature in Feature.all {
    verdict = lines.last_where(line => line.starts_with(feature.name.upper_ascii())) else ""
    expect verdict.contains("it was {Deal.new(seed).sticker.detail(feature).phrase}.")
  }
}

test "a line about quotes costs nothing and leaves the draft alone, at every prompt" {
  var session = Session.new(fox_deal())
  _ = session.respond("mabel crown")
  for _ in 0..each(0, 2, 15) { _ = session.respond("len hat") }
  _ = session.respond(each("", "file", "file owl"))

  (game, phase) = (copy session.game, copy session.phase)
  waiting = reply_to(edit session, "")
  crown = `Quoting Mabel on the crown: "It had a price tag hanging off it."`
  for (line, reply) in [
    ("quotes", "No quotes yet."),
    ("unquote hat", "No quote for the hat."),
    ("quote mabel fez", crown),
    ("quote len hat", "Len has said nothing quotable about the hat."),
    ("unquote rope", "No quote for the border."),
    ("file fez quote", `Try "quote mabel hat" or "unquote hat".`),
    ("quote", crown),
    ("unquote fez", "No quote for the hat."),
    ("quotes", "No quotes yet."),
  ] {
    text = reply_to(edit session, line)

    // The only prompt with a draft is the hat's, whose notes end with its quote.
    quoted = if session.quotes.on(:hat) is none { "" } else { "{crown} " }
    expect text == "{reply} {waiting.replace("So far", "{quoted}So far")}"
    expect session.game == game and session.phase == phase
  }
}

test "a line with what doesn't repeat a leading question, and says why" {
  var session = Session.new(fox_deal())
  asked = each(1, 4, 15, 16)
  for _ in 0..asked { _ = session.respond("mabel crown") }
  _ = session.respond(each("", "file fox"))

  refusal: Text = if asked == 16 {
    "There's no time to ask anybody."
  } else {
    [
      `Your last question was "It was wearing a crown, wasn't it?"`,
      "That names the crown, so it would be a leading question.",
      `Type "len crown" to suggest it, or ask without naming it.`,
    ].join(" ")
  }

  before = copy session
  text = reply_to(edit session, each("What about Len?", "Len, what?", "and len, WHAT about you"))
  expect session == before
  expect text == "{refusal} {reply_to(edit session, "")}"
}

test "the short form does just what the full one does, whatever comes between" (seed: Int) {
  var rng = random.new(seed)
  var short = Session.new(Deal.new(seed))
  var full = Session.new(Deal.new(seed))
  asides: [Str; 19] = [
    "",
    "notes",
    "help",
    "file",
    "file owl",
    "fez",
    "quotes",
    "quote len hat",
    "unquote hat",
    "len otto",
    "len otto rope",
    "dev rope xyzzy",
    "len hat prop",
    "len, what fez?",
    "Len, was it under the hat?",
    "Len, what did the animal have?",
    "Was it, Len?",
    "Len, which one?",
    "len, WHAT’S that",
  ]

  for (first, question) in drawn_questions(edit rng) {
    asked = typed(first, question)
    var pairs: List<(Text, Text)> = [(asked, asked)]
    for _ in 0..rng.below(4) {
      for aside in rng.sample(asides, rng.below(4)) { pairs.push((aside, aside)) }
      next = Collector.all[rng.below(5)]
      opening = ["", "And", "ask", "And you, please,"][rng.below(4)]
      pairs.push(("{opening} {next.first_name}?", typed(next, question)))
    }

    // Most games run out of time on the way.
    for (short_line, full_line) in pairs {
      expect short.respond(short_line).lines == full.respond(full_line).lines
      expect short == full
    }
  }

  filed = "file fox fez banjo canoe moon rope"
  expect short.respond(filed).lines == full.respond(filed).lines
}
