import random

fn reading(line: Str, last: Question?) -> (Command?, Refusal?) {
  (parse(line, last) catch refusal { return (none, refusal) }, none)
}

fn refusal_of(line: Str, last: Question? = none) -> Refusal? { reading(line, last).1 }

test "a question that names no detail is open" {
  expect parse("mabel hat") == :ask(:mabel, :open(:hat))
  expect parse("  Ask DEV about the background.") == :ask(:dev, :open(:backdrop))
  expect parse("Iris, what was the animal holding?") == :ask(:iris, :open(:prop))
  expect parse("Len, what’s it riding?") == :ask(:len, :open(:ride))
}

test "a question that names a detail is leading" {
  expect parse("mabel crown") == :ask(:mabel, :leading(:crown))
  expect parse("Otto, wasn't the animal wearing a fez?") == :ask(:otto, :leading(:fez))
  expect parse("ask len if the border was a zigzag") == :ask(:len, :leading(:zigzags))
}

test "every feature and every detail can be asked about, in the game's own words" {
  detail = each(Detail.all)
  feature = detail.feature
  expect parse("otto {feature.name}") == :ask(:otto, :open(feature))
  expect parse("Otto: {feature.question}") == :ask(:otto, :open(feature))
  expect parse("otto, was it {detail.phrase}?") == :ask(:otto, :leading(detail))
}

test "no filler word is a key word" {
  for word in filler_words { expect find_keywords([word]) == Keywords {} }
}

// Whether a shuffle happened to make a phrase such as "under a hat", "the hat on", "the animal had"
// or "what was riding", which asks about something other than the feature in it.
fn has_pointing_phrase(sentence: Str) -> Bool {
  text = " {sentence} "
  determiners: [Str; 6] = ["her", "his", "its", "that", "the", "your"]
  if ["was", "is", "s"].any(
    be => (verbs[..] + ["hold", "ride", "wear"]).any(verb => text.contains(" what {be} {verb} "))
  ) {
    return true
  }

  for (thing, feature) in things[..] + [("head", Feature.hat)] {
    (before, some(after)) = text.cut_text(" {thing} ") else continue
    (next, beyond) = (after.words().get(0) else "", after.words().get(1) else "")
    has_owner = before.ends_with(" s")
    has_determiner = determiners.any(determiner => before.ends_with(" {determiner}"))
    lead_in = if has_owner { before.trim_suffix(" s").cut_last(' ').0 } else { before }
    for place in places {
      if (determiners[..] + articles[..]).any(
        each => lead_in.ends_with(" {place} {each}".trim_end())
      ) {
        return (place, thing) != ("on", "head")
      }
    }

    is_left_open = places.has(next) and beyond != "it" and not determiners.has(beyond)
    return ((has_determiner or has_owner) and is_left_open)
      or (has_determiner and feature == :animal and next is "had" | "has" | "have" | "s")
  }

  false
}

// Reading an open question as a leading one would plant a detail that the player never named.
test "a sentence is leading only if it names a detail, and goes to the person named" (seed: Int) {
  var rng = random.new(seed)
  collector = Collector.all[rng.below(5)]
  detail = Detail.all[rng.below(36)]
  feature_words: [Str; 20] = [
    "animal", "creature", "hat", "head", "wearing", "wear", "prop", "holding", "hold", "carrying",
    "ride", "riding", "vehicle", "backdrop", "background", "sky", "scenery", "border", "edge",
    "frame",
  ]

  var words = rng.sample(filler_words.keys(), rng.below(8))
  words.push(collector.first_name)
  var open = words + [feature_words[rng.below(20)]], leading = words + [detail.name]
  rng.shuffle(edit open)
  rng.shuffle(edit leading)

  sentence = open.join(" ")
  command: Command? = parse(sentence) catch :no_topic { none }
  expect if has_pointing_phrase(sentence) {
    command is none
  } else {
    command is some(:ask(asked, :open(_))) and asked == collector
  }

  is_elsewhere = places.any(place => place != "around" and leading.has(place))
  line = leading.join(" ")
  if leading.has("what") or leading.has("which") or leading.has("anything") {
    expect refusal_of(line) == :doubtful(:mentioned, collector, detail)
  } else if detail.feature == :border and is_elsewhere {
    expect refusal_of(line) == :doubtful(:elsewhere, collector, detail)
  } else {
    expect parse(line) == :ask(collector, :leading(detail))
  }
}

// Every piece of the word, and the word with one more letter.
fn near_spellings(word: Str) -> List<Text> {
  var spellings = List<Text>()
  for start in 0..word.size {
    for end in start + 1..=word.size { spellings.push(word[start..end]) }
  }

  for letter in "abcdefghijklmnopqrstuvwxyz".chars { spellings.push("{word}{letter}") }
  spellings
}

// A word belongs here only if an open question could have no other use for it.
fn clear_spellings(detail: Detail) -> List<Text> {
  singulars: List<Text> = match detail {
    :mountains => ["mountain"]
    :pyramids => ["pyramid"]
    :zigzags => ["zigzag"]
    :chains => ["chain"]
    else => []
  }

  singulars + ["{detail.name}", "{detail.name}s"]
}

test "a word suggests a detail only if it can mean nothing else" {
  detail = each(Detail.all)

  // There's an owl in "bowler".
  words = near_spellings(detail.name).filter(word => (Detail.from_name(word) else detail) == detail)
  suggestive = words.filter(word => {
    (parse("Mabel, was that the {word} of it?") catch _ { :nothing }) is :ask(_, :leading(_))
  })

  expect suggestive.sorted() == clear_spellings(detail).sorted()
  for word in suggestive {
    expect parse("mabel {word}") == :ask(:mabel, :leading(detail))
    expect refusal_of("Mabel, what was the {word} of it?") == :doubtful(:mentioned, :mabel, detail)
  }
}

// The next tests build sentences whose meaning is known, from every combination of these words.
const things: [(Str, Feature); 6] = [
  ("animal", :animal),
  ("creature", :animal),
  ("hat", :hat),
  ("prop", :prop),
  ("ride", :ride),
  ("vehicle", :ride),
]

const areas: [(Str, Feature); 4] = [
  ("background", :backdrop),
  ("sky", :backdrop),
  ("border", :border),
  ("edge", :border),
]

const places: [Str; 8] = ["around", "behind", "by", "in", "on", "over", "under", "with"]
const verbs: [Str; 4] = ["wearing", "holding", "carrying", "riding"]

// Returns none if the sentence is refused.
fn put_to_len(sentence: Str) -> Question? {
  command = parse("Len, {sentence}") catch refusal {
    if refusal is :doubtful(_, _, _) { expect refusal is :doubtful(:mentioned, :len, _) }
    return none
  }

  :ask(:len, question) = command else panic("it's a question for Len")
  question
}

test "a sentence that asks about two features is refused" {
  (one, feature) = each(things[..] + areas[..])
  (other, other_feature) = each(things[..] + areas[..])
  if feature == other_feature { return }

  expect put_to_len("{one} {other}") is none
  expect put_to_len("tell me about the {one} and the {other}") is none
  expect put_to_len("do you remember the {one}, or the {other}?") is none
}

test "a sentence that mentions another feature asks about its own, or is refused" {
  (asked, feature) = each(things[..] + areas[..])
  link = each(places[..] + verbs[..])
  for (other, _) in things[..] + areas[..] {
    question = put_to_len("what {asked} was {link} the {other}?")
    expect question is none or question == :open(feature)
  }

  for detail in Detail.all.filter(each => each.feature != feature) {
    expect put_to_len("what {asked} was {link} {detail.phrase}?") is none
  }
}

test "a sentence that picks out a feature by another's detail doesn't suggest that detail" {
  (asked, feature) = each(things[..] + areas[..])
  place = each(places)
  for detail in Detail.all.filter(each => each.feature != feature) {
    expect put_to_len("what was the {asked} {place} {detail.phrase}?") is none
  }
}

test "a sentence that only points from a feature to something unnamed is refused" {
  (thing, _) = each(things)
  for place in places {
    expect put_to_len("what was {place} the {thing}?") is none
    expect put_to_len("what was the {thing} {place}, do you think?") is none
    expect put_to_len("what did the animal have {place} it?") is none
  }

  for verb in verbs {
    expect put_to_len("what was {verb} the {thing}?") is none
    expect put_to_len("what was {verb} it?") is none
  }
}

const owners: [Str; 7] = [
  "the", "its", "that", "it's", "the animal's", "that creature’s", "the sticker's",
]

const articles: [Str; 5] = ["a", "an", "any", "one", ""]

test "a sentence that points from a thing is refused, whatever it says the thing belongs to" {
  (thing, _) = each(things[..] + [("head", Feature.hat)])
  place = each(places)
  for owner in owners[..] + articles[..] {
    line = "Len, what was {place} {owner} {thing}?"
    if (place, thing) == ("on", "head") {
      expect parse(line) == :ask(:len, :open(:hat))
    } else {
      expect parse(line) fails :no_topic
    }
  }

  for owner in owners {
    expect parse("Len, what was {owner} {thing} {place}?") fails :no_topic
  }
}

test "\"the animal\" is read as \"it\" before a word of place and a detail" {
  detail = each(Detail.all)
  opening = each("Len, was", "Len, what was", "Len, did you see", "file", "")
  for place in places {
    for ending in [
      detail.phrase,
      "the {detail.name}",
      "its {detail.name}, do you think",
      "a kind of {detail.name}",
      "a red {detail.name}",
      "a border of {detail.name}",
    ] {
      meant = reading("{opening} it {place} {ending}", none)
      for animal in ["the animal", "that creature"] {
        expect reading("{opening} {animal} {place} {ending}", none) == meant
      }
    }
  }
}

test "a detail may be placed by the head, or by a hat" {
  expect parse("an umbrella over its head") == :details([:umbrella])
  expect parse("file the moon behind the animal's hat") == :file([:moon])
  expect parse("Len, was it in a hat like a fez?") == :ask(:len, :leading(:fez))
}

test "a question about the animal doesn't suggest the detail that picks it out" {
  expect parse("Len, tell me about the animal on {each("the", "a")} rocket") fails :several_topics
  expect parse("The rocket, Len: do you recall the animal on it?") fails :several_topics
}

test "a sentence may say \"the animal\" in place of \"it\"" {
  (before, after, question) = each(
    ("what was", " wearing?", Question.open(:hat)),
    ("what did", " have on its head?", Question.open(:hat)),
    ("what was on", "'s head?", Question.open(:hat)),
    ("what hat was on", "?", Question.open(:hat)),
    ("what did", " hold?", Question.open(:prop)),
    ("what did", " ride?", Question.open(:ride)),
    ("what was", " riding on?", Question.open(:ride)),
    ("what was in the sky behind", "?", Question.open(:backdrop)),
    ("wasn't", " carrying a banjo?", Question.leading(:banjo)),
    ("did", " have a crown?", Question.leading(:crown)),
    ("was the moon behind", "?", Question.leading(:moon)),
  )

  expect put_to_len("{before} the {each("animal", "creature")}{after}") == question
}

test "a plain question about one feature is understood" {
  (asked, feature) = each(things[..] + areas[..])
  sentence = each(
    "what was the {asked}?",
    "what was the {asked} on the sticker?",
    "what {asked} was on it?",
    "what {asked} did it have on?",
    "did it have a {asked} on?",
    "what did the {asked} look like?",
    "tell me about its {asked}",
  )
  expect put_to_len(sentence) == :open(feature)
}

test "a doubtful question is refused" {
  expect parse("mabel hat crwon") fails :unknown_word("crwon")
  expect parse("mabel hat 👑") fails :unknown_word("👑")
  expect parse("len, was it a top hat?") fails :unknown_word("top")
  expect parse("hat") fails :no_collector
  expect parse("mabel dev hat") fails :several_collectors
  expect parse("ask mabel") fails :no_topic
  expect parse("mabel hat border") fails :several_topics
  expect parse("mabel crown or fez") fails :several_topics
  expect parse("mabel, what was the fox wearing?") fails :several_topics
  expect parse("mabel, what was the fox on the ride?") fails :no_topic
}

test "a name asks the last question again, unless another word could ask something new" {
  collector = each(Collector.all)
  last = each(Question.open(:ride), Question.leading(:crown))
  name = collector.first_name
  short_words: List<Str> = ["", name, "and", "ask", "please", "you", "what", "about"]
  for word in filler_words.keys() + ["", name] {
    for other in short_words {
      for line in ["{word} {name} {other}?", "{other} {name}, {word}"] {
        expect parse(line) fails :no_topic
        if not short_words.has(word) {
          expect parse(line, last) fails :no_topic
        } else if last is :leading(_) and (word == "what" or other == "what") {
          expect refusal_of(line, last) == :doubtful(:repeated, collector, :crown)
        } else {
          expect parse(line, last) == :ask(collector, last)
        }
      }
    }
  }
}

test "the last question has no bearing on any other line" (last: Question) {
  for line in [
    "",
    "and what about it?",
    "notes",
    "file",
    "fez",
    "hat",
    "len hat",
    "len fez",
    "len, what fez?",
    "len hat prop",
    "Len, was it under the hat?",
    "Len, what was riding it?",
    "Len, what did the animal have?",
    "Len, what was on the creature?",
    "Len, the animal's?",
    "len otto",
    "len xyzzy",
    "len star",
    "len notes",
    "help len",
    "file len",
    "len file",
    "quote len",
    "len quotes",
    "unquote len",
  ] {
    expect reading(line, last) == reading(line, none)
  }
}

test "a description has at most one detail for each feature" {
  expect parse("file") == :file([])
  expect parse("file a fox in a fez") == :file([:fox, :fez])
  expect parse("the moon") == :details([:moon])
  expect parse("file what, a fox?") == :file([:fox])
  expect parse("what about the moon") == :details([:moon])
  expect parse("file fox cat") fails :several_topics
}

test "a quote is chosen or dropped by its feature, or by any of that feature's details" {
  detail = each(Detail.all)
  feature = detail.feature
  topic = each(feature.name, detail.name)
  for fillers in ["", "the", "about its", "on what was in the"] + places.map(each => "{each} the") {
    expect parse("Quote Mabel {fillers} {topic}.") == :quote(:mabel, feature)
    expect parse("quote {fillers} {topic} by Otto") == :quote(:otto, feature)
    expect parse("UNQUOTE {fillers} {topic}, please") == :unquote(feature)
  }
}

test "a quote's feature may be named twice, or by another word" {
  expect parse("quote len hat crown") == :quote(:len, :hat)
  expect parse("quote len on the crown or the fez") == :quote(:len, :hat)
  expect parse("quote len on what it was riding") == :quote(:len, :ride)
  expect parse("unquote the zigzag") == :unquote(:border)
}

test "one word lists the quotes" {
  expect parse(each("quotes", "quote", " Quotes? ")) == :quotes
}

test "any other line about quotes is refused in the same way" {
  line = each(
    "quote mabel",
    "quote hat",
    "quote the",
    "quote mabel otto hat",
    "quote mabel hat border",
    "quote mabel on the animal's hat",
    "quote mabel sombrero hat",
    "quote mabel quote hat",
    "unquote",
    "unquote mabel hat",
    "unquote hat rope",
    "quotes please",
    "quotes hat",
    "quotes mabel hat",
    "please quote mabel hat",
    "Mabel, quote the crown",
    "sombrero unquote",
    "notes quotes",
    "file fox fez banjo canoe moon rope quote",
  )
  expect parse(line) fails :unclear_quote
}

test "any line is understood or refused" (line: Text) {
  _ = parse(line) catch _ {}
}
