import random

test "a question that names no detail is open" {
  expect parse("mabel hat") == :ask(:mabel, :open(:hat))
  expect parse("  Ask DEV about the background.") == :ask(:dev, :open(:backdrop))
  expect parse("Iris, what was the animal holding?") == :ask(:iris, :open(:prop))
  expect parse("Len, what’s it riding?") == :ask(:len, :open(:ride))
}

test "a question that names a detail is leading" {
  expect parse("mabel crown") == :ask(:mabel, :leading(:crown))
  expect parse("Otto, wasn't the animal wearing a fez?") == :ask(:otto, :leading(:fez))
  expect parse("ask len if the border was a zigzag") == :ask(:len, :leading(:zigzags))
}

test "every feature and every detail can be asked about, in the game's own words" {
  detail = each(Detail.all)
  feature = detail.feature
  expect parse("otto {feature.name}") == :ask(:otto, :open(feature))
  expect parse("Otto: {feature.question}") == :ask(:otto, :open(feature))
  expect parse("otto, was it {detail.phrase}?") == :ask(:otto, :leading(detail))
}

test "no filler word is a key word" {
  for word in filler_words.words() { expect find_keywords([word]) == Keywords {} }
}

// Reading an open question as a leading one would plant a detail that the player never named.
test "a sentence is leading only if it names a detail, and goes to the person named" (seed: Int) {
  var rng = random.new(seed)
  collector = Collector.all[rng.below(5)]
  detail = Detail.all[rng.below(36)]
  feature_words: [Str; 20] = [
    "animal", "creature", "hat", "head", "wearing", "wear", "prop", "holding", "hold", "carrying",
    "ride", "riding", "vehicle", "backdrop", "background", "sky", "scenery", "border", "edge",
    "frame",
  ]

  var words = rng.sample(filler_words.words().list(), rng.below(8))
  words.push(collector.first_name)
  var open = words + [feature_words[rng.below(20)]], leading = words + [detail.name]
  rng.shuffle(edit open)
  rng.shuffle(edit leading)

  expect parse(open.join(" ")) is :ask(asked, :open(_)) and asked == collector
  expect parse(leading.join(" ")) == :ask(collector, :leading(detail))
}

// Every piece of the word, and the word with one more letter.
fn near_spellings(word: Str) -> List<Text> {
  var spellings = List<Text>()
  for start in 0..word.size {
    for end in start + 1..=word.size { spellings.push(word[start..end]) }
  }

  for letter in "abcdefghijklmnopqrstuvwxyz".chars { spellings.push("{word}{letter}") }
  spellings
}

// A word belongs here only if an open question could have no other use for it.
fn clear_spellings(detail: Detail) -> List<Text> {
  singulars: List<Text> = match detail {
    :mountains => ["mountain"]
    :pyramids => ["pyramid"]
    :zigzags => ["zigzag"]
    :chains => ["chain"]
    else => []
  }

  singulars + ["{detail.name}", "{detail.name}s"]
}

test "a word suggests a detail only if it can mean nothing else" {
  detail = each(Detail.all)

  // There's an owl in "bowler".
  words = near_spellings(detail.name).filter(word => (Detail.from_name(word) else detail) == detail)
  suggestive = words.filter(word => {
    (parse("Mabel, what was the {word} of it?") catch _ { :nothing }) is :ask(_, :leading(_))
  })

  expect suggestive.sorted() == clear_spellings(detail).sorted()
  for word in suggestive {
    expect parse("mabel {word}") == :ask(:mabel, :leading(detail))
  }
}

test "a doubtful question is refused" {
  expect parse("mabel hat crwon") fails :unknown_word("crwon")
  expect parse("mabel hat 👑") fails :unknown_word("👑")
  expect parse("len, was it a top hat?") fails :unknown_word("top")
  expect parse("hat") fails :no_collector
  expect parse("mabel dev hat") fails :several_collectors
  expect parse("ask mabel") fails :no_topic
  expect parse("mabel hat border") fails :several_topics
  expect parse("mabel crown or fez") fails :several_topics
  expect parse("mabel, what was the fox wearing?") fails :several_topics
}

test "a description has at most one detail for each feature" {
  expect parse("file") == :file([])
  expect parse("file a fox in a fez") == :file([:fox, :fez])
  expect parse("the moon") == :details([:moon])
  expect parse("file fox cat") fails :several_topics
}

test "any line is understood or refused" (line: Text) {
  _ = parse(line) catch _ {}
}
