test "a question that names no detail is open" {
  expect parse("mabel hat") == :ask(:mabel, :open(:hat))
  expect parse("  Ask DEV about the background.") == :ask(:dev, :open(:backdrop))
  expect parse("Iris, what was the animal holding?") == :ask(:iris, :open(:prop))
  expect parse("Len, what’s it riding?") == :ask(:len, :open(:ride))
}

test "a question that names a detail is leading" {
  expect parse("mabel crown") == :ask(:mabel, :leading(:crown))
  expect parse("Otto, wasn't the animal wearing a fez?") == :ask(:otto, :leading(:fez))
  expect parse("ask len if the border was a zigzag") == :ask(:len, :leading(:zigzags))
}

test "every feature and every detail can be asked about, in the game's own words" {
  detail = each(Detail.all)
  feature = detail.feature
  expect parse("otto {feature.name}") == :ask(:otto, :open(feature))
  expect parse("Otto: {feature.question}") == :ask(:otto, :open(feature))
  expect parse("otto, was it {detail.phrase}?") == :ask(:otto, :leading(detail))
}

test "no filler word is a key word" {
  for word in filler_words.words() { expect find_keywords([word]) == Keywords {} }
}

test "a doubtful question is refused" {
  expect parse("mabel hat crwon") fails :unknown_word("crwon")
  expect parse("mabel hat 👑") fails :unknown_word("👑")
  expect parse("len, was it a top hat?") fails :unknown_word("top")
  expect parse("hat") fails :no_collector
  expect parse("mabel dev hat") fails :several_collectors
  expect parse("ask mabel") fails :no_topic
  expect parse("mabel hat border") fails :several_topics
  expect parse("mabel crown or fez") fails :several_topics
  expect parse("mabel, what was the fox wearing?") fails :several_topics
}

test "a description has at most one detail for each feature" {
  expect parse("file") == :file([])
  expect parse("file a fox in a fez") == :file([:fox, :fez])
  expect parse("the moon") == :details([:moon])
  expect parse("file fox cat") fails :several_topics
}

test "any line is understood or refused" (line: Text) {
  _ = parse(line) catch _ {}
}
