import ./commands

test "a vivid reply has the detail and its flourish" {
  collector = each(Collector.all)
  text = reply(collector, each(Answer.agreed(:fez, 4), Answer.corrected(:fez, 4)))
  expect text.lower_ascii().contains("a fez") and text.contains("There was a snail sitting on it")
}

test "a thin reply gives its gist or its detail" {
  collector = each(Collector.all)
  expect reply(collector, :gist("bad weather")).lower_ascii().contains("bad weather")
  expect reply(collector, :named(:moon)).lower_ascii().contains("the moon")
}

test "a feature's flourishes can be told apart" {
  feature = each(Feature.all)
  expect Set.of([0, 1, 2, 3, 4, 5].map(flourish => "{flourish_text(feature, flourish)}")).size == 6
}

test "a question that the game prints can be typed back in" {
  detail = each(Detail.all)
  question = each(Question.open(detail.feature), Question.leading(detail))
  expect commands.parse("Dev, {question_text(question)}") == :ask(:dev, question)
}
