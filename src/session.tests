import ./fixtures { fox_deal }

fn Session.text_after(edit self, line: Str) -> Text { @respond(line).lines.join("\n").trim() }

test "a question is repeated as it was understood, and answered" {
  var session = Session.new(fox_deal())
  expect session.text_after("iris crown") == """
    You:   "It was wearing a crown, wasn't it?"
    Iris:  "A crown. Quite so. It was tied on with string. I would say as much
           under oath."

    [Monday: 3 questions left today]
    """
}

test "only a question that's understood uses up time" {
  var session = Session.new(fox_deal())
  line =
    each("", "help", "notes", "people", "options", "mabel", "hat", "mabel sombrero", "len fox fez")
  expect session.text_after(line).ends_with("[Monday: 4 questions left today]")
  expect session.game == Game.new(fox_deal())
}

test "the day's last question brings on the evening" {
  var session = Session.new(fox_deal())
  for _ in 0..3 { _ = session.respond("len hat") }
  text = session.text_after("dev owl")
  expect text.contains("Monday evening")
  expect text.contains("Mabel has Dev over. Mabel talks about the hat, and Dev about the animal.")
  expect text.ends_with("[Tuesday: 4 questions left today]")
}
