// Fills in descriptions through a session, a line at a time.
import random
import ./briefing
import ./fixtures { fox_deal, reply_to }
import ./session { Session }

test "a whole description can be filed in one line" {
  var session = Session.new(fox_deal())
  expect reply_to(edit session, "file cat fez banjo canoe moon stars")
    .contains("You got 4 of 6 right")
  expect session.is_over()
}

test "the form asks for what's missing, and an earlier answer can be changed" {
  var session = Session.new(fox_deal())
  expect session.respond("file cat banjo").lines.last()
    == "[Which hat? bowler, stetson, crown, helmet, fez, nightcap]"
  expect reply_to(edit session, "fez").contains("[Which ride?")
  expect reply_to(edit session, "fox").contains("[Which ride?")
  expect reply_to(edit session, "canoe, moon").contains("[Which border?")
  expect reply_to(edit session, "rope").contains("You got 6 of 6 right")
}

test "asking a question tears up the draft" {
  var session = Session.new(fox_deal())
  _ = session.respond("file cat")
  expect reply_to(edit session, "dev hat").ends_with("[Monday: 3 questions left today]")
  expect reply_to(edit session, "file").contains("[Which animal?")
}

test "before any Which prompt, a question is read as it would be without its question mark" {
  line = each("rope", "file rope", "file fox fez banjo canoe moon rope")
  var one = Session.new(fox_deal()), other = Session.new(fox_deal())
  expect one.respond("{line}?").lines == other.respond(line).lines
  expect one == other
}

// The next test fills in drawn descriptions beside this plain model. It must stay apart from
// `Draft`, or one slip would change both.
type Model = Map<Feature, Detail>

fn first_missing(draft: Model) -> Feature? { Feature.all.first_where(each => not draft.has(each)) }

// What follows the notes on the feature that's asked for.
fn prompt_for(draft: Model, asked: Feature) -> Text {
  which = "[Which {asked.name}? {briefing.choices(asked)}]"
  shown = Feature.all.filter_map(each => draft.get(each).map(detail => "{each.name} {detail.name}"))
  if shown.is_empty() { return which }
  "So far: {shown.join(", ")}. To change one, name another. {which}"
}

// Lines that name these details, but ask about them or deny them.
fn non_answers(names: Str) -> List<Text> {
  [
    "{names}?",
    "? {names}",
    "was it {names}? Perhaps",
    "What was behind the {names}",
    "WHAT’S under the {names}",
    "{names}, or which",
    "it wasn't {names}",
    "there WEREN'T {names}",
    "it didn’t have {names}",
    "{names}, couldn't it be",
  ]
}

test "every prompt shows the whole draft, and just that and the last answer is filed" (seed: Int) {
  var rng = random.new(seed), session = Session.new(fox_deal()), draft = Model()

  // The form opens by choice, or because the last question has been asked.
  for line in each(List.filled(1, "file"), List.filled(16, "len hat")) { _ = session.respond(line) }

  while first_missing(draft) is some(asked) {
    details = rng.sample(Feature.all, rng.below(4)).map(each => each.random_detail(edit rng))
    names = details.map(detail => detail.name).join(" ")
    asides: [Str; 11] = [
      "", "file", "help", "notes", "sombrero", "fox cat", "len, what fez?", "file?", "file what",
      "fox or cat?", "it isn't rope",
    ]
    line: Text = if details.is_empty() {
      asides[rng.below(asides.size)]
    } else {
      ["", "file ", "it was ", "I think that it's "][rng.below(4)] + names
    }

    if not details.is_empty() {
      before = copy session
      refusal = "To ask, name a collector. To answer, type just the detail."
      waiting = reply_to(edit session, "")
      for non_answer in non_answers(names) {
        opening = if rng.chance(0.3) { "file " } else { "" }
        expect reply_to(edit session, opening + non_answer) == "{refusal} {waiting}"
        expect session == before
      }
    }

    text = reply_to(edit session, line)
    for detail in details { draft[detail.feature] = detail }

    is_beside_the_point = not details.is_empty() and not draft.has(asked)
    notice = "That doesn't name the {asked.name}, but it's now in your description."
    expect text.count("That doesn't name") == if is_beside_the_point { 1 } else { 0 }
    expect text.starts_with(notice) == is_beside_the_point
    expect not text.contains("To ask, name a collector.")
    expect session.is_over() == (draft.size == 6)

    if first_missing(draft) is some(next) {
      expect text.ends_with(prompt_for(draft, next))
      expect text.contains("So far") == (draft.size > 0)
    } else {
      for feature, detail in draft {
        verdict = if fox_deal().sticker.shows(detail) {
          "Right,"
        } else {
          "Wrong. You said {detail.phrase},"
        }

        expect text.contains("{feature.name.upper_ascii()} {verdict}")
      }
    }
  }
}
