// The opening screen and `help`, as a session prints them.
import ./deal { Deal }
import ./fixtures { fox_deal, reply_to, unwrapped }
import ./session { Session }

test "the opening gives the rumor, and what each collector saw best" (seed: Int) {
  deal = Deal.new(seed)
  text = unwrapped(Session.new(deal).opening(seed))
  expect text.contains("swears that it had {deal.rumor.phrase} on it.")
  for collector in Collector.all {
    portrait = text.split_text("* ")
        .first_where(each => each.starts_with("{collector.first_name} is "))
      else panic("everybody is introduced")
    expect portrait.contains(
      "got a good look at the {deal.witnesses[Int(collector)].best_seen.name}."
    )
  }
}

test "a rumor of several things reads properly" {
  text = unwrapped(Session.new(Deal { ..fox_deal(), rumor: :waves }).opening(1))
  expect text.contains("waves on it.") and not text.contains("there was waves")
}

test "the opening mentions quotes, and what the cover pays" {
  page = Session.new(fox_deal()).opening(1)
  expect unwrapped(page).contains(`"quote mabel hat"`)
  expect unwrapped(page).contains("gets the cover, which pays 30 pounds")
}

fn help_text() -> Text {
  var session = Session.new(fox_deal())
  reply_to(edit session, "help")
}

test "help says when a question that names a detail is refused" {
  text = help_text()
  expect text.contains(`so it's refused if it also has the word "what", "which" or "anything".`)
  expect text.contains(`"behind", "by", "in", "on", "over", "under" or "with", unless`)
}

test "help says what's refused at a Which prompt" {
  expect help_text()
    .contains(`It's refused if the line has a question mark, "what", "which" or "n't".`)
}

test "help shows the short form, and the opening doesn't" {
  expect not unwrapped(Session.new(fox_deal()).opening(1)).contains("last question")
  text = help_text()
  expect text.contains(`dev put your last question to Dev, as does "And Dev?"`)
  expect text.contains(`It may have "and", "ask", "please", "you", "what" and "about" with it`)
  expect text.contains(`"What about Dev?" works too, but only if your last question was an open`)
}

test "help gives the commands for quotes, their deadline and the fees" {
  text = help_text()
  for phrase in [
    `"quote mabel hat"`,
    "unquote hat",
    "quotes the quotes that you've chosen",
    "Choose your quotes before the description is complete",
    "10 pounds for each right feature and 5 for each real quote, and lose 10 for each made-up one.",
    "you get the cover and 30 more",
  ] {
    expect text.contains(phrase)
  }
}

test "no word that help lists is called unknown, and a command in a sentence does nothing" {
  var session = Session.new(fox_deal())
  for _ in 0..each(0, 1, 16) { _ = session.respond("mabel crown") }
  _ = session.respond(each("", "file fox"))

  // The rows of commands are indented by two, and begin with the word to type.
  rows = session.respond("help").lines.filter(row => row.starts_with("  ") and row[2] != ' ')
  listed = rows.filter_map(row => row.words().first()) + ["help"]
  expect listed.has("notes") and listed.has("quit")

  before = copy session
  waiting = reply_to(edit session, "")
  for word in listed {
    for line in ["please {word}", "Len, {word} fez", "file rope {word}", "the {word} xyzzy"] {
      var trial = copy before
      text = reply_to(edit trial, line)
      expect not text.contains("\"{word}\" isn't a word")
      if word is "help" | "notes" | "people" | "options" | "file" | "quit" {
        expect text == "Type \"{word}\" on a line of its own. {waiting}"
        expect trial == before
      }
    }
  }
}
