// Worked examples, by subject: the lines that are typed, and what the game prints. Nearly all are
// in case 7.
import ./deal { Deal }
import ./fixtures { reply_to }
import ./session { Session }

const real = "file walrus stetson balloon broomstick pyramids rope"
const about_what = `About what? Add a feature, such as "hat", or a detail, such as "crown".`

// Returns what the last line prints.
fn after(lines: [Str], case_number: Int = 7) -> Text {
  var session = Session.new(Deal.new(case_number)), text = ""
  for line in lines { text = reply_to(edit session, line) }
  text
}

// ---- Commands ----

test "a command with other words isn't called an unknown word" {
  waiting = "[Monday: 4 questions left today]"
  var lines = List<Str>()
  for (line, word) in [
    ("help me", "help"),
    ("notes len", "notes"),
    ("please file", "file"),
    ("I quit", "quit"),
  ] {
    lines.push(line)
    expect after(lines) == "Type \"{word}\" on a line of its own. {waiting}"
  }

  expect after(lines + ["xyzzy help"])
    == `"xyzzy" isn't a word that this game knows. Try "options" or "help". ` + waiting
}

test "a command's synonym works only on a line of its own" {
  (synonym, word) =
    each(("notebook", "notes"), ("who", "people"), ("list", "options"), ("exit", "quit"))
  var one = Session.new(Deal.new(7))
  _ = one.respond("mabel crown")
  var other = copy one
  expect one.respond(synonym).lines == other.respond(word).lines

  for (line, reply) in [
    ("len notebook", `"notebook" isn't a word that this game knows. Try "options" or "help".`),
    ("please exit", `"exit" isn't a word that this game knows. Try "options" or "help".`),
    ("file notes", `Type "notes" on a line of its own.`),
  ] {
    expect after(["mabel crown", line]) == "{reply} [Monday: 3 questions left today]"
  }
}

// ---- Questions that may not mean to suggest their detail ----

test "a question with \"what\" or \"which\" that names a detail is refused, at no cost" {
  refusals: [Str; 4] = [
    "Mabel, what was under the crown?",
    "Otto, which was it, a fez?",
    "Mabel, what was behind the walrus?",
    "Mabel, what was the walrus wearing?",
  ]

  expect after(refusals[..1])
    == [
      `That names the crown, so it would be a leading question. Type "mabel crown" to suggest it,`,
      "or ask without naming it. [Monday: 4 questions left today]",
    ].join(" ")
  expect after(refusals[..2])
    == [
      `That names the fez, so it would be a leading question. Type "otto fez" to suggest it,`,
      "or ask without naming it. [Monday: 4 questions left today]",
    ].join(" ")
  expect after(refusals) == "One thing at a time, please. [Monday: 4 questions left today]"
  expect after(refusals[..] + [real]) == after([real])

  answer = after(refusals[..] + ["Mabel, what was it wearing?"])
  expect answer.starts_with(`You: "What did it have on its head?"`)
  expect answer.contains("something with a brim")
}

test "a question with \"anything\" in it doesn't suggest the detail that it mentions" {
  lines: [Str; 3] = [
    "Len, was there anything under the crown?",
    "Len, do you remember anything about the hat?",
    real,
  ]

  expect after(lines[..1])
    == [
      `That names the crown, so it would be a leading question. Type "len crown" to suggest it,`,
      "or ask without naming it. [Monday: 4 questions left today]",
    ].join(" ")
  expect after(lines[..2]).contains("Ooh, something with a brim. You know the sort of thing.")
  expect after(lines).contains("You put nothing into anybody's head.")
}

test "stars or waves that are somewhere else aren't suggested as the border" {
  lines: [Str; 5] = [
    "Len, were there stars behind it?",
    "Mabel, was it on the waves?",
    "Len, were there stars around it?",
    "Mabel, were there waves on the border?",
    "Len, was the moon behind it?",
  ]

  waiting = "[Monday: 4 questions left today]"
  expect after(lines[..1])
    == `That would suggest a border of stars. Type "len stars" if you mean that. ` + waiting
  expect after(lines[..2])
    == `That would suggest a border of waves. Type "mabel waves" if you mean that. ` + waiting
  expect after(lines[..3]).contains(`Len: "Stars! That's it!`)
  expect after(lines[..4]).contains(`Mabel: "Waves, yes!`)
  expect after(lines).contains(`Len: "The moon! That's it!`)
}

test "a second topic is reported before \"anything\", and that before a doubtful border" {
  var lines = List<Str>()
  for (line, reply) in [
    (
      "Len, was there anything behind the stars?",
      [
        "That names the stars, so it would be a leading question.",
        `Type "len stars" to suggest it, or ask without naming it.`,
      ].join(" ")[..],
    ),
    ("Len, were there stars in the sky?", "One thing at a time, please."),
    ("Len, tell me about the animal on the rocket", "One thing at a time, please."),
  ] {
    lines.push(line)
    expect after(lines) == "{reply} [Monday: 4 questions left today]"
  }
}

test "having no time is reported before a doubt, but not before a missing topic" {
  var lines: List<Str> = List.filled(16, "len hat"[..]) + ["walrus"]
  for (line, reply) in [
    ("Len, were there stars behind it?", "There's no time to ask anybody."),
    ("Len, was there anything under the crown?", "There's no time to ask anybody."),
    ("Len, did you see it?", about_what),
    ("Len, what was under a hat?", about_what),
  ] {
    lines.push(line)
    text = after(lines)
    expect text.starts_with("{reply} HAT")
    expect text.contains("So far: animal walrus. To change one, name another. [Which hat?")
  }
}

test "a name and a detail make a leading question, even at a Which prompt or in a denial" {
  lines: [Str; 4] = [
    "file walrus stetson balloon broomstick pyramids",
    "Mabel's rope",
    "file",
    "Len, it wasn't a crown",
  ]

  expect after(lines[..2]).contains(`Mabel: "Rope, yes!`)
  expect after(lines[..2]).ends_with("[Monday: 3 questions left today]")
  expect after(lines[..3]).contains("[Which animal?") and not after(lines[..3]).contains("So far")
  expect after(lines).contains(`Len: "A crown! That's it!`)
}

// ---- Pointing at something unnamed ----

test "a question that points away from the hat or the head isn't spent on the hat" {
  var lines = List<Str>()
  for line in [
    "Len, what was under the animal's hat?",
    "Len, what was under a hat?",
    "Len, what was behind its head?",
  ] {
    lines.push(line)
    expect after(lines) == "{about_what} [Monday: 4 questions left today]"
  }

  for (line, reply) in [
    (
      "Len, what was on the animal's head?",
      "Ooh, something with a brim. You know the sort of thing.",
    ),
    ("Len, was the animal on the rocket?", "A rocket! That's it!"),
    ("Len, was the animal in a canoe?", "Get away! Who told you that? A rocket!"),
  ] {
    lines.push(line)
    expect after(lines).contains("Len: \"{reply}")
  }

  expect after(lines).ends_with("[Monday: 1 question left today]")
}

test "pointing is reported before a missing name, but from a hat, not before an unknown word" {
  var lines = List<Str>()
  for (line, reply) in [
    ("Len, what was under the hat, xyzzy?", about_what),
    (
      "Len, what was under a hat, xyzzy?",
      `"xyzzy" isn't a word that this game knows. Try "options" or "help".`,
    ),
    ("What was under a hat?", about_what),
    ("Len Otto, what was under a hat?", about_what),
  ] {
    lines.push(line)
    expect after(lines) == "{reply} [Monday: 4 questions left today]"
  }
}

test "a description may say where the animal was" {
  lines: [Str; 4] = [
    "file the animal in a stetson",
    "walrus",
    "balloon",
    "the animal on a broomstick",
  ]
  expect after(lines[..1])
    .contains("So far: hat stetson. To change one, name another. [Which animal?")
  expect after(lines).contains("So far: animal walrus, hat stetson, prop balloon, ride broomstick.")
  expect after(lines).contains("[Which backdrop?")
}

test "an answer may be placed by the head but not by the hat, and \"file\" ignores a name" {
  lines: [Str; 4] = [
    "file walrus stetson",
    "an umbrella over its hat",
    "an umbrella over its head",
    "file Mabel fox",
  ]

  expect after(lines[..2]).starts_with(about_what) and after(lines[..2]).contains("[Which prop?")
  expect after(lines[..3]).contains("So far: animal walrus, hat stetson, prop umbrella.")
  expect after(lines[..3]).contains("[Which ride?")
  expect after(lines).starts_with("That doesn't name the ride, but it's now in your description.")
  expect after(lines).contains("So far: animal fox, hat stetson, prop umbrella.")
}

// ---- The short form ----

test "a name alone puts my last question to that collector" {
  lines: [Str; 4] = ["otto hat", "dev", "And Iris?", "What about Len?"]
  expect after(lines[..2]).contains("I couldn't go further than something with a brim.")
  expect after(lines[..3]).contains("A stetson. Next question.")
  expect after(lines).contains("== Monday evening")

  var short = Session.new(Deal.new(7)), full = Session.new(Deal.new(7))
  for index, full_line in ["otto hat", "dev hat", "iris hat", "len hat"] {
    rows = short.respond(lines[index]).lines
    expect rows.count(row => row == `You:   "What did it have on its head?"`) == 1
    expect rows == full.respond(full_line).lines
  }
}

test "a leading question that's put again plants its detail, and can be quoted" {
  lines: [Str; 5] = ["mabel crown", "len", "ask Iris", "quote len hat", real]
  expect after(lines[..2]).contains(`Len: "A crown! That's it!`)
  expect after(lines[..3]).contains(`Iris: "Certainly not. A stetson.`)
  expect after(lines[..4])
    .starts_with(`Quoting Len on the crown: "There was a snail sitting on it."`)
  expect after(lines)
    .contains("! You put the crown in Len's head on Monday. Until then, Len had it right.")
  expect after(lines).contains("2 memories are now your work.")
}

test "only a question that was really put is my last" {
  expect after(["dev"]) == "{about_what} [Monday: 4 questions left today]"

  var lines: List<Str> = ["dev", "mabel ride", "notes"]
  for (line, reply) in [
    ("quote otto hat", "Otto has said nothing quotable about the hat."),
    ("dev hat xyzzy", `"xyzzy" isn't a word that this game knows. Try "options" or "help".`),
    ("len otto", "You can only interview one person at a time."),
    ("len hat prop", "One thing at a time, please."),
    ("Len, was it under the hat?", about_what),
  ] {
    lines.push(line)
    expect after(lines) == "{reply} [Monday: 3 questions left today]"
  }

  heard = `You: "What was it riding?" Dev: "I'd only be guessing."`
  expect after(lines + ["dev"]) == "{heard} [Monday: 2 questions left today]"
  expect after(lines + ["dev", "dev"]) == "{heard} [Monday: 1 question left today]"
}

test "my last question outlasts the evening, and is blamed on the day that it's put again" {
  lines: [Str; 6] = ["len hat", "len", "len", "otto banjo", "dev", real]
  expect after(lines[..5]).contains(`Dev: "Good grief. A banjo, yes.`)
  expect after(lines)
    .contains("! You put the banjo in Dev's head on Tuesday. Until then, Dev had it right.")
}

test "a new question that names no topic isn't taken for my last one" {
  var lines: List<Str> = ["mabel crown"]
  for line in [
    "Len, tell me about the sticker",
    "Len, can you recall anything?",
    "Len, did you see it?",
    "Len, what was behind it?",
  ] {
    lines.push(line)
    expect after(lines) == "{about_what} [Monday: 3 questions left today]"
  }

  ending = after(lines + [real])
  expect ending.contains("You put the crown in Mabel's head") and ending.count("You put the") == 1
  expect ending.contains("1 memory is now your work.")

  expect after(["otto hat", "Len, what was behind it?"])
    == "{about_what} [Monday: 3 questions left today]"
}

test "the short form still works after a line that isn't one" {
  lines: [Str; 4] = ["mabel crown", "Len, tell me about it", "And you, Len?", "ask Iris, please"]
  expect after(lines[..2]) == "{about_what} [Monday: 3 questions left today]"
  expect after(lines[..3]).contains(`Len: "A crown! That's it!`)
  expect after(lines).contains(`Iris: "Certainly not. A stetson.`)
  expect after(lines).ends_with("[Monday: 1 question left today]")
}

test "putting a question again tears up the draft" {
  lines: [Str; 4] = ["otto hat", "file walrus", "dev", "file"]
  expect after(lines[..3]).starts_with(`You: "What did it have on its head?" Dev:`)
  expect after(lines[..3]).ends_with("[Monday: 2 questions left today]")
  expect after(lines).contains("[Which animal?") and not after(lines).contains("So far")
}

test "a name alone leaves the draft alone before the first question, and after the last" {
  early = after(["file walrus", "dev"])
  expect early.starts_with("About what?") and early.contains("So far: animal walrus.")

  lines: List<Str> = ["len hat"] + List.filled(15, "len"[..])
  expect after(lines).contains("[Which animal?")
  late = after(lines + ["walrus", "dev"])
  expect late.starts_with("There's no time to ask anybody.")
  expect late.contains("So far: animal walrus.")
}

// ---- The description ----

test "an empty draft isn't shown" {
  lines: [Str; 4] = ["file", "owl crown", "len hat", "file"]
  expect after(lines[..1]).contains("You haven't asked. [Which animal?")
  expect after(lines[..2]).starts_with(
    "PROP You haven't asked. So far: animal owl, hat crown. To change one, name another. [Which prop?"
  )
  expect after(lines) == after(lines[..1])
}

test "a detail for another feature is announced, and the draft is shown" {
  lines: [Str; 4] = ["file fox fez banjo canoe", "stars", "rope", "moon"]
  prompt =
    "To change one, name another. [Which backdrop? rain, snow, moon, comet, mountains, pyramids]"
  expect after(lines[..1])
    .ends_with("So far: animal fox, hat fez, prop banjo, ride canoe. {prompt}")
  expect after(lines[..2])
    == [
      "That doesn't name the backdrop, but it's now in your description.",
      "BACKDROP You haven't asked.",
      "So far: animal fox, hat fez, prop banjo, ride canoe, border stars. {prompt}",
    ].join(" ")
  expect after(lines).contains("BORDER Right, it was rope.")
}

test "a question or a denial at a Which prompt doesn't file my description" {
  var lines: List<Str> = ["file walrus stetson balloon broomstick pyramids"]
  waiting = [
    "BORDER You haven't asked.",
    "So far: animal walrus, hat stetson, prop balloon, ride broomstick, backdrop pyramids.",
    "To change one, name another. [Which border? stars, hearts, waves, zigzags, chains, rope]",
  ].join(" ")

  for line in ["What was behind the rope?", "It wasn't rope", "rope?", "file rope?"] {
    lines.push(line)
    expect after(lines) == "To ask, name a collector. To answer, type just the detail. {waiting}"
  }

  expect after(lines + ["notes?"]) == after(lines + ["notes"])
  expect after(lines + ["notes?"]).contains("HAT You haven't asked.")
  expect after(lines + ["notes?", "It was rope"]).contains("You got 6 of 6 right")
}

// ---- Quotes and the fee ----

test "only a vivid reply can be quoted, and a refusal costs nothing" {
  hint = `Try "quote mabel hat" or "unquote hat".`
  var lines: List<Str> = ["len animal"]
  expect after(lines).contains("Easy. A walrus.")
  for (line, reply) in [
    ("quote len animal", "Len has said nothing quotable about the animal."),
    ("quote mabel crown", "Mabel has said nothing quotable about the hat."),
    ("quote mabel", hint),
    ("unquote", hint),
    ("Mabel, quote the crown", hint),
    ("quote", "No quotes yet."),
  ] {
    lines.push(line)
    expect after(lines) == "{reply} [Monday: 3 questions left today]"
  }

  expect after(lines + [real]).contains(
    [
      "= You put nothing into anybody's head.",
      "Your fee: description 60, real quotes 0, made-up quotes 0, cover 0. That makes 60 pounds.",
    ].join(" ")
  )
}

test "real quotes are listed in the features' order, and earn a fee and the cover" {
  lines: [Str; 4] = ["len fox", "iris fez", "quote Iris on the hat", "quote len animal"]
  walrus = `Quoting Len on the walrus: "It wore a spotted bow tie."`
  stetson = `Quoting Iris on the stetson: "It was two sizes too big."`
  expect after(lines) == "{walrus} [Monday: 2 questions left today]"
  expect after(lines[..] + ["quotes"]) == "{walrus} {stetson} [Monday: 2 questions left today]"

  ending = after(lines[..] + [real])
  expect ending.contains("- Len's quote was real. HAT")
  expect ending.contains("- Iris's quote was real. PROP")
  expect ending.contains(
    [
      "= You put nothing into anybody's head.",
      "Your fee: description 60, real quotes 10, made-up quotes 0, cover 30. That makes 100 pounds.",
      "Your editor frames the article.",
    ].join(" ")
  )
}

test "a quote replaces another for its feature, and is cut unless its detail is filed" {
  lines: List<Str> = [
    "mabel crown", "otto stetson", "quote mabel hat", "quote otto stetson", "quote dev hat",
  ]
  crown = `Quoting Otto on the crown: "It was on back to front."`
  expect after(lines + ["quotes"]) == "{crown} [Monday: 2 questions left today]"
  expect after(lines + ["notes"]).contains("{crown} PROP")

  cut = after(lines + [real])
  expect cut.contains("- Otto's quote was cut, since you didn't file the crown. PROP")
  expect cut.contains("That makes 60 pounds. The article is perfect.")

  printed = after(lines + ["file walrus crown balloon broomstick pyramids rope"])
  expect printed.contains("- Otto's quote was made up. It began as Otto's mistake. PROP")
  expect printed.contains("That makes 40 pounds.")
}

test "a quote outlasts the draft, and a false rumor still makes the cover" {
  lines: List<Str> = ["mabel rope", "file owl fez", "quote mabel rope", "len hat", "quotes"]
  rope = `Quoting Mabel on the rope: "It was green and orange."`
  prompt = after(lines[..3], case_number: 2)
  expect prompt.contains("So far: animal owl, hat fez.")
    and not prompt.contains("That doesn't name")
  expect after(lines, case_number: 2) == "{rope} [Monday: 2 questions left today]"

  with_rope = "file owl fez banjo rocket mountains rope"
  printed = after(lines + [with_rope], case_number: 2)
  expect printed.contains("Mabel's quote was made up.")
  expect printed.contains(
    "Your fee: description 50, real quotes 0, made-up quotes -10, cover 30. That makes 70 pounds."
  )

  cut = after(lines + ["file owl fez banjo rocket mountains hearts"], case_number: 2)
  expect cut.contains("- Mabel's quote was cut, since you didn't file the rope. ==")
  expect cut.contains("That makes 60 pounds.")

  dropped = after(lines + ["unquote border", with_rope], case_number: 2)
  expect not dropped.contains("quote was") and dropped.contains("That makes 50 pounds.")
}

test "a quote can be chosen after the last question, and the fee is never below 0" {
  lines: List<Str> = ["mabel umbrella"] + List.filled(15, "len hat"[..]) + ["quote mabel prop"]
  umbrella = `Quoting Mabel on the umbrella: "It was held in a red mitten."`
  expect after(lines).starts_with("{umbrella} ANIMAL") and after(lines).contains("[Which animal?")
  expect after(lines + ["frog fez"])
    .contains("{umbrella} So far: animal frog, hat fez. To change one, name another. [Which prop?")

  ending = after(lines + ["frog fez", "umbrella canoe snow stars"])
  expect ending.contains("- Mabel's quote was made up. It began as Mabel's mistake. RIDE")
  expect ending.contains(
    "Your fee: description 0, real quotes 0, made-up quotes -10, cover 0. That makes 0 pounds."
  )
}

test "a planted quote is made up, even if its detail is true" {
  text = after(["mabel rope", "quote mabel border", real])
  expect text.contains(
    "! Mabel's quote was made up. It began with your question to Mabel on Monday. == You got 6 of 6"
  )
  expect text.ends_with(
    [
      "Your fee: description 60, real quotes 0, made-up quotes -10, cover 0. That makes 50 pounds.",
      "The magazine runs a small correction. Nobody can run one in the collectors' heads.",
    ].join(" ")
  )
  expect not text.contains("You printed what you had planted yourself")
}

test "a quote is traced through the chats" {
  text = after(
    ["mabel banjo", "otto canoe"] + List.filled(6, "len hat"[..]) + [
      "dev carrot",
      "len broomstick",
      "quote dev prop",
      "quote len ride",
      "file walrus stetson banjo broomstick pyramids rope",
    ]
  )
  expect text.contains(
    "! Dev's quote was made up. It began with your question to Mabel on Monday. RIDE"
  )
  expect text.contains("- Len's quote was real. BACKDROP")
  expect text.contains(
    "Your fee: description 50, real quotes 5, made-up quotes -10, cover 0. That makes 45 pounds."
  )
}

// ---- Blame ----

test "the ending blames me for making Mabel sure of her mistake" {
  text = after(["mabel umbrella", "len hat", "len hat", "len hat", real])
  expect text.contains(
    [
      "- Mabel was wrong from the start, with an umbrella from her grandmother's cookie tin.",
      "! You made Mabel sure of the umbrella on Monday.",
      "- Dev caught the umbrella from Mabel on Monday evening. It began as Mabel's mistake.",
      "Until then, Dev had it right. RIDE",
    ].join(" ")
  )
  expect text.ends_with(
    [
      "= Mistakes that you made them sure of: the umbrella.",
      "Your fee: description 60, real quotes 0, made-up quotes 0, cover 0. That makes 60 pounds.",
      "The article is perfect. But somebody is going to treasure a memory that you made.",
    ].join(" ")
  )
  expect not text.contains("You put nothing") and not text.contains("now your work")
}

test "a mistake that a chat had made strong isn't mine, and one that I confirmed isn't planted" {
  monday: [Str; 4] = ["len hat"; 4]
  text = after(monday[..] + ["iris frog", "mabel chains", "mabel crown", real])
  expect text.contains("with a frog from the cover of her Latin primer. HAT")
  expect text.contains("cookie tin. ! You made Mabel sure of the chains on Tuesday. ==")
  expect text.contains(
    [
      "What you put into their heads: the crown. 1 memory is now your work.",
      "Mistakes that you made them sure of: the chains.",
    ].join(" ")
  )
}

test "I'm not blamed for repeating a mistake that was already strong" {
  text = after(["otto crown", "iris walrus", "iris frog", real])
  expect text == after([real])
  expect text.contains("You put nothing into anybody's head.")
}

test "a mistake is confirmed only once, and printing it isn't printing what I planted" {
  filed = "file walrus stetson balloon rocket pyramids rope"
  text = after(["mabel chains", "len rocket", "len rocket", filed])
  expect text.contains("fairground ride. ! You made Len sure of the rocket on Monday. BACKDROP")
  expect text.count("sure of the rocket") == 1
  expect text.contains("You got 5 of 6 right")
  expect text.ends_with(
    [
      "= Mistakes that you made them sure of: the rocket, the chains.",
      "Your fee: description 50, real quotes 0, made-up quotes 0, cover 0. That makes 50 pounds.",
      "The magazine runs a small correction. Nobody can run one in the collectors' heads.",
    ].join(" ")
  )
}

test "one ending tells apart what I planted, what I confirmed and where each quote began" {
  text = after([
    "len rocket",
    "mabel umbrella",
    "mabel rope",
    "mabel banjo",
    "quote mabel border",
    "quote len ride",
    "file walrus stetson balloon rocket pyramids rope",
  ])

  expect text.contains(
    [
      "! You made Len sure of the rocket on Monday.",
      "- Len's quote was made up. It began as Len's mistake. BACKDROP",
    ].join(" ")
  )
  expect text.contains(
    [
      "! You put the rope in Mabel's head on Monday. It happens to be true.",
      "! Mabel's quote was made up. It began with your question to Mabel on Monday. ==",
    ].join(" ")
  )
  expect text.contains(
    [
      "What you put into their heads: the rope. 1 memory is now your work.",
      "Mistakes that you made them sure of: the umbrella, the rocket.",
      "Your fee: description 50, real quotes 0, made-up quotes -20, cover 0. That makes 30 pounds.",
    ].join(" ")
  )
}
