// Reads a line that the player typed. Questions are in loose English, and are read by their key
// words.
import ./collectors { Collector }
import ./game { Question }
import ./grammar { Sentence }
import ./refusal { Doubt, Refusal }
import ./sticker { Detail, Feature }
import ./vocabulary {
  detail_named, feature_named, filler_words, fits_short_form, is_open_ended, is_place,
  is_topic_word, split_words,
}

pub type Command =
  | ask(Collector, Question)
  | file(List<Detail>)
  | details(List<Detail>)  // a line with only details on it, which fills in the description
  | quote(Collector, Feature)
  | unquote(Feature)
  | quotes
  | notes
  | people
  | options
  | help
  | quit
  | nothing

// The commands that may stand alone on a line, apart from those about quotes. In a sentence, each
// of these words is reported as misplaced.
table command_named(word: Str) -> Command? {
  "file"    => :file([])
  "notes"   => :notes
  "people"  => :people
  "options" => :options
  "help"    => :help
  "quit"    => :quit
  else      => none
}

// `help` doesn't list these, so in a sentence they're just unknown words.
table synonym_for(word: Str) -> Str? {
  "notebook" => "notes"
  "who"      => "people"
  "list"     => "options"
  "exit"     => "quit"
  else       => none
}

// The short form, such as "And Len?", is read as asking that collector `last_question`.
// `is_filing` says that the line was typed at a "Which" prompt.
pub fn parse(line: Str, last_question: Question? = none, is_filing: Bool = false) -> Command {
  // A line with "what", "which" or "anything" is never put as a leading question.
  claim if succeeds and result is :ask(_, :leading(_)) {
    every word in split_words(line) { word != "what" and word != "which" and word != "anything" }
  }

  // A line that could put its detail somewhere else suggests a border only if it mentions one.
  claim if succeeds and result is :ask(_, :leading(detail)) and detail.feature == :border {
    (any word in split_words(line) { word is "border" | "edge" | "frame" })
      or every word in split_words(line) {
        word is not "behind" | "by" | "in" | "on" | "over" | "under" | "with"
      }
  }

  // A question goes to somebody who was named. If the line has a word for a feature or a detail,
  // it's about what was named. Otherwise it's the short form, and puts the last question unchanged.
  claim if succeeds and result is :ask(collector, question) {
    (any word in split_words(line) { Collector.from_name(word) == collector })
      and if any word in split_words(line) { is_topic_word(word) } {
        any word in split_words(line) { names_question(word, question) }
      } else {
        is_short_form(split_words(line)) and last_question == question
      }
  }

  // At a "Which" prompt, a line that asks something never gives a detail.
  claim if succeeds and is_filing and result is :file(details) | :details(details) {
    details.is_empty()
      or (not line.has('?') and every word in split_words(line) { word is not "what" | "which" })
  }

  words = split_words(line)
  command = match words.map(word => word[..])[..] {
    [] => :nothing
    [word] if command_named(synonym_for(word) else word) is some(named) => named
    ["quotes"] | ["quote"] => :quotes
    _ if words.any(word => word is "quote" | "unquote" | "quotes") => quote_command(words)
    ["file", ..] => {
      found = find_keywords(words[1..])
      :file(found.one_detail_per_feature())
    }
    else => sentence_command(words, last_question)
  }

  if is_filing and command.gives_details() and asks_or_denies(line, words) {
    fail Refusal.not_an_answer
  }

  command
}

spec fn is_short_form(words: [Text]) -> Bool {
  every word in words {
    Collector.from_name(word) is not none
      or word is "and" | "ask" | "please" | "you" | "what" | "about"
  }
}

spec fn names_question(word: Str, question: Question) -> Bool {
  match question {
    :open(feature) => feature_named(word) == feature
    :leading(detail) => detail_named(word) == detail
  }
}

fn sentence_command(words: [Text], last_question: Question?) -> Command {
  is_short = words.all(word => fits_short_form(word))
  command = find_keywords(words).command(if is_short { last_question } else { none })
  if command is :ask(collector, :leading(detail))
      and doubt_about(detail, words, is_short) is some(doubt) {
    fail Refusal.doubtful(doubt, collector, detail)
  }

  command
}

// Returns none if the words plainly suggest the detail.
fn doubt_about(detail: Detail, words: [Text], is_short: Bool) -> Doubt? {
  // "What about Len?" after a leading question, or "Was there anything under the crown?"
  if words.any(word => is_open_ended(word)) {
    return if is_short { :repeated } else { :mentioned }
  }

  // "Were there stars behind it?" may mean the sky. But "around it" is just where a border is.
  if detail.feature == :border
      and words.any(word => is_place(word) and word != "around")
      and not words.any(word => feature_named(word) == :border) {
    return :elsewhere
  }

  none
}

fn Command.gives_details(self) -> Bool {
  match self {
    :file(details) | :details(details) => not details.is_empty()
    else => false
  }
}

fn asks_or_denies(line: Str, words: [Text]) -> Bool {
  line.has('?')
    or words.any(word => word is "what" | "which")
    or line.lower_ascii().replace("’", "'").contains("n't")
}

// Unlike a question, this takes each word for a feature as it stands, so "on the hat" is the hat.
fn quote_command(words: [Text]) -> Command {
  var collectors = List<Collector>(), features = List<Feature>()
  for word in words[1..] {
    if Collector.from_name(word) is some(collector) {
      collectors.push_unique(collector)
    } else if (detail_named(word)?.feature else feature_named(word)) is some(feature) {
      features.push_unique(feature)
    } else if not filler_words.has(word) {
      fail Refusal.unclear_quote
    }
  }

  match (words[0][..], collectors[..], features[..]) {
    ("quote", [collector], [feature]) => :quote(collector, feature)
    ("unquote", [], [feature]) => :unquote(feature)
    else => fail Refusal.unclear_quote
  }
}

type Keywords {
  collectors: List<Collector> = [],
  features: List<Feature> = [],
  details: List<Detail> = [],
}

spec fn Keywords.are_from(self, words: [Text]) -> Bool {
  (every collector in @collectors {
    any word in words { Collector.from_name(word) == collector }
  })
    and (every detail in @details {
      any word in words { detail_named(word) == detail }
    })
    and (every feature in @features {
      any word in words { feature_named(word) == feature }
    })
}

// Fails at the first word that can't be used.
fn find_keywords(words: [Text]) -> Keywords {
  claim if succeeds { result.are_from(words) }

  sentence = Sentence.new(words)
  var found = Keywords {}
  for index, word in words {
    // Each key word so far came from a word that has been read.
    invariant found.are_from(words[..index])

    if Collector.from_name(word) is some(collector) {
      found.collectors.push_unique(collector)
    } else if detail_named(word) is some(detail) {
      found.details.push_unique(detail)
    } else if feature_named(word) is some(feature) {
      match sentence.role(index) {
        :topic => found.features.push_unique(feature)
        :pronoun => {}
        :pointer => fail Refusal.no_topic
      }
    } else if command_named(word) is not none {
      fail Refusal.misplaced_command(word)
    } else if not filler_words.has(word) {
      fail Refusal.unknown_word(word)
    }
  }

  found
}

fn Keywords.command(self, repeated: Question?) -> Command {
  match @collectors[..] {
    [collector] => :ask(collector, repeated else @question())
    [] if not @details.is_empty() => :details(@one_detail_per_feature())
    [] => fail Refusal.no_collector
    else => fail Refusal.several_collectors
  }
}

fn Keywords.question(self) -> Question {
  // A question is only leading if the player named that very detail.
  claim if succeeds and result is :leading(detail) { @details == [detail] }
  claim if succeeds and result is :open(feature) { @details.is_empty() and @features == [feature] }

  match (@details[..], @features[..]) {
    ([], []) => fail Refusal.no_topic
    ([], [feature]) => :open(feature)
    ([detail], []) => :leading(detail)
    ([detail], [feature]) if feature == detail.feature => :leading(detail)
    else => fail Refusal.several_topics
  }
}

fn Keywords.one_detail_per_feature(self) -> List<Detail> {
  if Set.of(@details.map(detail => detail.feature)).size < @details.size {
    fail Refusal.several_topics
  }

  @details
}
