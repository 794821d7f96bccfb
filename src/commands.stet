// Reads a line that the player typed. Questions are in loose English, and only their key words
// count.
import ./collectors { Collector }
import ./game { Question }
import ./sticker { Detail, Feature }

pub type Command =
  | ask(Collector, Question)
  | file(List<Detail>)
  | details(List<Detail>)  // a line with only details on it, which fills in the description
  | notes
  | people
  | options
  | help
  | quit
  | nothing

// A question can't be taken back, so a line is refused whenever its meaning is in doubt.
pub type Confusion =
  | unknown_word(Text)
  | no_collector
  | several_collectors
  | no_topic
  | several_topics

const filler_words = """
  a about an and any anything are around ask at be behind by can could couldn did didn do does had
  has have he her him his i if in is it its kind like look looked made maybe me of on one or over
  perhaps please recall remember s saw see she sort sticker suggest surely t tell that the there
  think to under was wasn were weren what whether which with you your
  """

pub fn parse(line: Str) -> Command {
  words = split_words(line)
  match words.map(word => word[..])[..] {
    [] => :nothing
    ["notes"] | ["notebook"] => :notes
    ["people"] | ["who"] => :people
    ["options"] | ["list"] => :options
    ["help"] => :help
    ["quit"] | ["exit"] => :quit
    ["file", ..] => {
      found = find_keywords(words[1..])
      :file(found.one_detail_per_feature())
    }
    else => find_keywords(words).command()
  }
}

// Splits at ASCII punctuation and spaces. Other characters stay in their word, so that they're
// reported and not skipped.
fn split_words(line: Str) -> List<Text> {
  var words = List<Text>(), word = ""
  for character in (line.replace("’", "'") + " ").chars {
    if Int(character) > 127 or character is 'a'..='z' | 'A'..='Z' | '0'..='9' {
      word.push_char(character.lower_ascii())
    } else if not word.is_empty() {
      words.push(replace(edit word, ""))
    }
  }

  words
}

type Keywords {
  collectors: List<Collector> = [],
  features: List<Feature> = [],
  details: List<Detail> = [],
}

fn find_keywords(words: [Text]) -> Keywords {
  var found = Keywords {}
  for word in words {
    if Collector.from_name(word) is some(collector) {
      found.collectors.push_unique(collector)
    } else if detail_named(word) is some(detail) {
      found.details.push_unique(detail)
    } else if feature_named(word) is some(feature) {
      found.features.push_unique(feature)
    } else if not filler_words.words().has(word) {
      fail Confusion.unknown_word(word)
    }
  }

  // In "what was the animal holding?", the animal isn't the topic.
  if found.features.size > 1 { found.features.retain(feature => feature != :animal) }
  found
}

// Accepts "ropes" for rope, and "zigzag" for zigzags.
fn detail_named(word: Str) -> Detail? {
  Detail.from_name(word) else Detail.from_name(word.trim_suffix("s")) else singular_detail(word)
}

// "Star", "heart" and "wave" are left out, since an open question may use them in another sense, as
// in "what was the star of the sticker?"
table singular_detail(word: Str) -> Detail? {
  "mountain" => :mountains
  "pyramid"  => :pyramids
  "zigzag"   => :zigzags
  "chain"    => :chains
  else       => none
}

table feature_named(word: Str) -> Feature? {
  "animal" or "creature"                      => :animal
  "hat" or "head" or "wearing" or "wear"      => :hat
  "prop" or "holding" or "hold" or "carrying" => :prop
  "ride" or "riding" or "vehicle"             => :ride
  "backdrop" or "background" or "sky" or "scenery" => :backdrop
  "border" or "edge" or "frame"               => :border
  else                                        => none
}

fn Keywords.command(self) -> Command {
  match @collectors[..] {
    [collector] => :ask(collector, @question())
    [] if not @details.is_empty() => :details(@one_detail_per_feature())
    [] => fail Confusion.no_collector
    else => fail Confusion.several_collectors
  }
}

fn Keywords.question(self) -> Question {
  // A question is only leading if the player named that very detail.
  claim if succeeds and result is :leading(detail) { @details == [detail] }
  claim if succeeds and result is :open(feature) { @details.is_empty() and @features == [feature] }

  match (@details[..], @features[..]) {
    ([], []) => fail Confusion.no_topic
    ([], [feature]) => :open(feature)
    ([detail], []) => :leading(detail)
    ([detail], [feature]) if feature == detail.feature => :leading(detail)
    else => fail Confusion.several_topics
  }
}

fn Keywords.one_detail_per_feature(self) -> List<Detail> {
  if Set.of(@details.map(detail => detail.feature)).size < @details.size {
    fail Confusion.several_topics
  }

  @details
}
