// The words that a sentence is made of. The commands' own words are in commands.stet.
import ./collectors { Collector }
import ./sticker { Detail, Feature }

// Splits at ASCII punctuation and spaces. Other characters stay in their word, so that they're
// reported and not skipped.
pub fn split_words(line: Str) -> List<Text> {
  var words = List<Text>(), word = ""
  for character in (line.replace("’", "'") + " ").chars {
    if Int(character) > 127 or character is 'a'..='z' | 'A'..='Z' | '0'..='9' {
      word.push_char(character.lower_ascii())
    } else if not word.is_empty() {
      words.push(replace(edit word, ""))
    }
  }

  words
}

// Accepts "ropes" for rope, and "zigzag" for zigzags.
pub fn detail_named(word: Str) -> Detail? {
  Detail.from_name(word) else Detail.from_name(word.trim_suffix("s")) else singular_detail(word)
}

// "Star", "heart" and "wave" are left out, since an open question may use them in another sense, as
// in "what was the star of the sticker?"
table singular_detail(word: Str) -> Detail? {
  "mountain" => :mountains
  "pyramid"  => :pyramids
  "zigzag"   => :zigzags
  "chain"    => :chains
  else       => none
}

pub table feature_named(word: Str) -> Feature? {
  "animal" or "creature"                      => :animal
  "hat" or "head" or "wearing" or "wear"      => :hat
  "prop" or "holding" or "hold" or "carrying" => :prop
  "ride" or "riding" or "vehicle"             => :ride
  "backdrop" or "background" or "sky" or "scenery" => :backdrop
  "border" or "edge" or "frame"               => :border
  else                                        => none
}

// These two pick out some of the features' words. "Ride" is both an object and a verb.
pub fn is_object(word: Str) -> Bool { word is "hat" | "prop" | "ride" | "vehicle" }

pub fn is_verb(word: Str) -> Bool {
  word is "carrying" | "hold" | "holding" | "ride" | "riding" | "wear" | "wearing"
}

// The words that are allowed in a sentence, but name nothing. An apostrophe splits a word, so
// "it's" and "wasn't" arrive in pieces: hence "s", "t", "couldn", "didn", "wasn" and "weren".
pub const filler_words: Set<Text> = Set.of(split_words("""
  a about an and any anything are around ask at be behind by can could couldn did didn do does had
  has have he her him his i if in is it its kind like look looked made maybe me of on one or over
  perhaps please recall remember s saw see she sort sticker suggest surely t tell that the there
  think to under was wasn were weren what whether which with you your
  """))

pub fn is_place(word: Str) -> Bool {
  word is "around" | "behind" | "by" | "in" | "on" | "over" | "under" | "with"
}

pub fn is_determiner(word: Str) -> Bool { word is "her" | "his" | "its" | "that" | "the" | "your" }

pub fn is_article(word: Str) -> Bool { word is "a" | "an" | "any" | "one" }

// A line with one of these asks to be told something, so it may not mean to suggest a detail.
pub fn is_open_ended(word: Str) -> Bool { word is "what" | "which" | "anything" }

// Any other filler word could ask something new, as "Len, did you see it?" does.
pub fn fits_short_form(word: Str) -> Bool {
  claim if result { not is_topic_word(word) }

  Collector.from_name(word) is not none
    or word is "about" | "and" | "ask" | "please" | "what" | "you"
}

pub spec fn is_topic_word(word: Str) -> Bool {
  detail_named(word) is not none or feature_named(word) is not none
}
