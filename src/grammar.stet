// Decides what a feature's word is doing in a sentence. "Hat" is the topic of "what was the hat?",
// but in "what was under the hat?" it only points to something else.
import ./collectors { Collector }
import ./vocabulary {
  feature_named, filler_words, is_article, is_determiner, is_object, is_place, is_verb,
}

pub type Role =
  | topic    // the sentence is about that feature
  | pronoun  // it only stands for "it", as "the animal" may
  | pointer  // it points to something that the sentence doesn't name

pub type Sentence {
  words: [Text],

  // Where the last detail is. An unknown word counts as one, since it may be a misspelled detail,
  // and the player should then be told about that word and not about pointing.
  last_detail: Size?,
}

pub fn Sentence.new(words: [Text]) -> Sentence {
  Sentence { words, last_detail: words.find_last_where(word => may_be_detail(word)) }
}

fn may_be_detail(word: Str) -> Bool {
  not filler_words.has(word) and Collector.from_name(word) is none and feature_named(word) is none
}

// The word at `index` has to be a feature's. The first rule that fits it decides.
pub fn Sentence.role(self, index: Size) -> Role {
  (before, word, after) = (@words[..index], @words[index], @words[index + 1..])
  is_animal = feature_named(word) == :animal
  is_definite = is_determiner(before.last() else "")

  // "What was riding it?"
  if is_verb(word) and ends_with_what_was(before) { return :pointer }

  if is_animal and is_definite { return @role_of_the_animal(index) }

  // Only a thing can be pointed from. "What was in the background?" is about the background.
  is_thing = is_animal or is_object(word) or word == "head"
  if not (is_thing and is_landmark(before, after)) { return :topic }

  // "What was on its head?" is how the hat is asked about.
  if word == "head" and place_before(before) == "on" { return :topic }

  // "What was under the hat?" points away from the hat, whatever else the line names.
  if is_object(word) and is_definite { return :pointer }

  // So does "what was under a hat?", but "an umbrella over its head" names the other thing.
  if @last_detail is none { :pointer } else { :topic }
}

// The same for "the animal", "that creature" and the like, which often just mean "it".
fn Sentence.role_of_the_animal(self, index: Size) -> Role {
  (before, after) = (@words[..index], @words[index + 1..])
  next = after.first() else ""

  // "What was the animal on?"
  if starts_with_open_place(after) and @last_detail is none { return :pointer }

  // "What hat was on the animal?"
  if place_before(before) is not none { return :pronoun }

  // "What was the animal holding?", "what did the animal have on?" or "the animal's hat"
  if is_verb(next) or next is "had" | "has" | "have" | "s" { return :pronoun }

  // "Tell me about the animal on the rocket" asks about the animal. To read it as "it" would make
  // an open question suggest the rocket.
  if before.last_items(2) is ["about", _] { return :topic }

  // "Was the animal on a rocket?"
  if is_place(next) and @last_detail is some(at) and index < at { :pronoun } else { :topic }
}

// Whether the word between these says where something else is, as in "under a hat" and "what was
// the animal's hat on?", but not "did it have a hat on?"
fn is_landmark(before: [Text], after: [Text]) -> Bool {
  previous = before.last() else ""
  place_before(before) is not none
    or ((is_determiner(previous) or previous == "s") and starts_with_open_place(after))
}

fn ends_with_what_was(words: [Text]) -> Bool {
  words.last_items(2).join(" ") is "what was" | "what is" | "what s"
}

// The word of place, if the words end as "under", "under a" or "under the animal's" does.
fn place_before(words: [Text]) -> Str? {
  var end = words.size
  if end >= 2 and words[end - 1] == "s" { end -= 2 }
  if end >= 1 and (is_determiner(words[end - 1]) or is_article(words[end - 1])) { end -= 1 }
  place = try words[..end].last()
  if is_place(place) { place } else { none }
}

// Whether the words begin as "on, do you think?" does, and not as "on the sticker" or "on it".
fn starts_with_open_place(words: [Text]) -> Bool {
  beyond = words.get(1) else ""
  is_place(words.first() else "") and beyond != "it" and not is_determiner(beyond)
}
