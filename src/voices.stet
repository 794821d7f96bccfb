// How the collectors are introduced, and how they talk.
import ./collectors { Collector }
import ./deal { Flourish }
import ./game { Answer, Question }
import ./sticker { Detail, Feature }

// The portraits are the player's only clue to each collector's temper.
table portrait(collector: Collector) -> Str {
  :mabel => "a retired school cook who hates to disappoint anyone. She saw it through a bus window"
  :dev   => "a pharmacist, careful but open to reason. He saw it on a cousin's lunchbox"
  :iris  => "a former magistrate who has seldom changed her mind. She saw a teacher confiscate it"
  :len   => "a pub landlord who goes along with any good story. He nearly won it at marbles"
  :otto  => "a clock mender who thinks before he agrees. He watched it blow off the end of a pier"
}

pub fn introduction(collector: Collector, best_seen: Feature) -> Text {
  "{collector.first_name} is {portrait(collector)}, and got a good look at the {best_seen.name}."
}

pub fn question_text(question: Question) -> Text {
  match question {
    :open(feature) => feature.question
    :leading(detail) => match detail.feature {
      :animal => "It was {detail.phrase}, wasn't it?"
      :hat => "It was wearing {detail.phrase}, wasn't it?"
      :prop => "It was holding {detail.phrase}, wasn't it?"
      :ride => "It was riding {detail.phrase}, wasn't it?"
      :backdrop => "You could see {detail.phrase} behind it, couldn't you?"
      :border => "It had a border of {detail.phrase}, didn't it?"
    }
  }
}

pub fn reply(collector: Collector, answer: Answer) -> Text {
  match answer {
    :blank => blank_reply(collector)
    :gist(gist) => gist_reply(collector, gist)
    :named(detail) => named_reply(collector, detail)
    :agreed(detail, flourish) =>
      agreeing_reply(collector, detail, flourish_text(detail.feature, flourish))
    :corrected(detail, flourish) =>
      correcting_reply(collector, detail, flourish_text(detail.feature, flourish))
  }
}

table blank_reply(collector: Collector) -> Str {
  :mabel => "Oh, it's gone, love. I am sorry. Give me a hint?"
  :dev   => "I'd only be guessing."
  :iris  => "I do not recall."
  :len   => "Tip of my tongue, that. You say it and I'll know it."
  :otto  => "Hm. No. Nothing there."
}

fn gist_reply(collector: Collector, gist: Str) -> Text {
  match collector {
    :mabel => "Was it {gist}? Is that any use to you?"
    :dev => "I couldn't go further than {gist}."
    :iris => "{capitalized(gist)}. I will not be pressed."
    :len => "Ooh, {gist}. You know the sort of thing."
    :otto => "{capitalized(gist)}, possibly. It's a long time ago."
  }
}

fn named_reply(collector: Collector, detail: Detail) -> Text {
  match collector {
    :mabel => "Oh, {detail.phrase}, love."
    :dev => "{capitalized(detail.phrase)}, I'm fairly sure."
    :iris => "{capitalized(detail.phrase)}. Next question."
    :len => "Easy. {capitalized(detail.phrase)}."
    :otto => "{capitalized(detail.phrase)}. Yes."
  }
}

fn agreeing_reply(collector: Collector, detail: Detail, flourish: Str) -> Text {
  opening = capitalized(detail.phrase)
  match collector {
    :mabel => "{opening}, yes! Oh, you clever thing. {flourish}. I can smell the bubble gum!"
    :dev => "Good grief. {opening}, yes. {flourish}. How had I never mentioned that?"
    :iris => "{opening}. Quite so. {flourish}. I would say as much under oath."
    :len => "{opening}! That's it! {flourish}, clear as I see you now. You can print that."
    :otto => "Wait. Yes. {opening}. {flourish}. I am nine years old, and the wind has got it."
  }
}

fn correcting_reply(collector: Collector, detail: Detail, flourish: Str) -> Text {
  opening = capitalized(detail.phrase)
  match collector {
    :mabel =>
      "Oh, I wish I could say so, love, but it was {detail.phrase}. {flourish}. Don't be cross."
    :dev => "No, hearing you say it, that's wrong. It was {detail.phrase}. {flourish}."
    :iris => "Certainly not. {opening}. {flourish}. Kindly do not lead the witness."
    :len => "Get away! Who told you that? {opening}! {flourish}. I'd bet the pub on it."
    :otto => "No. That doesn't fit. {opening}, that fits. {flourish}. There, it all comes back."
  }
}

// Each of these has to suit all six of its feature's details.
pub fn flourish_text(feature: Feature, flourish: Flourish) -> Str {
  choices: [Str; 6] = match feature {
    :animal => [
      "It wore a spotted bow tie",
      "It had a bandage on one foot",
      "It had a medal on its chest",
      "It had mud on its face",
      "It had a striped scarf",
      "It had painted toenails",
    ]
    :hat => [
      "It was two sizes too big",
      "It had a price tag hanging off it",
      "It had a daisy stuck in it",
      "It was tied on with string",
      "There was a snail sitting on it",
      "It was on back to front",
    ]
    :prop => [
      "It had a ribbon tied around it",
      "It was bright blue",
      "A wasp had settled on it",
      "It was held in a red mitten",
      "It had a luggage label on it",
      "It was printed in shiny foil",
    ]
    :ride => [
      "It was patched up with tape",
      "It had a number seven painted on it",
      "A mouse was hitching a lift on it",
      "It was trailing tin cans",
      "It flew a little pirate flag",
      "It had a parking ticket on it",
    ]
    :backdrop => [
      "A tiny airplane was going past",
      "The whole sky was pink",
      "There was a lighthouse far off",
      "The ink had smudged there",
      "Somebody was flying a kite",
      "Three geese were flying over",
    ]
    :border => [
      "It was done in gold ink",
      "The pattern didn't quite join up",
      "It stood up off the paper",
      "It was green and orange",
      "It was printed crooked",
      "It had glitter in it",
    ]
  }

  choices[flourish]
}

fn capitalized(phrase: Str) -> Text { "{phrase[..1].upper_ascii()}{phrase[1..]}" }
