// What the collectors believe, and the only ways in which that can change.
import arrays
import ./collectors { Collector, Strength, gives_way }
import ./deal { Deal, Flourish }
import ./sticker { Detail, Feature }

// How a memory got into somebody's head. `question` is an index into the game's exchanges.
pub type Source = glimpse | mistake | question(Size)

pub data Memory { detail: Detail, flourish: Flourish, strength: Strength, source: Source }

pub type Question = open(Feature) | leading(Detail)

// An answer holds only what the player hears, so it can't give away where a memory came from.
pub type Answer =
  | blank
  | gist(Text)
  | named(Detail)
  | agreed(Detail, Flourish)
  | corrected(Detail, Flourish)

pub data Exchange { collector: Collector, question: Question, answer: Answer }

pub type Game {
  pub readonly deal: Deal,
  minds: [[Memory; 6]; 5],  // by collector, and then by feature
  pub readonly exchanges: List<Exchange> = [],
}
  // The real sticker never changes, and nor does the record of what people first recalled.
  claim every method { identical(@deal, old @deal) }

pub fn Game.new(take deal: Deal) -> Game {
  minds: [[Memory; 6]; 5] = arrays.filled_by(who => {
    arrays.filled_by(what => childhood_memory(deal, Collector.all[who], Feature.all[what]))
  })

  Game { deal, minds }
}

fn childhood_memory(deal: Deal, collector: Collector, feature: Feature) -> Memory {
  recalled = deal.recollection(collector, feature)
  is_true = deal.sticker.shows(recalled.detail)
  Memory {
    detail: recalled.detail,
    flourish: if is_true {
      deal.real_flourish(feature)
    } else {
      deal.imagined_flourish(collector, feature)
    },
    strength: recalled.strength,
    source: if is_true { :glimpse } else { :mistake },
  }
}

pub fn Game.memory(self, collector: Collector, feature: Feature) -> Memory {
  @minds[Int(collector)][Int(feature)]
}

pub fn Question.feature(self) -> Feature {
  match self {
    :open(feature) => feature
    :leading(detail) => detail.feature
  }
}

pub fn Game.ask(edit self, collector: Collector, question: Question) -> Answer {
  // An open question changes nothing in anybody's head.
  claim if question is :open(_) { @minds == old @minds }

  // The record has exactly the questions that were asked.
  claim @exchanges == old @exchanges + [Exchange { collector, question, answer: result }]

  before = @memory(collector, question.feature())
  answer = match question {
    :open(_) => before.open_answer()
    :leading(detail) => {
      suggestion = Memory {
        detail,
        flourish: @deal.imagined_flourish(collector, detail.feature),
        strength: :strong,
        source: :question(@exchanges.size),
      }

      after = before.after_hearing(suggestion, collector)
      @minds[Int(collector)][Int(detail.feature)] = after
      after.vivid_answer(detail)
    }
  }

  @exchanges.push(Exchange { collector, question, answer })
  answer
}

fn Memory.open_answer(self) -> Answer {
  match @strength {
    :faint => :blank
    :hazy | :fair => :gist(@detail.gist)
    :strong => :named(@detail)
  }
}

fn Memory.vivid_answer(self, suggested: Detail) -> Answer {
  if @detail == suggested { :agreed(@detail, @flourish) } else { :corrected(@detail, @flourish) }
}

// A memory that gives way is replaced by what was heard. One that agrees with it, or stands up to
// it, has been brought back to mind. Either way, its owner is now certain.
fn Memory.after_hearing(self, heard: Memory, owner: Collector) -> Memory {
  is_replaced = heard.detail != @detail and gives_way(owner.temper, @strength)
  kept = if is_replaced { heard } else { self }
  Memory { ..kept, strength: :strong }
}
