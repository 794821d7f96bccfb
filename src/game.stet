// What the collectors believe, and the only ways in which that can change.
import arrays
import ./collectors { Collector, Strength, gives_way }
import ./deal { Deal, Flourish, Meeting }
import ./sticker { Detail, Feature }

// How a memory got into somebody's head. The numbers index the game's exchanges and conversations.
pub type Source = glimpse | mistake | question(Size) | conversation(Size)

pub data Memory { detail: Detail, flourish: Flourish, strength: Strength, source: Source }

pub type Question = open(Feature) | leading(Detail)

// An answer holds only what the player hears, so it can't give away where a memory came from.
pub type Answer =
  | blank
  | gist(Text)
  | named(Detail)
  | agreed(Detail, Flourish)
  | corrected(Detail, Flourish)

pub data Exchange { collector: Collector, question: Question, answer: Answer }

// One collector told another a memory, on the evening of `day`. It may not have been believed.
pub data Conversation { day: Size, speaker: Collector, listener: Collector, told: Memory }

pub type Game {
  pub readonly deal: Deal,
  minds: [[Memory; 6]; 5],  // by collector, and then by feature
  topics: [Feature; 5],     // what each collector will bring up when they next meet another
  pub readonly day: Size = 0,
  pub readonly exchanges: List<Exchange> = [],
  pub readonly conversations: List<Conversation> = [],
}
  // The real sticker never changes, and nor does the record of what people first recalled.
  claim every method { identical(@deal, old @deal) }

pub fn Game.new(take deal: Deal) -> Game {
  minds: [[Memory; 6]; 5] = arrays.filled_by(who => {
    arrays.filled_by(what => childhood_memory(deal, Collector.all[who], Feature.all[what]))
  })

  topics = arrays.map(deal.witnesses, witness => witness.best_seen)
  Game { deal, minds, topics }
}

fn childhood_memory(deal: Deal, collector: Collector, feature: Feature) -> Memory {
  recalled = deal.recollection(collector, feature)
  is_true = deal.sticker.shows(recalled.detail)
  Memory {
    detail: recalled.detail,
    flourish: if is_true {
      deal.real_flourish(feature)
    } else {
      deal.imagined_flourish(collector, feature)
    },
    strength: recalled.strength,
    source: if is_true { :glimpse } else { :mistake },
  }
}

pub fn Game.memory(self, collector: Collector, feature: Feature) -> Memory {
  @minds[Int(collector)][Int(feature)]
}

pub fn Question.feature(self) -> Feature {
  match self {
    :open(feature) => feature
    :leading(detail) => detail.feature
  }
}

pub fn Game.ask(edit self, collector: Collector, question: Question) -> Answer {
  // An open question changes no memory, and not even what people will talk about.
  claim if question is :open(_) { @minds == old @minds and @topics == old @topics }

  // The record has exactly the questions that were asked.
  claim @exchanges == old @exchanges + [Exchange { collector, question, answer: result }]

  before = @memory(collector, question.feature())
  answer = match question {
    :open(_) => before.open_answer()
    :leading(detail) => {
      suggestion = Memory {
        detail,
        flourish: @deal.imagined_flourish(collector, detail.feature),
        strength: :strong,
        source: :question(@exchanges.size),
      }

      after = before.after_hearing(suggestion, collector)
      @minds[Int(collector)][Int(detail.feature)] = after
      @topics[Int(collector)] = detail.feature
      after.vivid_answer(detail)
    }
  }

  @exchanges.push(Exchange { collector, question, answer })
  answer
}

pub fn Game.is_last_day(self) -> Bool { @day >= @deal.evenings.size }

// Lets the collectors chat, starts the next day and returns who met.
pub fn Game.pass_evening(edit self) -> List<Meeting> {
  require not @is_last_day()

  meetings = @deal.evenings[@day]
  for meeting in meetings {
    // The guest arrives with a topic, whatever the host says first.
    guest_topic = @topics[Int(meeting.guest)]
    @tell(meeting.host, meeting.guest, @topics[Int(meeting.host)])
    @tell(meeting.guest, meeting.host, guest_topic)
  }

  @day += 1
  meetings
}

fn Game.tell(edit self, speaker: Collector, listener: Collector, topic: Feature) {
  told = @memory(speaker, topic)
  before = @memory(listener, topic)
  heard = Memory { ..told, source: :conversation(@conversations.size) }
  after = before.after_hearing(heard, listener)
  @conversations.push(Conversation { day: @day, speaker, listener, told })
  @minds[Int(listener)][Int(topic)] = after

  // Somebody who has just been won over can't wait to tell the next person.
  if after.detail != before.detail { @topics[Int(listener)] = topic }
}

fn Memory.open_answer(self) -> Answer {
  match @strength {
    :faint => :blank
    :hazy | :fair => :gist(@detail.gist)
    :strong => :named(@detail)
  }
}

fn Memory.vivid_answer(self, suggested: Detail) -> Answer {
  if @detail == suggested { :agreed(@detail, @flourish) } else { :corrected(@detail, @flourish) }
}

// A memory that gives way is replaced by what was heard. One that agrees with it, or stands up to
// it, has been brought back to mind. Either way, its owner is now certain.
fn Memory.after_hearing(self, heard: Memory, owner: Collector) -> Memory {
  is_replaced = heard.detail != @detail and gives_way(owner.temper, @strength)
  kept = if is_replaced { heard } else { self }
  Memory { ..kept, strength: :strong }
}
