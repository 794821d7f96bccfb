// What the collectors believe, and the only ways in which that can change.
import ./collectors { Collector, Strength, by_collector, gives_way }
import ./deal { Deal, Flourish, Meeting }
import ./sticker { Detail, Feature, Sticker, by_feature }

// How a memory got into somebody's head. The numbers index the game's exchanges and conversations.
pub type Source = glimpse | mistake | question(Size) | conversation(Size)

pub data Memory { detail: Detail, flourish: Flourish, strength: Strength, source: Source }

pub type Question = open(Feature) | leading(Detail)

// An answer holds only what the player hears, so it can't give away where a memory came from.
pub type Answer =
  | blank
  | gist(Text)
  | named(Detail)
  | agreed(Detail, Flourish)
  | corrected(Detail, Flourish)

pub data Exchange { day: Size, collector: Collector, question: Question, answer: Answer }

// One collector told another a memory, on the evening of `day`. It may not have been believed.
pub data Conversation { day: Size, speaker: Collector, listener: Collector, told: Memory }

// A leading question made a collector sure of the mistake that they'd had from the start. That's a
// secret until the envelope is opened, so it's kept apart from the question's `Exchange`.
pub data Confirmation { day: Size, collector: Collector, detail: Detail }

// What the player hears of a conversation: its topic, but not what was said.
pub data Chat { day: Size, speaker: Collector, listener: Collector, topic: Feature }

// All that the player has learned from the interviews and the evenings.
pub data Notes { day: Size, exchanges: List<Exchange>, chats: List<Chat> }

pub type Game {
  pub readonly deal: Deal,
  minds: [[Memory; 6]; 5],  // by collector, and then by feature
  topics: [Feature; 5],     // what each collector will bring up when they next meet another
  pub readonly day: Size = 0,
  pub readonly exchanges: List<Exchange> = [],
  pub readonly conversations: List<Conversation> = [],
  pub readonly confirmations: List<Confirmation> = [],
}
  // The real sticker never changes, and nor does the record of what people first recalled.
  claim every method { identical(@deal, old @deal) }

  // A strong memory is never overwritten.
  claim every method {
    every collector: Collector, feature: Feature {
      was = (old self).memory(collector, feature)
      if was.strength == :strong { @memory(collector, feature) == was }
    }
  }

  // What's held against the player is never forgotten.
  claim every method {
    every collector: Collector, feature: Feature {
      if (old self).is_players_doing(collector, feature) { @is_players_doing(collector, feature) }
    }
  }

  // Only asking adds to the record of questions, and only an evening adds to that of chats.
  claim every method except [ask] { @exchanges == old @exchanges }
  claim every method except [ask] { @confirmations == old @confirmations }
  claim every method except [pass_evening, tell] {
    @conversations == old @conversations and @day == old @day
  }

  // No question is dated in the future, and the days end with the deal's evenings.
  claim every exchange in @exchanges { exchange.day <= @day }
  claim @day <= @deal.evenings.size

  // Every chat was between two people whom the deal brought together that evening.
  claim every conversation in @conversations {
    have_met(@deal, conversation.day, conversation.speaker, conversation.listener)
  }

  // A memory that isn't strong is still the one from childhood.
  claim every collector: Collector, feature: Feature {
    memory = @minds[Int(collector)][Int(feature)]
    memory.strength == :strong or memory.detail == @deal.recollection(collector, feature).detail
  }

  // Every memory is backed by the record, and so was every memory that was ever passed on.
  claim every collector: Collector, feature: Feature {
    memory = @minds[Int(collector)][Int(feature)]
    memory.detail.feature == feature
      and is_backed(collector, memory, @day, @deal, @exchanges, @conversations)
  }
  claim every index, chat in @conversations {
    is_backed(chat.speaker, chat.told, chat.day, @deal, @exchanges, @conversations)
      and if chat.told.source is :conversation(earlier) { earlier < index }
  }

  // Whoever gave a vivid reply is still sure of its detail and its little extra.
  claim every exchange in @exchanges {
    if exchange.answer is :agreed(detail, flourish) | :corrected(detail, flourish) {
      memory = @minds[Int(exchange.collector)][Int(detail.feature)]
      (memory.detail, memory.flourish, memory.strength) == (detail, flourish, :strong)
    }
  }

  // The player really suggested each confirmed mistake, to that collector, on that day.
  claim every confirmed in @confirmations { was_suggested(confirmed, @exchanges) }

  // It's the one that they had from the start, and they're still sure of it.
  claim every confirmed in @confirmations {
    memory = @minds[Int(confirmed.collector)][Int(confirmed.detail.feature)]
    confirmed.detail == @deal.recollection(confirmed.collector, confirmed.detail.feature).detail
      and not @deal.sticker.shows(confirmed.detail)
      and (memory.detail, memory.strength) == (confirmed.detail, :strong)
  }

spec fn was_suggested(confirmed: Confirmation, exchanges: [Exchange]) -> Bool {
  any exchange in exchanges {
    (exchange.day, exchange.collector) == (confirmed.day, confirmed.collector)
      and exchange.question == :leading(confirmed.detail)
      and exchange.answer is :agreed(_, _)
  }
}

spec fn have_met(deal: Deal, day: Size, one: Collector, other: Collector) -> Bool {
  day < deal.evenings.size
    and (deal.evenings[day].has(Meeting { host: one, guest: other })
      or deal.evenings[day].has(Meeting { host: other, guest: one }))
}

// Whether the source that a memory names had really given that detail to that collector by `day`.
// Only a glimpse gives the real flourish, and a chat passes on the one that was told.
spec fn is_backed(
  owner: Collector,
  memory: Memory,
  day: Size,
  deal: Deal,
  exchanges: [Exchange],
  conversations: [Conversation],
) -> Bool {
  detail = memory.detail
  was_recalled = deal.recollection(owner, detail.feature).detail == detail
  has_real_flourish = memory.flourish == deal.real_flourish(detail.feature)
  match memory.source {
    :glimpse => was_recalled and deal.sticker.shows(detail) and has_real_flourish
    :mistake => was_recalled and not deal.sticker.shows(detail) and not has_real_flourish
    :question(index) => not was_recalled
      and not has_real_flourish
      and index < exchanges.size
      and exchanges[index].answer is :agreed(_, _)
      and exchanges[index].day <= day
      and exchanges[index].collector == owner
      and exchanges[index].question == :leading(detail)
    :conversation(index) => index < conversations.size
      and conversations[index].day <= day
      and conversations[index].listener == owner
      and conversations[index].told.detail == detail
      and conversations[index].told.flourish == memory.flourish
  }
}

pub fn Game.new(take deal: Deal) -> Game {
  // Everybody starts with just what they were dealt, so a fair deal makes a fair game.
  claim identical(result.deal, old deal)
  claim every collector: Collector, feature: Feature {
    memory = result.memory(collector, feature)
    dealt = result.deal.witnesses[Int(collector)].recollections[Int(feature)]
    memory.detail == dealt.detail and memory.strength == dealt.strength
  }

  // Nothing has happened yet.
  claim result.day == 0 and result.exchanges.is_empty() and result.conversations.is_empty()
  claim result.confirmations.is_empty()

  minds = by_collector(owner => by_feature(feature => childhood_memory(deal, owner, feature)))
  topics = by_collector(owner => deal.witnesses[Int(owner)].best_seen)
  Game { deal, minds, topics }
}

fn childhood_memory(deal: Deal, collector: Collector, feature: Feature) -> Memory {
  claim result.detail.feature == feature and is_backed(collector, result, 0, deal, [], [])

  recalled = deal.recollection(collector, feature)
  is_true = deal.sticker.shows(recalled.detail)
  Memory {
    detail: recalled.detail,
    flourish: if is_true {
      deal.real_flourish(feature)
    } else {
      deal.imagined_flourish(collector, feature)
    },
    strength: recalled.strength,
    source: if is_true { :glimpse } else { :mistake },
  }
}

pub fn Game.memory(self, collector: Collector, feature: Feature) -> Memory {
  @minds[Int(collector)][Int(feature)]
}

pub fn Question.feature(self) -> Feature {
  match self {
    :open(feature) => feature
    :leading(detail) => detail.feature
  }
}

pub fn Game.ask(edit self, collector: Collector, question: Question) -> Answer {
  // An open question changes no memory, and not even what people will talk about.
  claim if question is :open(_) { @minds == old @minds and @topics == old @topics }

  // It gets the detail of a strong memory, the gist of a fair one, and nothing from the rest.
  spec was = (old self).memory(collector, question.feature())
  claim if question is :open(_) {
    match result {
      :named(detail) => was.strength == :strong and detail == was.detail
      :gist(gist) => was.strength == :fair and gist == was.detail.gist
      :blank => was.strength is :faint | :hazy
      :agreed(_, _) | :corrected(_, _) => false
    }
  }

  // A leading question gets what they believe afterward, and a yes only if that was suggested.
  claim if question is :leading(suggested) {
    now = @memory(collector, suggested.feature)
    match result {
      :agreed(detail, flourish) =>
        detail == suggested and detail == now.detail and flourish == now.flourish
      :corrected(detail, flourish) =>
        detail != suggested and detail == now.detail and flourish == now.flourish
      :named(_) | :gist(_) | :blank => false
    }
  }

  // It plants a different detail just where their memory gives way. Either way, they're now sure.
  claim if question is :leading(suggested) {
    now = @memory(collector, suggested.feature)
    if suggested != was.detail and gives_way(collector.temper, was.strength) {
      now.detail == suggested and now.strength == :strong
    } else {
      now == Memory { ..was, strength: :strong }
    }
  }

  // A leading question can only change the memory that it's about.
  claim every other: Collector, feature: Feature {
    if other != collector or feature != question.feature() {
      @memory(other, feature) == (old self).memory(other, feature)
    }
  }

  // The record has exactly the questions that were asked.
  claim @exchanges == old @exchanges + [Exchange { day: @day, collector, question, answer: result }]

  // It confirms a mistake just if it names what they've had wrong from the start, and they weren't
  // yet sure of it.
  claim if question is :leading(suggested)
      and suggested == @deal.recollection(collector, suggested.feature).detail
      and not @deal.sticker.shows(suggested)
      and was.strength != :strong {
    @confirmations
      == old @confirmations + [Confirmation { day: @day, collector, detail: suggested }]
  } else {
    @confirmations == old @confirmations
  }

  // A yes that changed their mind, or made them surer of a falsehood, is always held against you.
  claim if result is :agreed(detail, _) {
    if detail != was.detail or (was.strength != :strong and not @deal.sticker.shows(detail)) {
      @is_players_doing(collector, detail.feature)
    }
  }

  before = @memory(collector, question.feature())
  answer = match question {
    :open(_) => before.open_answer()
    :leading(detail) => {
      suggestion = Memory {
        detail,
        flourish: @deal.imagined_flourish(collector, detail.feature),
        strength: :strong,
        source: :question(@exchanges.size),
      }

      if before.is_mistake_confirmed_by(detail, @deal.sticker) {
        @confirmations.push(Confirmation { day: @day, collector, detail })
      }

      after = before.after_hearing(suggestion, collector)
      @minds[Int(collector)][Int(detail.feature)] = after
      @topics[Int(collector)] = detail.feature
      after.vivid_answer(detail)
    }
  }

  @exchanges.push(Exchange { day: @day, collector, question, answer })
  answer
}

pub fn Game.notes(self) -> Notes {
  chats = @conversations.map(each => Chat {
    day: each.day,
    speaker: each.speaker,
    listener: each.listener,
    topic: each.told.detail.feature,
  })

  Notes { day: @day, exchanges: @exchanges, chats }
}

pub fn Game.last_question(self) -> Question? { @exchanges.last()?.question }

pub fn Game.asked_today(self) -> Int { @exchanges.count(exchange => exchange.day == @day) }

pub fn Game.is_last_day(self) -> Bool { @day >= @deal.evenings.size }

// Lets the collectors chat, starts the next day and returns who met.
pub fn Game.pass_evening(edit self) -> List<Meeting> {
  require not @is_last_day()
  claim result == @deal.evenings[old @day] and @day == old @day + 1

  // The record gains two chats for each meeting, one each way, and nothing else.
  claim records_evening(old @conversations, @conversations, old @day, result)

  meetings = @deal.evenings[@day]
  for meeting in meetings {
    // The guest arrives with a topic, whatever the host says first.
    guest_topic = @topics[Int(meeting.guest)]
    @tell(meeting.host, meeting.guest, @topics[Int(meeting.host)])
    @tell(meeting.guest, meeting.host, guest_topic)
  }

  @day += 1
  meetings
}

spec fn records_evening(
  before: [Conversation],
  after: [Conversation],
  day: Size,
  meetings: [Meeting],
) -> Bool {
  after.size == before.size + 2 * meetings.size
    and after[..before.size] == before
    and every index, meeting in meetings {
      first = after[before.size + 2 * index]
      second = after[before.size + 2 * index + 1]
      (first.day, first.speaker, first.listener) == (day, meeting.host, meeting.guest)
        and (second.day, second.speaker, second.listener) == (day, meeting.guest, meeting.host)
    }
}

fn Game.tell(edit self, speaker: Collector, listener: Collector, topic: Feature) {
  proved require have_met(@deal, @day, speaker, listener)

  // The record has just what the speaker believed at that moment.
  claim @day == old @day
  claim @conversations
    == old @conversations
      + [Conversation { day: @day, speaker, listener, told: (old self).memory(speaker, topic) }]

  told = @memory(speaker, topic)
  before = @memory(listener, topic)
  heard = Memory { ..told, source: :conversation(@conversations.size) }
  after = before.after_hearing(heard, listener)
  @conversations.push(Conversation { day: @day, speaker, listener, told })
  @minds[Int(listener)][Int(topic)] = after

  // Somebody who has just been won over can't wait to tell the next person.
  if after.detail != before.detail { @topics[Int(listener)] = topic }
}

// Returns none unless the player made that collector sure of their own mistake about that feature.
pub fn Game.confirmation(self, collector: Collector, feature: Feature) -> Confirmation? {
  claim if result is some(confirmed) {
    (confirmed.collector, confirmed.detail.feature) == (collector, feature)
      and was_suggested(confirmed, @exchanges)
  }

  @confirmations.first_where(each => each.collector == collector and each.detail.feature == feature)
}

// Whether a question to that collector planted that memory, or confirmed it as a mistake.
pub spec fn Game.is_players_doing(self, collector: Collector, feature: Feature) -> Bool {
  memory = @memory(collector, feature)
  (memory.source is :question(_) and memory.strength == :strong) or any each in @confirmations {
    each.collector == collector and each.detail.feature == feature
  }
}

pub type Origin = glimpse | mistake | question(Size)

// A memory's history. It began in the head of `first_owner`, and `route` lists the conversations
// that carried it from there, in order.
pub data Trail { first_owner: Collector, origin: Origin, route: List<Conversation> }

pub fn Game.trail(self, collector: Collector, feature: Feature) -> Trail {
  spec detail = @memory(collector, feature).detail
  spec recalled = @deal.recollection(result.first_owner, feature).detail
  claim terminates

  // A false memory began as an original mistake, or as a leading question that named that detail.
  claim match result.origin {
    :glimpse => recalled == detail and @deal.sticker.shows(detail)
    :mistake => recalled == detail and not @deal.sticker.shows(detail)
    :question(index) => index < @exchanges.size
      and @exchanges[index].collector == result.first_owner
      and @exchanges[index].question == :leading(detail)
  }

  // A memory has the real little extra just if it goes back to a glimpse.
  spec flourish = @memory(collector, feature).flourish
  claim (result.origin == :glimpse) == (flourish == @deal.real_flourish(feature))

  // The player isn't blamed for a suggestion that was turned down, or that was already believed.
  claim if result.origin is :question(index) {
    recalled != detail and @exchanges[index].answer is :agreed(_, _)
  }

  // A memory that a question planted is traced to that question.
  claim if @memory(collector, feature).source is :question(index) {
    result.origin == :question(index)
  }

  // Conversations between people who really met carried that detail all the way to this collector.
  claim every step in result.route { have_met(@deal, step.day, step.speaker, step.listener) }
  claim every step in result.route { @conversations.has(step) and step.told.detail == detail }
  claim is_unbroken(result.first_owner, result.route, collector)

  // It runs forward in time: the question first, and then each chat in turn. A day's questions
  // all come before its evening.
  claim if result.origin is :question(index) {
    every step in result.route { @exchanges[index].day <= step.day }
  }

  claim every index in 1..result.route.size {
    is_earlier(result.route[index - 1], result.route[index], @conversations)
  }

  var owner = collector, memory = @memory(collector, feature), route = List<Conversation>()
  loop {
    invariant memory.detail == detail and memory.flourish == flourish
    invariant if @memory(collector, feature).source is :question(_) {
      memory == @memory(collector, feature)
    }

    invariant is_backed(
      owner,
      memory,
      route.first()?.day else @day,
      @deal,
      @exchanges,
      @conversations,
    )

    // The route grows backward from the collector, and always starts at the current owner.
    invariant is_unbroken(owner, route, collector)

    // The next chat to be added came before the first one so far, which keeps the route in order.
    invariant if memory.source is :conversation(index) and not route.is_empty() {
      is_earlier(@conversations[index], route[0], @conversations)
    }

    decreases if memory.source is :conversation(index) { index + 1 } else { 0 }

    origin: Origin = match memory.source {
      :glimpse => :glimpse
      :mistake => :mistake
      :question(index) => :question(index)
      :conversation(index) => {
        conversation = @conversations[index]
        route.insert(0, conversation)
        owner = conversation.speaker
        memory = conversation.told
        continue
      }
    }

    return Trail { first_owner: owner, origin, route }
  }
}

// Whether each listener is the next speaker, from `first` to `last`.
spec fn is_unbroken(first: Collector, route: [Conversation], last: Collector) -> Bool {
  if route.is_empty() { return first == last }
  route[0].speaker == first
    and route[route.size - 1].listener == last
    and every index in 1..route.size { route[index - 1].listener == route[index].speaker }
}

// Whether one chat came before another, both by their dates and by their places in the record.
spec fn is_earlier(one: Conversation, other: Conversation, record: [Conversation]) -> Bool {
  one.day <= other.day and any index, chat in record { chat == other and record[..index].has(one) }
}

fn Memory.open_answer(self) -> Answer {
  match @strength {
    :faint | :hazy => :blank
    :fair => :gist(@detail.gist)
    :strong => :named(@detail)
  }
}

fn Memory.vivid_answer(self, suggested: Detail) -> Answer {
  if @detail == suggested { :agreed(@detail, @flourish) } else { :corrected(@detail, @flourish) }
}

// A weak memory is still the one from childhood, so a false one is an original mistake.
fn Memory.is_mistake_confirmed_by(self, suggested: Detail, real: Sticker) -> Bool {
  @strength != :strong and @detail == suggested and not real.shows(@detail)
}

// A memory that gives way is replaced by what was heard. One that agrees with it, or stands up to
// it, has been brought back to mind. Either way, its owner is now certain.
fn Memory.after_hearing(self, heard: Memory, owner: Collector) -> Memory {
  is_replaced = heard.detail != @detail and gives_way(owner.temper, @strength)
  kept = if is_replaced { heard } else { self }
  Memory { ..kept, strength: :strong }
}
