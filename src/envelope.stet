// The ending: the real sticker, and where every false memory came from.
import ./calendar { day_name }
import ./collectors { Collector }
import ./fee { Article, Fee, Verdict, assess, judge }
import ./game { Confirmation, Conversation, Game }
import ./page { Page }
import ./picture
import ./quoting { Quote, Quotes }
import ./sticker { Detail, Feature, Sticker }
import ./voices { flourish_text }

pub fn open(edit page: Page, game: Game, filed: Sticker, quotes: Quotes) {
  proved require quotes.were_said(game.exchanges)

  page.heading("The envelope is opened")
  page.gap()
  page.line(side_by_side("What you filed", "The real number 114"))
  real_rows = picture.draw(game.deal.sticker)
  for index, row in picture.draw(filed) { page.line(side_by_side(row, real_rows[index])) }

  for feature in Feature.all {
    explain_feature(edit page, game, filed.detail(feature))
    if quotes.on(feature) is some(quote) {
      explain_quote(edit page, quote, judge(quote, game, filed))
    }
  }

  sum_up(edit page, game, filed, assess(game, filed, quotes))
}

fn side_by_side(left: Str, right: Str) -> Text { "{left.pad_end(picture.width)}      {right}" }

// A feature's verdict and its remarks all begin in this column.
const margin = 10

fn remark(edit page: Page, text: Str, blames_player: Bool) {
  mark = if blames_player { "! " } else { "- " }
  page.item(mark.pad_start(margin), text)
}

fn explain_feature(edit page: Page, game: Game, filed: Detail) {
  feature = filed.feature
  real = game.deal.sticker.detail(feature)
  verdict = if filed == real { "Right," } else { "Wrong. You said {filed.phrase}, but" }
  flourish = flourish_text(feature, game.deal.real_flourish(feature))
  page.gap()
  label = feature.name.upper_ascii().pad_end(margin)
  page.item(label, "{verdict} it was {real.phrase}. {flourish}.")

  for collector in Collector.all {
    if original_mistake(game, collector, feature) is some(text) {
      remark(edit page, text, blames_player: false)
    }

    if game.confirmation(collector, feature) is some(confirmed) {
      remark(edit page, confirmation_text(confirmed), blames_player: true)
    }
  }

  // Each memory comes after the one that it was caught from.
  for collector in Collector.all.sorted_by(each => game.trail(each, feature).route.size) {
    if acquired_memory(game, collector, feature) is some(text) {
      remark(edit page, text, blames_player: began_with_question(game, collector, feature))
    }
  }
}

fn explain_quote(edit page: Page, quote: Quote, verdict: Verdict) {
  outcome: Text = match verdict {
    :cut => "cut, since you didn't file the {quote.detail.name}."
    :real => "real."
    :mistaken(first) => "made up. {mistaken_beginning(first)}"
    :planted(first, day) => "made up. {planted_beginning(first, day)}"
  }

  text = "{quote.collector.first_name}'s quote was {outcome}"
  remark(edit page, text, blames_player: verdict is :planted(_, _))
}

fn mistaken_beginning(first: Collector) -> Text { "It began as {first.first_name}'s mistake." }

fn planted_beginning(first: Collector, day: Size) -> Text {
  "It began with your question to {first.first_name} on {day_name(day)}."
}

table mistake_source(collector: Collector) -> Str {
  :mabel => "her grandmother's cookie tin"
  :dev   => "a poster at his dentist's"
  :iris  => "the cover of her Latin primer"
  :len   => "a fairground ride"
  :otto  => "his nursery wallpaper"
}

fn original_mistake(game: Game, collector: Collector, feature: Feature) -> Text? {
  claim (result is none)
    == game.deal.sticker.shows(game.deal.recollection(collector, feature).detail)

  recalled = game.deal.recollection(collector, feature).detail
  if game.deal.sticker.shows(recalled) { return none }
  source = mistake_source(collector)
  "{collector.first_name} was wrong from the start, with {recalled.phrase} from {source}."
}

fn confirmation_text(confirmed: Confirmation) -> Text {
  name = confirmed.collector.first_name
  "You made {name} sure of the {confirmed.detail.name} on {day_name(confirmed.day)}."
}

// Returns none for a memory that its owner always had, or that goes back to a real glimpse.
fn acquired_memory(game: Game, collector: Collector, feature: Feature) -> Text? {
  // No false memory goes unexplained: it has a story here, or it's their own original mistake.
  spec believed = game.memory(collector, feature).detail
  claim if result is none {
    game.deal.sticker.shows(believed)
      or believed == game.deal.recollection(collector, feature).detail
  }

  detail = game.memory(collector, feature).detail
  trail = game.trail(collector, feature)
  name = collector.first_name
  story = match (trail.origin, trail.route.last()) {
    (:glimpse, _) | (:mistake, none) => return none
    (:question(index), none) =>
      "You put the {detail.name} in {name}'s head on {day_name(game.exchanges[index].day)}."
    (:question(index), some(chat)) => {
      beginning = planted_beginning(trail.first_owner, game.exchanges[index].day)
      "{caught_text(collector, detail, chat)} {beginning}"
    }
    (:mistake, some(chat)) =>
      "{caught_text(collector, detail, chat)} {mistaken_beginning(trail.first_owner)}"
  }

  if game.deal.sticker.shows(detail) { return "{story} It happens to be true." }
  if game.deal.sticker.shows(game.deal.recollection(collector, feature).detail) {
    return "{story} Until then, {name} had it right."
  }

  story
}

fn caught_text(collector: Collector, detail: Detail, chat: Conversation) -> Text {
  (name, teller) = (collector.first_name, chat.speaker.first_name)
  "{name} caught the {detail.name} from {teller} on {day_name(chat.day)} evening."
}

// Whether a question planted that memory, in that collector or in somebody who passed it on.
fn began_with_question(game: Game, collector: Collector, feature: Feature) -> Bool {
  game.trail(collector, feature).origin is :question(_)
}

// Lists a detail once for each collector who believes it because of a question.
fn planted_memories(game: Game) -> List<Detail> {
  claim every collector: Collector, feature: Feature {
    if game.memory(collector, feature).source is :question(_) { not result.is_empty() }
  }

  // The claim isn't proved if this is written as a `filter` and then a `map`.
  Feature.all.flat_map(feature => Collector.all.filter_map(collector => {
    is_planted = began_with_question(game, collector, feature)
    if is_planted { game.memory(collector, feature).detail } else { none }
  }))
}

// Lists a detail once for each collector whom a question made sure of it.
fn confirmed_mistakes(game: Game) -> List<Detail> {
  claim every confirmed in game.confirmations { result.has(confirmed.detail) }

  Feature.all.flat_map(feature => {
    Collector.all.filter_map(collector => game.confirmation(collector, feature)?.detail)
  })
}

fn has_clean_hands(game: Game) -> Bool {
  // The player is cleared only if no question planted a memory or confirmed a mistake.
  claim if result {
    every collector: Collector, feature: Feature { not game.is_players_doing(collector, feature) }
  }

  planted_memories(game).is_empty() and confirmed_mistakes(game).is_empty()
}

fn sum_up(edit page: Page, game: Game, filed: Sticker, article: Article) {
  memories = planted_memories(game)
  planted = Set.of(memories).keys()
  inventions = planted.filter(detail => filed.shows(detail) and not game.deal.sticker.shows(detail))
  confirmed = Set.of(confirmed_mistakes(game)).keys()
  is_cleared = has_clean_hands(game)

  page.heading("You got {article.right} of 6 right")
  if is_cleared { page.line("You put nothing into anybody's head.") }
  if not planted.is_empty() {
    count = memories.size.with_noun("memory is", "memories are")
    page.item("", "What you put into their heads: {listed(planted)}. {count} now your work.")
  }

  if not confirmed.is_empty() {
    page.item("", "Mistakes that you made them sure of: {listed(confirmed)}.")
  }

  if not inventions.is_empty() {
    page.item("", "You printed what you had planted yourself: {listed(inventions)}.")
  }

  page.paragraph(fee_text(article.fee()))

  // An article with a made-up quote in it isn't perfect.
  merit = if article.made_up_quotes > 0 { min(article.right, 5) } else { article.right }
  page.paragraph(last_word(merit, is_cleared, not inventions.is_empty()))
}

fn fee_text(pay: Fee) -> Text {
  """
    Your fee: description {pay.description}, real quotes {pay.real_quotes},
    made-up quotes {pay.made_up_quotes}, cover {pay.cover}. That makes {pay.total()} pounds.
    """
}

fn listed(details: [Detail]) -> Text { details.map(detail => "the {detail.name}").join(", ") }

table last_word(merit: Int, is_cleared: Bool, printed_an_invention: Bool) -> Str {
  _     | _     | true => "The collectors write in to say that the proof must be a fake. They remember yours so well."
  6     | true  | _    => "Your editor frames the article. Five people have their sticker back, and it's all their own."
  6     | false | _    => "The article is perfect. But somebody is going to treasure a memory that you made."
  4..=5 | true  | _    => "The magazine runs a small correction. The collectors would all talk to you again."
  4..=5 | false | _    => "The magazine runs a small correction. Nobody can run one in the collectors' heads."
  _     | _     | _    => "Your editor moves you to the crossword. It was a lovely sticker, though nobody ever had it."
}
