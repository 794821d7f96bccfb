// What each quote turns out to be, and what the article pays. Both are secrets until the envelope
// is opened.
import ./collectors { Collector }
import ./game { Game }
import ./quoting { Quote, Quotes }
import ./sticker { Feature, Sticker }

pub const pounds_per_right_feature = 10
pub const pounds_per_real_quote = 5
pub const pounds_lost_per_made_up_quote = 10
pub const pounds_for_cover = 30

// A made-up quote is put down to the memory's first owner.
pub type Verdict = cut | real | mistaken(Collector) | planted(Collector, day: Size)

// A vivid reply leaves its speaker sure for good, so they still have the memory that's quoted.
pub fn judge(quote: Quote, game: Game, filed: Sticker) -> Verdict {
  if not filed.shows(quote.detail) { return :cut }
  trail = game.trail(quote.collector, quote.detail.feature)
  match trail.origin {
    :glimpse => :real
    :mistake => :mistaken(trail.first_owner)
    :question(index) => :planted(trail.first_owner, game.exchanges[index].day)
  }
}

// What the magazine pays for, or charges for. A cut quote isn't counted.
pub data Article { right: Int, real_quotes: Int, made_up_quotes: Int, has_cover: Bool }

pub fn assess(game: Game, filed: Sticker, quotes: Quotes) -> Article {
  verdicts = quotes.all().map(quote => judge(quote, game, filed))
  rumor = game.deal.rumor
  Article {
    right: Feature.all.count(feature => game.deal.sticker.shows(filed.detail(feature))),
    real_quotes: verdicts.count(verdict => verdict is :real),
    made_up_quotes: verdicts.count(verdict => verdict is :mistaken(_) | :planted(_, _)),
    has_cover: filed.shows(rumor) and quotes.on(rumor.feature)?.detail == rumor,
  }
}

// Each part is in pounds, and a loss is negative.
pub data Fee { description: Int, real_quotes: Int, made_up_quotes: Int, cover: Int }

pub fn Article.fee(self) -> Fee {
  Fee {
    description: pounds_per_right_feature * @right,
    real_quotes: pounds_per_real_quote * @real_quotes,
    made_up_quotes: -pounds_lost_per_made_up_quote * @made_up_quotes,
    cover: if @has_cover { pounds_for_cover } else { 0 },
  }
}

pub fn Fee.total(self) -> Int {
  max(@description + @real_quotes + @made_up_quotes + @cover, 0)
}
