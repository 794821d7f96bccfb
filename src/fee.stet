// What each quote turns out to be, and what the article pays. Both are secrets until the envelope
// is opened.
import ./collectors { Collector }
import ./game { Game }
import ./quoting { Quote, Quotes, was_said }
import ./sticker { Feature, Sticker, by_feature }

pub const pounds_per_right_feature = 10
pub const pounds_per_real_quote = 5
pub const pounds_lost_per_made_up_quote = 10
pub const pounds_for_cover = 30

// A made-up quote is put down to the memory's first owner.
pub type Verdict = cut | real | mistaken(Collector) | planted(Collector, day: Size)

// A vivid reply leaves its speaker sure for good, so they still have the memory that's quoted.
pub fn judge(quote: Quote, game: Game, filed: Sticker) -> Verdict {
  proved require was_said(quote, game.exchanges)
  claim (result == :cut) == (filed.detail(quote.detail.feature) != quote.detail)

  // A printed quote is called real just when its little extra is on the real sticker.
  claim if result != :cut { (result == :real) == has_real_extra(quote, game) }

  // A false detail is never called real.
  claim if result == :real { game.deal.sticker.shows(quote.detail) }

  // The player is only blamed for a detail that they suggested, to that person, on that day.
  claim if result is :planted(first, day) {
    any exchange in game.exchanges {
      (exchange.day, exchange.collector) == (day, first)
        and exchange.question == :leading(quote.detail)
    }
  }

  // A collector is only blamed for a detail that they had wrong from the start.
  claim if result is :mistaken(first) {
    game.deal.recollection(first, quote.detail.feature).detail == quote.detail
      and not game.deal.sticker.shows(quote.detail)
  }

  if not filed.shows(quote.detail) { return :cut }
  trail = game.trail(quote.collector, quote.detail.feature)
  match trail.origin {
    :glimpse => :real
    :mistake => :mistaken(trail.first_owner)
    :question(index) => :planted(trail.first_owner, game.exchanges[index].day)
  }
}

spec fn has_real_extra(quote: Quote, game: Game) -> Bool {
  quote.flourish == game.deal.flourishes[Int(quote.detail.feature)]
}

// What the magazine pays for, or charges for. A cut quote isn't counted.
pub data Article { right: Int, real_quotes: Int, made_up_quotes: Int, has_cover: Bool }

pub fn assess(game: Game, filed: Sticker, quotes: Quotes) -> Article {
  proved require quotes.were_said(game.exchanges)

  // Each printed quote counts once: as real if its little extra is on the sticker, or as made up.
  claim result.real_quotes == Feature.all.count(each => {
    quotes.on(each) is some(quote) and filed.shows(quote.detail) and has_real_extra(quote, game)
  })

  claim result.made_up_quotes == Feature.all.count(each => {
    quotes.on(each) is some(quote) and filed.shows(quote.detail) and not has_real_extra(quote, game)
  })

  // The cover goes just to an article that prints a quote with the rumored detail.
  claim result.has_cover == any feature: Feature {
    quotes.on(feature) is some(quote)
      and filed.shows(quote.detail)
      and quote.detail == game.deal.rumor
  }

  verdicts = by_feature(feature => quotes.on(feature).map(quote => judge(quote, game, filed)))
  rumor = game.deal.rumor
  Article {
    right: Feature.all.count(feature => game.deal.sticker.shows(filed.detail(feature))),
    real_quotes: verdicts.count(verdict => verdict is some(:real)),
    made_up_quotes: verdicts.count(verdict => verdict is some(:mistaken(_) | :planted(_, _))),
    has_cover: filed.shows(rumor) and quotes.on(rumor.feature)?.detail == rumor,
  }
}

// Each part is in pounds, and a loss is negative.
pub data Fee { description: Int, real_quotes: Int, made_up_quotes: Int, cover: Int }

pub fn Article.fee(self) -> Fee {
  Fee {
    description: pounds_per_right_feature * @right,
    real_quotes: pounds_per_real_quote * @real_quotes,
    made_up_quotes: -pounds_lost_per_made_up_quote * @made_up_quotes,
    cover: if @has_cover { pounds_for_cover } else { 0 },
  }
}

pub fn Fee.total(self) -> Int {
  max(@description + @real_quotes + @made_up_quotes + @cover, 0)
}
