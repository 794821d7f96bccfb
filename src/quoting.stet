// The quotes that the player has chosen for the article. They hold only what the player was told.
import ./collectors { Collector }
import ./deal { Flourish }
import ./game { Exchange }
import ./sticker { Detail, Feature }
import ./voices { flourish_text }

pub data Quote { collector: Collector, detail: Detail, flourish: Flourish }

pub type Quotes { by_feature: [Quote?; 6] = [none; 6] }

pub fn Quotes.new() -> Quotes { Quotes {} }

pub fn Quotes.on(self, feature: Feature) -> Quote? { @by_feature[Int(feature)] }

// In the features' order.
pub fn Quotes.all(self) -> List<Quote> { Feature.all.filter_map(feature => @on(feature)) }

pub fn Quotes.choose(edit self, quote: Quote) { @by_feature[Int(quote.detail.feature)] = quote }

pub fn Quotes.remove(edit self, feature: Feature) { @by_feature[Int(feature)] = none }

// A vivid reply leaves its speaker sure, so any later one about that feature says the same.
pub fn find_quote(exchanges: [Exchange], collector: Collector, feature: Feature) -> Quote? {
  for exchange in exchanges {
    if exchange.answer is :agreed(detail, flourish) | :corrected(detail, flourish)
        and exchange.collector == collector
        and detail.feature == feature {
      return Quote { collector, detail, flourish }
    }
  }

  none
}

pub fn quoting_line(quote: Quote) -> Text {
  extra = flourish_text(quote.detail.feature, quote.flourish)
  "Quoting {quote.collector.first_name} on the {quote.detail.name}: \"{extra}.\""
}
