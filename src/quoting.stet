// The quotes that the player has chosen for the article. They hold only what the player was told.
import ./collectors { Collector }
import ./deal { Flourish }
import ./game { Exchange }
import ./sticker { Detail, Feature }
import ./voices { flourish_text }

pub data Quote { collector: Collector, detail: Detail, flourish: Flourish }

pub type Quotes { by_feature: [Quote?; 6] = [none; 6] }
  claim every feature: Feature {
    if @by_feature[Int(feature)] is some(quote) { quote.detail.feature == feature }
  }

pub fn Quotes.new() -> Quotes { Quotes {} }

pub fn Quotes.on(self, feature: Feature) -> Quote? { @by_feature[Int(feature)] }

// In the features' order.
pub fn Quotes.all(self) -> List<Quote> { Feature.all.filter_map(feature => @on(feature)) }

pub fn Quotes.choose(edit self, quote: Quote) { @by_feature[Int(quote.detail.feature)] = quote }

pub fn Quotes.remove(edit self, feature: Feature) { @by_feature[Int(feature)] = none }

// Whether that collector gave the player a vivid reply with that detail and that little extra.
pub spec fn was_said(quote: Quote, exchanges: [Exchange]) -> Bool {
  any exchange in exchanges {
    exchange.collector == quote.collector
      and (exchange.answer == :agreed(quote.detail, quote.flourish)
        or exchange.answer == :corrected(quote.detail, quote.flourish))
  }
}

pub spec fn Quotes.were_said(self, exchanges: [Exchange]) -> Bool {
  every feature: Feature {
    if @on(feature) is some(quote) { was_said(quote, exchanges) }
  }
}

// A vivid reply leaves its speaker sure, so any later one about that feature says the same.
pub fn find_quote(exchanges: [Exchange], collector: Collector, feature: Feature) -> Quote? {
  claim if result is some(quote) {
    (quote.collector, quote.detail.feature) == (collector, feature) and was_said(quote, exchanges)
  }

  // Any vivid reply can be quoted.
  claim every said: Quote {
    if (said.collector, said.detail.feature) == (collector, feature) and was_said(said, exchanges) {
      result is not none
    }
  }

  for exchange in exchanges {
    if exchange.answer is :agreed(detail, flourish) | :corrected(detail, flourish)
        and exchange.collector == collector
        and detail.feature == feature {
      return Quote { collector, detail, flourish }
    }
  }

  none
}

pub fn quoting_line(quote: Quote) -> Text {
  extra = flourish_text(quote.detail.feature, quote.flourish)
  "Quoting {quote.collector.first_name} on the {quote.detail.name}: \"{extra}.\""
}
