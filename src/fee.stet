// What each quote turns out to be. That's a secret until the envelope is opened.
import ./collectors { Collector }
import ./game { Game }
import ./quoting { Quote }
import ./sticker { Sticker }

// A made-up quote is put down to the memory's first owner.
pub type Verdict = cut | real | mistaken(Collector) | planted(Collector, day: Size)

// A vivid reply leaves its speaker sure for good, so they still have the memory that's quoted.
pub fn judge(quote: Quote, game: Game, filed: Sticker) -> Verdict {
  if not filed.shows(quote.detail) { return :cut }
  trail = game.trail(quote.collector, quote.detail.feature)
  match trail.origin {
    :glimpse => :real
    :mistake => :mistaken(trail.first_owner)
    :question(index) => :planted(trail.first_owner, game.exchanges[index].day)
  }
}
