// The player's notes. They hold only what the player was told.
import ./calendar { day_name }
import ./game { Exchange, Game }
import ./page { Page }
import ./sticker { Feature }
import ./voices { flourish_text }

pub fn all_notes(edit page: Page, game: Game) {
  for feature in Feature.all { feature_notes(edit page, game, feature) }
}

pub fn feature_notes(edit page: Page, game: Game, feature: Feature) {
  page.paragraph(feature.name.upper_ascii())
  if not game.exchanges.any(exchange => exchange.question.feature() == feature) {
    page.line("  You haven't asked.")
  }

  for day in 0..=game.day {
    date = day_name(day)[..3]
    for exchange in game.exchanges {
      if exchange.day == day and exchange.question.feature() == feature {
        page.item("  {date}  {exchange.collector.first_name.pad_end(7)}", summary(exchange))
      }
    }

    for conversation in game.conversations {
      if conversation.day == day and conversation.told.detail.feature == feature {
        speaker = conversation.speaker.first_name
        page.line("  {date}  ({speaker} talked to {conversation.listener.first_name} about it.)")
      }
    }
  }
}

fn summary(exchange: Exchange) -> Text {
  asked = match exchange.question {
    :open(_) => "open:"
    :leading(detail) => "{detail.name}?"
  }

  answered = match exchange.answer {
    :blank => "can't remember"
    :gist(gist) => gist
    :named(detail) => "{detail.phrase}"
    :agreed(detail, flourish) => "Yes. {flourish_text(detail.feature, flourish)}."
    :corrected(detail, flourish) =>
      "No, {detail.phrase}. {flourish_text(detail.feature, flourish)}."
  }

  "{asked} {answered}"
}
