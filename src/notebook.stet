// The player's notes. They hold only what the player was told.
import ./calendar { day_name }
import ./game { Exchange, Notes }
import ./page { Page }
import ./quoting { Quotes, quoting_line }
import ./sticker { Feature }
import ./voices { flourish_text }

pub fn all_notes(edit page: Page, notes: Notes, quotes: Quotes) {
  for feature in Feature.all { feature_notes(edit page, notes, quotes, feature) }
}

pub fn feature_notes(edit page: Page, notes: Notes, quotes: Quotes, feature: Feature) {
  page.paragraph(feature.name.upper_ascii())
  if not notes.exchanges.any(exchange => exchange.question.feature() == feature) {
    page.line("  You haven't asked.")
  }

  for day in 0..=notes.day {
    date = day_name(day)[..3]
    for exchange in notes.exchanges {
      if exchange.day == day and exchange.question.feature() == feature {
        page.item("  {date}  {exchange.collector.first_name.pad_end(7)}", summary(exchange))
      }
    }

    for chat in notes.chats {
      if chat.day == day and chat.topic == feature {
        speaker = chat.speaker.first_name
        page.line("  {date}  ({speaker} talked to {chat.listener.first_name} about it.)")
      }
    }
  }

  if quotes.on(feature) is some(quote) { page.item("  ", quoting_line(quote)) }
}

pub fn list_quotes(edit page: Page, quotes: Quotes) {
  chosen = quotes.all()
  page.gap()
  if chosen.is_empty() { page.line("No quotes yet.") }
  for quote in chosen { page.item("", quoting_line(quote)) }
}

fn summary(exchange: Exchange) -> Text {
  asked = match exchange.question {
    :open(_) => "open:"
    :leading(detail) => "{detail.name}?"
  }

  answered = match exchange.answer {
    :blank => "can't remember"
    :gist(gist) => gist
    :named(detail) => "{detail.phrase}"
    :agreed(detail, flourish) => "Yes. {flourish_text(detail.feature, flourish)}."
    :corrected(detail, flourish) =>
      "No, {detail.phrase}. {flourish_text(detail.feature, flourish)}."
  }

  "{asked} {answered}"
}
