// Fills in drawn descriptions a line at a time, beside a plain model of the draft.
import random
import ./briefing
import ./fixtures { fox_deal, unwrapped }
import ./session { Session }
import ./sticker { Detail, Feature }

type Draft = Map<Feature, Detail>

fn first_missing(draft: Draft) -> Feature? { Feature.all.first_where(each => not draft.has(each)) }

// What follows the notes on the feature that's asked for.
fn prompt_for(draft: Draft, asked: Feature) -> Text {
  which = "[Which {asked.name}? {briefing.choices(asked)}]"
  shown = Feature.all.filter_map(each => draft.get(each).map(detail => "{each.name} {detail.name}"))
  if shown.is_empty() { return which }
  "So far: {shown.join(", ")}. To change one, name another. {which}"
}

test "every prompt shows the whole draft, and just that and the last line is filed" (seed: Int) {
  var rng = random.new(seed), session = Session.new(fox_deal()), draft = Draft()

  // The form opens by choice, or because the last question has been asked.
  for line in each(List.filled(1, "file"), List.filled(16, "len hat")) { _ = session.respond(line) }

  while first_missing(draft) is some(asked) {
    details = rng.sample(Feature.all, rng.below(4)).map(each => each.random_detail(edit rng))
    names = details.map(detail => detail.name).join(" ")
    asides: [Str; 7] = ["", "file", "help", "notes", "sombrero", "fox cat", "len, what fez?"]
    line: Text = if details.is_empty() {
      asides[rng.below(7)]
    } else if rng.chance(0.3) {
      "file {names}"
    } else {
      names
    }

    page = session.respond(line)
    text = unwrapped(page)
    for detail in details { draft[detail.feature] = detail }

    is_beside_the_point = not details.is_empty() and not draft.has(asked)
    notice = "That doesn't name the {asked.name}, but it's now in your description."
    expect text.count("That doesn't name") == if is_beside_the_point { 1 } else { 0 }
    expect text.starts_with(notice) == is_beside_the_point
    expect page.lines.all(row => row.size <= 78)
    expect session.is_over() == (draft.size == 6)

    if first_missing(draft) is some(next) {
      expect text.ends_with(prompt_for(draft, next))
      expect text.contains("So far") == (draft.size > 0)
    } else {
      for feature, detail in draft {
        verdict = if fox_deal().sticker.shows(detail) {
          "Right,"
        } else {
          "Wrong. You said {detail.phrase},"
        }

        expect text.contains("{feature.name.upper_ascii()} {verdict}")
      }
    }
  }
}
