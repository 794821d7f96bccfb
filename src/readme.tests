import ./deal { Deal }
import ./session { Session }

const readme: [u8] = embed "../README.md"

test "the game in README.md runs as shown" {
  text = readme.utf8() else panic("README.md is UTF-8")
  (_, some(rest)) = text.cut_text("```text\n") else panic("README.md shows a game")
  shown = rest.cut_text("\n```").0

  var session = Session.new(Deal.new(7))
  var rows = copy session.opening(7).lines.last_items(1)
  for row in shown.lines() {
    if row.strip_prefix("> ") is some(line) {
      rows.push(row)
      rows += session.respond(line).lines
    }
  }

  // Something is left out at each "...", and the pieces between come in order.
  played = rows.join("\n")
  pieces = shown.split_text("\n...\n")
  var unmatched = played[..]
  for piece in pieces {
    (_, later) = unmatched.cut_text(piece)
    unmatched = later else panic("the game doesn't print this:\n{piece}")
  }

  expect played.starts_with(pieces.first() else "") and unmatched.is_empty()
  expect session.is_over()
}
