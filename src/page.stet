// Collects the lines that the game is about to print.
import unicode/wrapping

pub const width = 78

pub type Page { pub readonly lines: List<Text> = [] }

pub fn Page.new() -> Page { Page {} }

// Adds a line as it is.
pub fn Page.line(edit self, text: Str) { @lines.push(text) }

// Leaves an empty line, unless there's one already.
pub fn Page.gap(edit self) {
  if @lines.last() != "" { @lines.push("") }
}

pub fn Page.paragraph(edit self, text: Str) {
  @gap()
  @item("", text)
}

pub fn Page.heading(edit self, title: Str) {
  @gap()
  @line("== {title} ".pad_end(width, '='))
}

// Wraps the text in a column to the right of the label. Its own line breaks count as spaces.
pub fn Page.item(edit self, label: Str, text: Str) {
  flowing = text.replace("\n", " ")
  rows = wrapping.at_spaces(flowing, F64(width - label.size), word => F64(word.char_count()))
  for index, row in rows {
    @lines.push(if index == 0 { "{label}{row}" } else { "{" ".repeat(label.size)}{row}" })
  }
}

test "an item wraps beside its label" {
  var page = Page()
  page.item("Len: ", "{"word\n".repeat(14)}overflow")
  expect page.lines == ["Len: {"word ".repeat(13)}word", "     overflow"]
}
