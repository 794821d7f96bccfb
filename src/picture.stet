// Draws a sticker in ASCII.
import ./sticker { Detail, Feature, Sticker }

pub const width = 35
const height = 16

// Returns the rows, which are all `width` wide.
pub fn draw(sticker: Sticker) -> List<Text> {
  var canvas = [[u8(' '); width]; height]
  paint(edit canvas, sticker.detail(:backdrop), top: 1, left: 3)
  paint(edit canvas, sticker.detail(:hat), top: 4, left: 10)
  paint(edit canvas, sticker.detail(:animal), top: 6, left: 10)
  paint(edit canvas, sticker.detail(:prop), top: 4, left: 21)
  paint(edit canvas, sticker.detail(:ride), top: 11, left: 5)
  paint_row(edit canvas[height - 2], "No.114", left: width - 9)
  paint_border(edit canvas, sticker.detail(:border))
  canvas.map(row => "{row[..].utf8() else panic("the art is ASCII")}")
}

fn paint(edit canvas: [[u8; width]; height], detail: Detail, top: Int, left: Int) {
  for index, row in art(detail) { paint_row(edit canvas[top + index], row, left) }
}

fn paint_row(edit row: [u8; width], text: Str, left: Int) {
  for index, byte in text.bytes { row[left + index] = byte }
}

// A border's art is a pattern for the top and bottom, and two rows that alternate down the sides.
fn paint_border(edit canvas: [[u8; width]; height], border: Detail) {
  pieces = art(border)
  for index in 1..height - 1 {
    side = pieces[1 + index % 2]
    paint_row(edit canvas[index], side, left: 0)
    paint_row(edit canvas[index], side, left: width - side.size)
  }

  edge = pieces[0].repeat(width).first_bytes(width)
  paint_row(edit canvas[0], edge, left: 0)
  paint_row(edit canvas[height - 1], edge, left: 0)
}

// In this file, a line such as "[owl]" begins each detail's rows.
const gallery: [u8] = embed "art.txt"

fn art(detail: Detail) -> List<Text> {
  text = gallery.utf8() else panic("the art is ASCII")
  (_, some(rest)) = text.cut_text("[{detail.name}]\n") else panic("every detail has art")
  rest.cut_text("\n\n").0.lines().map(row => "{row}")
}
