// sticker [--case NUMBER]
//
// Plays one case, reading a line at a time from standard input.
import cli
import io
import ./deal { Deal }
import ./page { Page }
import ./session { Session }

// Interview old collectors about a sticker that's missing from every album.
data Options {
  case_number: Int?,  // play this case, and not a random one
}

Options is cli.Cli { case_number as "--case NUMBER" }

// Small enough to remember and pass to a friend.
const random_case_count = 1_000_000

fn show(page: Page) {
  for line in page.lines { Console.print(line) }
}

fn play(case_number: Int) {
  var session = Session.new(Deal.new(case_number)), input = io.stdin()
  show(session.opening(case_number))
  while not session.is_over() {
    // The end of the input counts as quitting.
    line = input.read_line()?.utf8_lossy() else "quit"
    show(session.respond(line))
  }
}

fn main() -> u8 {
  options = cli.read<Options>("sticker") catch e { return cli.report(e) }
  play(options.case_number else Random.below(random_case_count)) catch e {
    return io.report(2, "sticker: {e}")
  }

  0
}
