// These tests run the real main on a simulated machine.
import random
import server/scenarios { CommandResult, becomes_true, run_command, start_command }
import ./fixtures { drawn_questions, typed }

fn with_game(scene: fn()) { scenarios.run(main, autostart: false, scene) }

test "each line is answered before the next is typed" with scenarios {
  with_game(() => {
    process = start_command("--case 7")
    expect becomes_true(1s, () => process.stdout().ends_with("[Monday: 4 questions left today]\n"))
    process.type_text("mabel hat\n")
    expect becomes_true(1s, () => process.stdout().ends_with("[Monday: 3 questions left today]\n"))
    process.type_text("quit\n")
    expect process.wait_for_exit(1s) == 0
  })
}

// The other tests of drawn games stop at the session, so this one carries them to the terminal.
test "a drawn game prints one session's pages, and nothing else" (seed: u16) with scenarios {
  var rng = random.new(seed)
  questions = drawn_questions(edit rng).map(((collector, question)) => typed(collector, question))
  last_line = if rng.chance(0.5) { "quit" } else { "file fox fez banjo canoe moon rope" }
  lines = questions + ["notes", last_line]

  var session = Session.new(Deal.new(seed)), printed = session.opening(seed).lines
  for line in lines { printed += session.respond(line).lines }

  with_game(() => {
    // A line that comes after the end isn't played.
    result = run_command("--case {seed}", input: "{lines.join("\n")}\nlen crown\n")
    expect result == CommandResult { stdout: "{printed.join("\n")}\n" }
  })
}

test "the end of the input leaves the envelope sealed" with scenarios {
  with_game(() => {
    result = run_command("", input: [0xff, '\n'])
    expect result.exit_code == 0 and result.stdout.ends_with("the envelope stays sealed.\n")
  })
}

test "a case number has to be a number" with scenarios {
  with_game(() => {
    result = run_command("--case seven")
    expect result.exit_code == 2 and result.stdout == ""
  })
}
