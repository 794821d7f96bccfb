// These tests run the real main on a simulated machine.
import server/scenarios { becomes_true, run_command, start_command }

fn with_game(scene: fn()) { scenarios.run(main, autostart: false, scene) }

test "each line is answered before the next is typed" with scenarios {
  with_game(() => {
    process = start_command("--case 7")
    expect becomes_true(1s, () => process.stdout().ends_with("[Monday: 4 questions left today]\n"))
    process.type_text("mabel hat\n")
    expect becomes_true(1s, () => process.stdout().ends_with("[Monday: 3 questions left today]\n"))
    process.type_text("quit\n")
    expect process.wait_for_exit(1s) == 0
  })
}

test "the end of the input leaves the envelope sealed" with scenarios {
  with_game(() => {
    result = run_command("", input: [0xff, '\n'])
    expect result.exit_code == 0 and result.stdout.ends_with("the envelope stays sealed.\n")
  })
}

test "a case number has to be a number" with scenarios {
  with_game(() => {
    result = run_command("--case seven")
    expect result.exit_code == 2 and result.stdout == ""
  })
}
