// These tests run the real main on a simulated machine.
import server/scenarios { run_command }

fn with_tool(scene: fn()) { scenarios.run(main, autostart: false, scene) }

test "quit ends the game, and later lines are left alone" with scenarios {
  with_tool(() => {
    run = run_command("--week 3", input: "quit\nhelp\n")
    expect run.exit_code == 0 and run.stdout.contains("(week 3)")
    expect run.stdout.ends_with("wonders what's wrong.\n")
  })
}

test "the end of the input ends the game" with scenarios {
  with_tool(() => {
    run = run_command("", input: "look")
    expect run.exit_code == 0 and run.stdout.count("Coming  ") == 2
  })
}

test "a week or a day that doesn't exist is refused" with scenarios {
  with_tool(() => {
    for arguments in ["--week 0", "--week 1000", "--day sunday"] {
      run = run_command(arguments)
      expect run.exit_code == 2 and run.stdout == ""
    }
  })
}
