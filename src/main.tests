// These tests run the real main on a simulated machine.
import server/scenarios { run_command }

fn with_game(scene: fn()) { scenarios.run(main, autostart: false, scene) }

test "nothing is read after quit" with scenarios {
  with_game(() => {
    run = run_command("", input: "quit\nhelp\n")
    expect run.exit_code == 0 and run.stdout.ends_with("You hang up the keys to the hall.\n\n")
  })
}

test "blank lines are skipped, and bytes that aren't text are no command" with scenarios {
  with_game(() => {
    opening = run_command("").stdout
    run = run_command("", input: concat(["\n \r\n", [0xff, 0x1b]]))
    expect run.stdout == "{opening}That isn't a command. Type help for the list.\n\n"
  })
}
