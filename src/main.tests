// These tests run the real main on a simulated machine.
import server/scenarios { run_command }

fn with_game(scene: fn()) { scenarios.run(main, autostart: false, scene) }

test "nothing is read after quit" with scenarios {
  with_game(() => {
    run = run_command("--seed 1", input: "quit\nhelp\n")
    expect run.exit_code == 0 and run.stdout.ends_with("You hang up the keys to the hall.\n\n")
  })
}

test "blank lines are skipped, and bytes that aren't text are no command" with scenarios {
  with_game(() => {
    opening = run_command("--seed 1").stdout
    run = run_command("--seed 1", input: concat(["\n \r\n", [0xff, 0x1b]]))
    expect run.stdout == "{opening}That isn't a command. Type help for the list.\n\n"
  })
}

test "a seed has to be a number" with scenarios {
  with_game(() => expect run_command("--seed soon").exit_code == 2)
}

test "a season can be replayed by the number that it prints" with scenarios {
  with_game(() => {
    input = "dot cheats rex\nsal cheats pip\nbell\nroster\n".repeat(8)
    first = run_command("", input: input)
    seed = first.stdout.lines()[0].trim_prefix("Season number ")
    expect run_command("--seed {seed}", input: input) == first
  })
}
