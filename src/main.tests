// These tests run the real main on a simulated machine.
import server/scenarios { run_command }

fn with_game(scene: fn()) { scenarios.run(main, autostart: false, scene) }

test "the game answers each line, until quit" with scenarios {
  with_game(() => {
    run = run_command("--seed 1", input: "dance\r\n\nride dunwold\nquit\nride ashfell\n")
    expect run.exit_code == 0 and run.stderr == ""
    expect run.stdout.contains("The clerk knows of no such command.")
    expect run.stdout.contains("== Dunwold, year 1, day 5 (56 days to winter) ==\n")
    expect run.stdout.ends_with("The Speaker dismounts.\n\n")
  })
}

test "a seed repeats its game, and has to be a number" with scenarios {
  with_game(() => {
    first = run_command("--seed 1", input: "roll")
    expect first.exit_code == 0 and run_command("--seed 1", input: "roll") == first
    expect run_command("--seed 2", input: "roll") != first
    refused = run_command("--seed oats")
    expect refused.exit_code == 2 and refused.stdout == "" and refused.stderr.contains("seed")
  })
}

test "a realm that's neglected stops obeying, and that ends the game" with scenarios {
  with_game(() => {
    output = run_command("--seed 1", input: "adjourn\n".repeat(3) + "adjourn\nrecord 1\n").stdout
    expect output.contains("Ashfell HAS STOPPED OBEYING. It withholds 6 crowns")
    expect output.contains("THE REALM IS DISSOLVED.") and not output.contains("YEAR 4")
    expect output.count("THE RECORD OF YEAR 1") == 2
  })
}
