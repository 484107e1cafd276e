// These tests run the real main on a simulated machine.
import server/scenarios { run_command }

const readme: [u8] = embed "../README.md"

fn with_game(scene: fn()) { scenarios.run(main, autostart: false, scene) }

test "the game answers each line, until quit" with scenarios {
  with_game(() => {
    run = run_command("--seed 1", input: "dance\r\n\nride dunwold\nquit\nride ashfell\n")
    expect run.exit_code == 0 and run.stderr == ""
    expect run.stdout.contains("The clerk knows of no such command.")
    expect run.stdout.contains("== Dunwold, year 1, day 5 (56 days to winter) ==\n")
    expect run.stdout.ends_with("The Speaker dismounts.\n\n")
  })
}

test "a seed repeats its game, and has to be a number" with scenarios {
  with_game(() => {
    first = run_command("--seed 1", input: "roll")
    expect first.exit_code == 0 and run_command("--seed 1", input: "roll") == first
    expect run_command("--seed 2", input: "roll") != first
    refused = run_command("--seed oats")
    expect refused.exit_code == 2 and refused.stdout == "" and refused.stderr.contains("seed")
  })
}

test "a realm that's neglected stops obeying, and that ends the game" with scenarios {
  with_game(() => {
    output = run_command("--seed 1", input: "adjourn\n".repeat(3) + "adjourn\nrecord 1\n").stdout
    expect output.contains("Ashfell HAS STOPPED OBEYING. It withholds 6 crowns")
    expect output.contains("THE REALM IS DISSOLVED.") and not output.contains("YEAR 4")
    expect output.count("THE RECORD OF YEAR 1") == 2
  })
}

test "README.md's example prints what it shows, in that order" with scenarios {
  text = readme.utf8_lossy()
  script = text.cut_text("tmp/main --seed 1 <<END\n").1 else panic("no example")
  excerpts = text.split_text("```text\n").map(block => block.cut_text("```").0)[1..]
  expect not excerpts.is_empty()
  with_game(() => {
    var rest = run_command("--seed 1", input: script.cut_text("END\n").0).stdout
    for excerpt in excerpts {
      expect rest.contains(excerpt)
      rest = rest.cut_text(excerpt).1 else panic("it was just found")
    }
  })
}
