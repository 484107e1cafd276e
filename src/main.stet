// The only module that touches the outside world: it reads lines, and prints their answers.
import cli
import io
import ./session { Session }

// Parliament in the Saddle: govern from an assembly where only those who keep up can vote.
data Options {
  seed: Int?,  // the same seed and commands always give the same game
}

Options is cli.Cli { seed as "--seed N" }

fn main() -> u8 {
  options = cli.read<Options>("saddle") catch e { return cli.report(e) }
  play(options.seed else Random.below(1_000_000)) catch e { return io.report(1, "saddle: {e}") }
  0
}

fn play(seed: Int) {
  var session = Session(seed), input = io.stdin()
  Console.print(session.opening())
  while not session.has_quit {
    line = input.read_line() else return
    Console.print(session.answer(line.utf8_lossy()))
  }
}
