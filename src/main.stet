// Sunday Night Wrestling: reads the promoter's commands a line at a time, and prints the answers.
import cli
import io
import ./layout
import ./session { Session }

// Book a season of neighborhood wrestling. Type help in the game for its commands.
data Options {
  seed: Int?,  // replay the season that has this number
}

Options is cli.Cli { seed as "--seed N" }

// An empty line follows each answer, to set it apart from the next command.
fn say(text: Str) { Console.print("{layout.wrap(text.trim_end())}\n") }

fn main() -> u8 {
  options = cli.read<Options>("wrestling") catch e { return cli.report(e) }
  play(options.seed else Random.below(1_000_000)) catch e { return io.report(1, "wrestling: {e}") }
  0
}

fn play(seed: Int) {
  var game = Session.new(seed), input = io.stdin()
  say("Season number {seed}")
  say(game.opening())
  while not game.is_over {
    bytes = input.read_line() else break
    line = bytes.utf8_lossy()
    if not line.is_blank() { say(game.answer(line)) }
  }
}
