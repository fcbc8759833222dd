// Sunday Night Wrestling: reads the promoter's commands a line at a time, and prints the answers.
import io
import ./layout
import ./session { Session }

// An empty line follows each answer, to set it apart from the next command.
fn say(text: Str) { Console.print("{layout.wrap(text.trim_end())}\n") }

fn main() {
  var game = Session.new(), input = io.stdin()
  say(game.opening())
  while not game.is_over {
    bytes = input.read_line() else break
    line = bytes.utf8_lossy()
    if not line.is_blank() { say(game.answer(line)) }
  }
}
