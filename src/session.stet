// Answers each line that the promoter types.
import ./boards
import ./command
import ./help

pub type Session { pub readonly is_over: Bool = false }

pub fn Session.new() -> Session { Session {} }

pub fn Session.opening(self) -> Text { "{help.welcome}\n\n{boards.roster()}" }

pub fn Session.answer(edit self, line: Str) -> Text {
  order = command.parse(line) catch misread { return misread.message() }
  match order {
    :roster => boards.roster()
    :help => help.commands
    :quit => {
      @is_over = true
      "You hang up the keys to the hall."
    }
  }
}
