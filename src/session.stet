// Answers each line that the promoter types.
import ./boards
import ./command
import ./help
import ./objections
import ./season { Booking, Season }

pub type Session { season: Season, pub readonly is_over: Bool = false }

pub fn Session.new() -> Session { Session { season: Season.new() } }

pub fn Session.opening(self) -> Text { "{help.welcome}\n\n{boards.roster()}" }

pub fn Session.answer(edit self, line: Str) -> Text {
  order = command.parse(line) catch misread { return misread.message() }
  match order {
    :book(booking) => @book(booking)
    :card => boards.card(@season)
    :roster => boards.roster()
    :help => help.commands
    :quit => {
      @is_over = true
      "You hang up the keys to the hall."
    }
  }
}

fn Session.book(edit self, booking: Booking) -> Text {
  @season.book(booking) catch reason { return objections.mistake(reason) }
  boards.card(@season)
}
