// Answers each line that the promoter types.
import ./backstage { Refusal }
import ./boards
import ./card { Mistake }
import ./command
import ./feuds
import ./help
import ./objections
import ./reports
import ./season { Booking, Season }

pub type Session { season: Season, pub readonly is_over: Bool = false }

pub fn Session.new(seed: Int) -> Session { Session { season: Season.new(seed) } }

pub fn Session.opening(self) -> Text {
  [
    help.welcome() + "\n",
    boards.roster(@season),
    boards.secrets(@season.backstage),
    help.first_steps(@season.backstage.friends),
    reports.standing(@season),
  ].join("\n")
}

pub fn Session.answer(edit self, line: Str) -> Text {
  order = command.parse(line) catch misread { return misread.message() }
  match order {
    :book(booking) => @book(booking)
    :bell if @season.card.bouts.is_empty() => "There's no show yet. Book a match, or skip the week."
    :skip if not @season.card.bouts.is_empty() => "You have matches booked. Cut them first."
    :bell | :skip => @finish_week()
    :card => boards.card(@season)
    :feuds => feuds.talk(@season.crowd.memory, @season.week)
    :posters => boards.posters(@season.crowd)
    :roster => boards.roster(@season)
    :secrets => boards.secrets(@season.backstage)
    :rules => help.rules()
    :help => help.commands
    :quit => {
      @is_over = true
      "You hang up the keys to the hall."
    }
  }
}

fn Session.book(edit self, booking: Booking) -> Text {
  @season.book(booking) catch reason {
    return match reason {
      Mistake(mistake) => objections.mistake(mistake)
      Refusal(refusal) => objections.refusal(refusal)
    }
  }

  boards.card(@season)
}

fn Session.finish_week(edit self) -> Text {
  report = @season.ring_bell()
  @is_over = @season.is_over()
  if @is_over { return "{reports.sunday(report)}\n{reports.ending(@season)}" }
  talk = feuds.talk(@season.crowd.memory, @season.week)
  [reports.sunday(report), talk, reports.standing(@season)].join("\n")
}
