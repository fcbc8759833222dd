// Reads one line of the promoter's typing.
import printf
import ./card { Bout, Deed, Finish, RunIn }
import ./cast { Pair, Performer }
import ./season { Booking }

pub type Command =
  | book(Booking)
  | bell
  | skip
  | card
  | feuds
  | posters
  | roster
  | secrets
  | rules
  | help
  | quit

pub type Misread = unknown_command | unknown_name(Text) | not_a_number(Text) | not_a_week(Text)

pub fn parse(line: Str) -> Command {
  lowered = line.lower_ascii()
  match lowered.words().list() {
    ["bell"] => :bell
    ["skip"] => :skip
    ["card"] => :card
    ["feuds"] => :feuds
    ["posters"] => :posters
    ["roster"] => :roster
    ["secrets"] => :secrets
    ["rules"] => :rules
    ["help"] | ["?"] => :help
    ["quit"] => :quit
    ["reveal", word] => :book(:play_tape(parse_number(word)))
    ["promise", one, other, word] =>
      :book(:promise(Pair.of(parse_name(one), parse_name(other)), parse_week(word)))
    ["postpone"] => :book(:postpone)
    ["cut", "reveal"] => :book(:cut_tape)
    ["cut", "promise"] => :book(:cut_promise)
    ["cut", "postpone"] => :book(:cut_postponement)
    ["cut", word] => :book(:cut(parse_number(word)))
    ["cut", "run-in", word] => :book(:cut_run_in(parse_number(word)))
    ["main", word] => :book(:main_event(parse_number(word)))
    [subject, verb, object] => :book(parse_sentence(subject, verb, object))
    else => fail Misread.unknown_command
  }
}

// Reads a line such as "dot beats rex".
fn parse_sentence(subject: Str, verb: Str, object: Str) -> Booking {
  if Deed.all.first_where(deed => deed.verb == verb) is some(deed) {
    return :run_in(RunIn { intruder: parse_name(subject), deed, target: parse_name(object) })
  }

  finish = Finish.all.first_where(finish => finish.verb == verb) else fail Misread.unknown_command
  :bout(Bout { winner: parse_name(subject), loser: parse_name(object), finish })
}

fn parse_name(word: Str) -> Performer {
  Performer.from_name(word) else fail Misread.unknown_name(word)
}

fn parse_number(word: Str) -> Int { word.to_int() else fail Misread.not_a_number(word) }

fn parse_week(word: Str) -> Int { word.to_int() else fail Misread.not_a_week(word) }

pub fn Misread.message(self) -> Text {
  match self {
    :unknown_command => "That isn't a command. Type help for the list."
    :unknown_name(word) => {
      names = Performer.all.map(performer => "{performer.name}").join(", ")
      "Nobody here is called {printf.replace_control_chars(word)}. The names are {names}."
    }
    :not_a_number(word) =>
      "That needs a number from the list, not {printf.replace_control_chars(word)}."
    :not_a_week(word) => "That needs a week's number, not {printf.replace_control_chars(word)}."
  }
}
