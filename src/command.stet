// Reads one line of the promoter's typing.

pub type Command = roster | help | quit

pub type Misread = unknown_command

pub fn parse(line: Str) -> Command {
  lowered = line.lower_ascii()
  match lowered.words().list() {
    ["roster"] => :roster
    ["help"] | ["?"] => :help
    ["quit"] => :quit
    else => fail Misread.unknown_command
  }
}

pub fn Misread.message(self) -> Text {
  match self {
    :unknown_command => "That isn't a command. Type help for the list."
  }
}

expect parse("  ROSTER ") == :roster
expect parse("roster now") fails :unknown_command
