// The eight neighbors who wrestle on Sundays. A case's name is what the promoter types.

pub table Performer | ring_name: Str | day_job: Str    | finisher: Str {
  dot               | "Dot Postal"   | "mail carrier"  | "Return to Sender"
  june              | "June Bug"     | "bus driver"    | "Last Stop"
  mona              | "Mona Molar"   | "dentist"       | "Root Canal"
  otis              | "Otis Overdue" | "librarian"     | "Late Fee"
  pip               | "Pip the Kid"  | "grocery clerk" | "Double Bagger"
  rex               | "Rex Platinum" | "car dealer"    | "Repossession"
  sal               | "Sal Salami"   | "butcher"       | "Meat Grinder"
  vic               | "Vic Voltage"  | "electrician"   | "Blackout"
}

pub fn Performer.first_name(self) -> Str { @ring_name.cut(' ').0 }

test "the name to type is the first word of the ring name" {
  performer = each(Performer.all)
  expect performer.first_name().lower_ascii() == performer.name
}
