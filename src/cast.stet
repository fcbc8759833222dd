// The eight neighbors who wrestle on Sundays. A case's name is what the promoter types.

pub table Performer | ring_name: Str | day_job: Str    | finisher: Str      | first_fame: Int {
  dot               | "Dot Postal"   | "mail carrier"  | "Return to Sender" | 4
  june              | "June Bug"     | "bus driver"    | "Last Stop"        | 3
  mona              | "Mona Molar"   | "dentist"       | "Root Canal"       | 3
  otis              | "Otis Overdue" | "librarian"     | "Late Fee"         | 2
  pip               | "Pip the Kid"  | "grocery clerk" | "Double Bagger"    | 1
  rex               | "Rex Platinum" | "car dealer"    | "Repossession"     | 5
  sal               | "Sal Salami"   | "butcher"       | "Meat Grinder"     | 5
  vic               | "Vic Voltage"  | "electrician"   | "Blackout"         | 2
}

pub fn Performer.first_name(self) -> Str { @ring_name.cut(' ').0 }

// Two performers, in no particular order.
pub type Pair { pub readonly first: Performer, pub readonly second: Performer }

pub fn Pair.of(one: Performer, other: Performer) -> Pair {
  if Int(one) <= Int(other) {
    Pair { first: one, second: other }
  } else {
    Pair { first: other, second: one }
  }
}

expect Pair.of(:rex, :dot) == Pair.of(:dot, :rex)

test "the name to type is the first word of the ring name" {
  performer = each(Performer.all)
  expect performer.first_name().lower_ascii() == performer.name
}
