// The eight neighbors who wrestle on Sundays. A case's name is what the promoter types. Humility is
// the goodwill that they start with, and get back to by resting.

pub table Performer | ring_name: Str | day_job: Str | finisher: Str | first_fame: Int
    | humility: Int {
  dot  | "Dot Postal"   | "mail carrier"  | "Return to Sender" | 4 | 3
  june | "June Bug"     | "bus driver"    | "Last Stop"        | 3 | 4
  mona | "Mona Molar"   | "dentist"       | "Root Canal"       | 3 | 3
  otis | "Otis Overdue" | "librarian"     | "Late Fee"         | 2 | 5
  pip  | "Pip the Kid"  | "grocery clerk" | "Double Bagger"    | 1 | 6
  rex  | "Rex Platinum" | "car dealer"    | "Repossession"     | 5 | 2
  sal  | "Sal Salami"   | "butcher"       | "Meat Grinder"     | 5 | 3
  vic  | "Vic Voltage"  | "electrician"   | "Blackout"         | 2 | 4
}

pub fn Performer.first_name(self) -> Str { @ring_name.cut(' ').0 }

// Two performers, in no particular order.
pub type Pair { pub readonly first: Performer, pub readonly second: Performer }

pub fn Pair.of(one: Performer, other: Performer) -> Pair {
  claim (result.first, result.second) == (one, other)
    or (result.first, result.second) == (other, one)
  claim Int(result.first) <= Int(result.second)

  if Int(one) <= Int(other) {
    Pair { first: one, second: other }
  } else {
    Pair { first: other, second: one }
  }
}

expect Pair.of(:rex, :dot) == Pair.of(:dot, :rex)

test "the name to type is the first word of the ring name" {
  performer = each(Performer.all)
  expect performer.first_name().lower_ascii() == performer.name
}
