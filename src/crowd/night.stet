// The record of one show, with the money that it took and the excitement that it made.
part of crowd

const ticket_price = 5
const fans_lost_per_forgotten_wrong = 2
const welcome_surprises = 2  // After this many in a night, the crowd groans.

// A tape that was played, and what the crowd called the wrong on it.
pub data Screening { tape: Tape, offense: Offense }

// A show, as it looked from the seats.
pub data Night {
  week: Int,
  attendance: Int,
  screening: Screening?,
  reactions: List<Reaction>,
  announced: Poster?,
  forgotten: List<Wrong>,  // the wrongs whose last chance this was
  outcome: Outcome?,       // of the poster for tonight
  walkouts: Int,           // the regulars who left over a broken or postponed promise
}

pub fn Night.ticket_money(self) -> Int { @attendance * ticket_price }

pub fn Night.bonus(self) -> Int { @reactions.sum(reaction => reaction.bonus) }

pub fn Night.gate(self) -> Int {
  claim result == 5 * @attendance + @reactions.sum(reaction => reaction.bonus)

  @ticket_money() + @bonus()
}

pub fn Night.is_overbooked(self) -> Bool {
  surprise_count(@screening, @reactions) > welcome_surprises
}

fn surprise_count(screening: Screening?, reactions: [Reaction]) -> Int {
  run_ins = reactions.count(reaction => reaction.surprise is not none)
  if screening is none { run_ins } else { run_ins + 1 }
}

// The regulars that a night wins, before any drift off or walk out over a poster.
fn excitement(week: Int, screening: Screening?, reactions: [Reaction], forgotten: [Wrong]) -> Int {
  surprises = surprise_count(screening, reactions)
  reactions.sum(reaction => reaction.excitement(week))
    + (if surprises > welcome_surprises { -3 } else { 2 * surprises })
    - fans_lost_per_forgotten_wrong * forgotten.size
}

fn Reaction.excitement(self, week: Int) -> Int {
  if @is_rematch { -2 } else { 2 + total_heat(@settled, week) / 4 }
}
