// What the crowd remembers: who wronged whom, and which scores are still to be settled.
import ./calendar { Week }
import ./cast { Pair, Performer }

// A worse wrong is worth more at its peak, and takes more weeks to get there.
pub table Offense | peak_heat: Int | weeks_to_ripen: Int | verb: Str {
  sabotage        | 30             | 1                   | "sabotaged"
  cheating        | 20             | 2                   | "cheated"
  ambush          | 30             | 3                   | "ambushed"
  betrayal        | 60             | 4                   | "betrayed"
}

const weeks_to_fade = 3

pub data Wrong { offender: Performer, victim: Performer, offense: Offense, week: Week }

pub fn Wrong.best_week(self) -> Int { @week + @offense.weeks_to_ripen }

// The first week in which it has no heat left.
pub fn Wrong.forgotten_week(self) -> Int { @best_week() + weeks_to_fade }

// The heat that a wrong should have in each week, from the night that it's seen. The figures are
// written out, so that the claims don't rest on the formula that they check.
pub spec fn Wrong.due_heat(self, week: Int) -> Int {
  heats: [Int] = match @offense {
    :sabotage => [7, 30, 20, 10]
    :cheating => [2, 8, 20, 13, 6]
    :ambush => [1, 7, 16, 30, 20, 10]
    :betrayal => [2, 9, 21, 38, 60, 40, 20]
  }

  heats.get(week - @week) else 0
}

// How badly the crowd wants to see this wrong avenged. It climbs slowly at first, so that waiting
// for the best week is worth the risk.
pub fn Wrong.heat(self, week: Int) -> Int {
  claim result == @due_heat(week)
  claim 0 <= result <= @offense.peak_heat
  claim (result > 0) == (@week <= week < @forgotten_week())

  if not @week <= week < @forgotten_week() { return 0 }
  if week > @best_week() {
    return @offense.peak_heat * (@forgotten_week() - week) / weeks_to_fade
  }

  @offense.peak_heat * (week - @week + 1).pow(2) / (@offense.weeks_to_ripen + 1).pow(2)
}

pub proof fn heat_rises_and_then_falls(wrong: Wrong, week: Int, next_week: Int) {
  require wrong.week <= week, next_week == week + 1
  claim if week < wrong.best_week() { wrong.heat(week) < wrong.heat(next_week) }
  claim if wrong.best_week() <= week < wrong.forgotten_week() {
    wrong.heat(week) > wrong.heat(next_week)
  }
}

pub fn total_heat(wrongs: [Wrong], week: Int) -> Int {
  claim result >= 0
  claim result == wrongs.sum(wrong => wrong.due_heat(week))

  wrongs.sum(wrong => wrong.heat(week))
}

// A wrong is open from when it's seen until it ends, in one of three ways. It's avenged by its
// victim, forgotten when its heat runs out, or dismissed when its two are exposed as friends.
pub type Memory {
  pub readonly seen: List<Wrong> = [],
  pub readonly open: List<Wrong> = [],  // not yet avenged, forgotten or dismissed
  pub readonly avenged: List<Wrong> = [],
  pub readonly forgotten: List<Wrong> = [],
  pub readonly sold: List<Wrong> = [],  // those that have sold tickets, through a poster
}
  // Only a wrong that was seen can be avenged, and no more often than it was seen.
  claim every wrong: Wrong {
    @open.count_of(wrong) + @avenged.count_of(wrong) <= @seen.count_of(wrong)
  }
  // The same goes for selling tickets.
  claim every wrong: Wrong { @sold.count_of(wrong) <= @seen.count_of(wrong) }

pub fn Memory.new() -> Memory { Memory {} }

pub spec fn Memory.times_seen(self, offender: Performer, victim: Performer) -> Int {
  @seen.count(wrong => wrong.offender == offender and wrong.victim == victim)
}

// How often this wrong has ended unpaid.
pub spec fn Memory.times_forgotten_or_dismissed(self, wrong: Wrong) -> Int {
  @seen.count_of(wrong) - @open.count_of(wrong) - @avenged.count_of(wrong)
}

pub spec fn Memory.saw_betrayal(self, pair: Pair, week: Int) -> Bool {
  any wrong in @seen {
    wrong.offense is :betrayal
      and wrong.week == week
      and Pair.of(wrong.offender, wrong.victim) == pair
  }
}

pub fn Memory.witness(edit self, wrong: Wrong) {
  @seen.push(wrong)
  @open.push(wrong)
}

pub fn Memory.owed(self, victim: Performer, offender: Performer) -> List<Wrong> {
  @open.filter(wrong => wrong.victim == victim and wrong.offender == offender)
}

pub fn Memory.has_feud(self, pair: Pair) -> Bool {
  @open.any(wrong => Pair.of(wrong.offender, wrong.victim) == pair)
}

// The open wrongs between these two, in either direction, that have yet to sell a ticket.
pub fn Memory.unsold(self, pair: Pair) -> List<Wrong> {
  @open.filter(wrong => Pair.of(wrong.offender, wrong.victim) == pair and not @sold.has(wrong))
}

// Uses those wrongs to sell tickets, and returns them. They stay open.
pub fn Memory.sell(edit self, pair: Pair) -> List<Wrong> {
  wrongs = @unsold(pair)
  @sold.extend(wrongs)
  wrongs
}

// Settles all that the offender owes the victim, and returns those wrongs.
pub fn Memory.avenge(edit self, victim: Performer, offender: Performer) -> List<Wrong> {
  claim @avenged == old @avenged + result

  settled = @owed(victim, offender)
  @open.retain(wrong => not (wrong.victim == victim and wrong.offender == offender))
  @avenged.extend(settled)
  settled
}

// Ends the open wrongs between two who have been exposed as friends. Nothing looks back at those,
// so they have no list.
pub fn Memory.dismiss(edit self, pair: Pair) {
  @open.retain(wrong => Pair.of(wrong.offender, wrong.victim) != pair)
}

// Forgets the wrongs that nobody will care about by this week, and returns them.
pub fn Memory.forget(edit self, week: Int) -> List<Wrong> {
  claim every wrong: Wrong {
    @open.has(wrong) == ((old @open).has(wrong) and (week < wrong.week or wrong.due_heat(week) > 0))
  }

  // Forgetting a wrong doesn't take it out of the past.
  claim every wrong: Wrong {
    (@open + @forgotten).count_of(wrong) == (old @open + old @forgotten).count_of(wrong)
  }

  forgotten = @open.filter(wrong => wrong.forgotten_week() <= week)
  @open.retain(wrong => wrong.forgotten_week() > week)
  @forgotten.extend(forgotten)
  forgotten
}
