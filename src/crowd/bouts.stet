// How the crowd takes a tape or a match: the wrongs that it sees, and what it pays to see them
// avenged.
part of crowd

const rematch_weeks = 2
const satisfying_heat = 20  // Any less, and revenge makes no star and excuses no rematch.

// When a bout goes on, and in front of how many.
data Stage { week: Week, attendance: Size, has_top_billing: Bool }

// What a run-in means to the crowd. It's suspicious when one enemy saves another.
pub type Surprise = ambush | betrayal | alliance | suspicious

// How the crowd took one bout.
pub data Reaction {
  bout: Bout,
  is_rematch: Bool,
  settled: List<Wrong>,  // the wrongs that the winner avenged
  bonus: Int,            // in dollars
  is_betrayal: Bool,     // The winner cheated an ally.
  surprise: Surprise?,   // what the run-in meant
}

// Revenge is the victim's honest win over the offender.
pub spec fn avenges(bout: Bout, wrong: Wrong) -> Bool {
  wrong.victim == bout.winner and wrong.offender == bout.loser and bout.finish is not :dirty
}

// There's no bonus without a wrong, and only revenge settles one.
pub spec fn Reaction.is_earned(self) -> Bool {
  @bonus >= 0
    and (@bonus == 0 or not @settled.is_empty())
    and every wrong in @settled { avenges(@bout, wrong) }
}

// Everyone pays a nickel for each point of heat in the wrongs that were settled, and for nothing
// else. A squash pays half as much again, and a match without top billing pays half.
pub spec fn Reaction.due_bonus(self, week: Int, attendance: Int, has_top_billing: Bool) -> Int {
  cents = 5 * @settled.sum(wrong => wrong.due_heat(week)) * attendance
  if @bout.finish is :squash {
    if has_top_billing { 3 * cents / 200 } else { 3 * cents / 400 }
  } else {
    if has_top_billing { cents / 100 } else { cents / 200 }
  }
}

// The hat goes round, and everyone puts in a nickel for each point of heat. A squash gets half
// as much again, and the undercard only half.
fn revenge_bonus(heat: Int, finish: Finish, stage: Stage) -> Int {
  var cents = 5 * heat * stage.attendance
  if finish is :squash { cents += cents / 2 }
  if not stage.has_top_billing { cents /= 2 }
  cents / 100
}

fn Crowd.watch_tape(edit self, tape: Tape, week: Week) -> Screening {
  Screening { tape, offense: @witness(tape.offender, tape.victim, :sabotage, week) }
}

fn Crowd.watch_bouts(edit self, card: Card, week: Week, attendance: Size) -> List<Reaction> {
  // A wrong between allies goes down as a betrayal.
  claim every offender: Performer, victim: Performer {
    pair = Pair.of(offender, victim)
    if (old @allies).has(pair) and card.bouts.any(bout => bout.shows_wrong(offender, victim)) {
      @memory.saw_betrayal(pair, week)
    }
  }

  var reactions = List<Reaction>()
  for index, bout in card.bouts {
    invariant reactions.size == index
    invariant @regulars == old @regulars
    invariant @memory.avenged
      == old @memory.avenged + reactions.flat_map(reaction => reaction.settled)
    invariant every wrong: Wrong {
      if wrong.week != week or not card.shows_wrong(wrong.offender, wrong.victim) {
        @memory.seen.count_of(wrong) == (old @memory.seen).count_of(wrong)
      }
    }

    invariant @memory.seen.size
      == old @memory.seen.size
        + card.bouts[..index].count(done => done.finish is :dirty)
        + card.bouts[..index].count(done => done.run_in is some(run_in) and run_in.deed is :attack)
    invariant every wrong in @memory.open { (old @memory.open).has(wrong) or wrong.week == week }
    invariant every reaction in reactions {
      every wrong in reaction.settled { (old @memory.open).has(wrong) or wrong.week == week }
    }

    invariant every wrong in old @memory.open {
      @memory.open.has(wrong) or any earlier in 0..index { avenges(card.bouts[earlier], wrong) }
    }

    invariant every offender: Performer, victim: Performer {
      @memory.times_seen(offender, victim)
        == (old @memory).times_seen(offender, victim)
          + card.bouts[..index].count(done => done.shows_wrong(offender, victim))
    }

    invariant every offender: Performer, victim: Performer {
      pair = Pair.of(offender, victim)
      if (old @allies).has(pair) and not @memory.saw_betrayal(pair, week) {
        @allies.has(pair)
          and every done in 0..index { not card.bouts[done].shows_wrong(offender, victim) }
      }
    }

    invariant every pair: Pair {
      if (old @memory).saw_betrayal(pair, week) { @memory.saw_betrayal(pair, week) }
    }

    invariant every wrong: Wrong {
      @memory.times_forgotten_or_dismissed(wrong)
        == (old @memory).times_forgotten_or_dismissed(wrong)
    }

    proof nobody_wrestles_twice(card, index)
    has_top_billing = card.has_top_billing(index, week)
    reactions.push(@watch_bout(bout, Stage { week, attendance, has_top_billing }))
  }

  reactions
}

fn Crowd.watch_bout(edit self, bout: Bout, stage: Stage) -> Reaction {
  proved require bout.run_in_fits()
  claim result.is_earned()
  claim result.bonus == result.due_bonus(stage.week, stage.attendance, stage.has_top_billing)
  claim result.bout == bout
  claim @memory.avenged == old @memory.avenged + result.settled
  claim @memory.seen.size
    == old @memory.seen.size
      + Int(bout.finish is :dirty)
      + Int(bout.run_in is some(run_in) and run_in.deed is :attack)
  claim every wrong: Wrong {
    if wrong.week != stage.week or not bout.shows_wrong(wrong.offender, wrong.victim) {
      @memory.seen.count_of(wrong) == (old @memory.seen).count_of(wrong)
    }
  }

  claim every wrong in result.settled { (old @memory.open).has(wrong) }
  claim every wrong in old @memory.open {
    if avenges(bout, wrong) { result.settled.has(wrong) } else { @memory.open.has(wrong) }
  }

  claim every wrong in @memory.open { (old @memory.open).has(wrong) or wrong.week == stage.week }
  claim every wrong: Wrong {
    @memory.times_forgotten_or_dismissed(wrong) == (old @memory).times_forgotten_or_dismissed(wrong)
  }

  claim every offender: Performer, victim: Performer {
    @memory.times_seen(offender, victim)
      == (old @memory).times_seen(offender, victim) + Int(bout.shows_wrong(offender, victim))
  }

  claim every pair: Pair {
    if (old @memory).saw_betrayal(pair, stage.week) { @memory.saw_betrayal(pair, stage.week) }
  }

  claim every offender: Performer, victim: Performer {
    pair = Pair.of(offender, victim)
    if (old @allies).has(pair) and not @memory.saw_betrayal(pair, stage.week) {
      @allies.has(pair) and not bout.shows_wrong(offender, victim)
    }
  }

  week = stage.week
  pair = Pair.of(bout.winner, bout.loser)
  is_rematch = @last_met.get(pair) is some(met) and week - met <= rematch_weeks
  @last_met[pair] = week

  var settled = List<Wrong>(), is_betrayal = false
  if bout.finish is :dirty {
    is_betrayal = @witness(bout.winner, bout.loser, :cheating, week) is :betrayal
  } else {
    settled = @memory.avenge(bout.winner, bout.loser)
  }

  heat = total_heat(settled, week)
  if bout.finish is :squash or heat >= satisfying_heat { @change_fame(bout.winner, 1) }
  if bout.finish is :squash { @change_fame(bout.loser, -1) }
  bonus = revenge_bonus(heat, bout.finish, stage)
  surprise = bout.run_in.map(run_in => @watch_run_in(run_in, week))
  Reaction {
    bout,
    is_rematch: is_rematch and heat < satisfying_heat,
    settled,
    bonus,
    is_betrayal,
    surprise,
  }
}

fn Crowd.watch_run_in(edit self, run_in: RunIn, week: Week) -> Surprise {
  match run_in.deed {
    :attack => {
      offense = @witness(run_in.intruder, run_in.target, :ambush, week)
      if offense is :betrayal { :betrayal } else { :ambush }
    }
    :save => {
      pair = Pair.of(run_in.intruder, run_in.target)
      if @memory.has_feud(pair) { return :suspicious }
      @allies.push_unique(pair)
      :alliance
    }
  }
}

// Remembers a wrong, and returns what the crowd calls it. Any wrong done to an ally is a betrayal,
// and ends the alliance.
fn Crowd.witness(
  edit self,
  offender: Performer,
  victim: Performer,
  act: Offense,
  week: Week,
) -> Offense {
  pair = Pair.of(offender, victim)
  offense: Offense = if @allies.has(pair) { :betrayal } else { act }
  @allies.retain(each => each != pair)
  @memory.witness(Wrong { offender, victim, offense, week })
  offense
}

fn Crowd.change_fame(edit self, performer: Performer, change: Int) {
  @fame[Int(performer)] = (@fame_of(performer) + change).clamp(1, 9)
}
