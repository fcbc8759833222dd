// The audience. All that it knows comes from the cards that it has watched, and from secrets
// that got out.
part crowd/bouts, crowd/night, crowd/promises

import ./calendar { Week }
import ./card { Bout, Card, Finish, RunIn, Tape, listed, nobody_wrestles_twice }
import ./cast { Pair, Performer }
import ./memory { Memory, Offense, Wrong, total_heat }
import ./poster { Outcome, Poster, Verdict }

const diehards = 20  // These regulars come however bad the show gets.
const fans_lost_per_exposure = 8

type Fame = Int where 1 <= it <= 9
type Regulars = Int where it >= diehards

pub type Crowd {
  pub readonly regulars: Regulars = 60,
  pub readonly memory: Memory = Memory.new(),
  pub readonly allies: List<Pair> = [],
  pub readonly posters: List<Poster> = [],  // the promises that it's waiting on
  fame: [Fame; 8],
  last_met: Map<Pair, Int> = Map(),  // the week of each pair's latest match
}

pub fn Crowd.new() -> Crowd {
  var fame: [Fame; 8] = [1; 8]
  for performer in Performer.all { fame[Int(performer)] = performer.first_fame }
  Crowd { fame }
}

pub fn Crowd.fame_of(self, performer: Performer) -> Int { @fame[Int(performer)] }

// `injured` has those on tonight's poster who are out.
pub fn Crowd.watch(edit self, card: Card, week: Week, injured: [Performer]) -> Night {
  // The crowd comes to know of no wrong but those that are acted out or played on tape tonight.
  claim every wrong: Wrong {
    if wrong.week != week or not card.shows_wrong(wrong.offender, wrong.victim) {
      @memory.seen.count_of(wrong) == (old @memory.seen).count_of(wrong)
    }
  }

  claim @memory.seen.size == old @memory.seen.size + card.wrong_count()

  // Each of those is remembered just once, and goes on the list unless it's avenged tonight.
  claim every offender: Performer, victim: Performer {
    @memory.times_seen(offender, victim)
      == (old @memory).times_seen(offender, victim) + card.times_shown(offender, victim)
  }

  claim every wrong: Wrong {
    if wrong.week == week {
      @memory.times_forgotten_or_dismissed(wrong)
        == (old @memory).times_forgotten_or_dismissed(wrong)
    }
  }

  // A wrong between allies goes down as a betrayal.
  claim every offender: Performer, victim: Performer {
    pair = Pair.of(offender, victim)
    if (old @allies).has(pair) and card.shows_wrong(offender, victim) {
      @memory.saw_betrayal(pair, week)
    }
  }

  // Every wrong that's paid for goes on the record, where Memory's claim lets it stand only once.
  claim @memory.avenged
    == old @memory.avenged + result.reactions.flat_map(reaction => reaction.settled)
  claim result.screening?.tape == card.tape
  claim result.reactions.map(reaction => reaction.bout) == card.bouts
  claim every reaction in result.reactions { reaction.is_earned() }

  // A dark hall sells no tickets, and any show draws more than the regulars.
  claim if card.bouts.is_empty() {
    result.attendance == 0
  } else {
    result.attendance > old @regulars
  }

  // The main event has top billing, and so has every match of the finale.
  claim every index, reaction in result.reactions {
    has_top_billing = index == card.bouts.size - 1 or week == 12
    reaction.bonus == reaction.due_bonus(week, result.attendance, has_top_billing)
  }

  // Only a wrong that's still on the crowd's list, or that's shown tonight, can be settled.
  claim every reaction in result.reactions {
    every wrong in reaction.settled { (old @memory.open).has(wrong) or wrong.week == week }
  }

  // The victim's honest win settles all that's on the list against the offender.
  claim every reaction in result.reactions {
    every wrong in old @memory.open {
      if avenges(reaction.bout, wrong) { reaction.settled.has(wrong) }
    }
  }

  // Any other wrong stays on the list for just as long as it has heat.
  claim every wrong in old @memory.open {
    if wrong.due_heat(week + 1) > 0 and not card.bouts.any(bout => avenges(bout, wrong)) {
      @memory.open.has(wrong)
    }
  }

  claim if every wrong in old @memory.open { wrong.week <= week } {
    every wrong in @memory.open { wrong.due_heat(week + 1) > 0 }
  }

  // Tonight's poster is judged by what the crowd knew as the doors opened.
  claim result.outcome?.poster == (old self).poster_for(week)
  claim if result.outcome is some(outcome) {
    outcome.injured == injured
      and (old self).is_fair_verdict(outcome, card)
      and (old self).is_fair_sale(outcome)
      and outcome.extra == outcome.due_extra()
  }

  // Its extra people are added to the usual house. Every wrong that it used goes on the record,
  // where Memory's claim lets it stand only once.
  claim result.attendance == (old self).turnout(card) + (result.outcome?.extra else 0)
  claim @memory.sold == old @memory.sold + (result.outcome?.sold else [])
  claim if result.outcome is some(outcome) { (old self).is_honest_draw(outcome) }

  // A postponed poster draws nobody extra, and uses no wrong.
  claim if card.postpones {
    result.attendance == (old self).turnout(card) and @memory.sold == old @memory.sold
  }

  // A broken or postponed promise costs regulars after the night's usual change, down to the
  // last 20.
  spec won = excitement(result.week, result.screening, result.reactions, result.forgotten)
  spec usual = max(old @regulars + won - (old self).expectation(), 20)
  claim @regulars == max(usual - (result.outcome?.due_penalty() else 0), 20)
  claim result.walkouts == usual - @regulars

  // Tonight's poster comes down, any reprint of it and the new one go up, and the others stay.
  claim result.announced == card.promise
  claim @posters
    == (old @posters).filter(poster => poster.week != week)
      + listed((old self).reprint(card, week))
      + listed(card.promise)

  outcome = @open_doors(card, week, injured)
  attendance = @turnout(card) + (outcome?.extra else 0)
  screening = card.tape.map(tape => @watch_tape(tape, week))
  reactions = @watch_bouts(card, week, attendance)
  forgotten = @memory.forget(week + 1)
  @change_regulars(excitement(week, screening, reactions, forgotten) - @expectation())
  walkouts = @close_doors(card, week, outcome)
  Night {
    week,
    attendance,
    screening,
    reactions,
    announced: card.promise,
    forgotten,
    outcome,
    walkouts,
  }
}

// Word gets out that two enemies are really friends. Their feud is over, and they count as allies.
// Returns their posters, which are taken down.
pub fn Crowd.learn_of_friendships(edit self, pairs: [Pair]) -> List<Poster> {
  // Each costs eight regulars, dismisses that feud's wrongs and loses its posters. The rest is left
  // as it was.
  claim @regulars == max(old @regulars - 8 * pairs.size, 20)
  claim every wrong: Wrong {
    is_dismissed = pairs.has(Pair.of(wrong.offender, wrong.victim))
    @memory.open.count_of(wrong)
      == if is_dismissed { 0 } else { (old @memory.open).count_of(wrong) }
  }

  claim every wrong in @memory.open { (old @memory.open).has(wrong) }
  claim @memory.seen == old @memory.seen and @memory.avenged == old @memory.avenged
  claim every pair: Pair {
    @allies.has(pair) == ((old @allies).has(pair) or pairs.has(pair))
  }

  claim @memory.sold == old @memory.sold and @memory.forgotten == old @memory.forgotten
  claim result == (old @posters).filter(poster => pairs.has(poster.pair))
  claim @posters == (old @posters).filter(poster => not pairs.has(poster.pair))
  claim @fame == old @fame and identical(@last_met, old @last_met)

  for pair in pairs {
    @memory.dismiss(pair)
    @allies.push_unique(pair)
    @change_regulars(-fans_lost_per_exposure)
  }

  taken_down = @posters.filter(poster => pairs.has(poster.pair))
  @posters.retain(poster => not pairs.has(poster.pair))
  taken_down
}

// Each name on the card brings its own fans, and twice as many for the main event.
pub fn Crowd.turnout(self, card: Card) -> Int {
  claim if card.bouts.is_empty() { result == 0 } else { result > @regulars }

  if card.bouts.is_empty() { return 0 }
  var heads = @regulars
  for index, bout in card.bouts {
    fans_per_star = if card.is_main_event(index) { 4 } else { 2 }
    heads += fans_per_star * (@fame_of(bout.winner) + @fame_of(bout.loser))
  }

  heads
}

// The excitement that it takes to hold on to the regulars. A bigger crowd is harder to please.
fn Crowd.expectation(self) -> Int { @regulars / 7 }

fn Crowd.change_regulars(edit self, change: Int) { @regulars = max(@regulars + change, diehards) }
