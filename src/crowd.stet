// The audience. All that it knows comes from the cards that it has watched, and from secrets
// that got out.
import ./calendar { Week }
import ./card { Bout, Card, Finish, RunIn, Tape, listed, nobody_wrestles_twice }
import ./cast { Pair, Performer }
import ./memory { Memory, Offense, Wrong, total_heat }
import ./poster { Outcome, Poster, Verdict }

const ticket_price = 5
const diehards = 20  // These regulars come however bad the show gets.
const rematch_weeks = 2
const fans_lost_per_stale_wrong = 2
const fans_lost_per_exposure = 8
const satisfying_heat = 20   // Any less, and revenge makes no star and excuses no rematch.
const welcome_surprises = 2  // After this many in a night, the crowd groans.

type Fame = Int where 1 <= it <= 9
type Regulars = Int where it >= diehards

pub type Crowd {
  pub readonly regulars: Regulars = 60,
  pub readonly memory: Memory = Memory.new(),
  pub readonly allies: List<Pair> = [],
  pub readonly posters: List<Poster> = [],  // the promises that it's waiting on
  fame: [Fame; 8],
  last_met: Map<Pair, Int> = Map(),  // the week of each pair's latest match
}

// When a bout goes on, and in front of how many.
data Stage { week: Week, attendance: Size, has_top_billing: Bool }

// What a run-in means to the crowd. It's suspicious when one enemy saves another.
pub type Surprise = ambush | betrayal | alliance | suspicious

// How the crowd took one bout.
pub data Reaction {
  bout: Bout,
  is_rematch: Bool,
  settled: List<Wrong>,  // the wrongs that the winner avenged
  bonus: Int,            // in dollars
  is_betrayal: Bool,     // The winner cheated an ally.
  surprise: Surprise?,   // what the run-in meant
}

// Revenge is the victim's honest win over the offender.
pub spec fn avenges(bout: Bout, wrong: Wrong) -> Bool {
  wrong.victim == bout.winner and wrong.offender == bout.loser and bout.finish is not :dirty
}

// There's no bonus without a wrong, and only revenge settles one.
pub spec fn Reaction.is_earned(self) -> Bool {
  @bonus >= 0
    and (@bonus == 0 or not @settled.is_empty())
    and every wrong in @settled { avenges(@bout, wrong) }
}

// Everyone pays a nickel for each point of heat in the wrongs that were settled, and for nothing
// else. A squash pays half as much again, and a match without top billing pays half.
pub spec fn Reaction.due_bonus(self, week: Int, attendance: Int, has_top_billing: Bool) -> Int {
  cents = 5 * @settled.sum(wrong => wrong.due_heat(week)) * attendance
  if @bout.finish is :squash {
    if has_top_billing { 3 * cents / 200 } else { 3 * cents / 400 }
  } else {
    if has_top_billing { cents / 100 } else { cents / 200 }
  }
}

// A tape that was played, and what the crowd called the wrong on it.
pub data Screening { tape: Tape, offense: Offense }

// A show, as it looked from the seats.
pub data Night {
  week: Int,
  attendance: Int,
  screening: Screening?,
  reactions: List<Reaction>,
  announced: Poster?,
  gone_stale: List<Wrong>,
  outcome: Outcome?,  // of the poster for tonight
  walkouts: Int = 0,  // the regulars who left over a broken or postponed promise
}

pub fn Night.ticket_money(self) -> Int { @attendance * ticket_price }

pub fn Night.bonus(self) -> Int { @reactions.sum(reaction => reaction.bonus) }

pub fn Night.gate(self) -> Int {
  claim result == 5 * @attendance + @reactions.sum(reaction => reaction.bonus)

  @ticket_money() + @bonus()
}

pub fn Crowd.new() -> Crowd {
  var fame: [Fame; 8] = [1; 8]
  for performer in Performer.all { fame[Int(performer)] = performer.first_fame }
  Crowd { fame }
}

pub fn Crowd.fame_of(self, performer: Performer) -> Int { @fame[Int(performer)] }

pub fn Crowd.poster_for(self, week: Int) -> Poster? {
  @posters.first_where(poster => poster.week == week)
}

// The poster that this card moves to next Sunday, as it will then read.
pub fn Crowd.reprint(self, card: Card, week: Int) -> Poster? {
  claim (result is not none) == (card.postpones and @poster_for(week) is not none)
  claim if result is some(moved) and @poster_for(week) is some(poster) {
    moved.pair == poster.pair and moved.week == week + 1 and moved.notice == poster.notice
  }

  if card.postpones { @poster_for(week)?.reprinted() } else { none }
}

// Whether just one of the pair is out, and this ally of theirs headlines against the other.
spec fn Crowd.has_stand_in(
  self,
  ally: Performer,
  pair: Pair,
  card: Card,
  week: Int,
  injured: [Performer],
) -> Bool {
  (injured == [pair.first]
      and @allies.has(Pair.of(ally, pair.first))
      and card.headlines(pair.second, ally, week))
    or (injured == [pair.second]
      and @allies.has(Pair.of(ally, pair.second))
      and card.headlines(pair.first, ally, week))
}

// Unless the card postpones it, a promise is kept by the match on its poster or by a stand-in, and
// anything else breaks it.
pub spec fn Crowd.is_fair_verdict(self, outcome: Outcome, card: Card) -> Bool {
  opaque
  if card.postpones { return outcome.verdict is :postponed }
  pair = outcome.poster.pair
  week = outcome.poster.week
  is_kept = card.headlines(pair.first, pair.second, week)
  match outcome.verdict {
    :kept => is_kept
    :stand_in(ally) => not is_kept and @has_stand_in(ally, pair, card, week, outcome.injured)
    :broken => not is_kept
      and every ally: Performer { not @has_stand_in(ally, pair, card, week, outcome.injured) }
    :postponed => false
  }
}

// A kept promise uses each open wrong between its two that hasn't sold tickets, and no other. A
// broken or postponed one uses none.
pub spec fn Crowd.is_fair_sale(self, outcome: Outcome) -> Bool {
  opaque
  every wrong: Wrong {
    is_used = outcome.verdict is :kept | :stand_in(_)
      and Pair.of(wrong.offender, wrong.victim) == outcome.poster.pair
      and not @memory.sold.has(wrong)
    outcome.sold.count_of(wrong) == if is_used { @memory.open.count_of(wrong) } else { 0 }
  }
}

// A poster never keeps anyone away. Nobody extra comes but for a wrong that the crowd has already
// seen, and that has never sold a ticket.
pub spec fn Crowd.is_honest_draw(self, outcome: Outcome) -> Bool {
  0 <= outcome.extra <= 60
    and (outcome.extra == 0 or not outcome.sold.is_empty())
    and every wrong in outcome.sold { @memory.seen.has(wrong) and not @memory.sold.has(wrong) }
}

// `injured` has those on tonight's poster who are out.
pub fn Crowd.watch(edit self, card: Card, week: Week, injured: [Performer] = []) -> Night {
  // The crowd comes to know of no wrong but those that are acted out or played on tape tonight.
  claim every wrong: Wrong {
    if wrong.week != week or not card.shows_wrong(wrong.offender, wrong.victim) {
      @memory.seen.count(each => each == wrong) == (old @memory.seen).count(each => each == wrong)
    }
  }

  claim @memory.seen.size == old @memory.seen.size + card.wrong_count()

  // Each of those is remembered just once, and goes on the list unless it's avenged tonight.
  claim every offender: Performer, victim: Performer {
    @memory.times_seen(offender, victim)
      == (old @memory).times_seen(offender, victim) + card.times_shown(offender, victim)
  }

  claim every wrong: Wrong {
    if wrong.week == week {
      @memory.times_dropped(wrong) == (old @memory).times_dropped(wrong)
    }
  }

  // A wrong between allies goes down as a betrayal.
  claim every offender: Performer, victim: Performer {
    pair = Pair.of(offender, victim)
    if (old @allies).has(pair) and card.shows_wrong(offender, victim) {
      @memory.saw_betrayal(pair, week)
    }
  }

  // Every wrong that's paid for goes on the record, where Memory's claim lets it stand only once.
  claim @memory.avenged
    == old @memory.avenged + result.reactions.flat_map(reaction => reaction.settled)
  claim result.screening?.tape == card.tape
  claim result.reactions.map(reaction => reaction.bout) == card.bouts
  claim every reaction in result.reactions { reaction.is_earned() }

  // A dark hall sells no tickets, and any show draws more than the regulars.
  claim if card.bouts.is_empty() {
    result.attendance == 0
  } else {
    result.attendance > old @regulars
  }

  // The main event has top billing, and so has every match of the finale.
  claim every index, reaction in result.reactions {
    has_top_billing = index == card.bouts.size - 1 or week == 12
    reaction.bonus == reaction.due_bonus(week, result.attendance, has_top_billing)
  }

  // Only a wrong that's still on the crowd's list, or that's shown tonight, can be settled.
  claim every reaction in result.reactions {
    every wrong in reaction.settled { (old @memory.open).has(wrong) or wrong.week == week }
  }

  // The victim's honest win settles all that's on the list against the offender.
  claim every reaction in result.reactions {
    every wrong in old @memory.open {
      if avenges(reaction.bout, wrong) { reaction.settled.has(wrong) }
    }
  }

  // Any other wrong stays on the list for just as long as it has heat.
  claim every wrong in old @memory.open {
    if wrong.due_heat(week + 1) > 0 and not card.bouts.any(bout => avenges(bout, wrong)) {
      @memory.open.has(wrong)
    }
  }

  claim if every wrong in old @memory.open { wrong.week <= week } {
    every wrong in @memory.open { wrong.due_heat(week + 1) > 0 }
  }

  // Tonight's poster is judged by what the crowd knew as the doors opened.
  claim if result.outcome is some(outcome) { (outcome.verdict is :postponed) == card.postpones }
  claim result.outcome?.poster == (old self).poster_for(week)
  claim if result.outcome is some(outcome) {
    outcome.injured == injured
      and (old self).is_fair_verdict(outcome, card)
      and (old self).is_fair_sale(outcome)
      and outcome.extra == outcome.due_extra()
  }

  // Its extra people are added to the usual house. Every wrong that it used goes on the record,
  // where Memory's claim lets it stand only once.
  claim result.attendance == (old self).turnout(card) + (result.outcome?.extra else 0)
  claim @memory.sold == old @memory.sold + (result.outcome?.sold else [])
  claim if result.outcome is some(outcome) { (old self).is_honest_draw(outcome) }

  // A postponed poster draws nobody extra, and uses no wrong.
  claim if card.postpones {
    result.attendance == (old self).turnout(card) and @memory.sold == old @memory.sold
  }

  // A broken or postponed promise costs regulars after the night's usual change, down to the
  // last 20.
  spec usual = max(old @regulars + result.excitement() - (old self).expectation(), 20)
  claim @regulars == max(usual - (result.outcome?.due_penalty() else 0), 20)
  claim result.walkouts == usual - @regulars

  // Tonight's poster comes down, any reprint of it and the new one go up, and the others stay.
  claim result.announced == card.promise
  claim @posters
    == (old @posters).filter(poster => poster.week != week)
      + listed((old self).reprint(card, week))
      + listed(card.promise)

  reprint = @reprint(card, week)
  outcome = @open_doors(card, week, injured)
  attendance = @turnout(card) + (outcome?.extra else 0)
  screening = card.tape.map(tape => Screening {
    tape,
    offense: @witness(tape.offender, tape.victim, :sabotage, week),
  })

  var reactions = List<Reaction>()
  for index, bout in card.bouts {
    invariant reactions.size == index
    invariant @regulars == old @regulars
    invariant @memory.avenged
      == old @memory.avenged + reactions.flat_map(reaction => reaction.settled)
    invariant every wrong: Wrong {
      if wrong.week != week or not card.shows_wrong(wrong.offender, wrong.victim) {
        @memory.seen.count(each => each == wrong) == (old @memory.seen).count(each => each == wrong)
      }
    }

    invariant @memory.seen.size
        + card.bouts[index..].count(later => later.finish is :dirty)
        + card.bouts[index..].count(
          later => later.run_in is some(run_in) and run_in.deed is :attack
        )
      == old @memory.seen.size + card.wrong_count()
    invariant every wrong in @memory.open { (old @memory.open).has(wrong) or wrong.week == week }
    invariant every reaction in reactions {
      every wrong in reaction.settled { (old @memory.open).has(wrong) or wrong.week == week }
    }

    invariant every wrong in old @memory.open {
      @memory.open.has(wrong) or any earlier in 0..index { avenges(card.bouts[earlier], wrong) }
    }

    invariant every offender: Performer, victim: Performer {
      @memory.times_seen(offender, victim)
          + card.bouts[index..].count(later => later.shows_wrong(offender, victim))
        == (old @memory).times_seen(offender, victim) + card.times_shown(offender, victim)
    }

    invariant every offender: Performer, victim: Performer {
      pair = Pair.of(offender, victim)
      if (old @allies).has(pair) and not @memory.saw_betrayal(pair, week) {
        @allies.has(pair)
          and @memory.times_seen(offender, victim) == (old @memory).times_seen(offender, victim)
      }
    }

    proof nobody_wrestles_twice(card, index)
    has_top_billing = card.has_top_billing(index, week)
    reactions.push(@watch_bout(bout, Stage { week, attendance, has_top_billing }))
  }

  if reprint is some(poster) { @posters.push(poster) }
  if card.promise is some(poster) { @posters.push(poster) }
  var night = Night {
    week,
    attendance,
    screening,
    reactions,
    announced: card.promise,
    gone_stale: @memory.forget_stale(week + 1),
    outcome,
  }

  @change_regulars(night.excitement() - @expectation())
  night.walkouts = min(outcome?.penalty() else 0, @regulars - diehards)
  @change_regulars(-night.walkouts)
  night
}

// Word gets out that two enemies are really friends. Their feud is over, and they count as allies.
// Returns their posters, which are taken down.
pub fn Crowd.learn_of_friendships(edit self, pairs: [Pair]) -> List<Poster> {
  // Each costs eight regulars, ends that feud unpaid and loses its posters. The rest is left as it
  // was.
  claim @regulars == max(old @regulars - 8 * pairs.size, 20)
  claim every wrong: Wrong {
    is_dropped = pairs.has(Pair.of(wrong.offender, wrong.victim))
    @memory.open.count_of(wrong) == if is_dropped { 0 } else { (old @memory.open).count_of(wrong) }
  }

  claim every wrong in @memory.open { (old @memory.open).has(wrong) }
  claim @memory.seen == old @memory.seen and @memory.avenged == old @memory.avenged
  claim every pair: Pair {
    @allies.has(pair) == ((old @allies).has(pair) or pairs.has(pair))
  }

  claim @memory.sold == old @memory.sold and @memory.forgotten == old @memory.forgotten
  claim result == (old @posters).filter(poster => pairs.has(poster.pair))
  claim @posters == (old @posters).filter(poster => not pairs.has(poster.pair))
  claim @fame == old @fame and identical(@last_met, old @last_met)

  for pair in pairs {
    @memory.dismiss(pair)
    @allies.push_unique(pair)
    @change_regulars(-fans_lost_per_exposure)
  }

  taken_down = @posters.filter(poster => pairs.has(poster.pair))
  @posters.retain(poster => not pairs.has(poster.pair))
  taken_down
}

// Takes down the poster for tonight, if there is one, and holds the card to it.
fn Crowd.open_doors(edit self, card: Card, week: Week, injured: [Performer]) -> Outcome? {
  claim result?.poster == (old self).poster_for(week)
  claim if result is some(outcome) { (outcome.verdict is :postponed) == card.postpones }
  claim if result is some(outcome) { (old self).is_honest_draw(outcome) }
  claim if card.bouts.is_empty() { (result?.extra else 0) == 0 }
  claim if card.postpones and result is some(outcome) {
    outcome.extra == 0 and outcome.sold.is_empty()
  }

  claim @memory.sold == old @memory.sold + (result?.sold else [])
  claim @posters == (old @posters).filter(poster => poster.week != week)
  claim @memory.seen == old @memory.seen
    and @memory.open == old @memory.open
    and @memory.avenged == old @memory.avenged
  claim if result is some(outcome) {
    outcome.injured == injured
      and (old self).is_fair_verdict(outcome, card)
      and (old self).is_fair_sale(outcome)
      and outcome.extra == outcome.due_extra()
  }

  poster = try @poster_for(week)
  @posters.retain(each => each.week != week)
  verdict = @judge(poster.pair, card, week, injured)
  sold = if verdict is :broken | :postponed { [] } else { @memory.sell(poster.pair) }
  extra = if verdict is :stand_in(_) { poster.draw(sold) / 2 } else { poster.draw(sold) }
  Outcome { poster, verdict, injured, sold, extra }
}

// If just one of the two is out, the crowd accepts that one's ally instead.
fn Crowd.judge(self, pair: Pair, card: Card, week: Week, injured: [Performer]) -> Verdict {
  require injured.all(who => who == pair.first or who == pair.second)

  if card.postpones { return :postponed }
  if card.top_opponent(pair.first, week) == pair.second { return :kept }
  [absent] = injured else return :broken
  present = if absent == pair.first { pair.second } else { pair.first }
  opponent = card.top_opponent(present, week) else return :broken
  if @allies.has(Pair.of(opponent, absent)) { :stand_in(opponent) } else { :broken }
}

// Each name on the card brings its own fans, and twice as many for the main event.
pub fn Crowd.turnout(self, card: Card) -> Int {
  claim if card.bouts.is_empty() { result == 0 } else { result > @regulars }

  if card.bouts.is_empty() { return 0 }
  var heads = @regulars
  for index, bout in card.bouts {
    fans_per_star = if card.is_main_event(index) { 4 } else { 2 }
    heads += fans_per_star * (@fame_of(bout.winner) + @fame_of(bout.loser))
  }

  heads
}

fn Crowd.watch_bout(edit self, bout: Bout, stage: Stage) -> Reaction {
  proved require bout.run_in_fits()
  claim result.is_earned()
  claim result.bonus == result.due_bonus(stage.week, stage.attendance, stage.has_top_billing)
  claim result.bout == bout
  claim @memory.avenged == old @memory.avenged + result.settled
  claim @memory.seen.size
    == old @memory.seen.size
      + Int(bout.finish is :dirty)
      + Int(bout.run_in is some(run_in) and run_in.deed is :attack)
  claim every wrong: Wrong {
    if wrong.week != stage.week or not bout.shows_wrong(wrong.offender, wrong.victim) {
      @memory.seen.count(each => each == wrong) == (old @memory.seen).count(each => each == wrong)
    }
  }

  claim every wrong in result.settled { (old @memory.open).has(wrong) }
  claim every wrong in old @memory.open {
    if avenges(bout, wrong) { result.settled.has(wrong) } else { @memory.open.has(wrong) }
  }

  claim every wrong in @memory.open { (old @memory.open).has(wrong) or wrong.week == stage.week }
  claim every wrong: Wrong {
    @memory.times_dropped(wrong) == (old @memory).times_dropped(wrong)
  }

  claim every offender: Performer, victim: Performer {
    @memory.times_seen(offender, victim)
      == (old @memory).times_seen(offender, victim) + Int(bout.shows_wrong(offender, victim))
  }

  claim every pair: Pair {
    if (old @memory).saw_betrayal(pair, stage.week) { @memory.saw_betrayal(pair, stage.week) }
  }

  claim every offender: Performer, victim: Performer {
    pair = Pair.of(offender, victim)
    if (old @allies).has(pair) and not @memory.saw_betrayal(pair, stage.week) {
      @allies.has(pair) and not bout.shows_wrong(offender, victim)
    }
  }

  week = stage.week
  pair = Pair.of(bout.winner, bout.loser)
  is_rematch = @last_met.get(pair) is some(met) and week - met <= rematch_weeks
  @last_met[pair] = week

  var settled = List<Wrong>(), is_betrayal = false
  if bout.finish is :dirty {
    is_betrayal = @witness(bout.winner, bout.loser, :cheating, week) is :betrayal
  } else {
    settled = @memory.avenge(bout.winner, bout.loser)
  }

  heat = total_heat(settled, week)
  if bout.finish is :squash or heat >= satisfying_heat { @change_fame(bout.winner, 1) }
  if bout.finish is :squash { @change_fame(bout.loser, -1) }
  bonus = revenge_bonus(heat, bout.finish, stage)
  surprise = bout.run_in.map(run_in => @watch_run_in(run_in, week))
  Reaction {
    bout,
    is_rematch: is_rematch and heat < satisfying_heat,
    settled,
    bonus,
    is_betrayal,
    surprise,
  }
}

fn Crowd.watch_run_in(edit self, run_in: RunIn, week: Week) -> Surprise {
  match run_in.deed {
    :attack => {
      offense = @witness(run_in.intruder, run_in.target, :ambush, week)
      if offense is :betrayal { :betrayal } else { :ambush }
    }
    :save => {
      pair = Pair.of(run_in.intruder, run_in.target)
      if @memory.has_feud(pair) { return :suspicious }
      @allies.push_unique(pair)
      :alliance
    }
  }
}

// Remembers a wrong, and returns what the crowd calls it. Any wrong done to an ally is a betrayal,
// and ends the alliance.
fn Crowd.witness(
  edit self,
  offender: Performer,
  victim: Performer,
  act: Offense,
  week: Week,
) -> Offense {
  pair = Pair.of(offender, victim)
  offense: Offense = if @allies.has(pair) { :betrayal } else { act }
  @allies.retain(each => each != pair)
  @memory.witness(Wrong { offender, victim, offense, week })
  offense
}

// The hat goes round, and everyone puts in a nickel for each point of heat. A squash gets half
// as much again, and the undercard only half.
fn revenge_bonus(heat: Int, finish: Finish, stage: Stage) -> Int {
  var cents = 5 * heat * stage.attendance
  if finish is :squash { cents += cents / 2 }
  if not stage.has_top_billing { cents /= 2 }
  cents / 100
}

fn Reaction.excitement(self, week: Int) -> Int {
  if @is_rematch { -2 } else { 2 + total_heat(@settled, week) / 4 }
}

fn Night.surprise_count(self) -> Int {
  run_ins = @reactions.count(reaction => reaction.surprise is not none)
  if @screening is none { run_ins } else { run_ins + 1 }
}

pub fn Night.is_overbooked(self) -> Bool { @surprise_count() > welcome_surprises }

fn Night.excitement(self) -> Int {
  surprises = if @is_overbooked() { -3 } else { 2 * @surprise_count() }
  @reactions.sum(reaction => reaction.excitement(@week))
    + surprises
    - fans_lost_per_stale_wrong * @gone_stale.size
}

// The excitement that it takes to hold on to the regulars. A bigger crowd is harder to please.
fn Crowd.expectation(self) -> Int { @regulars / 7 }

fn Crowd.change_regulars(edit self, change: Int) { @regulars = max(@regulars + change, diehards) }

fn Crowd.change_fame(edit self, performer: Performer, change: Int) {
  @fame[Int(performer)] = (@fame_of(performer) + change).clamp(1, 9)
}
