// One game. Every change to it goes through the methods here.
import ./backstage { Aftermath, Backstage }
import ./calendar { Week, is_finale, last_week }
import ./card { Bout, Card, Mistake, RunIn, listed }
import ./cast { Pair, Performer }
import ./crowd { Crowd, Night }
import ./memory { Wrong }
import ./poster { Poster, has_one_a_week, max_notice }

pub const roof_price = 6000
const rent = 200
const match_fee = 30  // for each wrestler
const run_in_fee = 20
const poster_fee = 40  // to print one, or to reprint it

// A change to Sunday's card.
pub type Booking =
  | bout(Bout)
  | run_in(RunIn)
  | cut(Int)
  | cut_run_in(Int)
  | main_event(Int)
  | play_tape(Int)
  | cut_tape
  | promise(pair: Pair, week: Int)
  | cut_promise
  | postpone
  | cut_postponement

pub type Season {
  pub readonly week: Int = 1,
  pub readonly fund: Int = 0,  // in dollars, and negative while the show is in debt
  pub readonly card: Card = Card.new(),
  pub readonly crowd: Crowd = Crowd.new(),
  pub readonly backstage: Backstage,
}
  claim 1 <= @week <= last_week + 1
  // Nobody who's injured is on the card.
  claim every bout in @card.bouts {
    @backstage.condition(bout.winner).sundays_out == 0
      and @backstage.condition(bout.loser).sundays_out == 0
      and if bout.run_in is some(run_in) { @backstage.condition(run_in.intruder).sundays_out == 0 }
  }
  // Nobody is booked for a loss that their pride won't bear.
  claim every bout in @card.bouts {
    @backstage.sting(bout, @crowd) <= @backstage.condition(bout.loser).goodwill
  }
  // A stale wrong is off the crowd's list.
  claim every wrong in @crowd.memory.open { wrong.due_heat(@week) > 0 }
  // Only a tape that's still on the shelf can be played.
  claim if @card.tape is some(tape) { @backstage.tapes.has(tape) }
  // No poster outlasts its week or the season, and no week has two.
  claim every poster in @crowd.posters { poster.week - poster.notice < @week <= poster.week <= 12 }
  claim has_one_a_week(@crowd.posters)
  claim every poster in @crowd.posters { poster.pair.first != poster.pair.second }
  claim if @card.promise is some(promise) {
    promise.notice == promise.week - @week
      and @week < promise.week
      and every poster in @crowd.posters { poster.week != promise.week }
  }
  // A postponement has a poster to move, and a free Sunday to move it to.
  claim if @card.postpones {
    @week < 12
      and @crowd.poster_for(@week) is not none
      and @card.promise?.week != @week + 1
      and every poster in @crowd.posters { poster.week != @week + 1 }
  }

// All that came of one Sunday.
pub data Report {
  night: Night,
  costs: Int,
  aftermath: Aftermath,
  exposed: List<Pair>,       // the friendships that got out after the show
  taken_down: List<Poster>,  // those friends' posters
}

// What the bell would bring, with the card as it stands.
pub data Forecast {
  night: Night,
  takings: Int,  // the dollars for the roof, after rent and pay
}

pub fn Season.new(seed: Int) -> Season {
  // Every season starts with the same crowd, whatever its secrets are.
  claim identical(result.crowd, Crowd.new())
  claim result.crowd.memory.seen.is_empty()

  Season { backstage: Backstage.new(seed) }
}

pub fn Season.is_over(self) -> Bool { @week > last_week }

spec fn Season.can_book(self, bout: Bout) -> Bool {
  @card.bouts.size < 3
    and bout.winner != bout.loser
    and not @card.has_wrestler(bout.winner)
    and not @card.has_wrestler(bout.loser)
    and bout.run_in_fits()
    and @backstage.sting(bout, @crowd) <= @backstage.condition(bout.loser).goodwill
    and every who: Performer {
      if bout.involves(who) { @backstage.condition(who).sundays_out == 0 }
    }
}

spec fn Season.can_promise(self, pair: Pair, week: Int) -> Bool {
  not @card.bouts.is_empty()
    and pair.first != pair.second
    and 1 <= week - @week <= 4
    and week <= 12
    and @crowd.posters.all(poster => poster.week != week)
    and not (@card.postpones and week == @week + 1)
    and @week + @backstage.condition(pair.first).sundays_out <= week
    and @week + @backstage.condition(pair.second).sundays_out <= week
}

spec fn Season.can_postpone(self) -> Bool {
  not @card.bouts.is_empty()
    and @week < 12
    and @crowd.posters.any(poster => poster.week == @week)
    and @crowd.posters.all(poster => poster.week != @week + 1)
    and @card.promise?.week != @week + 1
}

pub fn Season.book(edit self, booking: Booking) {
  // A booking that's turned down changes nothing.
  claim if fails { identical(self, old self) }

  // The crowd knows nothing of a plan until the show.
  claim identical(self, Season { ..old self, card: @card })

  // A match is accepted just when there's room for it, and all who are in it are fit and willing.
  claim if booking is :bout(bout) {
    succeeds == (old self).can_book(bout)
      and if succeeds { @card.bouts == old @card.bouts + [bout] }
  }

  // A promise is accepted just when its week is in reach and free, and both will be fit by then.
  claim if booking is :promise(pair, week) {
    succeeds == (old self).can_promise(pair, week)
      and if succeeds { @card.promise?.pair == pair and @card.promise?.week == week }
  }

  // A postponement is accepted just when there's a show, a poster for it and a free Sunday next.
  claim if booking is :postpone {
    succeeds == (old self).can_postpone() and if succeeds { @card.postpones }
  }

  // Nothing else puts one on the card. It stays until it's cut, or every match is.
  claim if booking is not :postpone {
    @card.postpones
      == (old @card.postpones and booking is not :cut_postponement and not @card.bouts.is_empty())
  }

  var draft = copy @card
  match booking {
    :bout(bout) => draft.add(bout)
    :run_in(run_in) => draft.interrupt(run_in)
    :cut(number) => draft.cut(number)
    :cut_run_in(number) => draft.cut_run_in(number)
    :main_event(number) => draft.make_main_event(number)
    :play_tape(number) => {
      if not 1 <= number <= @backstage.tapes.size { fail Mistake.no_such_secret }
      draft.play_tape(@backstage.tapes[number - 1])
    }
    :cut_tape => draft.cut_tape()
    :promise(pair, week) => draft.announce(@draft_poster(pair, week))
    :cut_promise => draft.cut_promise()
    :postpone => {
      @check_postponement()
      draft.postpone()
    }
    :cut_postponement => draft.cut_postponement()
  }

  for bout in draft.bouts { @backstage.require_consent(bout, @crowd) }
  @card = draft
}

// The poster for a promise that's made tonight, if that week is free and both will be fit for it.
fn Season.draft_poster(self, pair: Pair, week: Int) -> Poster {
  if not @week < week <= min(@week + max_notice, last_week) {
    fail Mistake.week_out_of_reach(@week)
  }

  if @crowd.poster_for(week) is some(other) { fail Mistake.week_taken(other) }
  if @crowd.reprint(@card, @week) is some(moved) and moved.week == week {
    fail Mistake.week_on_card(moved)
  }

  @backstage.require_fit(pair.first, weeks_ahead: week - @week)
  @backstage.require_fit(pair.second, weeks_ahead: week - @week)
  Poster { pair, week, notice: week - @week }
}

// Tonight's poster can only move to a Sunday that's in the season, and that no other poster has.
fn Season.check_postponement(self) {
  if @crowd.poster_for(@week) is none { fail Mistake.no_poster_tonight }
  if is_finale(@week) { fail Mistake.no_next_week }
  if @crowd.poster_for(@week + 1) is some(other) { fail Mistake.week_taken(other) }
  if @card.promise is some(other) and other.week == @week + 1 { fail Mistake.week_on_card(other) }
}

// These are the only injuries that the crowd is told of. A postponement needs no excuse.
fn Season.injured_on_poster(self) -> List<Performer> {
  claim every who: Performer {
    result.count_of(who) == Int(
      @backstage.condition(who).sundays_out > 0
        and not @card.postpones
        and @crowd.poster_for(@week) is some(poster)
        and (who == poster.pair.first or who == poster.pair.second)
    )
  }

  if @card.postpones { return [] }
  poster = @crowd.poster_for(@week) else return []
  [poster.pair.first, poster.pair.second].filter(who => @backstage.condition(who).sundays_out > 0)
}

pub fn Season.forecast(self) -> Forecast {
  require not @is_over()

  night = seen_from_the_seats(@crowd, @card, @week, @injured_on_poster()).0
  Forecast { night, takings: night.gate() - costs_of(@card) }
}

// Puts on the show, and moves to the next week. With an empty card, the hall stays dark.
pub fn Season.ring_bell(edit self) -> Report {
  require not @is_over()
  claim @week == old @week + 1

  // Nothing backstage has a part in the show, the gate or the crowd, but an injury to someone on
  // tonight's poster, and the friendships that get out.
  spec show = seen_from_the_seats(old @crowd, old @card, old @week, (old self).injured_on_poster())
  claim result.night == show.0
  claim identical(@crowd, after_hearing(show.1, result.exposed))

  // Only real friends are exposed, once in a night, and only if the show left their feud open.
  claim @backstage.friends == old @backstage.friends
  claim every pair in result.exposed {
    @backstage.friends.has(pair) and result.exposed.count_of(pair) == 1
  }

  claim every pair in result.exposed {
    any wrong in show.1.memory.open { Pair.of(wrong.offender, wrong.victim) == pair }
  }

  // The fund gets the tickets and the bonuses, less the costs, and nothing else.
  claim @fund == old @fund + result.night.gate() - result.costs
  claim result.costs
    == 200
      + (old @card.bouts).sum(bout => if bout.run_in is none { 60 } else { 80 })
      + (if old @card.promise is none { 0 } else { 40 })
      + (if old @card.postpones { 40 } else { 0 })

  // The head count and the money are just what the card forecast.
  claim result.night == (old self).forecast().night
  claim @fund == old @fund + (old self).forecast().takings

  // Each poster that was up, or goes up tonight, stays up or comes down in just one way. It's kept,
  // broken or postponed in its own week, or else taken down because its two were exposed. Just when
  // it's postponed, its reprint goes up in its place.
  spec reprint = (old @crowd).reprint(old @card, old @week)
  claim (result.night.outcome?.verdict == :postponed) == old @card.postpones
  claim every poster: Poster {
    (old @crowd.posters).count_of(poster)
        + Int(reprint == poster)
        + Int(old @card.promise == poster)
      == @crowd.posters.count_of(poster)
        + Int(result.night.outcome?.poster == poster)
        + result.taken_down.count_of(poster)
  }

  claim if result.night.outcome is some(outcome) { outcome.poster.week == old @week }
  claim every poster in result.taken_down { result.exposed.has(poster.pair) }
  claim every poster in @crowd.posters { not result.exposed.has(poster.pair) }

  // Nobody extra comes but for a wrong that was seen before tonight, and has never sold a ticket.
  claim @crowd.memory.sold == old @crowd.memory.sold + (result.night.outcome?.sold else [])
  claim if result.night.outcome is some(outcome) { (old @crowd).is_honest_draw(outcome) }

  // A postponed match is still promised, for the very next Sunday, unless its two were exposed.
  claim if old @card.postpones and result.night.outcome is some(outcome) {
    result.exposed.has(outcome.poster.pair) or any poster in @crowd.posters {
      poster.pair == outcome.poster.pair
        and poster.week == @week
        and poster.notice == outcome.poster.notice
    }
  }

  // Its poster sells no ticket tonight, so the hall has just the usual house.
  claim if old @card.postpones {
    result.night.attendance == (old @crowd).turnout(old @card)
      and @crowd.memory.sold == old @crowd.memory.sold
  }

  // Nothing but the show adds to the wrongs that were seen, or to those that were paid for.
  claim every wrong: Wrong {
    if not (old @card).shows_wrong(wrong.offender, wrong.victim) {
      @crowd.memory.seen.count_of(wrong) == (old @crowd.memory.seen).count_of(wrong)
    }
  }

  claim @crowd.memory.seen.size == old @crowd.memory.seen.size + (old @card).wrong_count()
  claim @crowd.memory.avenged
    == old @crowd.memory.avenged + result.night.reactions.flat_map(reaction => reaction.settled)

  // A stale wrong is never settled, and so pays nothing.
  claim every reaction in result.night.reactions {
    every wrong in reaction.settled { wrong.due_heat(old @week) > 0 }
  }

  // The tape that the crowd sees is the card's, and it's never been played before.
  claim result.night.screening?.tape == old @card.tape
  claim if result.night.screening is some(shown) { not (old @backstage.played).has(shown.tape) }
  claim @backstage.played == old @backstage.played + listed(old @card.tape)

  // A loss costs just the goodwill that it did when it was booked.
  claim every bout in old @card.bouts {
    @backstage.condition(bout.loser).goodwill
      == (old @backstage).condition(bout.loser).goodwill - (old @backstage).sting(bout, old @crowd)
  }

  // Nobody is back from an injury any sooner, or later, than the promoter was told.
  claim every injury in result.aftermath.injuries {
    @backstage.condition(injury.who).sundays_out == injury.sundays_out
  }

  claim every who: Performer {
    before = (old @backstage).condition(who).sundays_out
    if before > 0 { @backstage.condition(who).sundays_out == before - 1 }
  }

  // Only those who wrestled are hurt, and the promoter is told of each one.
  claim every injury in result.aftermath.injuries { (old @card).has_wrestler(injury.who) }
  claim every who: Performer {
    @backstage.condition(who).sundays_out <= (old @backstage).condition(who).sundays_out
      or any injury in result.aftermath.injuries { injury.who == who }
  }

  injured = @injured_on_poster()  // This has to come before tonight's injuries and recoveries.
  card = replace(edit @card, Card.new())
  aftermath = @backstage.work(card, @crowd)
  night = @crowd.watch(card, @week, injured)

  prove every reaction in night.reactions {
    every wrong in reaction.settled { wrong.due_heat(@week) > 0 }
  }

  // Since no week has two posters, the one that was judged is the only one that came down.
  proof only_one_comes_down(old @crowd, @week)
  prove every poster: Poster {
    (old @crowd.posters).count_of(poster) + Int(reprint == poster) + Int(card.promise == poster)
      == @crowd.posters.count_of(poster) + Int(night.outcome?.poster == poster)
  }

  proof still_one_a_week(old @crowd.posters, @week, reprint, card.promise)
  prove has_one_a_week(@crowd.posters)

  // Every poster that's up now is for two people and a later Sunday, and the reprint is among them.
  prove every poster in @crowd.posters { poster.week - poster.notice <= @week < poster.week <= 12 }
  prove every poster in @crowd.posters { poster.pair.first != poster.pair.second }
  prove if reprint is some(moved) { @crowd.posters.has(moved) }

  // The show leaves no stale wrong, and an exposure only takes wrongs off the list.
  prove every wrong in @crowd.memory.open { wrong.due_heat(@week + 1) > 0 }
  exposed = @backstage.spot_friends(@crowd)
  proof one_a_week_without(@crowd.posters, exposed)
  taken_down = @crowd.learn_of_friendships(exposed)
  prove if reprint is some(moved) { exposed.has(moved.pair) or @crowd.posters.has(moved) }
  report = Report { night, costs: costs_of(card), aftermath, exposed, taken_down }
  @fund += night.gate() - report.costs
  @week += 1
  report
}

fn costs_of(card: Card) -> Int {
  printing = poster_fee * (Int(card.promise is not none) + Int(card.postpones))
  rent + 2 * match_fee * card.bouts.size + run_in_fee * card.run_in_count() + printing
}

// What this crowd makes of this card, and the crowd that goes home. It's given no secret.
fn seen_from_the_seats(
  take audience: Crowd,
  card: Card,
  week: Week,
  injured: [Performer],
) -> (Night, Crowd) {
  night = audience.watch(card, week, injured)
  (night, audience)
}

// This crowd, once it has heard of these friendships and of no other secret.
fn after_hearing(take audience: Crowd, exposed: [Pair]) -> Crowd {
  _ = audience.learn_of_friendships(exposed)
  audience
}

proof fn only_one_comes_down(crowd: Crowd, week: Int) {
  require crowd.posters.count(poster => poster.week == week) <= 1
  claim every poster: Poster {
    crowd.posters.count_of(poster)
      == crowd.posters.filter(each => each.week != week).count_of(poster)
        + Int(crowd.poster_for(week) == poster)
  }
}

proof fn still_one_a_week(posters: [Poster], week: Int, reprint: Poster?, promise: Poster?) {
  require has_one_a_week(posters)
  require if reprint is some(moved) {
    promise?.week != moved.week and every poster in posters { poster.week != moved.week }
  }

  require if promise is some(new) {
    every poster in posters { poster.week != new.week }
  }

  claim has_one_a_week(
    posters.filter(poster => poster.week != week) + listed(reprint) + listed(promise)
  )
}

proof fn one_a_week_without(posters: [Poster], exposed: [Pair]) {
  require has_one_a_week(posters)
  claim has_one_a_week(posters.filter(poster => not exposed.has(poster.pair)))
}
