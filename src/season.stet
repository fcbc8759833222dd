// One game. Every change to it is a booking, here, or the bell, in season/bell.
part season/bell, season/bell_claims, season/bell_lemmas

import ./backstage { Aftermath, Backstage }
import ./calendar { Week, is_finale, last_week }
import ./card { Bout, Card, Mistake, RunIn, listed }
import ./cast { Pair, Performer }
import ./crowd { Crowd, Night }
import ./memory { Wrong }
import ./poster { Poster, has_one_a_week, max_notice }

pub const roof_price = 6000

// A change to Sunday's card.
pub type Booking =
  | bout(Bout)
  | run_in(RunIn)
  | cut(Int)
  | cut_run_in(Int)
  | main_event(Int)
  | play_tape(Int)
  | cut_tape
  | promise(pair: Pair, week: Int)
  | cut_promise
  | postpone
  | cut_postponement

pub type Season {
  pub readonly week: Int = 1,
  pub readonly fund: Int = 0,  // in dollars, and negative while the show is in debt
  pub readonly card: Card = Card.new(),
  pub readonly crowd: Crowd = Crowd.new(),
  pub readonly backstage: Backstage,
}
  claim 1 <= @week <= last_week + 1
  // Nobody who's injured is on the card.
  claim every bout in @card.bouts {
    @backstage.condition(bout.winner).sundays_out == 0
      and @backstage.condition(bout.loser).sundays_out == 0
      and if bout.run_in is some(run_in) { @backstage.condition(run_in.intruder).sundays_out == 0 }
  }
  // Nobody is booked for a loss that their pride won't bear.
  claim every bout in @card.bouts {
    @backstage.sting(bout, @crowd) <= @backstage.condition(bout.loser).goodwill
  }
  // A wrong with no heat left is off the crowd's list.
  claim every wrong in @crowd.memory.open { wrong.due_heat(@week) > 0 }
  // Only a tape that's still on the shelf can be played.
  claim if @card.tape is some(tape) { @backstage.tapes.has(tape) }
  // No poster outlasts its week or the season, and no week has two.
  claim every poster in @crowd.posters { poster.week - poster.notice < @week <= poster.week <= 12 }
  claim has_one_a_week(@crowd.posters)
  claim every poster in @crowd.posters { poster.pair.first != poster.pair.second }
  claim if @card.promise is some(promise) {
    promise.notice == promise.week - @week
      and @week < promise.week
      and every poster in @crowd.posters { poster.week != promise.week }
  }
  // A postponement has a poster to move, and a free Sunday to move it to.
  claim if @card.postpones {
    @week < 12
      and @crowd.poster_for(@week) is not none
      and @card.promise?.week != @week + 1
      and every poster in @crowd.posters { poster.week != @week + 1 }
  }

pub fn Season.new(seed: Int) -> Season {
  // Every season starts with the same crowd, whatever its secrets are.
  claim identical(result.crowd, Crowd.new())
  claim result.crowd.memory.seen.is_empty()

  Season { backstage: Backstage.new(seed) }
}

pub fn Season.is_over(self) -> Bool { @week > last_week }

spec fn Season.can_book(self, bout: Bout) -> Bool {
  @card.bouts.size < 3
    and bout.winner != bout.loser
    and not @card.has_wrestler(bout.winner)
    and not @card.has_wrestler(bout.loser)
    and bout.run_in_fits()
    and @backstage.sting(bout, @crowd) <= @backstage.condition(bout.loser).goodwill
    and every who: Performer {
      if bout.involves(who) { @backstage.condition(who).sundays_out == 0 }
    }
}

spec fn Season.can_promise(self, pair: Pair, week: Int) -> Bool {
  not @card.bouts.is_empty()
    and pair.first != pair.second
    and 1 <= week - @week <= 4
    and week <= 12
    and @crowd.posters.all(poster => poster.week != week)
    and not (@card.postpones and week == @week + 1)
    and @week + @backstage.condition(pair.first).sundays_out <= week
    and @week + @backstage.condition(pair.second).sundays_out <= week
}

spec fn Season.can_postpone(self) -> Bool {
  not @card.bouts.is_empty()
    and @week < 12
    and @crowd.posters.any(poster => poster.week == @week)
    and @crowd.posters.all(poster => poster.week != @week + 1)
    and @card.promise?.week != @week + 1
}

pub fn Season.book(edit self, booking: Booking) {
  // A booking that's turned down changes nothing.
  claim if fails { identical(self, old self) }

  // The crowd knows nothing of a plan until the show.
  claim identical(self, Season { ..old self, card: @card })

  // A match is accepted just when there's room for it, and all who are in it are fit and willing.
  claim if booking is :bout(bout) {
    succeeds == (old self).can_book(bout)
      and if succeeds { @card.bouts == old @card.bouts + [bout] }
  }

  // A promise is accepted just when its week is in reach and free, and both will be fit by then.
  claim if booking is :promise(pair, week) {
    succeeds == (old self).can_promise(pair, week)
      and if succeeds { @card.promise?.pair == pair and @card.promise?.week == week }
  }

  // A postponement is accepted just when there's a show, a poster for it and a free Sunday next.
  claim if booking is :postpone {
    succeeds == (old self).can_postpone() and if succeeds { @card.postpones }
  }

  // Nothing else puts one on the card. It stays until it's cut, or every match is.
  claim if booking is not :postpone {
    @card.postpones
      == (old @card.postpones and booking is not :cut_postponement and not @card.bouts.is_empty())
  }

  var draft = copy @card
  match booking {
    :bout(bout) => draft.add(bout)
    :run_in(run_in) => draft.interrupt(run_in)
    :cut(number) => draft.cut(number)
    :cut_run_in(number) => draft.cut_run_in(number)
    :main_event(number) => draft.make_main_event(number)
    :play_tape(number) => {
      if not 1 <= number <= @backstage.tapes.size { fail Mistake.no_such_tape }
      draft.play_tape(@backstage.tapes[number - 1])
    }
    :cut_tape => draft.cut_tape()
    :promise(pair, week) => draft.announce(@draft_poster(pair, week))
    :cut_promise => draft.cut_promise()
    :postpone => {
      @check_postponement()
      draft.postpone()
    }
    :cut_postponement => draft.cut_postponement()
  }

  for bout in draft.bouts { @backstage.require_consent(bout, @crowd) }
  @card = draft
}

// The poster for a promise that's made tonight, if that week is free and both will be fit for it.
fn Season.draft_poster(self, pair: Pair, week: Int) -> Poster {
  if not @week < week <= min(@week + max_notice, last_week) {
    fail Mistake.week_out_of_reach(@week)
  }

  if @crowd.poster_for(week) is some(other) { fail Mistake.week_taken(other) }
  if @crowd.reprint(@card, @week) is some(moved) and moved.week == week {
    fail Mistake.week_on_card(moved)
  }

  @backstage.require_fit(pair.first, weeks_ahead: week - @week)
  @backstage.require_fit(pair.second, weeks_ahead: week - @week)
  Poster { pair, week, notice: week - @week }
}

// Tonight's poster can only move to a Sunday that's in the season, and that no other poster has.
fn Season.check_postponement(self) {
  if @crowd.poster_for(@week) is none { fail Mistake.no_poster_tonight }
  if is_finale(@week) { fail Mistake.no_next_week }
  if @crowd.poster_for(@week + 1) is some(other) { fail Mistake.week_taken(other) }
  if @card.promise is some(other) and other.week == @week + 1 { fail Mistake.week_on_card(other) }
}
