// Takes each step in both the game and the model, and checks that they still agree.
import random
import ../cast { Performer }
import ../crowd { Night }
import ../poster { Poster }
import ../season { Booking, Season, attempt }
import ./model { Model, Promise }
import ./printed_feuds { printed_feuds }

pub fn book_in_both(edit game: Season, edit model: Model, booking: Booking) {
  expect attempt(edit game, booking) == model.book(booking, game.week)
  expect game.card.bouts == model.plan.bouts and game.card.tape == model.plan.tape
  expect game.card.promise.map(poster => Promise.of(poster)) == model.plan.promise
  expect game.card.postpones == model.plan.postpones
}

pub fn ring_in_both(edit game: Season, edit model: Model) -> Night {
  house = model.ring_bell(game.week)
  report = game.ring_bell()
  expect report.night.attendance == house.heads
  expect report.night.reactions.map(reaction => reaction.bonus) == house.bonuses
  model.hear(report)
  model.check(game)
  report.night
}

fn Model.check(self, game: Season) {
  if not game.is_over() { expect printed_feuds(game) == @feuds_list(game.week) }
  expect game.crowd.posters.map(poster => Promise.of(poster)) == @posters
  expect game.card.bouts.is_empty() and game.backstage.tapes == @shelf
  expect game.fund == @fund and game.crowd.regulars == @regulars
  expect Set.of(game.crowd.allies) == @allies
  expect game.crowd.memory.open.map(wrong => (wrong.offender, wrong.victim, wrong.heat(game.week)))
    == @open_grudges(game.week).map(each => (each.offender, each.victim, each.heat(game.week)))

  for who in Performer.all {
    expect game.crowd.fame_of(who) == @fame[who]
    expect game.backstage.condition(who).goodwill == @goodwill[who]
    expect game.backstage.condition(who).sundays_out == max(@back_in_week[who] - game.week, 0)
  }
}

fn Promise.of(poster: Poster) -> Promise {
  Promise { pair: poster.pair, week: poster.week, notice: poster.notice }
}

pub fn anyone(edit rng: random.Rng) -> Performer { Performer.all[rng.below(8)] }
