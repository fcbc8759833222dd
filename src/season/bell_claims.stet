// What Season.ring_bell claims, a subject at a time. Each rule compares the season before the bell
// with the season after it and the night's report. The game runs nothing in this file.
part of season

// The fund gets the tickets and the bonuses, less the costs, and nothing else.
spec fn money_adds_up(before: Season, after: Season, report: Report) -> Bool {
  night = report.night
  gate = 5 * night.attendance + night.reactions.sum(reaction => reaction.bonus)
  costs = 200
    + before.card.bouts.sum(bout => if bout.run_in is none { 60 } else { 80 })
    + (if before.card.promise is none { 0 } else { 40 })
    + (if before.card.postpones { 40 } else { 0 })
  report.costs == costs and after.fund == before.fund + gate - costs
}

// Nothing but the show adds to the wrongs that were seen, or to those that were paid for. One that
// has no heat left is never settled, and so pays nothing.
spec fn only_the_show_changes_wrongs(before: Season, after: Season, report: Report) -> Bool {
  was = before.crowd.memory
  now = after.crowd.memory
  reactions = report.night.reactions
  now.seen.size == was.seen.size + before.card.wrong_count()
    and every wrong: Wrong {
      if not before.card.shows_wrong(wrong.offender, wrong.victim) {
        now.seen.count_of(wrong) == was.seen.count_of(wrong)
      }
    }
    and now.avenged == was.avenged + reactions.flat_map(reaction => reaction.settled)
    and every reaction in reactions {
      every wrong in reaction.settled { wrong.due_heat(before.week) > 0 }
    }
}

// The tape that the crowd sees is the card's, and it's never been played before.
spec fn tape_plays_once(before: Season, after: Season, report: Report) -> Bool {
  report.night.screening?.tape == before.card.tape
    and after.backstage.played == before.backstage.played + listed(before.card.tape)
    and if report.night.screening is some(shown) { not before.backstage.played.has(shown.tape) }
}

// Each poster that was up, or goes up tonight, stays up or comes down in just one way. It's kept,
// broken or postponed in its own week, or else taken down because its two were exposed. If it's
// postponed, its reprint goes up in its place.
spec fn posters_end_once(before: Season, after: Season, report: Report) -> Bool {
  reprint = before.crowd.reprint(before.card, before.week)
  every poster: Poster {
    before.crowd.posters.count_of(poster)
        + Int(reprint == poster)
        + Int(before.card.promise == poster)
      == after.crowd.posters.count_of(poster)
        + Int(report.night.outcome?.poster == poster)
        + report.taken_down.count_of(poster)
  }
    and every poster in report.taken_down { report.exposed.has(poster.pair) }
    and every poster in after.crowd.posters { not report.exposed.has(poster.pair) }
    and if report.night.outcome is some(outcome) { outcome.poster.week == before.week }
}

// Nobody extra comes but for a wrong that was seen before tonight, and has never sold a ticket.
spec fn wrongs_sell_once(before: Season, after: Season, report: Report) -> Bool {
  after.crowd.memory.sold == before.crowd.memory.sold + (report.night.outcome?.sold else [])
    and if report.night.outcome is some(outcome) { before.crowd.is_honest_draw(outcome) }
}

// A poster is postponed just when the card says so. It sells no ticket tonight, so the hall has
// just the usual house. Its match is still promised, for the very next Sunday, unless its two were
// exposed.
spec fn postponement_only_moves_the_poster(
  before: Season,
  after: Season,
  report: Report,
  usual_house: Int,
) -> Bool {
  if not before.card.postpones { return report.night.outcome?.verdict != :postponed }
  outcome = report.night.outcome else return false
  is_still_promised = any poster in after.crowd.posters {
    poster.pair == outcome.poster.pair
      and poster.week == after.week
      and poster.notice == outcome.poster.notice
  }

  outcome.verdict is :postponed
    and report.night.attendance == usual_house
    and after.crowd.memory.sold == before.crowd.memory.sold
    and (is_still_promised or report.exposed.has(outcome.poster.pair))
}

// Only real friends are exposed, once in a night, and only if the show left their feud open.
spec fn only_feuding_friends_are_exposed(
  before: Season,
  after: Season,
  report: Report,
  going_home: Crowd,
) -> Bool {
  after.backstage.friends == before.backstage.friends and every pair in report.exposed {
    after.backstage.friends.has(pair)
      and report.exposed.count_of(pair) == 1
      and any wrong in going_home.memory.open { Pair.of(wrong.offender, wrong.victim) == pair }
  }
}

// The crowd that's expected once it has heard of these friendships, and of no other secret.
spec fn expected_after_exposures(going_home: Crowd, exposed: [Pair]) -> Crowd {
  var crowd = going_home
  _ = crowd.learn_of_friendships(exposed)
  crowd
}

// A loss costs just the goodwill that it did when it was booked.
spec fn losses_cost_as_booked(before: Season, after: Season) -> Bool {
  every bout in before.card.bouts {
    after.backstage.condition(bout.loser).goodwill
      == before.backstage.condition(bout.loser).goodwill
        - before.backstage.sting(bout, before.crowd)
  }
}

// Only those who wrestled are hurt, and the promoter is told of each one. Nobody is back from an
// injury any sooner, or later, than the promoter was told.
spec fn injuries_are_as_reported(before: Season, after: Season, report: Report) -> Bool {
  injuries = report.aftermath.injuries
  every injury in injuries {
    before.card.has_wrestler(injury.who)
      and after.backstage.condition(injury.who).sundays_out == injury.sundays_out
  }
    and every who: Performer {
      was_out = before.backstage.condition(who).sundays_out
      now_out = after.backstage.condition(who).sundays_out
      (was_out == 0 or now_out == was_out - 1)
        and (now_out <= was_out or any injury in injuries { injury.who == who })
    }
}
