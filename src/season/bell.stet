// The bell, which puts on the show, and the forecast of what it would bring.
part of season

const rent = 200
const match_fee = 30  // for each wrestler
const run_in_fee = 20
const poster_fee = 40  // to print one, or to reprint it

// All that came of one Sunday.
pub data Report {
  night: Night,
  costs: Int,
  aftermath: Aftermath,
  exposed: List<Pair>,       // the friendships that got out after the show
  taken_down: List<Poster>,  // those friends' posters
}

// What the bell would bring, with the card as it stands.
pub data Forecast {
  night: Night,
  takings: Int,  // the dollars for the roof, after rent and pay
}

// A show as the crowd saw it, and that crowd as it goes home.
data Viewing { night: Night, crowd: Crowd }

// Puts on the show, and moves to the next week. With an empty card, the hall stays dark.
pub fn Season.ring_bell(edit self) -> Report {
  require not @is_over()
  claim @week == old @week + 1

  // Nothing backstage has a part in the show, the gate or the crowd, but an injury to someone on
  // tonight's poster, and the friendships that get out.
  spec viewing =
    seen_from_the_seats(old @crowd, old @card, old @week, (old self).injured_on_poster())
  claim result.night == viewing.night
  claim identical(@crowd, expected_after_exposures(viewing.crowd, result.exposed))

  // The head count and the money are just what the card forecast.
  claim result.night == (old self).forecast().night
  claim @fund == old @fund + (old self).forecast().takings

  // The other rules are spelled out in bell_claims.
  claim money_adds_up(old self, self, result)
  claim only_the_show_changes_wrongs(old self, self, result)
  claim tape_plays_once(old self, self, result)
  claim posters_end_once(old self, self, result)
  claim wrongs_sell_once(old self, self, result)
  claim postponement_only_moves_the_poster(old self, self, result, (old @crowd).turnout(old @card))
  claim only_feuding_friends_are_exposed(old self, self, result, viewing.crowd)
  claim losses_cost_as_booked(old self, self)
  claim injuries_are_as_reported(old self, self, result)

  injured = @injured_on_poster()  // This has to come before tonight's injuries and recoveries.
  card = replace(edit @card, Card.new())
  aftermath = @backstage.work(card, @crowd)
  night = @crowd.watch(card, @week, injured)
  exposed = @backstage.spot_friends(@crowd)
  taken_down = @crowd.learn_of_friendships(exposed)
  report = Report { night, costs: costs_of(card), aftermath, exposed, taken_down }
  @fund += night.gate() - report.costs
  @week += 1

  proof posters_stay_in_order(old self, report.exposed)
  report
}

pub fn Season.forecast(self) -> Forecast {
  require not @is_over()

  night = seen_from_the_seats(@crowd, @card, @week, @injured_on_poster()).night
  Forecast { night, takings: night.gate() - costs_of(@card) }
}

// What this crowd makes of this card. It's given no secret.
fn seen_from_the_seats(take crowd: Crowd, card: Card, week: Week, injured: [Performer]) -> Viewing {
  night = crowd.watch(card, week, injured)
  Viewing { night, crowd }
}

// These are the only injuries that the crowd is told of. A postponement needs no excuse.
fn Season.injured_on_poster(self) -> List<Performer> {
  claim every who: Performer {
    result.count_of(who) == Int(
      @backstage.condition(who).sundays_out > 0
        and not @card.postpones
        and @crowd.poster_for(@week) is some(poster)
        and (who == poster.pair.first or who == poster.pair.second)
    )
  }

  if @card.postpones { return [] }
  poster = @crowd.poster_for(@week) else return []
  [poster.pair.first, poster.pair.second].filter(who => @backstage.condition(who).sundays_out > 0)
}

fn costs_of(card: Card) -> Int {
  printing = poster_fee * (Int(card.promise is not none) + Int(card.postpones))
  rent + 2 * match_fee * card.bouts.size + run_in_fee * card.run_in_count() + printing
}
