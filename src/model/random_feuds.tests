// Piles up one random feud beside the model, and follows what the list says of it.
import random
import ../card { Bout, Finish, RunIn }
import ../cast { Performer }
import ../season { Booking, Season }
import ./lockstep { anyone, book_in_both, ring_in_both }
import ./model { Grudge, Model, heat_of, trend_of }
import ./printed_feuds { Listing, printed_feuds }

// Books one week of a feud, in which the offender's wrongs mostly pile up.
fn book_for_feud(
  edit game: Season,
  edit model: Model,
  victim: Performer,
  offender: Performer,
  edit rng: random.Rng,
) {
  warm_up = Bout { winner: victim, loser: anyone(edit rng), finish: :dirty }
  run_in = RunIn { intruder: offender, deed: :attack, target: victim }
  bookings: List<Booking> = match rng.below(12) {
    0..=2 => [:bout(Bout { winner: offender, loser: victim, finish: :dirty })]
    3..=4 => [:bout(warm_up), :run_in(run_in)]
    5 => [:bout(warm_up), :run_in(RunIn { ..run_in, deed: :save }), :play_tape(1)]
    6 => [:bout(Bout { winner: victim, loser: offender, finish: Finish.all[rng.below(3)] })]
    else => []
  }

  for booking in bookings { book_in_both(edit game, edit model, booking) }
}

// A line of the list in one week, and the model's record of that feud.
data Sighting { week: Int, listing: Listing, grudges: List<Grudge> }

// Plays a season of feuding between real friends, or the two on the first tape. Returns what the
// list says of one victim and offender in each week that it has them.
fn follow_feud(seed: Int) -> List<Sighting> {
  var game = Season.new(seed), rng = random.stream(seed, 1), sightings = List<Sighting>()
  var model = Model { friends: game.backstage.friends, shelf: game.backstage.tapes }
  (victim, offender) = if rng.below(2) == 0 {
    (model.friends[0].first, model.friends[0].second)
  } else {
    (model.shelf[0].victim, model.shelf[0].offender)
  }

  while not game.is_over() {
    for listing in printed_feuds(game) {
      if listing.victim != victim or listing.offender != offender { continue }
      sightings.push(Sighting { week: game.week, listing, grudges: model.feud(victim, offender) })
    }

    book_for_feud(edit game, edit model, victim, offender, edit rng)
    _ = ring_in_both(edit game, edit model)
  }

  sightings
}

test "a feud is never ripe unless it's hotter than on last week's list" (seed: Int) {
  sightings = follow_feud(seed)
  for now in sightings {
    before = sightings.first_where(each => each.week == now.week - 1) else continue
    if now.listing.trend == "RIPE NOW." { expect now.listing.heat > before.listing.heat }
  }
}

test "a feud that's left alone is ripe in the week that it was building to" (seed: Int) {
  sightings = follow_feud(seed)
  for early in sightings {
    due = sightings.first_where(each => early.listing.trend.ends_with(" in week {each.week}."))
      else continue
    if due.week < 12 and due.grudges == early.grudges { expect due.listing.trend == "RIPE NOW." }
  }
}

test "the random feuds often peak just as a wrong is forgotten, both above last Sunday and below" {
  var hotter = 0, cooler = 0
  for Sighting { week, listing, grudges } in List.filled_by(500, follow_feud)
      .flat_map(each => each) {
    left = grudges.filter(grudge => grudge.heat(week) > 0)
    last_heat = heat_of(grudges, week - 1)
    if heat_of(left, week - 1) == last_heat or trend_of(left, week) != "RIPE NOW." { continue }
    hotter += Int(listing.heat > last_heat)
    cooler += Int(listing.heat < last_heat)
  }

  expect hotter >= 20 and cooler >= 20
}
