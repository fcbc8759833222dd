// Plays whole seasons of random bookings beside the model.
import random
import ../card { Bout, Deed, Finish, RunIn }
import ../cast { Pair }
import ../crowd { Night }
import ../season { Booking, Season }
import ./lockstep { anyone, book_in_both, ring_in_both }
import ./model { Model }

// The promise is often between two with a history, and sometimes for a week that's out of reach.
fn random_promise(model: Model, week: Int, edit rng: random.Rng) -> Booking {
  var pair = Pair.of(anyone(edit rng), anyone(edit rng))
  if rng.below(3) > 0 and rng.choice(model.open_grudges(week)) is some(grudge) {
    pair = Pair.of(grudge.offender, grudge.victim)
  }

  :promise(pair, week + rng.below(6))
}

fn book_at_random(edit game: Season, edit model: Model, edit rng: random.Rng) {
  for _ in 0..rng.below(10) {
    var bout = Bout {
      winner: anyone(edit rng),
      loser: anyone(edit rng),
      finish: Finish.all[rng.below(3)],
    }

    if rng.below(2) == 0 and rng.choice(model.grudges) is some(grudge) {
      bout = Bout { ..bout, winner: grudge.victim, loser: grudge.offender }
    }

    run_in = RunIn {
      intruder: anyone(edit rng),
      deed: Deed.all[rng.below(2)],
      target: anyone(edit rng),
    }

    number = rng.below(5)
    changes: List<Booking> = [
      :play_tape(rng.below(model.shelf.size + 2)),
      :main_event(number),
      :cut(number),
      :cut_run_in(number),
      :cut_tape,
      :cut_promise,
      :postpone,
      :cut_postponement,
    ]

    book_in_both(edit game, edit model, :bout(bout))
    book_in_both(edit game, edit model, :run_in(run_in))
    if rng.below(3) == 0 {
      book_in_both(edit game, edit model, random_promise(model, game.week, edit rng))
    }

    book_in_both(edit game, edit model, changes[rng.below(changes.size)])
  }
}

// Tries for the match on tonight's poster, and then for one with somebody's ally in it. Later
// bookings may cut it, or take its top billing.
fn book_for_poster(edit game: Season, edit model: Model, edit rng: random.Rng) {
  poster = model.posters.first_where(each => each.week == game.week) else return
  names = rng.sample([poster.pair.first, poster.pair.second], 2)
  bout = Bout { winner: names[0], loser: names[1], finish: Finish.all[rng.below(3)] }
  book_in_both(edit game, edit model, :bout(bout))
  for name in names {
    allies = rng.choice(model.allies.keys()) else return
    loser = if names.has(allies.first) { allies.second } else { allies.first }
    book_in_both(edit game, edit model, :bout(Bout { winner: name, loser, finish: :dirty }))
  }
}

fn play_beside_model(seed: Int) -> List<Night> {
  var game = Season.new(seed), rng = random.stream(seed, 1), nights = List<Night>()
  var model = Model { friends: game.backstage.friends, shelf: game.backstage.tapes }
  while not game.is_over() {
    book_for_poster(edit game, edit model, edit rng)
    book_at_random(edit game, edit model, edit rng)
    if rng.below(2) == 0 { book_in_both(edit game, edit model, :main_event(1)) }
    nights.push(ring_in_both(edit game, edit model))
  }

  expect game.crowd.posters.is_empty()
  nights
}

test "bookings, the gate and the crowd match the model" (seed: Int) {
  expect play_beside_model(seed).all(night => night.bonus() >= 0)
}

test "the random seasons have plenty of revenge in them" {
  seasons = List.filled_by(50, seed => play_beside_model(seed))
  expect seasons.count(nights => nights.any(night => night.bonus() > 0)) >= 45
}

test "the random seasons have promises that are postponed, and that end in each way" {
  nights = List.filled_by(300, seed => play_beside_model(seed)).flat_map(each => each)
  outcomes = nights.filter_map(night => night.outcome)
  expect outcomes.count(each => each.verdict is :kept and each.extra > 0) >= 50
  expect outcomes.count(each => each.verdict is :stand_in(_) and each.extra > 0) >= 3
  for out in 0..=2 {
    expect outcomes.count(each => each.verdict is :broken and each.injured.size == out) >= 3
  }

  expect outcomes.count(each => each.verdict is :postponed) >= 50
}
