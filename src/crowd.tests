const dot_beats_rex = Bout { winner: :dot, loser: :rex, finish: :clean }
const sal_beats_pip = Bout { winner: :sal, loser: :pip, finish: :clean }

fn Crowd.see(edit self, week: Int, bouts: [Bout]) -> Night {
  var card = Card.new()
  for bout in bouts { card.add(bout) }
  @watch(card, week)
}

test "famous names sell tickets, most of all in the main event" {
  var crowd = Crowd.new()
  night = crowd.see(1, [sal_beats_pip, dot_beats_rex])
  expect night.attendance == 60 + 2 * (5 + 1) + 4 * (4 + 5)
  expect night.ticket_money() == 540
}

test "a pairing is fresh again after two Sundays off" {
  var crowd = Crowd.new()
  _ = crowd.see(1, [dot_beats_rex])
  week = each(2..=5)
  night = crowd.see(week, [Bout { winner: :rex, loser: :dot, finish: :clean }])
  expect night.reactions[0].is_rematch == (week <= 3)
}

test "a squash moves fame from the loser to the winner" {
  var crowd = Crowd.new()
  _ = crowd.see(1, [Bout { ..dot_beats_rex, finish: :squash }])
  expect crowd.fame_of(:dot) == 5 and crowd.fame_of(:rex) == 4
}

test "the same match every week drives off all but the diehards" {
  var crowd = Crowd.new()
  for week in 1..=12 { _ = crowd.see(week, [dot_beats_rex]) }
  expect crowd.regulars == diehards
}
