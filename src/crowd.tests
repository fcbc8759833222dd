import ./card { card_of }

const dot_beats_rex = Bout { winner: :dot, loser: :rex, finish: :clean }
const sal_beats_pip = Bout { winner: :sal, loser: :pip, finish: :clean }

fn Crowd.see(edit self, week: Week, bouts: [Bout]) -> Night {
  @watch(card_of(bouts), week, injured: [])
}

test "famous names sell tickets, most of all in the main event" {
  var crowd = Crowd.new()
  night = crowd.see(1, [sal_beats_pip, dot_beats_rex])
  expect night.attendance == 60 + 2 * (5 + 1) + 4 * (4 + 5)
  expect night.ticket_money() == 540
}

test "a pairing is fresh again after two Sundays off" {
  var crowd = Crowd.new()
  _ = crowd.see(1, [dot_beats_rex])
  week = each(2..=5)
  night = crowd.see(week, [Bout { winner: :rex, loser: :dot, finish: :clean }])
  expect night.reactions[0].is_rematch == (week <= 3)
}

test "a squash moves fame from the loser to the winner" {
  var crowd = Crowd.new()
  _ = crowd.see(1, [Bout { ..dot_beats_rex, finish: :squash }])
  expect crowd.fame_of(:dot) == 5 and crowd.fame_of(:rex) == 4
}

test "the same match every week drives off all but the diehards" {
  var crowd = Crowd.new()
  for week in 1..=12 { _ = crowd.see(week, [dot_beats_rex]) }
  expect crowd.regulars == diehards
}

const rex_cheats_dot = Bout { winner: :rex, loser: :dot, finish: :dirty }

fn crowd_that_saw_cheating() -> Crowd {
  var crowd = Crowd.new()
  _ = crowd.see(1, [rex_cheats_dot])
  crowd
}

test "revenge pays by heat and by head, and only once" {
  var crowd = crowd_that_saw_cheating()
  night = crowd.see(3, [dot_beats_rex])
  expect night.attendance == 90 and night.bonus() == 90  // a dollar from each
  expect not night.reactions[0].is_rematch and crowd.fame_of(:dot) == 5
  expect crowd.see(4, [dot_beats_rex]).bonus() == 0
}

test "rushed revenge uses up the wrong, and is just a rematch" {
  var crowd = crowd_that_saw_cheating()
  night = crowd.see(2, [dot_beats_rex])
  expect night.bonus() == 36 and night.reactions[0].is_rematch and crowd.fame_of(:dot) == 4
  expect crowd.see(3, [dot_beats_rex]).bonus() == 0
}

test "only the victim's honest win is revenge" {
  var crowd = crowd_that_saw_cheating()
  bout = each(
    Bout { ..dot_beats_rex, finish: :dirty },
    Bout { ..dot_beats_rex, winner: :sal },
    Bout { ..rex_cheats_dot, finish: :clean },
  )

  expect crowd.see(3, [bout]).bonus() == 0
  expect crowd.memory.owed(:dot, :rex).size == 1
}

test "a squash pays half as much again" {
  var crowd = crowd_that_saw_cheating()
  expect crowd.see(3, [Bout { ..dot_beats_rex, finish: :squash }]).bonus() == 135
}

test "the undercard pays half, except in the finale" {
  var crowd = Crowd.new()
  week = each(11, 12)
  _ = crowd.see(week - 2, [rex_cheats_dot])
  night = crowd.see(week, [dot_beats_rex, sal_beats_pip])
  expect night.attendance == 96 and night.bonus() == if week == 12 { 96 } else { 48 }
}

test "the crowd gives up on a wrong that's left too long" {
  var crowd = crowd_that_saw_cheating()
  expect crowd.see(4, []).forgotten.is_empty()
  expect crowd.see(5, []).forgotten.size == 1
  expect crowd.see(6, [dot_beats_rex]).bonus() == 0
}

const sal_attacks_dot = Bout {
  ..dot_beats_rex,
  run_in: RunIn { intruder: :sal, deed: :attack, target: :dot },
}

const sal_saves_dot = Bout {
  ..dot_beats_rex,
  run_in: RunIn { intruder: :sal, deed: :save, target: :dot },
}

test "an attack by a stranger is an ambush" {
  var crowd = Crowd.new()
  expect crowd.see(1, [sal_attacks_dot]).reactions[0].surprise == :ambush
  expect crowd.memory.open == [Wrong { offender: :sal, victim: :dot, offense: :ambush, week: 1 }]
}

test "any wrong done to an ally is a betrayal, and ends the alliance" {
  var crowd = Crowd.new()
  _ = crowd.see(1, [sal_saves_dot])
  expect crowd.allies == [Pair.of(:dot, :sal)]
  _ = crowd.see(2, [each(sal_attacks_dot, Bout { winner: :sal, loser: :dot, finish: :dirty })])
  expect crowd.memory.open == [Wrong { offender: :sal, victim: :dot, offense: :betrayal, week: 2 }]
  expect crowd.see(3, [sal_attacks_dot]).reactions[0].surprise == :ambush
}

test "a save makes no allies of two who have a score to settle" {
  var crowd = Crowd.new()
  _ = crowd.see(1, [sal_attacks_dot])
  expect crowd.see(2, [sal_saves_dot]).reactions[0].surprise == :suspicious
  expect crowd.allies.is_empty()
}

test "a third surprise spoils the night" {
  bouts = [
    sal_saves_dot,
    Bout { ..sal_beats_pip, run_in: RunIn { intruder: :dot, deed: :save, target: :pip } },
    Bout {
      winner: :vic,
      loser: :june,
      finish: :clean,
      run_in: RunIn { intruder: :otis, deed: :save, target: :vic },
    },
  ]

  var crowd = Crowd.new()
  count = each(2, 3)
  expect crowd.see(1, bouts[..count]).is_overbooked() == (count == 3)
  expect crowd.regulars == if count == 3 { 55 } else { 60 }
}

test "a tape's wrong dates from the night that it's played" {
  var crowd = Crowd.new(), card = Card.new()
  was_ally = each(false, true)
  if was_ally { _ = crowd.see(1, [sal_saves_dot]) }
  card.add(dot_beats_rex)
  card.play_tape(Tape { offender: :sal, victim: :dot, prank: :cape })
  _ = crowd.watch(card, 7, injured: [])
  offense: Offense = if was_ally { :betrayal } else { :sabotage }
  expect crowd.memory.open == [Wrong { offender: :sal, victim: :dot, offense, week: 7 }]
}

test "an exposed friendship ends that feud, and no other" {
  var crowd = Crowd.new()
  _ = crowd.see(1, [rex_cheats_dot, Bout { ..sal_beats_pip, finish: :dirty }])
  regulars = crowd.regulars
  _ = crowd.learn_of_friendships([Pair.of(:dot, :rex)])
  expect crowd.regulars == regulars - 8 and crowd.allies == [Pair.of(:dot, :rex)]
  night = crowd.see(3, [dot_beats_rex, Bout { winner: :pip, loser: :sal, finish: :clean }])
  expect night.reactions[0].bonus == 0 and night.reactions[1].bonus > 0
}

test "the bonus is rounded down once, and not for each head" {
  expect revenge_bonus(7, :squash, Stage { week: 1, attendance: 80, has_top_billing: true }) == 42
}

test "a stand-in is judged as the doors open, before a tape ends the alliance" {
  var crowd = Crowd.new(), card = Card.new()
  _ = crowd.see(1, [sal_saves_dot])
  crowd.posters.push(Poster { pair: Pair.of(:dot, :pip), week: 2, notice: 1 })
  card.add(sal_beats_pip)
  card.play_tape(Tape { offender: :sal, victim: :dot, prank: :cape })
  expect crowd.watch(card, 2, injured: [:dot]).outcome?.verdict == :stand_in(:sal)
  expect crowd.allies.is_empty()
}

test "an exposure takes down all of that pair's posters, and no others" {
  friends = Poster { pair: Pair.of(:dot, :rex), week: 3, notice: 2 }
  others = Poster { pair: Pair.of(:dot, :sal), week: 4, notice: 2 }
  again = Poster { ..friends, week: 5 }
  var crowd = Crowd { ..Crowd.new(), posters: [friends, others, again] }
  expect crowd.learn_of_friendships([friends.pair]) == [friends, again]
  expect crowd.posters == [others] and crowd.regulars == 52
}
