import ./card { RunIn }

const dot_beats_rex = Bout { winner: :dot, loser: :rex, finish: :clean }

fn Backstage.run(edit self, bouts: [Bout]) -> Aftermath {
  var card = Card.new()
  for bout in bouts { card.add(bout) }
  @work(card)
}

test "an injured performer can't win, lose or run in" {
  var locker_room = Backstage.new(1)
  who: Performer = each(:dot, :rex, :sal)
  locker_room.conditions[Int(who)].sundays_out = 2
  bout = Bout { ..dot_beats_rex, run_in: RunIn { intruder: :sal, deed: :save, target: :rex } }
  expect locker_room.require_consent(bout) fails :injured(who, 2)
}

test "an injury lasts just as many Sundays as the doctor said" (seed: Int) {
  var locker_room = Backstage.new(seed)
  locker_room.conditions[Int(Performer.dot)].wear = 40  // enough to be sure of an injury
  injury = locker_room.run([dot_beats_rex]).injuries[0]
  expect injury.who == :dot and 1 <= injury.sundays_out <= 3
  for left in reverse 1..=injury.sundays_out {
    expect locker_room.require_fit(:dot) fails :injured(:dot, left)
    expect locker_room.run([]).recovered.has(:dot) == (left == 1)
  }

  locker_room.require_fit(:dot)
}

test "beatings add wear, and only a whole night off heals it" {
  var locker_room = Backstage.new(1)
  locker_room.conditions[Int(Performer.sal)].wear = 4
  locker_room.conditions[Int(Performer.pip)].wear = 4
  attack = RunIn { intruder: :sal, deed: :attack, target: :rex }
  _ = locker_room.run([Bout { ..dot_beats_rex, finish: :squash, run_in: attack }])
  expect [Performer.dot, :rex, :sal, :pip].map(who => locker_room.condition(who).wear)
    == [1, 3, 4, 1]
}
