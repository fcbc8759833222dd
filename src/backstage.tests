import ./card { Finish, RunIn, card_of }

const dot_beats_rex = Bout { winner: :dot, loser: :rex, finish: :clean }

fn Backstage.run(edit self, bouts: [Bout]) -> Aftermath { @work(card_of(bouts), Crowd.new()) }

test "an injured performer can't win, lose or run in" {
  var locker_room = Backstage.new(1)
  who: Performer = each(:dot, :rex, :sal)
  locker_room.conditions[Int(who)].sundays_out = 2
  bout = Bout { ..dot_beats_rex, run_in: RunIn { intruder: :sal, deed: :save, target: :rex } }
  expect locker_room.require_consent(bout, Crowd.new()) fails :injured(who, 2)
}

test "an injury lasts just as many Sundays as the doctor said" (seed: Int) {
  var locker_room = Backstage.new(seed)
  locker_room.conditions[Int(Performer.rex)].goodwill = 6
  locker_room.conditions[Int(Performer.dot)].wear = 70  // enough to be sure of an injury
  injury = locker_room.run([dot_beats_rex]).injuries[0]
  expect injury.who == :dot and 1 <= injury.sundays_out <= 3
  for left in reverse 1..=injury.sundays_out {
    expect locker_room.require_fit(:dot) fails :injured(:dot, left)
    expect locker_room.run([]).recovered.has(:dot) == (left == 1)
  }

  locker_room.require_fit(:dot)
}

test "beatings add wear, and only a whole night off heals it" {
  var locker_room = Backstage.new(1)
  locker_room.conditions[Int(Performer.sal)].wear = 4
  locker_room.conditions[Int(Performer.pip)].wear = 4
  locker_room.conditions[Int(Performer.rex)].goodwill = 6
  attack = RunIn { intruder: :sal, deed: :attack, target: :rex }
  _ = locker_room.run([Bout { ..dot_beats_rex, finish: :squash, run_in: attack }])
  expect [Performer.dot, :rex, :sal, :pip].map(who => locker_room.condition(who).wear)
    == [1, 3, 4, 1]
}

fn among_strangers() -> Backstage { Backstage { ..Backstage.new(1), friends: [] } }

test "a loss stings by its finish, and more against a smaller name" {
  (finish, sting) = each((Finish.dirty, 1), (Finish.clean, 2), (Finish.squash, 4))
  expect among_strangers().sting(Bout { winner: :sal, loser: :rex, finish }, Crowd.new()) == sting
  expect among_strangers().sting(Bout { winner: :dot, loser: :rex, finish }, Crowd.new())
    == sting + 1
}

test "a proud performer has to be given a win first" {
  var locker_room = among_strangers()
  expect locker_room.require_consent(dot_beats_rex, Crowd.new()) fails :too_proud(
    dot_beats_rex,
    3,
    2,
  )
  _ = locker_room.run([Bout { winner: :rex, loser: :pip, finish: :clean }])
  locker_room.require_consent(dot_beats_rex, Crowd.new())
  _ = locker_room.run([dot_beats_rex])
  expect locker_room.condition(:rex).goodwill == 0
}

test "rest brings goodwill back to where it began, and no further" {
  var locker_room = among_strangers()
  locker_room.conditions[Int(Performer.rex)].goodwill = 0
  for goodwill in [1, 2, 2] {
    _ = locker_room.run([])
    expect locker_room.condition(:rex).goodwill == goodwill
  }
}

test "anyone will be squashed by a real friend" {
  var locker_room = Backstage { ..Backstage.new(1), friends: [Pair.of(:rex, :pip)] }
  locker_room.conditions[Int(Performer.rex)].goodwill = 0
  locker_room.require_consent(Bout { winner: :pip, loser: :rex, finish: :squash }, Crowd.new())
}

test "six different people make up the friendships" (seed: Int) {
  friends = Backstage.new(seed).friends
  expect Set.of(friends.map(pair => pair.first) + friends.map(pair => pair.second)).size == 6
}

test "tapes are of people who aren't friends, and no pair has two" (seed: Int) {
  var locker_room = Backstage.new(seed)
  for _ in 0..12 { _ = locker_room.run([]) }
  pairs = locker_room.tapes.map(tape => Pair.of(tape.offender, tape.victim))
  expect not pairs.is_empty() and Set.of(pairs).size == pairs.size
  expect pairs.all(pair => pair.first != pair.second and not locker_room.friends.has(pair))
}

test "only friends who are feuding get spotted, about one week in five" {
  var locker_room = Backstage {
    ..Backstage.new(1),
    friends: [Pair.of(:dot, :rex), Pair.of(:sal, :pip)],
  }

  var audience = Crowd.new(), card = Card.new(), spotted = List<Pair>()
  card.add(Bout { ..dot_beats_rex, finish: :dirty })
  card.add(Bout { winner: :vic, loser: :june, finish: :dirty })
  _ = audience.watch(card, 1, injured: [])
  for _ in 0..1000 { spotted.extend(locker_room.spot_friends(audience)) }
  expect 150 <= spotted.size <= 250 and spotted.all(pair => pair == Pair.of(:dot, :rex))
}

test "the tapes on the shelf have no part in who's hurt or spotted" (seed: Int) {
  friends: List<Pair> = [Pair.of(:dot, :rex)]
  var audience = Crowd.new(), card = Card.new()
  card.add(Bout { ..dot_beats_rex, finish: :dirty })
  _ = audience.watch(card, 1, injured: [])

  var stocked = Backstage { ..Backstage.new(seed), friends }
  for _ in 0..12 {
    var bare = Backstage { ..stocked, tapes: [] }
    expect bare.work(card, audience).injuries == stocked.work(card, audience).injuries
    expect bare.spot_friends(audience) == stocked.spot_friends(audience)
  }
}

test "an injury's chance is 3% for each point of wear, and half that between friends" {
  are_friends = each(false, true)
  var locker_room = among_strangers(), injuries = 0
  if are_friends { locker_room.friends.push(Pair.of(:dot, :rex)) }
  for _ in 0..2000 {
    locker_room.conditions[Int(Performer.dot)].wear = 9  // The match makes it 10.
    injuries += Int(locker_room.wrestle(:dot, dot_beats_rex) is not none)
  }

  expect if are_friends { 250 <= injuries <= 350 } else { 530 <= injuries <= 670 }
}

test "the promoter starts with one tape, and gets another about three weeks in five" {
  var new_tapes = 0
  for seed in 0..1000 {
    var locker_room = Backstage.new(seed)
    expect locker_room.tapes.size == 1
    new_tapes += Int(locker_room.run([]).new_tape is not none)
  }

  expect 550 <= new_tapes <= 650
}
