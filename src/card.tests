const opener = Bout { winner: :dot, loser: :rex, finish: :clean }
const middle = Bout { winner: :sal, loser: :pip, finish: :squash }
const closer = Bout { winner: :vic, loser: :june, finish: :dirty }

pub fn card_of(bouts: [Bout]) -> Card {
  var card = Card.new()
  for bout in bouts { card.add(bout) }
  card
}

expect card_of([Bout { ..opener, loser: :dot }]) fails :own_opponent
expect card_of([opener, Bout { ..middle, winner: :rex }]) fails :already_wrestling(:rex)
expect card_of([opener, Bout { ..middle, loser: :dot }]) fails :already_wrestling(:dot)

test "a night has room for three matches" {
  var card = card_of([opener, middle, closer])
  expect card.add(Bout { winner: :mona, loser: :otis, finish: :clean }) fails :card_full
}

test "moving or cutting a match keeps the others in order" {
  var card = card_of([opener, middle, closer])
  card.make_main_event(1)
  expect card.bouts == [middle, closer, opener]
  card.cut(2)
  expect card.bouts == [middle, opener]
}

test "only a match that's on the card can be moved or cut" {
  var card = card_of([opener])
  number = each(Int.min_value(), -1, 0, 2, Int.max_value())
  expect card.cut(number) fails :no_such_match
  expect card.make_main_event(number) fails :no_such_match
}

test "a run-in joins its target's match, and replaces the one before" {
  var card = card_of([opener, middle])
  save = RunIn { intruder: :dot, deed: :save, target: :pip }
  card.interrupt(RunIn { intruder: :vic, deed: :attack, target: :sal })
  card.interrupt(save)
  expect card.bouts == [opener, Bout { ..middle, run_in: save }]
  card.cut_run_in(2)
  expect card.bouts == [opener, middle]
  expect card.cut_run_in(2) fails :no_run_in
}

test "a run-in needs someone else's match" {
  var card = card_of([opener])
  expect card.interrupt(RunIn { intruder: :dot, deed: :attack, target: :sal }) fails :not_wrestling(
    :sal
  )
  expect card.interrupt(RunIn {
    intruder: :dot,
    deed: :attack,
    target: each(:dot, :rex),
  }) fails :own_match(:dot)
}

test "a run-in that comes with its match needs someone else's match too" {
  on_self = RunIn { intruder: :dot, deed: :attack, target: :dot }
  on_absentee = RunIn { intruder: :vic, deed: :attack, target: :sal }
  expect card_of([Bout { ..opener, run_in: on_self }]) fails :own_match(:dot)
  expect card_of([Bout { ..opener, run_in: on_absentee }]) fails :not_wrestling(:sal)
}

test "a tape is never played to an empty hall" {
  tape = Tape { offender: :rex, victim: :dot, prank: :cake }
  var card = card_of([opener])
  card.play_tape(tape)
  card.cut(1)
  expect card.cut_tape() fails :no_tape
  expect card.play_tape(tape) fails :no_show_to_play_tape
}
