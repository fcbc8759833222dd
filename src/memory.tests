const cheated = Wrong { offender: :rex, victim: :dot, offense: :cheating, week: 1 }

fn heat_by_week(offense: Offense) -> List<Int> {
  List.filled_by(8, age => Wrong { ..cheated, offense }.heat(1 + age))
}

expect heat_by_week(:sabotage) == [7, 30, 20, 10, 0, 0, 0, 0]
expect heat_by_week(:cheating) == [2, 8, 20, 13, 6, 0, 0, 0]
expect heat_by_week(:ambush) == [1, 7, 16, 30, 20, 10, 0, 0]
expect heat_by_week(:betrayal) == [2, 9, 21, 38, 60, 40, 20, 0]
expect Wrong { ..cheated, week: 5 }.heat(each(1..5)) == 0

test "revenge settles one victim's score with one offender, once" {
  var memory = Memory.new()
  again = Wrong { ..cheated, week: 2 }
  others: List<Wrong> = [
    Wrong { ..cheated, victim: :pip },
    Wrong { ..cheated, offender: :sal },
    Wrong { ..cheated, offender: :dot, victim: :rex },
  ]

  for wrong in others { memory.witness(wrong) }
  memory.witness(cheated)
  memory.witness(again)
  expect memory.avenge(:dot, :rex) == [cheated, again]
  expect memory.avenge(:dot, :rex) == []
  expect memory.open == others
}

test "a forgotten wrong can't be avenged" {
  var memory = Memory.new()
  memory.witness(cheated)
  expect memory.forget(5) == []
  expect memory.forget(6) == [cheated]
  expect memory.avenge(:dot, :rex) == []
}

test "a pair's open wrongs sell tickets once, in either direction, and can still be avenged" {
  var memory = Memory.new()
  payback = Wrong { ..cheated, offender: :dot, victim: :rex }
  again = Wrong { ..cheated, week: 2 }
  for wrong in [cheated, payback, Wrong { ..cheated, victim: :pip }] { memory.witness(wrong) }
  expect memory.sell(Pair.of(:dot, :rex)) == [cheated, payback]
  memory.witness(again)
  expect memory.sell(Pair.of(:dot, :rex)) == [again]
  expect memory.avenge(:dot, :rex) == [cheated, again]
}
