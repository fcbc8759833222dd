import ./memory { Offense }

const cheated = Wrong { offender: :rex, victim: :dot, offense: :cheating, week: 1 }

fn memory_of(wrongs: [Wrong]) -> Memory {
  var remembered = Memory.new()
  for wrong in wrongs { remembered.witness(wrong) }
  remembered
}

test "a feud builds, ripens and fades" {
  feud = Feud { open: [cheated], forgotten: [] }
  expect feud.outlook(2) == "heat 8 this Sunday, building to 20 in week 3."
  expect feud.outlook(3) == "heat 20 this Sunday, RIPE NOW."
  expect feud.outlook(4) == "heat 13 this Sunday, and going stale."
  expect feud.outlook(5) == "heat 6 this Sunday, and it's the last chance."
}

test "a feud that's past its peak isn't ripe, even with a young wrong in it" {
  betrayed = Wrong { ..cheated, offense: :betrayal, week: 2 }
  feud = Feud { open: [betrayed, Wrong { ..cheated, week: 6 }], forgotten: [] }
  expect feud.outlook(7) == "heat 48 this Sunday, and going stale."
  expect feud.outlook(8) == "heat 40 this Sunday, and going stale."
}

test "a feud is ripe in just the week that it was building to" (deeds: [Offense?; 6]) {
  var remembered = Memory.new()
  for week in 1..last_week - 1 {
    if week <= deeds.size and deeds[week - 1] is some(offense) {
      remembered.witness(Wrong { ..cheated, offense, week })
    }

    is_due = talk(remembered, week).contains(" in week {week + 1}.")
    _ = remembered.forget(week + 1)
    expect talk(remembered, week + 1).contains("RIPE NOW.") == is_due
  }
}

test "the outlook ends with the season" {
  feud = Feud { open: [Wrong { ..cheated, week: 11 }], forgotten: [] }
  expect feud.outlook(12) == "heat 8 this Sunday, and it's the last chance."
}

test "one pair's wrongs add up, and the hottest feud comes first" {
  wrongs = [Wrong { ..cheated, victim: :pip }, cheated, Wrong { ..cheated, week: 2 }]
  expect talk(memory_of(wrongs), 3) == """
    People are talking about
      Dot wants Rex: heat 28 this Sunday, building to 33 in week 4.
        Rex cheated Dot in weeks 1 and 2.
      Pip wants Rex: heat 20 this Sunday, RIPE NOW.
        Rex cheated Pip in week 1.

    """
}

expect grievance([
  cheated,
  Wrong { ..cheated, offense: :ambush, week: 2 },
  Wrong { ..cheated, week: 3 },
]) == "Rex cheated Dot in weeks 1 and 3, and ambushed Dot in week 2."
