// What the list of feuds says from week to week.
import ../session { Game, betrayal }

// Plays on to the end of a show, and checks a line of the list that follows it, and of `feuds`.
fn Game.expect_talk(edit self, lines: Str, talk: Str) {
  expect @play(lines).contains("\n  {talk}\n")
  expect @play("feuds").contains("\n  {talk}\n")
}

test "the talk of the town follows each show, until it's forgotten" {
  var game = Game.new(1)
  expect game.play("rex cheats dot; bell").contains("Dot wants Rex: heat 8 this Sunday")
  expect game.play("skip; feuds").contains("RIPE NOW")
  expect game.play("skip; skip; skip").contains("Rex cheated Dot in week 1. Nobody cares any more.")
  expect game.play("feuds").starts_with("Nobody has a score to settle.")
}

test "a feud that has cooled is going stale, even if its hottest wrong was just forgotten" {
  var game = Game.new(1)
  game.expect_talk(
    "{betrayal}; bell; skip; skip; skip; skip; sal cheats dot; bell; skip",
    "Dot wants Sal: heat 20 this Sunday, and going stale.",
  )
  night = game.play("dot beats sal; bell")
  expect night.contains("58 people find") and night.contains("The hat comes back with $58.")
  expect night.contains("Regulars: 26.")
}

test "a feud that's one point cooler isn't ripe again" {
  var game = Game.new(1)
  game.expect_talk(
    "rex cheats dot; bell; skip; rex cheats dot; bell; rex cheats dot; bell",
    "Dot wants Rex: heat 34 this Sunday, RIPE NOW.",
  )
  game.expect_talk("skip", "Dot wants Rex: heat 33 this Sunday, and going stale.")
}

test "a feud that's just as hot as last Sunday is going stale" {
  var game = Game.new(1)
  game.expect_talk(
    "{betrayal}; bell; skip; sal cheats dot; bell; skip; dot beats vic; sal attacks dot; bell; sal cheats dot; bell",
    "Dot wants Sal: heat 50 this Sunday, and going stale.",
  )
  game.expect_talk("skip", "Dot wants Sal: heat 50 this Sunday, and going stale.")
}

test "a feud that loses a wrong is still ripe if it's hotter" {
  var game = Game.new(1)
  game.expect_talk(
    "rex cheats dot; bell; skip; dot beats pip; rex attacks dot; bell; skip",
    "Dot wants Rex: heat 22 this Sunday, building to 30 in week 6.",
  )
  game.expect_talk("skip", "Dot wants Rex: heat 30 this Sunday, RIPE NOW.")
}

test "a wrong that was avenged is no part of last Sunday's heat" {
  var game = Game.new(1)
  game.expect_talk(
    "{betrayal}; bell; skip; skip; skip; dot beats sal; bell; sal cheats dot; bell",
    "Dot wants Sal: heat 8 this Sunday, building to 20 in week 9.",
  )
  game.expect_talk("skip", "Dot wants Sal: heat 20 this Sunday, RIPE NOW.")
}

test "a forgotten wrong is no part of the feud that goes the other way" {
  var game = Game.new(1)
  game.expect_talk(
    "{betrayal}; bell; skip; skip; skip; skip; dot cheats sal; bell",
    "Dot wants Sal: heat 20 this Sunday, and it's the last chance.",
  )
  expect game.play("feuds").contains("Sal wants Dot: heat 8 this Sunday")
  game.expect_talk("skip", "Sal wants Dot: heat 20 this Sunday, RIPE NOW.")
  expect game.play("feuds").count(" wants ") == 1
}
