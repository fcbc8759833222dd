// Putting off tonight's poster until next Sunday.
import ../session { Game, game_on_the_promised_night, game_with_dot_injured, last_answer }

test "a postponed poster moves to next Sunday, and goes by that night's heat and its old notice" {
  var game = game_on_the_promised_night()
  expect game.play("vic beats pip; postpone") == """
    Sunday's card
      1. Vic Voltage beats Pip the Kid (main event)
    Tonight's poster: Dot Postal vs. Sal Salami
      The promise would be postponed to week 7, and cost 2 regulars.
    Expect 51 people, and -$45 for the roof.

    """

  sixth = game.play("bell")
  expect sixth.contains("POSTPONED: Dot Postal vs. Sal Salami, to week 7\n")
  expect sixth.contains("It costs you 2 regulars.") and not sixth.contains("PROMISE")
  expect sixth.contains("51 people find") and sixth.contains("For the roof    -$45")
  expect sixth.contains("Regulars: 34.")
  expect game.play("posters").lines()[1..]
    == ["  Week 7: Dot Postal vs. Sal Salami, 40 extra people"]
  seventh = game.play("dot beats sal; bell")
  expect seventh.contains("PROMISE KEPT") and seventh.contains("110 people find")
  expect seventh.contains("The hat comes back with $220.") and seventh.contains("Regulars: 42.")
}

test "a postponed promise isn't kept by tonight's main event, and can be broken next week" {
  var game = game_on_the_promised_night()
  sixth = game.play("dot squashes sal; postpone; bell")
  expect sixth.contains("75 people find") and sixth.contains("The hat comes back with $337.")
  expect sixth.contains("Regulars: 49.") and sixth.contains("INJURY: Sal")
  expect not sixth.contains("PROMISE") and game.season().crowd.memory.sold.is_empty()
  seventh = game.play("vic beats pip; bell")
  expect seventh.contains("PROMISE BROKEN") and seventh.contains("Regulars: 40.")
}

test "a poster can be postponed again at the same price, whoever is injured" {
  var game = game_with_dot_injured()
  third = game.play("mona beats otis; postpone; bell")
  expect third.contains("Regulars: 45.") and third.contains("Rent and pay   -$300")
  expect not third.contains("Dot is out injured")
  fourth = game.play("sal beats june; postpone; bell")
  expect fourth.contains("Regulars: 39.") and fourth.contains("Rent and pay   -$300")
  fifth = game.play("dot beats rex; bell")
  expect fifth.contains("PROMISE KEPT") and fifth.contains("brought in 18 extra people.")
  expect fifth.contains("93 people find") and fifth.contains("The hat comes back with $167.")
}

test "a show can postpone one match and promise another, and an ally can stand in next week" {
  var game = game_with_dot_injured()
  both = each("postpone; promise sal pip 6", "promise sal pip 6; postpone")
  expect game.play("mona beats otis; {both}; bell").contains("Rent and pay   -$340")
  expect game.season().crowd.posters.map(poster => poster.week) == [4, 6]
  fourth = game.play("vic beats rex; bell")
  expect fourth.contains("Vic stands in. The poster brought in 7 extra people.")
  expect fourth.contains("80 people find") and fourth.contains("Regulars: 41.")
}

test "a wrong that's shown on the night of a postponement sells tickets for the new week" {
  var game = Game.new(1)
  _ = game.play("vic beats pip; promise june otis 2; bell")
  second = game.play("rex beats dot; reveal 1; postpone; bell")
  expect second.contains("90 people find") and second.contains("Regulars: 49.")
  third = game.play("june beats otis; bell")
  expect third.contains("brought in 7 extra people.") and third.contains("76 people find")
  expect third.contains("The hat comes back with $114.")
}

test "an exposure takes down a poster on the night that it's postponed" {
  var game = Game.new(1)
  second = game.play("mona cheats sal; promise mona sal 2; bell; dot cheats june; postpone; bell")
  expect second.contains("EXPOSED: Mona and Sal")
    and second.contains("poster for week 3 comes down")
  expect second.contains("Rent and pay   -$300") and second.contains("Regulars: 39.")
  expect game.play("posters") == "No posters are up.\n"
  third = game.play("otis cheats pip; bell")
  expect not third.contains("PROMISE") and third.contains("Regulars: 36.")
}

test "a postponement needs a poster and a match, and goes when it's cut, or when every match is" {
  var game = Game.new(1)
  expect game.play("vic beats pip; promise june otis 2; postpone")
    == "There's no poster for tonight."
  expect game.play("cut postpone") == "There's no postponement on the card."
  expect game.play("bell; postpone") == "There's no show to tell the crowd at. Book a match first."
  expect game.play("rex beats dot; postpone") == game.play("postpone")
  night = game.play("{each("cut postpone", "cut 1; rex beats dot")}; bell")
  expect night.contains("PROMISE BROKEN") and night.contains("Rent and pay   -$260")
  expect night.contains("Regulars: 39.")
}

test "a postponement never gives a week two posters, or outlasts the season" {
  due = "vic beats pip; promise june otis 2; bell; rex beats dot"
  (lines, line, answer) = each(
    (
      "vic beats pip; promise june otis 3; bell; rex beats dot; promise sal pip 4; bell; sal beats vic",
      "postpone",
      "Week 4 already has a poster: Pip the Kid vs. Sal Salami.",
    ),
    (
      "{due}; promise sal pip 3",
      "postpone",
      "This card already gives week 3 to Pip the Kid vs. Sal Salami.",
    ),
    (
      "{due}; postpone",
      "promise sal pip 3",
      "This card already gives week 3 to June Bug vs. Otis Overdue.",
    ),
    (
      "skip;".repeat(10) + "vic beats pip; promise june otis 12; bell; rex beats dot",
      "postpone",
      "It's the finale, so there's no next Sunday.",
    ),
  )

  expect last_answer("{lines}; {line}") == answer
  expect last_answer("{lines}; {line}; bell") == last_answer("{lines}; bell")
}

test "a postponement is no surprise" {
  var game = Game.new(1), twin = Game.new(1)
  card = "rex beats dot; sal saves dot; reveal 1"
  _ = game.play("vic beats pip; promise june otis 2; bell; {card}; postpone; bell")
  _ = twin.play("vic beats pip; bell; {card}; bell")
  expect game.season().crowd.regulars == twin.season().crowd.regulars - 2
}

test "a postponement costs only the regulars above the last 20, and can reach the finale" {
  var game = Game.new(1)
  _ = game.play("skip;".repeat(9) + "vic beats pip; promise dot sal 11; bell")
  expect game.play("rex beats pip; postpone").contains("postponed to week 12, and cost 0 regulars.")
  night = game.play("bell")
  expect night.contains("Only the diehards are left") and night.contains("Regulars: 20.")
  expect game.play("dot beats sal; june beats otis; bell").contains("PROMISE KEPT")
}
