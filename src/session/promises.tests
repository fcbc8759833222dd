// A promise, from its announcement to the night that it's kept, broken or taken down.
import ../cast { Pair }
import ../poster { Poster }
import ../session { Game, betrayal, game_on_the_promised_night, game_with_dot_injured, last_answer }

// Making a promise

test "a second promise replaces the first, and its poster goes up at the bell for $40" {
  var game = Game.new(1)
  expect game.play("vic beats pip; promise dot sal 5; promise rex mona 3") == """
    Sunday's card
      1. Vic Voltage beats Pip the Kid (main event)
      Announce: Mona Molar vs. Rex Platinum, in week 3
    Expect 72 people, and $60 for the roof.

    """

  expect game.season().crowd.posters.is_empty()
  night = game.play("bell")
  expect night.contains("ANNOUNCED: Mona Molar vs. Rex Platinum, in week 3!")
  expect night.contains("Rent and pay   -$300")
  expect game.season().crowd.posters == [Poster { pair: Pair.of(:rex, :mona), week: 3, notice: 2 }]
  expect game.play("june beats otis; promise dot sal 3")
    == "Week 3 already has a poster: Mona Molar vs. Rex Platinum."
}

test "a promise that's turned down says why, and leaves the one before it" {
  out_of_reach = "A promise is for 1 to 4 weeks ahead, within the season. That leaves weeks 2 to 5."
  (line, answer) = each(
    ("promise dot dot 3", "It takes two to wrestle."),
    ("promise dot sal 1", out_of_reach),
    ("promise dot sal 6", out_of_reach),
    ("promise dot sal {Int.min_value()}", out_of_reach),
    ("promise dot sal {Int.max_value()}", out_of_reach),
  )

  card = "vic beats pip; promise rex mona 3"
  expect last_answer("vic beats pip; {line}") == answer
  expect last_answer("{card}; {line}; bell") == last_answer("{card}; bell")
}

expect last_answer("promise dot sal 3") == "There's no show to announce it at. Book a match first."
expect last_answer("vic beats pip; cut promise") == "There's no promise on the card."

expect last_answer("skip;".repeat(10) + "vic beats pip; promise dot sal 13")
  .ends_with("leaves week 12.")

expect last_answer("skip;".repeat(11) + "vic beats pip; promise dot sal 13")
  .ends_with("No week is left.")

test "a promise goes when it's cut, or when every match is" {
  cut = each("cut promise", "cut 1; vic beats pip")
  expect last_answer("vic beats pip; promise dot sal 3; {cut}; bell")
    == last_answer("vic beats pip; bell")
}

test "a promise is no surprise" {
  card = "rex beats dot; sal saves dot; reveal 1"
  expect last_answer("{card}; bell").ends_with("Regulars: 58.")
  expect last_answer("{card}; promise vic pip 3; bell").contains("Regulars: 58.")
}

test "someone who's injured can only be promised for a week when they'll be back" {
  var game = game_with_dot_injured()
  expect game.play("vic beats rex; promise dot pip 4") == "Dot is injured, and out for 2 Sundays."
  expect game.play("promise dot pip 5").contains("Announce: Dot Postal vs. Pip the Kid, in week 5")
  expect not game.play("cut promise").contains("Announce")
}

test "the posters are listed by week, with what each would draw, and head each week" {
  var game = Game.new(1)
  _ = game.play("rex cheats dot; promise dot rex 5; bell; vic beats pip; promise sal mona 6; bell")
  night = game.play("june beats otis; promise dot rex 4; bell")
  list = """
    Posters, and what each would draw from the wrongs open now
      Week 4: Dot Postal vs. Rex Platinum, 3 extra people
      Week 5: Dot Postal vs. Rex Platinum, 6 extra people
        Their earlier poster would use those wrongs first, if it's kept.
      Week 6: Mona Molar vs. Sal Salami, 0 extra people

    """

  expect game.play("posters") == list and night.ends_with(".\n{list}")
  expect game.play("rex beats dot; bell")
    .contains("Week 5: Dot Postal vs. Rex Platinum, 0 extra people\n  Week 6:")
}

// Keeping it

test "a promise is kept by the main event, with any winner and finish" {
  var game = game_on_the_promised_night()
  main_event = each("dot beats sal", "dot squashes sal", "sal beats dot", "sal cheats dot")
  expect game.play("vic beats pip; {main_event}").contains("The promise would be kept")
  expect game.play("bell").contains("PROMISE KEPT: Dot Postal vs. Sal Salami")
  expect game.season().crowd.posters.is_empty()
}

test "any match of the finale keeps a promise" {
  var game = Game.new(1)
  _ = game.play("skip;".repeat(7) + "dot beats pip; sal attacks dot; bell")
  _ = game.play("dot beats otis; sal attacks dot; promise dot sal 12; bell; skip; skip")
  night = game.play("dot beats sal; vic beats pip; bell")
  expect night.contains("PROMISE KEPT") and night.contains("brought in 37 extra people.")
  expect night.contains("87 people find") and night.contains("The hat comes back with $217.")
}

expect last_answer("vic beats pip; promise dot rex 2; bell; dot beats rex")
  .starts_with("Rex refuses.")

test "a kept promise draws extra people, who buy tickets and pay into the hat" {
  var game = game_on_the_promised_night()
  expect game.play("dot squashes sal") == """
    Sunday's card
      1. Dot Postal squashes Sal Salami (main event)
         Revenge, at heat 60
    Tonight's poster: Dot Postal vs. Sal Salami
      The promise would be kept, and draw 60 extra people.
    Expect 135 people, and $1,022 for the roof.

    """

  night = game.play("bell")
  expect night.contains("135 people find") and night.contains("brought in 60 extra people.")
  expect night.contains("Revenge bonus    $607") and night.contains("For the roof   $1,022")
  expect night.contains("Regulars: 51.")
}

test "a wrong that stays open earns its bonus, but adds nothing to a later poster" {
  var game = Game.new(1)
  _ = game.play("vic beats pip; reveal 1; promise june otis 2; bell")
  second = game.play("otis cheats june; promise june otis 4; bell")
  expect second.contains("brought in 7 extra people.") and second.contains("83 people find")
  expect game.play("rex beats dot; bell; june beats otis").contains("Revenge, at heat 30")
  fourth = game.play("bell")
  expect fourth.contains("brought in 10 extra people.") and fourth.contains("75 people find")
  expect fourth.contains("The hat comes back with $112.")
}

test "tonight's tape is too late to sell tickets" {
  night = last_answer("vic beats pip; promise june otis 2; bell; june beats otis; reveal 1; bell")
  expect night.contains("PROMISE KEPT") and night.contains("brought in 0 extra people.")
  expect night.contains("74 people find") and night.contains("The hat comes back with $25.")
}

test "a poster draws at most 60, and uses the wrongs above that too" {
  var game = Game.new(1)
  _ = game.play("{betrayal}; promise dot sal 6; bell")
  _ = game.play("dot beats otis; sal attacks dot; promise dot sal 7; bell; skip; skip")
  expect game.play("feuds").contains("heat 90 this Sunday")
  expect game.play("sal beats dot; bell").contains("brought in 60 extra people.")
  expect game.play("feuds").contains("heat 60 this Sunday")
  expect game.play("dot beats sal; bell").contains("brought in 0 extra people.")
}

// Stand-ins

test "an injured performer's ally can stand in for half of the draw, but settles nothing for them" {
  var game = game_with_dot_injured()
  expect game.play("vic beats rex; promise dot pip 5; cut promise")
    .contains("would be kept by a stand-in, Vic, and draw 6 extra people.\nExpect 86 people")
  night = game.play("bell")
  expect night.contains(
    "Dot is out injured, so Vic stands in. The poster brought in 6 extra people."
  )
  expect night.contains("86 people find") and not night.contains("REVENGE")
  expect night.contains("Regulars: 47.") and night.contains("Dot wants Rex")
  expect game.season().crowd.memory.unsold(Pair.of(:dot, :rex)).is_empty()
}

test "a stand-in needs top billing, and to be an ally already" {
  var game = game_with_dot_injured()
  card = each("vic beats rex; june beats otis", "june cheats rex; vic saves june")
  expect game.play(card).contains("BROKEN, and cost 4 regulars.")
}

test "nobody stands in for someone who's fit" {
  expect last_answer("rex beats dot; sal saves dot; promise dot pip 2; bell; sal beats pip")
    .contains("BROKEN, and cost 10 regulars.")
}

// Breaking it

test "a promise is broken by putting the match on the undercard" {
  var game = game_on_the_promised_night()
  expect game.play("dot squashes sal; vic beats pip")
    .contains("The promise would be BROKEN, and cost 10 regulars.\nExpect 69 people")
  night = game.play("bell")
  expect night.contains("PROMISE BROKEN: Dot Postal vs. Sal Salami")
  expect night.contains("It costs you 10 regulars.") and night.contains("69 people find")
  expect night.contains("Revenge bonus   $155") and night.contains("Regulars: 43.")
  expect not game.play("skip").contains("PROMISE")
}

test "a dark hall breaks a promise, as the empty card warns" {
  var game = game_on_the_promised_night()
  expect game.play("card") == """
    The card is empty. Book a match, as in: rex beats dot
    Tonight's poster: Dot Postal vs. Sal Salami
      The promise would be BROKEN, and cost 10 regulars.

    """

  night = game.play("skip")
  expect night.contains("The hall stays dark.") and night.contains("PROMISE BROKEN")
  expect night.contains("Regulars: 24.")
}

test "a broken promise costs only the regulars above the last 20" {
  (dark_weeks, lost, told) = each(
    (4, "8 regulars", "It costs you 8 regulars."),
    (9, "0 regulars", "Only the diehards are left"),
  )

  var game = Game.new(1)
  _ = game.play(
    "skip;".repeat(dark_weeks) + "vic beats pip; promise dot sal {dark_weeks + 2}; bell"
  )
  expect game.play("card").contains("and cost {lost}.")
  night = game.play("skip")
  expect night.contains(told) and night.contains("Regulars: 20.")
}

test "an injury softens a broken promise, and a poster doesn't override it" {
  var game = game_with_dot_injured()
  expect game.play("dot beats rex") == "Dot is injured, and out for 2 Sundays."
  night = game.play("june cheats rex; bell")
  expect night.contains("Dot is out injured, and most people understand. It costs you 4 regulars.")
  expect night.contains("84 people find") and night.contains("Regulars: 43.")
}

test "a broken promise names both of its two if both are injured" {
  var game = Game.new(4)
  _ = game.play("rex squashes pip; sal attacks rex; promise rex pip 2; bell")
  game.expect_body(:pip, "OUT for 2")
  game.expect_body(:rex, "OUT for 3")
  night = game.play("dot beats otis; bell")
  expect night.contains(
    "Pip and Rex are out injured, and most people understand. It costs you 4 regulars."
  )
  expect night.contains("80 people find") and night.contains("Regulars: 46.")
}

test "settling the feud early doesn't release the promoter" {
  var game = Game.new(1)
  _ = game.play("vic beats pip; reveal 1; promise june otis 3; bell; june beats otis; bell")
  expect game.play("rex beats dot; bell").contains("It costs you 10 regulars.")
}

test "the finale tells of a broken promise too" {
  expect last_answer("skip;".repeat(10) + "vic beats pip; promise dot sal 12; bell; skip")
    .contains("PROMISE BROKEN")
}

test "a broken promise leaves its wrongs for a later poster" {
  var game = Game.new(1)
  _ = game.play("vic beats pip; reveal 1; promise june otis 2; bell")
  expect game.play("rex beats dot; promise june otis 3; bell").contains("PROMISE BROKEN")
  expect game.play("june beats otis; bell").contains("brought in 5 extra people.")
}

// Exposures

test "an exposure takes down even that night's new poster, at no further cost" {
  var game = Game.new(11)
  night = game.play("dot cheats june; promise dot june 3; bell")
  expect night.contains("EXPOSED: Dot and June") and night.contains("Regulars: 46.")
  expect night.contains("The poster for week 3 comes down: Dot Postal vs. June Bug.")
  expect game.play("posters") == "No posters are up.\n"
  third = game.play("vic beats pip; bell; mona beats otis; bell")
  expect not third.contains("PROMISE") and third.contains("Regulars: 38.")
}

test "an exposure doesn't excuse a promise that was broken that night" {
  night = last_answer("mona cheats sal; promise mona sal 2; bell; dot cheats june; bell")
  expect night.contains("Somebody rips the poster off the door. It costs you 10 regulars.")
  expect night.contains("EXPOSED: Mona and Sal") and not night.contains("comes down")
  expect night.contains("Regulars: 31.")
}
