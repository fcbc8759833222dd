// The story of a show, its gate and the news after it.
import ../session { Game, betrayal, last_answer }

// The show

test "a show prints its action and its gate, and clears the card" {
  var game = Game.new(1)
  answer = game.play("rex beats dot; bell")
  expect answer.contains("MAIN EVENT: Dot Postal vs. Rex Platinum")
  expect answer.contains("Rex has just enough left for the Repossession, and Dot stays down.")
  expect answer.contains("WEEK 2 OF 12. Roof fund: $220 of")
  expect game.play("card").starts_with("The card is empty.")
}

test "a save sets up a betrayal" {
  var game = Game.new(1)
  expect game.play("rex beats dot; sal saves dot").contains("Run-in: Sal saves Dot")
  expect game.play("bell; roster").contains("Allies in the ring: Dot & Sal")
  night = game.play("dot beats pip; sal attacks dot; bell")
  expect night.contains("BETRAYAL!") and night.contains("building to 60 in week 6.")
  expect night.contains("Rent and pay   -$280")
}

test "a tape starts a feud only once it's played, and can't be played again" {
  var game = Game.new(1)
  expect game.play("secrets").contains("1. Otis filling June's boots with oatmeal")
  expect game.play("june beats otis; reveal 1; cut reveal; bell").contains("Nobody has a score")
  expect game.play("rex beats dot; reveal 0").starts_with("No tape has that number.")
  night = game.play("reveal 1; bell")
  expect night.contains("CAUGHT ON TAPE") and night.contains("June wants Otis: heat 30 this Sunday")
  expect not game.play("secrets").contains("Otis filling June's boots")
}

test "the commentary tells of broken alliances, a spurned save and an overbooked night" {
  var game = Game.new(1)
  _ = game.play("otis beats pip; june saves otis; bell; dot beats pip; sal saves dot; bell")
  night = game.play("sal cheats dot; reveal 1; rex beats otis; june saves otis; bell")
  expect night.contains("boots with oatmeal! BETRAYAL! And they were supposed to be allies!")
  expect night.contains("BETRAYAL! Those two were allies!")
  expect night.contains("June runs in to help Otis, who won't shake hands.")
  expect not night.contains("So many surprises")
  expect last_answer("rex beats dot; sal saves dot; reveal 1; vic beats pip; sal saves pip; bell")
    .contains("So many surprises")
}

// Revenge

test "the revenge in README.md is marked, announced and paid for as it says" {
  var game = Game.new(1)
  _ = game.play("{betrayal}; bell")
  _ = game.play("sal beats vic; bell; sal beats otis; bell; mona beats june; bell")
  expect game.play("dot squashes sal").contains("Revenge, at heat 60")
  expect game.play("bell").lines()[..12] == [
    "===== SUNDAY NIGHT 6 =====",
    "75 people find a folding chair.",
    "",
    "MAIN EVENT: Dot Postal vs. Sal Salami",
    "  Sal lands one punch. Dot looks at the spot, sighs, and delivers the Return to Sender three times.",
    "  REVENGE! Sal betrayed Dot in week 2. That score is settled. The whole hall is standing on its chairs. The hat comes back with $337.",
    "",
    "The gate",
    "  Tickets         $375",
    "  Revenge bonus   $337",
    "  Rent and pay   -$260",
    "  For the roof    $452",
  ]
}

test "the cheer for a small revenge says whether it came early, on time or late" {
  (skips, cheer, hat) = each(
    (0, "They clap, but they'd hardly had time to get angry.", "$36"),
    (1, "A roar goes up, and popcorn flies.", "$83"),
    (2, "A cheer from those who still remember what it was about.", "$50"),
  )

  expect last_answer("rex cheats dot; bell; {"skip; ".repeat(skips)}dot beats rex; bell")
    .contains("{cheer} The hat comes back with {hat}.")
}

test "revenge at a heat of 90 gets the biggest cheer" {
  var game = Game.new(1)
  _ = game.play("{betrayal}; bell; dot beats otis; sal attacks dot; bell; skip; skip")
  expect game.play("dot beats sal").contains("Revenge, at heat 90\n")
  night = game.play("bell")
  expect night.contains("Grown adults weep.") and night.contains("The hat comes back with $324.")
  expect night.contains("72 people find") and night.contains("Regulars: 55.")
}

// After the show

test "an injury is announced, listed for the week and kept off the card" {
  var game = Game.new(1)
  _ = game.play("rex cheats dot; vic beats pip; mona cheats otis; june attacks otis; bell")
  night = game.play("dot beats pip; rex beats vic; june beats otis; bell")
  expect night.contains("INJURY: Otis has a bad knee, and is out for 2 Sundays.")
  expect night.ends_with("Out injured: Otis.")
  booking = each("otis beats pip", "sal cheats otis", "sal cheats dot; otis saves dot")
  expect game.play(booking) == "Otis is injured, and out for 2 Sundays."
  _ = game.play("cut 1")
  expect not game.play("skip").contains("Otis is cleared")
  expect game.play("skip").contains("Otis is cleared to wrestle.")
  expect game.play("otis beats pip").starts_with("Sunday's card")
}

test "the roster shows wear building up with each beating, and easing with rest" {
  var game = Game.new(1)
  game.expect_body(:dot, "fresh")
  for (opponent, body) in [("pip", "fine"), ("otis", "sore"), ("vic", "battered")] {
    _ = game.play("dot beats {opponent}; sal attacks dot; bell")
    game.expect_body(:dot, body)
  }

  _ = game.play("skip")
  game.expect_body(:dot, "sore")
}

test "an exposure is announced just when it ends a feud" {
  var exposures = 0
  for seed in 0..40 {
    var game = Game.new(seed)
    pair = game.season().backstage.friends[0]
    night = game.play("{pair.first.name} cheats {pair.second.name}; bell")
    is_exposed =
      night.contains("EXPOSED: {pair.first.first_name()} and {pair.second.first_name()} ")
    expect is_exposed == night.contains("Nobody has a score to settle.")
    exposures += Int(is_exposed)
  }

  expect 0 < exposures < 40
}

test "friends who were exposed count as allies, and can start a new feud" {
  var game = Game.new(11)
  expect game.play("dot cheats june; bell").contains("EXPOSED: Dot and June")
  night = game.play("dot cheats june; bell")
  expect night.contains("BETRAYAL!")
  expect night.contains("June wants Dot: heat 9 this Sunday, building to 60 in week 6.")
  expect game.play("secrets").contains("Dot & June")
}

// The end of the season

expect last_answer("skip;".repeat(10) + "skip").ends_with("every match pays like a main event.")

test "a dark hall still owes rent, and the season ends after twelve Sundays" {
  var game = Game.new(1)
  for _ in 0..11 { _ = game.play("skip") }
  expect not game.is_over()
  expect game.play("skip").contains("The roof fund stands at -$2,400.") and game.is_over()
}

test "no news follows the finale, even of a wrong that's forgotten" {
  var game = Game.new(1)
  finale = game.play("{"skip; ".repeat(7)}rex cheats dot; bell; skip; skip; skip; skip")
  expect game.season().crowd.memory.forgotten.size == 1
  expect not finale.contains("After the show") and not finale.contains("Nobody cares any more.")
  expect finale.contains("The roof fund stands at -$2,165.")
}
