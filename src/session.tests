import ./card { Bout, Finish }
import ./cast { Pair, Performer }
import ./poster { Poster }

// A session, as the tests play it.
pub type Game { session: Session }

pub fn Game.new(seed: Int) -> Game { Game { session: Session.new(seed) } }

pub fn Game.season(self) -> read Season { @session.season }

pub fn Game.is_over(self) -> Bool { @session.is_over }

// Types each of the lines, which semicolons separate, and returns the answer to the last.
pub fn Game.play(edit self, lines: Str) -> Text {
  var last = ""
  for line in lines.split(';') { last = @session.answer(line) }
  last
}

pub fn last_answer(lines: Str) -> Text {
  var game = Game.new(1)
  game.play(lines)
}

// Books Sal's betrayal of Dot, up to the bell of week 2. It's ripe in week 6, and forgotten after
// week 8.
pub const betrayal = "rex beats dot; sal saves dot; bell; dot beats pip; sal attacks dot"

test "each booking shows the card" {
  expect last_answer("rex beats dot; sal squashes pip; main 1") == """
    Sunday's card
      1. Sal Salami squashes Pip the Kid
      2. Rex Platinum beats Dot Postal (main event)
    Expect 108 people, and $220 for the roof.

    """
}

expect last_answer("rex beats dot; rex beats sal") == "Rex already has a match this Sunday."
expect last_answer("rex beats dot; cut 1").starts_with("The card is empty.")
expect last_answer("bell") == "There's no show yet. Book a match, or skip the week."
expect last_answer("rex beats dot; skip") == "You have matches booked. Cut them first."

test "a show prints its action and its gate, and clears the card" {
  var game = Game.new(1)
  answer = game.play("rex beats dot; bell")
  expect answer.contains("MAIN EVENT: Dot Postal vs. Rex Platinum")
  expect answer.contains("Rex has just enough left for the Repossession, and Dot stays down.")
  expect answer.contains("WEEK 2 OF 12. Roof fund: $220 of")
  expect game.play("card").starts_with("The card is empty.")
}

test "a dark hall still owes rent, and the season ends after twelve Sundays" {
  var game = Game.new(1)
  for _ in 0..11 { _ = game.play("skip") }
  expect not game.is_over()
  expect game.play("skip").contains("The roof fund stands at -$2,400.") and game.is_over()
}

test "the talk of the town follows each show, until it goes stale" {
  var game = Game.new(1)
  expect game.play("rex cheats dot; bell").contains("Dot wants Rex: heat 8 this Sunday")
  expect game.play("skip; feuds").contains("RIPE NOW")
  expect game.play("skip; skip; skip").contains("Rex cheated Dot in week 1. Nobody cares any more.")
  expect game.play("feuds").starts_with("Nobody has a score to settle.")
}

test "a save sets up a betrayal" {
  var game = Game.new(1)
  expect game.play("rex beats dot; sal saves dot").contains("Run-in: Sal saves Dot")
  expect game.play("bell; roster").contains("Allies in the ring: Dot & Sal")
  night = game.play("dot beats pip; sal attacks dot; bell")
  expect night.contains("BETRAYAL!") and night.contains("building to 60 in week 6.")
  expect night.contains("Rent and pay   -$280")
}

test "a refusal says what the loss would cost" {
  expect last_answer("dot beats rex").lines() == [
    "Rex refuses. \"My face is on a bench. Faces on benches don't lose like that.\"",
    "That loss costs 3 goodwill, and Rex has 2. Wins earn it back, and a gentler finish costs less.",
  ]
}

test "a refusal to be cheated suggests no gentler finish" {
  expect last_answer("dot cheats rex; bell; dot cheats rex").lines()[1]
    == "That loss costs 2 goodwill, and Rex has 0. Wins earn it back."
}

test "a refusal suggests a gentler finish just when one costs less" {
  var game = Game.new(1)
  bout = Bout { winner: :dot, loser: :rex, finish: each(Finish.all) }
  answer = game.play("dot cheats rex; bell; dot {bout.finish.verb} rex")
  costs = Finish.all.map(
    finish => game.season().backstage.sting(Bout { ..bout, finish }, game.season().crowd)
  )
  expect answer.starts_with("Rex refuses.")
  expect answer.contains("gentler finish") == costs.any(cost => cost < costs[Int(bout.finish)])
}

test "a tape starts a feud only once it's played, and can't be played again" {
  var game = Game.new(1)
  expect game.play("secrets").contains("1. Otis filling June's boots with oatmeal")
  expect game.play("june beats otis; reveal 1; cut reveal; bell").contains("Nobody has a score")
  expect game.play("rex beats dot; reveal 0").starts_with("No tape has that number.")
  night = game.play("reveal 1; bell")
  expect night.contains("CAUGHT ON TAPE") and night.contains("June wants Otis: heat 30 this Sunday")
  expect not game.play("secrets").contains("Otis filling June's boots")
}

test "the card marks a revenge match, but not one that's won by cheating" {
  expect last_answer("rex cheats dot; bell; skip; dot beats rex").contains("Revenge, at heat 20")
  expect not last_answer("rex cheats dot; bell; skip; dot cheats rex").contains("Revenge")
}

test "the card counts the wrong on tonight's tape" {
  expect last_answer("june beats otis; reveal 1").contains("Revenge, at heat 7\n")
  expect last_answer("otis cheats june; bell; skip; skip; june beats otis; reveal 1")
    .contains("Revenge, at heat 20\n")
  expect not last_answer("june beats otis; reveal 1; cut reveal").contains("Revenge")
}

fn try_first_steps(seed: Int) {
  var game = Game.new(seed)
  night = game.play(help.first_steps(game.season().backstage.friends).lines()[1..].join(";"))
  expect night.contains("cheated Dot in week 1.") and night.contains("ambushed Dot in week 1.")
}

test "the suggested first steps work in every season" (seed: Int) { try_first_steps(seed) }
test "the first steps avoid Sal when Sal is Dot's friend" { try_first_steps(3866662) }

expect last_answer("rules").contains("betrayal  do any of those to an ally  4 weeks     60")

expect last_answer("rules")
  .contains(each("KEPT PROMISE", "STAND-IN", "POSTPONEMENT", "BROKEN PROMISE"))

expect last_answer("help").contains(each("promise dot sal 6", "cut promise", "posters"))
expect last_answer("help").contains(each("  postpone ", "cut postpone"))

test "an injury is announced, listed for the week and kept off the card" {
  var game = Game.new(1)
  _ = game.play("rex cheats dot; vic beats pip; mona cheats otis; june attacks otis; bell")
  night = game.play("dot beats pip; rex beats vic; june beats otis; bell")
  expect night.contains("INJURY: Otis has a bad knee, and is out for 2 Sundays.")
  expect night.ends_with("Out injured: Otis.")
  booking = each("otis beats pip", "sal cheats otis", "sal cheats dot; otis saves dot")
  expect game.play(booking) == "Otis is injured, and out for 2 Sundays."
  _ = game.play("cut 1")
  expect not game.play("skip").contains("Otis is cleared")
  expect game.play("skip").contains("Otis is cleared to wrestle.")
  expect game.play("otis beats pip").starts_with("Sunday's card")
}

expect last_answer("skip;".repeat(10) + "skip").ends_with("every match pays like a main event.")

test "any line gets an answer" (lines: List<Text>) {
  var session = Session.new(1)
  for line in lines {
    if not session.is_over { expect not session.answer(line).is_empty() }
  }
}

test "the revenge in README.md is marked, announced and paid for as it says" {
  var game = Game.new(1)
  _ = game.play("{betrayal}; bell")
  _ = game.play("sal beats vic; bell; sal beats otis; bell; mona beats june; bell")
  expect game.play("dot squashes sal").contains("Revenge, at heat 60")
  expect game.play("bell").lines()[..12] == [
    "===== SUNDAY NIGHT 6 =====",
    "75 people find a folding chair.",
    "",
    "MAIN EVENT: Dot Postal vs. Sal Salami",
    "  Sal lands one punch. Dot looks at the spot, sighs, and delivers the Return to Sender three times.",
    "  REVENGE! Sal betrayed Dot in week 2. That score is settled. The whole hall is standing on its chairs. The hat comes back with $337.",
    "",
    "The gate",
    "  Tickets         $375",
    "  Revenge bonus   $337",
    "  Rent and pay   -$260",
    "  For the roof    $452",
  ]
}

test "the commentary tells of broken alliances, a spurned save and an overbooked night" {
  var game = Game.new(1)
  _ = game.play("otis beats pip; june saves otis; bell; dot beats pip; sal saves dot; bell")
  night = game.play("sal cheats dot; reveal 1; rex beats otis; june saves otis; bell")
  expect night.contains("boots with oatmeal! BETRAYAL! And they were supposed to be allies!")
  expect night.contains("BETRAYAL! Those two were allies!")
  expect night.contains("June runs in to help Otis, who won't shake hands.")
  expect not night.contains("So many surprises")
  expect last_answer("rex beats dot; sal saves dot; reveal 1; vic beats pip; sal saves pip; bell")
    .contains("So many surprises")
}

test "an exposure is announced just when it ends a feud" {
  var exposures = 0
  for seed in 0..40 {
    var game = Game.new(seed)
    pair = game.season().backstage.friends[0]
    night = game.play("{pair.first.name} cheats {pair.second.name}; bell")
    is_exposed =
      night.contains("EXPOSED: {pair.first.first_name()} and {pair.second.first_name()} ")
    expect is_exposed == night.contains("Nobody has a score to settle.")
    exposures += Int(is_exposed)
  }

  expect 0 < exposures < 40
}

test "a line that's turned down says why, and the season goes on as if it was never typed" {
  (line, answer) = each(
    ("mona beats mona", "It takes two to wrestle."),
    ("mona beats sal", "There's only time for 3 matches. Cut one first."),
    ("cut 4", "No match on the card has that number."),
    ("sal attacks mona", "Mona has no match to interrupt. Book one first."),
    ("rex attacks dot", "Rex is in that match, so it would surprise nobody."),
    ("cut run-in 1", "That match has no run-in."),
    ("reveal 2", "No tape has that number. Type secrets for the list."),
    ("cut reveal", "There's no tape on the card."),
    ("skip", "You have matches booked. Cut them first."),
  )

  card = "rex cheats dot; vic beats pip; june beats otis"
  rest = "bell; skip; dot beats rex; reveal 1; bell"
  expect last_answer("{card}; {line}") == answer
  expect last_answer("{card}; {line}; {rest}") == last_answer("{card}; {rest}")
}

expect last_answer("reveal 1") == "Nobody comes just for a tape. Book a match first."

test "a second promise replaces the first, and its poster goes up at the bell for $40" {
  var game = Game.new(1)
  expect game.play("vic beats pip; promise dot sal 5; promise rex mona 3") == """
    Sunday's card
      1. Vic Voltage beats Pip the Kid (main event)
      Announce: Mona Molar vs. Rex Platinum, in week 3
    Expect 72 people, and $60 for the roof.

    """

  expect game.season().crowd.posters.is_empty()
  night = game.play("bell")
  expect night.contains("ANNOUNCED: Mona Molar vs. Rex Platinum, in week 3!")
  expect night.contains("Rent and pay   -$300")
  expect game.season().crowd.posters == [Poster { pair: Pair.of(:rex, :mona), week: 3, notice: 2 }]
  expect game.play("june beats otis; promise dot sal 3")
    == "Week 3 already has a poster: Mona Molar vs. Rex Platinum."
}

test "a promise that's turned down says why, and leaves the one before it" {
  out_of_reach = "A promise is for 1 to 4 weeks ahead, within the season. That leaves weeks 2 to 5."
  (line, answer) = each(
    ("promise dot dot 3", "It takes two to wrestle."),
    ("promise dot sal 1", out_of_reach),
    ("promise dot sal 6", out_of_reach),
    ("promise dot sal {Int.min_value()}", out_of_reach),
    ("promise dot sal {Int.max_value()}", out_of_reach),
  )

  card = "vic beats pip; promise rex mona 3"
  expect last_answer("vic beats pip; {line}") == answer
  expect last_answer("{card}; {line}; bell") == last_answer("{card}; bell")
}

expect last_answer("promise dot sal 3") == "There's no show to announce it at. Book a match first."
expect last_answer("vic beats pip; cut promise") == "There's no promise on the card."

expect last_answer("skip;".repeat(10) + "vic beats pip; promise dot sal 13")
  .ends_with("leaves week 12.")

expect last_answer("skip;".repeat(11) + "vic beats pip; promise dot sal 13")
  .ends_with("No week is left.")

test "a promise goes when it's cut, or when every match is" {
  cut = each("cut promise", "cut 1; vic beats pip")
  expect last_answer("vic beats pip; promise dot sal 3; {cut}; bell")
    == last_answer("vic beats pip; bell")
}

test "a promise is no surprise" {
  card = "rex beats dot; sal saves dot; reveal 1"
  expect last_answer("{card}; bell").ends_with("Regulars: 58.")
  expect last_answer("{card}; promise vic pip 3; bell").contains("Regulars: 58.")
}

// Dot is out for weeks 3 and 4, and is promised to Rex for week 3. Vic is her ally in the ring, and
// June is her real friend.
fn game_with_dot_injured() -> Game {
  var game = Game.new(11)
  _ = game.play("rex cheats dot; vic saves dot; promise dot rex 3; bell")
  expect game.play("dot beats pip; rex attacks dot; bell").contains("is out for 2 Sundays.")
  game
}

test "someone who's injured can only be promised for a week when they'll be back" {
  var game = game_with_dot_injured()
  expect game.play("vic beats rex; promise dot pip 4") == "Dot is injured, and out for 2 Sundays."
  expect game.play("promise dot pip 5").contains("Announce: Dot Postal vs. Pip the Kid, in week 5")
  expect not game.play("cut promise").contains("Announce")
}

// It's week 6. Sal's betrayal of Dot is ripe, and their match has been promised since week 2.
fn game_on_the_promised_night() -> Game {
  var game = Game.new(1)
  _ = game.play(betrayal)
  expect game.play("promise dot sal 6; bell").contains("Rent and pay   -$320")
  _ = game.play("sal beats vic; bell; sal beats otis; bell; mona beats june; bell")
  game
}

test "a promise is kept by the main event, with any winner and finish" {
  var game = game_on_the_promised_night()
  main_event = each("dot beats sal", "dot squashes sal", "sal beats dot", "sal cheats dot")
  expect game.play("vic beats pip; {main_event}").contains("The promise would be kept")
  expect game.play("bell").contains("PROMISE KEPT: Dot Postal vs. Sal Salami")
  expect game.season().crowd.posters.is_empty()
}

test "a promise is broken by putting the match on the undercard" {
  var game = game_on_the_promised_night()
  expect game.play("dot squashes sal; vic beats pip")
    .contains("The promise would be BROKEN, and cost 10 regulars.\nExpect 69 people")
  night = game.play("bell")
  expect night.contains("PROMISE BROKEN: Dot Postal vs. Sal Salami")
  expect night.contains("It costs you 10 regulars.") and night.contains("69 people find")
  expect night.contains("Revenge bonus   $155") and night.contains("Regulars: 43.")
  expect not game.play("skip").contains("PROMISE")
}

test "a dark hall breaks a promise, as the empty card warns" {
  var game = game_on_the_promised_night()
  expect game.play("card") == """
    The card is empty. Book a match, as in: rex beats dot
    Tonight's poster: Dot Postal vs. Sal Salami
      The promise would be BROKEN, and cost 10 regulars.

    """

  night = game.play("skip")
  expect night.contains("The hall stays dark.") and night.contains("PROMISE BROKEN")
  expect night.contains("Regulars: 24.")
}

test "a broken promise costs only the regulars above the last 20" {
  (dark_weeks, lost, told) = each(
    (4, "8 regulars", "It costs you 8 regulars."),
    (9, "0 regulars", "Only the diehards are left"),
  )

  var game = Game.new(1)
  _ = game.play(
    "skip;".repeat(dark_weeks) + "vic beats pip; promise dot sal {dark_weeks + 2}; bell"
  )
  expect game.play("card").contains("and cost {lost}.")
  night = game.play("skip")
  expect night.contains(told) and night.contains("Regulars: 20.")
}

test "an injury softens a broken promise, and a poster doesn't override it" {
  var game = game_with_dot_injured()
  expect game.play("dot beats rex") == "Dot is injured, and out for 2 Sundays."
  night = game.play("june cheats rex; bell")
  expect night.contains("Dot is out injured, and most people understand. It costs you 4 regulars.")
  expect night.contains("84 people find") and night.contains("Regulars: 43.")
}

expect last_answer("vic beats pip; promise dot rex 2; bell; dot beats rex")
  .starts_with("Rex refuses.")

test "settling the feud early doesn't release the promoter" {
  var game = Game.new(1)
  _ = game.play("vic beats pip; reveal 1; promise june otis 3; bell; june beats otis; bell")
  expect game.play("rex beats dot; bell").contains("It costs you 10 regulars.")
}

test "the finale tells of a broken promise too" {
  expect last_answer("skip;".repeat(10) + "vic beats pip; promise dot sal 12; bell; skip")
    .contains("PROMISE BROKEN")
}

test "a kept promise draws extra people, who buy tickets and pay into the hat" {
  var game = game_on_the_promised_night()
  expect game.play("dot squashes sal") == """
    Sunday's card
      1. Dot Postal squashes Sal Salami (main event)
         Revenge, at heat 60
    Tonight's poster: Dot Postal vs. Sal Salami
      The promise would be kept, and draw 60 extra people.
    Expect 135 people, and $1,022 for the roof.

    """

  night = game.play("bell")
  expect night.contains("135 people find") and night.contains("brought in 60 extra people.")
  expect night.contains("Revenge bonus    $607") and night.contains("For the roof   $1,022")
  expect night.contains("Regulars: 51.")
}

test "a wrong that stays open earns its bonus, but adds nothing to a later poster" {
  var game = Game.new(1)
  _ = game.play("vic beats pip; reveal 1; promise june otis 2; bell")
  second = game.play("otis cheats june; promise june otis 4; bell")
  expect second.contains("brought in 7 extra people.") and second.contains("83 people find")
  expect game.play("rex beats dot; bell; june beats otis").contains("Revenge, at heat 30")
  fourth = game.play("bell")
  expect fourth.contains("brought in 10 extra people.") and fourth.contains("75 people find")
  expect fourth.contains("The hat comes back with $112.")
}

test "tonight's tape is too late to sell tickets" {
  night = last_answer("vic beats pip; promise june otis 2; bell; june beats otis; reveal 1; bell")
  expect night.contains("PROMISE KEPT") and night.contains("brought in 0 extra people.")
  expect night.contains("74 people find") and night.contains("The hat comes back with $25.")
}

test "a broken promise leaves its wrongs for a later poster" {
  var game = Game.new(1)
  _ = game.play("vic beats pip; reveal 1; promise june otis 2; bell")
  expect game.play("rex beats dot; promise june otis 3; bell").contains("PROMISE BROKEN")
  expect game.play("june beats otis; bell").contains("brought in 5 extra people.")
}

test "a poster draws at most 60, and uses the wrongs above that too" {
  var game = Game.new(1)
  _ = game.play("{betrayal}; promise dot sal 6; bell")
  _ = game.play("dot beats otis; sal attacks dot; promise dot sal 7; bell; skip; skip")
  expect game.play("feuds").contains("heat 90 this Sunday")
  expect game.play("sal beats dot; bell").contains("brought in 60 extra people.")
  expect game.play("feuds").contains("heat 60 this Sunday")
  expect game.play("dot beats sal; bell").contains("brought in 0 extra people.")
}

test "any match of the finale keeps a promise" {
  var game = Game.new(1)
  _ = game.play("skip;".repeat(7) + "dot beats pip; sal attacks dot; bell")
  _ = game.play("dot beats otis; sal attacks dot; promise dot sal 12; bell; skip; skip")
  night = game.play("dot beats sal; vic beats pip; bell")
  expect night.contains("PROMISE KEPT") and night.contains("brought in 37 extra people.")
  expect night.contains("87 people find") and night.contains("The hat comes back with $217.")
}

test "an injured performer's ally can stand in for half of the draw, but settles nothing for them" {
  var game = game_with_dot_injured()
  expect game.play("vic beats rex; promise dot pip 5; cut promise")
    .contains("would be kept by a stand-in, Vic, and draw 6 extra people.\nExpect 86 people")
  night = game.play("bell")
  expect night.contains(
    "Dot is out injured, so Vic stands in. The poster brought in 6 extra people."
  )
  expect night.contains("86 people find") and not night.contains("REVENGE")
  expect night.contains("Regulars: 47.") and night.contains("Dot wants Rex")
  expect game.season().crowd.memory.unsold(Pair.of(:dot, :rex)).is_empty()
}

test "a stand-in needs top billing, and to be an ally already" {
  var game = game_with_dot_injured()
  card = each("vic beats rex; june beats otis", "june cheats rex; vic saves june")
  expect game.play(card).contains("BROKEN, and cost 4 regulars.")
}

test "nobody stands in for someone who's fit" {
  expect last_answer("rex beats dot; sal saves dot; promise dot pip 2; bell; sal beats pip")
    .contains("BROKEN, and cost 10 regulars.")
}

test "an exposure takes down even that night's new poster, at no further cost" {
  var game = Game.new(11)
  night = game.play("dot cheats june; promise dot june 3; bell")
  expect night.contains("EXPOSED: Dot and June") and night.contains("Regulars: 46.")
  expect night.contains("The poster for week 3 comes down: Dot Postal vs. June Bug.")
  expect game.play("posters") == "No posters are up.\n"
  third = game.play("vic beats pip; bell; mona beats otis; bell")
  expect not third.contains("PROMISE") and third.contains("Regulars: 38.")
}

test "the posters are listed by week, with what each would draw, and head each week" {
  var game = Game.new(1)
  _ = game.play("rex cheats dot; promise dot rex 5; bell; vic beats pip; promise sal mona 6; bell")
  night = game.play("june beats otis; promise dot rex 4; bell")
  list = """
    Posters, and what each would draw from the wrongs open now
      Week 4: Dot Postal vs. Rex Platinum, 3 extra people
      Week 5: Dot Postal vs. Rex Platinum, 6 extra people
        Their earlier poster would use those wrongs first, if it's kept.
      Week 6: Mona Molar vs. Sal Salami, 0 extra people

    """

  expect game.play("posters") == list and night.ends_with(".\n{list}")
  expect game.play("rex beats dot; bell")
    .contains("Week 5: Dot Postal vs. Rex Platinum, 0 extra people\n  Week 6:")
}

test "a postponed poster moves to next Sunday, and goes by that night's heat and its old notice" {
  var game = game_on_the_promised_night()
  expect game.play("vic beats pip; postpone") == """
    Sunday's card
      1. Vic Voltage beats Pip the Kid (main event)
    Tonight's poster: Dot Postal vs. Sal Salami
      The promise would be postponed to week 7, and cost 2 regulars.
    Expect 51 people, and -$45 for the roof.

    """

  sixth = game.play("bell")
  expect sixth.contains("POSTPONED: Dot Postal vs. Sal Salami, to week 7\n")
  expect sixth.contains("It costs you 2 regulars.") and not sixth.contains("PROMISE")
  expect sixth.contains("51 people find") and sixth.contains("For the roof    -$45")
  expect sixth.contains("Regulars: 34.")
  expect game.play("posters").lines()[1..]
    == ["  Week 7: Dot Postal vs. Sal Salami, 40 extra people"]
  seventh = game.play("dot beats sal; bell")
  expect seventh.contains("PROMISE KEPT") and seventh.contains("110 people find")
  expect seventh.contains("The hat comes back with $220.") and seventh.contains("Regulars: 42.")
}

test "a postponed promise isn't kept by tonight's main event, and can be broken next week" {
  var game = game_on_the_promised_night()
  sixth = game.play("dot squashes sal; postpone; bell")
  expect sixth.contains("75 people find") and sixth.contains("The hat comes back with $337.")
  expect sixth.contains("Regulars: 49.") and sixth.contains("INJURY: Sal")
  expect not sixth.contains("PROMISE") and game.season().crowd.memory.sold.is_empty()
  seventh = game.play("vic beats pip; bell")
  expect seventh.contains("PROMISE BROKEN") and seventh.contains("Regulars: 40.")
}

test "a poster can be postponed again at the same price, whoever is injured" {
  var game = game_with_dot_injured()
  third = game.play("mona beats otis; postpone; bell")
  expect third.contains("Regulars: 45.") and third.contains("Rent and pay   -$300")
  expect not third.contains("Dot is out injured")
  fourth = game.play("sal beats june; postpone; bell")
  expect fourth.contains("Regulars: 39.") and fourth.contains("Rent and pay   -$300")
  fifth = game.play("dot beats rex; bell")
  expect fifth.contains("PROMISE KEPT") and fifth.contains("brought in 18 extra people.")
  expect fifth.contains("93 people find") and fifth.contains("The hat comes back with $167.")
}

test "a show can postpone one match and promise another, and an ally can stand in next week" {
  var game = game_with_dot_injured()
  both = each("postpone; promise sal pip 6", "promise sal pip 6; postpone")
  expect game.play("mona beats otis; {both}; bell").contains("Rent and pay   -$340")
  expect game.season().crowd.posters.map(poster => poster.week) == [4, 6]
  fourth = game.play("vic beats rex; bell")
  expect fourth.contains("Vic stands in. The poster brought in 7 extra people.")
  expect fourth.contains("80 people find") and fourth.contains("Regulars: 41.")
}

test "a wrong that's shown on the night of a postponement sells tickets for the new week" {
  var game = Game.new(1)
  _ = game.play("vic beats pip; promise june otis 2; bell")
  second = game.play("rex beats dot; reveal 1; postpone; bell")
  expect second.contains("90 people find") and second.contains("Regulars: 49.")
  third = game.play("june beats otis; bell")
  expect third.contains("brought in 7 extra people.") and third.contains("76 people find")
  expect third.contains("The hat comes back with $114.")
}

test "an exposure takes down a poster on the night that it's postponed" {
  var game = Game.new(1)
  second = game.play("mona cheats sal; promise mona sal 2; bell; dot cheats june; postpone; bell")
  expect second.contains("EXPOSED: Mona and Sal")
    and second.contains("poster for week 3 comes down")
  expect second.contains("Rent and pay   -$300") and second.contains("Regulars: 39.")
  expect game.play("posters") == "No posters are up.\n"
  third = game.play("otis cheats pip; bell")
  expect not third.contains("PROMISE") and third.contains("Regulars: 36.")
}

test "a postponement needs a poster and a match, and goes when it's cut, or when every match is" {
  var game = Game.new(1)
  expect game.play("vic beats pip; promise june otis 2; postpone")
    == "There's no poster for tonight."
  expect game.play("cut postpone") == "There's no postponement on the card."
  expect game.play("bell; postpone") == "There's no show to tell the crowd at. Book a match first."
  expect game.play("rex beats dot; postpone") == game.play("postpone")
  night = game.play("{each("cut postpone", "cut 1; rex beats dot")}; bell")
  expect night.contains("PROMISE BROKEN") and night.contains("Rent and pay   -$260")
  expect night.contains("Regulars: 39.")
}

test "a postponement never gives a week two posters, or outlasts the season" {
  due = "vic beats pip; promise june otis 2; bell; rex beats dot"
  (lines, line, answer) = each(
    (
      "vic beats pip; promise june otis 3; bell; rex beats dot; promise sal pip 4; bell; sal beats vic",
      "postpone",
      "Week 4 already has a poster: Pip the Kid vs. Sal Salami.",
    ),
    (
      "{due}; promise sal pip 3",
      "postpone",
      "This card already gives week 3 to Pip the Kid vs. Sal Salami.",
    ),
    (
      "{due}; postpone",
      "promise sal pip 3",
      "This card already gives week 3 to June Bug vs. Otis Overdue.",
    ),
    (
      "skip;".repeat(10) + "vic beats pip; promise june otis 12; bell; rex beats dot",
      "postpone",
      "It's the finale, so there's no next Sunday.",
    ),
  )

  expect last_answer("{lines}; {line}") == answer
  expect last_answer("{lines}; {line}; bell") == last_answer("{lines}; bell")
}

test "a postponement is no surprise" {
  var game = Game.new(1), twin = Game.new(1)
  card = "rex beats dot; sal saves dot; reveal 1"
  _ = game.play("vic beats pip; promise june otis 2; bell; {card}; postpone; bell")
  _ = twin.play("vic beats pip; bell; {card}; bell")
  expect game.season().crowd.regulars == twin.season().crowd.regulars - 2
}

test "a postponement costs only the regulars above the last 20, and can reach the finale" {
  var game = Game.new(1)
  _ = game.play("skip;".repeat(9) + "vic beats pip; promise dot sal 11; bell")
  expect game.play("rex beats pip; postpone").contains("postponed to week 12, and cost 0 regulars.")
  night = game.play("bell")
  expect night.contains("Only the diehards are left") and night.contains("Regulars: 20.")
  expect game.play("dot beats sal; june beats otis; bell").contains("PROMISE KEPT")
}

// Plays on to the end of a show, and checks a line of the list that follows it, and of `feuds`.
fn Game.expect_talk(edit self, lines: Str, talk: Str) {
  expect @play(lines).contains("\n  {talk}\n")
  expect @play("feuds").contains("\n  {talk}\n")
}

test "a feud that has cooled is going stale, even if its hottest wrong was just forgotten" {
  var game = Game.new(1)
  game.expect_talk(
    "{betrayal}; bell; skip; skip; skip; skip; sal cheats dot; bell; skip",
    "Dot wants Sal: heat 20 this Sunday, and going stale.",
  )
  night = game.play("dot beats sal; bell")
  expect night.contains("58 people find") and night.contains("The hat comes back with $58.")
  expect night.contains("Regulars: 26.")
}

test "a feud that's one point cooler isn't ripe again" {
  var game = Game.new(1)
  game.expect_talk(
    "rex cheats dot; bell; skip; rex cheats dot; bell; rex cheats dot; bell",
    "Dot wants Rex: heat 34 this Sunday, RIPE NOW.",
  )
  game.expect_talk("skip", "Dot wants Rex: heat 33 this Sunday, and going stale.")
}

test "a feud that's just as hot as last Sunday is going stale" {
  var game = Game.new(1)
  game.expect_talk(
    "{betrayal}; bell; skip; sal cheats dot; bell; skip; dot beats vic; sal attacks dot; bell; sal cheats dot; bell",
    "Dot wants Sal: heat 50 this Sunday, and going stale.",
  )
  game.expect_talk("skip", "Dot wants Sal: heat 50 this Sunday, and going stale.")
}

test "a feud that loses a wrong is still ripe if it's hotter" {
  var game = Game.new(1)
  game.expect_talk(
    "rex cheats dot; bell; skip; dot beats pip; rex attacks dot; bell; skip",
    "Dot wants Rex: heat 22 this Sunday, building to 30 in week 6.",
  )
  game.expect_talk("skip", "Dot wants Rex: heat 30 this Sunday, RIPE NOW.")
}

test "a wrong that was avenged is no part of last Sunday's heat" {
  var game = Game.new(1)
  game.expect_talk(
    "{betrayal}; bell; skip; skip; skip; dot beats sal; bell; sal cheats dot; bell",
    "Dot wants Sal: heat 8 this Sunday, building to 20 in week 9.",
  )
  game.expect_talk("skip", "Dot wants Sal: heat 20 this Sunday, RIPE NOW.")
}

test "a forgotten wrong is no part of the feud that goes the other way" {
  var game = Game.new(1)
  game.expect_talk(
    "{betrayal}; bell; skip; skip; skip; skip; dot cheats sal; bell",
    "Dot wants Sal: heat 20 this Sunday, and it's the last chance.",
  )
  expect game.play("feuds").contains("Sal wants Dot: heat 8 this Sunday")
  game.expect_talk("skip", "Sal wants Dot: heat 20 this Sunday, RIPE NOW.")
  expect game.play("feuds").count(" wants ") == 1
}

test "the cheer for a small revenge says whether it came early, on time or late" {
  (skips, cheer, hat) = each(
    (0, "They clap, but they'd hardly had time to get angry.", "$36"),
    (1, "A roar goes up, and popcorn flies.", "$83"),
    (2, "A cheer from those who still remember what it was about.", "$50"),
  )

  expect last_answer("rex cheats dot; bell; {"skip; ".repeat(skips)}dot beats rex; bell")
    .contains("{cheer} The hat comes back with {hat}.")
}

test "revenge at a heat of 90 gets the biggest cheer" {
  var game = Game.new(1)
  _ = game.play("{betrayal}; bell; dot beats otis; sal attacks dot; bell; skip; skip")
  expect game.play("dot beats sal").contains("Revenge, at heat 90\n")
  night = game.play("bell")
  expect night.contains("Grown adults weep.") and night.contains("The hat comes back with $324.")
  expect night.contains("72 people find") and night.contains("Regulars: 55.")
}

// Checks the Body column of this performer's row on the roster.
fn Game.expect_body(edit self, who: Performer, body: Str) {
  expect @play("roster")
    .lines()
    .any(row => row.starts_with(who.ring_name) and row.contains("  {body}  "))
}

test "the roster shows wear building up with each beating, and easing with rest" {
  var game = Game.new(1)
  game.expect_body(:dot, "fresh")
  for (opponent, body) in [("pip", "fine"), ("otis", "sore"), ("vic", "battered")] {
    _ = game.play("dot beats {opponent}; sal attacks dot; bell")
    game.expect_body(:dot, body)
  }

  _ = game.play("skip")
  game.expect_body(:dot, "sore")
}

test "a broken promise names both of its two if both are injured" {
  var game = Game.new(4)
  _ = game.play("rex squashes pip; sal attacks rex; promise rex pip 2; bell")
  game.expect_body(:pip, "OUT for 2")
  game.expect_body(:rex, "OUT for 3")
  night = game.play("dot beats otis; bell")
  expect night.contains(
    "Pip and Rex are out injured, and most people understand. It costs you 4 regulars."
  )
  expect night.contains("80 people find") and night.contains("Regulars: 46.")
}

test "an exposure doesn't excuse a promise that was broken that night" {
  night = last_answer("mona cheats sal; promise mona sal 2; bell; dot cheats june; bell")
  expect night.contains("Somebody rips the poster off the door. It costs you 10 regulars.")
  expect night.contains("EXPOSED: Mona and Sal") and not night.contains("comes down")
  expect night.contains("Regulars: 31.")
}

test "friends who were exposed count as allies, and can start a new feud" {
  var game = Game.new(11)
  expect game.play("dot cheats june; bell").contains("EXPOSED: Dot and June")
  night = game.play("dot cheats june; bell")
  expect night.contains("BETRAYAL!")
  expect night.contains("June wants Dot: heat 9 this Sunday, building to 60 in week 6.")
  expect game.play("secrets").contains("Dot & June")
}

test "no news follows the finale, even of a wrong that's forgotten" {
  var game = Game.new(1)
  finale = game.play("{"skip; ".repeat(7)}rex cheats dot; bell; skip; skip; skip; skip")
  expect game.season().crowd.memory.forgotten.size == 1
  expect not finale.contains("After the show") and not finale.contains("Nobody cares any more.")
  expect finale.contains("The roof fund stands at -$2,165.")
}

test "a word that can't be read is named in the answer" (seed: Int) {
  var game = Game.new(seed)
  expect game.play("dot beats hulk")
    == "Nobody here is called hulk. The names are dot, june, mona, otis, pip, rex, sal, vic."
  expect game.play("cut two") == "That needs a number from the list, not two."
  expect game.play("promise dot sal soon") == "That needs a week's number, not soon."
}
