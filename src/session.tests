import ./card { Bout, Finish }
import ./cast { Pair, Performer }

// A session, as the tests play it.
pub type Game { session: Session }

pub fn Game.new(seed: Int) -> Game { Game { session: Session.new(seed) } }

pub fn Game.season(self) -> read Season { @session.season }

pub fn Game.is_over(self) -> Bool { @session.is_over }

// Types each of the lines, which semicolons separate, and returns the answer to the last.
pub fn Game.play(edit self, lines: Str) -> Text {
  var last = ""
  for line in lines.split(';') { last = @session.answer(line) }
  last
}

// Checks the Body column of this performer's row on the roster.
pub fn Game.expect_body(edit self, who: Performer, body: Str) {
  expect @play("roster")
    .lines()
    .any(row => row.starts_with(who.ring_name) and row.contains("  {body}  "))
}

pub fn last_answer(lines: Str) -> Text {
  var game = Game.new(1)
  game.play(lines)
}

// Books Sal's betrayal of Dot, up to the bell of week 2. It's ripe in week 6, and forgotten after
// week 8.
pub const betrayal = "rex beats dot; sal saves dot; bell; dot beats pip; sal attacks dot"

// It's week 6. Sal's betrayal of Dot is ripe, and their match has been promised since week 2.
pub fn game_on_the_promised_night() -> Game {
  var game = Game.new(1)
  _ = game.play(betrayal)
  expect game.play("promise dot sal 6; bell").contains("Rent and pay   -$320")
  _ = game.play("sal beats vic; bell; sal beats otis; bell; mona beats june; bell")
  game
}

// Dot is out for weeks 3 and 4, and is promised to Rex for week 3. Vic is her ally in the ring, and
// June is her real friend.
pub fn game_with_dot_injured() -> Game {
  var game = Game.new(11)
  _ = game.play("rex cheats dot; vic saves dot; promise dot rex 3; bell")
  expect game.play("dot beats pip; rex attacks dot; bell").contains("is out for 2 Sundays.")
  game
}

test "each booking shows the card" {
  expect last_answer("rex beats dot; sal squashes pip; main 1") == """
    Sunday's card
      1. Sal Salami squashes Pip the Kid
      2. Rex Platinum beats Dot Postal (main event)
    Expect 108 people, and $220 for the roof.

    """
}

expect last_answer("rex beats dot; rex beats sal") == "Rex already has a match this Sunday."
expect last_answer("rex beats dot; cut 1").starts_with("The card is empty.")
expect last_answer("bell") == "There's no show yet. Book a match, or skip the week."
expect last_answer("rex beats dot; skip") == "You have matches booked. Cut them first."

test "a show prints its action and its gate, and clears the card" {
  var game = Game.new(1)
  answer = game.play("rex beats dot; bell")
  expect answer.contains("MAIN EVENT: Dot Postal vs. Rex Platinum")
  expect answer.contains("Rex has just enough left for the Repossession, and Dot stays down.")
  expect answer.contains("WEEK 2 OF 12. Roof fund: $220 of")
  expect game.play("card").starts_with("The card is empty.")
}

test "a dark hall still owes rent, and the season ends after twelve Sundays" {
  var game = Game.new(1)
  for _ in 0..11 { _ = game.play("skip") }
  expect not game.is_over()
  expect game.play("skip").contains("The roof fund stands at -$2,400.") and game.is_over()
}

test "the talk of the town follows each show, until it goes stale" {
  var game = Game.new(1)
  expect game.play("rex cheats dot; bell").contains("Dot wants Rex: heat 8 this Sunday")
  expect game.play("skip; feuds").contains("RIPE NOW")
  expect game.play("skip; skip; skip").contains("Rex cheated Dot in week 1. Nobody cares any more.")
  expect game.play("feuds").starts_with("Nobody has a score to settle.")
}

test "a save sets up a betrayal" {
  var game = Game.new(1)
  expect game.play("rex beats dot; sal saves dot").contains("Run-in: Sal saves Dot")
  expect game.play("bell; roster").contains("Allies in the ring: Dot & Sal")
  night = game.play("dot beats pip; sal attacks dot; bell")
  expect night.contains("BETRAYAL!") and night.contains("building to 60 in week 6.")
  expect night.contains("Rent and pay   -$280")
}

test "a refusal says what the loss would cost" {
  expect last_answer("dot beats rex").lines() == [
    "Rex refuses. \"My face is on a bench. Faces on benches don't lose like that.\"",
    "That loss costs 3 goodwill, and Rex has 2. Wins earn it back, and a gentler finish costs less.",
  ]
}

test "a refusal to be cheated suggests no gentler finish" {
  expect last_answer("dot cheats rex; bell; dot cheats rex").lines()[1]
    == "That loss costs 2 goodwill, and Rex has 0. Wins earn it back."
}

test "a refusal suggests a gentler finish just when one costs less" {
  var game = Game.new(1)
  bout = Bout { winner: :dot, loser: :rex, finish: each(Finish.all) }
  answer = game.play("dot cheats rex; bell; dot {bout.finish.verb} rex")
  costs = Finish.all.map(
    finish => game.season().backstage.sting(Bout { ..bout, finish }, game.season().crowd)
  )
  expect answer.starts_with("Rex refuses.")
  expect answer.contains("gentler finish") == costs.any(cost => cost < costs[Int(bout.finish)])
}

test "a tape starts a feud only once it's played, and can't be played again" {
  var game = Game.new(1)
  expect game.play("secrets").contains("1. Otis filling June's boots with oatmeal")
  expect game.play("june beats otis; reveal 1; cut reveal; bell").contains("Nobody has a score")
  expect game.play("rex beats dot; reveal 0").starts_with("No tape has that number.")
  night = game.play("reveal 1; bell")
  expect night.contains("CAUGHT ON TAPE") and night.contains("June wants Otis: heat 30 this Sunday")
  expect not game.play("secrets").contains("Otis filling June's boots")
}

test "the card marks a revenge match, but not one that's won by cheating" {
  expect last_answer("rex cheats dot; bell; skip; dot beats rex").contains("Revenge, at heat 20")
  expect not last_answer("rex cheats dot; bell; skip; dot cheats rex").contains("Revenge")
}

test "the card counts the wrong on tonight's tape" {
  expect last_answer("june beats otis; reveal 1").contains("Revenge, at heat 7\n")
  expect last_answer("otis cheats june; bell; skip; skip; june beats otis; reveal 1")
    .contains("Revenge, at heat 20\n")
  expect not last_answer("june beats otis; reveal 1; cut reveal").contains("Revenge")
}

fn try_first_steps(seed: Int) {
  var game = Game.new(seed)
  night = game.play(help.first_steps(game.season().backstage.friends).lines()[1..].join(";"))
  expect night.contains("cheated Dot in week 1.") and night.contains("ambushed Dot in week 1.")
}

test "the suggested first steps work in every season" (seed: Int) { try_first_steps(seed) }
test "the first steps avoid Sal when Sal is Dot's friend" { try_first_steps(3866662) }

expect last_answer("rules").contains("betrayal  do any of those to an ally  4 weeks     60")

expect last_answer("rules")
  .contains(each("KEPT PROMISE", "STAND-IN", "POSTPONEMENT", "BROKEN PROMISE"))

expect last_answer("help").contains(each("promise dot sal 6", "cut promise", "posters"))
expect last_answer("help").contains(each("  postpone ", "cut postpone"))

test "an injury is announced, listed for the week and kept off the card" {
  var game = Game.new(1)
  _ = game.play("rex cheats dot; vic beats pip; mona cheats otis; june attacks otis; bell")
  night = game.play("dot beats pip; rex beats vic; june beats otis; bell")
  expect night.contains("INJURY: Otis has a bad knee, and is out for 2 Sundays.")
  expect night.ends_with("Out injured: Otis.")
  booking = each("otis beats pip", "sal cheats otis", "sal cheats dot; otis saves dot")
  expect game.play(booking) == "Otis is injured, and out for 2 Sundays."
  _ = game.play("cut 1")
  expect not game.play("skip").contains("Otis is cleared")
  expect game.play("skip").contains("Otis is cleared to wrestle.")
  expect game.play("otis beats pip").starts_with("Sunday's card")
}

expect last_answer("skip;".repeat(10) + "skip").ends_with("every match pays like a main event.")

test "any line gets an answer" (lines: List<Text>) {
  var session = Session.new(1)
  for line in lines {
    if not session.is_over { expect not session.answer(line).is_empty() }
  }
}

test "the revenge in README.md is marked, announced and paid for as it says" {
  var game = Game.new(1)
  _ = game.play("{betrayal}; bell")
  _ = game.play("sal beats vic; bell; sal beats otis; bell; mona beats june; bell")
  expect game.play("dot squashes sal").contains("Revenge, at heat 60")
  expect game.play("bell").lines()[..12] == [
    "===== SUNDAY NIGHT 6 =====",
    "75 people find a folding chair.",
    "",
    "MAIN EVENT: Dot Postal vs. Sal Salami",
    "  Sal lands one punch. Dot looks at the spot, sighs, and delivers the Return to Sender three times.",
    "  REVENGE! Sal betrayed Dot in week 2. That score is settled. The whole hall is standing on its chairs. The hat comes back with $337.",
    "",
    "The gate",
    "  Tickets         $375",
    "  Revenge bonus   $337",
    "  Rent and pay   -$260",
    "  For the roof    $452",
  ]
}

test "the commentary tells of broken alliances, a spurned save and an overbooked night" {
  var game = Game.new(1)
  _ = game.play("otis beats pip; june saves otis; bell; dot beats pip; sal saves dot; bell")
  night = game.play("sal cheats dot; reveal 1; rex beats otis; june saves otis; bell")
  expect night.contains("boots with oatmeal! BETRAYAL! And they were supposed to be allies!")
  expect night.contains("BETRAYAL! Those two were allies!")
  expect night.contains("June runs in to help Otis, who won't shake hands.")
  expect not night.contains("So many surprises")
  expect last_answer("rex beats dot; sal saves dot; reveal 1; vic beats pip; sal saves pip; bell")
    .contains("So many surprises")
}

test "an exposure is announced just when it ends a feud" {
  var exposures = 0
  for seed in 0..40 {
    var game = Game.new(seed)
    pair = game.season().backstage.friends[0]
    night = game.play("{pair.first.name} cheats {pair.second.name}; bell")
    is_exposed =
      night.contains("EXPOSED: {pair.first.first_name()} and {pair.second.first_name()} ")
    expect is_exposed == night.contains("Nobody has a score to settle.")
    exposures += Int(is_exposed)
  }

  expect 0 < exposures < 40
}

test "a line that's turned down says why, and the season goes on as if it was never typed" {
  (line, answer) = each(
    ("mona beats mona", "It takes two to wrestle."),
    ("mona beats sal", "There's only time for 3 matches. Cut one first."),
    ("cut 4", "No match on the card has that number."),
    ("sal attacks mona", "Mona has no match to interrupt. Book one first."),
    ("rex attacks dot", "Rex is in that match, so it would surprise nobody."),
    ("cut run-in 1", "That match has no run-in."),
    ("reveal 2", "No tape has that number. Type secrets for the list."),
    ("cut reveal", "There's no tape on the card."),
    ("skip", "You have matches booked. Cut them first."),
  )

  card = "rex cheats dot; vic beats pip; june beats otis"
  rest = "bell; skip; dot beats rex; reveal 1; bell"
  expect last_answer("{card}; {line}") == answer
  expect last_answer("{card}; {line}; {rest}") == last_answer("{card}; {rest}")
}

expect last_answer("reveal 1") == "Nobody comes just for a tape. Book a match first."

// Plays on to the end of a show, and checks a line of the list that follows it, and of `feuds`.
fn Game.expect_talk(edit self, lines: Str, talk: Str) {
  expect @play(lines).contains("\n  {talk}\n")
  expect @play("feuds").contains("\n  {talk}\n")
}

test "a feud that has cooled is going stale, even if its hottest wrong was just forgotten" {
  var game = Game.new(1)
  game.expect_talk(
    "{betrayal}; bell; skip; skip; skip; skip; sal cheats dot; bell; skip",
    "Dot wants Sal: heat 20 this Sunday, and going stale.",
  )
  night = game.play("dot beats sal; bell")
  expect night.contains("58 people find") and night.contains("The hat comes back with $58.")
  expect night.contains("Regulars: 26.")
}

test "a feud that's one point cooler isn't ripe again" {
  var game = Game.new(1)
  game.expect_talk(
    "rex cheats dot; bell; skip; rex cheats dot; bell; rex cheats dot; bell",
    "Dot wants Rex: heat 34 this Sunday, RIPE NOW.",
  )
  game.expect_talk("skip", "Dot wants Rex: heat 33 this Sunday, and going stale.")
}

test "a feud that's just as hot as last Sunday is going stale" {
  var game = Game.new(1)
  game.expect_talk(
    "{betrayal}; bell; skip; sal cheats dot; bell; skip; dot beats vic; sal attacks dot; bell; sal cheats dot; bell",
    "Dot wants Sal: heat 50 this Sunday, and going stale.",
  )
  game.expect_talk("skip", "Dot wants Sal: heat 50 this Sunday, and going stale.")
}

test "a feud that loses a wrong is still ripe if it's hotter" {
  var game = Game.new(1)
  game.expect_talk(
    "rex cheats dot; bell; skip; dot beats pip; rex attacks dot; bell; skip",
    "Dot wants Rex: heat 22 this Sunday, building to 30 in week 6.",
  )
  game.expect_talk("skip", "Dot wants Rex: heat 30 this Sunday, RIPE NOW.")
}

test "a wrong that was avenged is no part of last Sunday's heat" {
  var game = Game.new(1)
  game.expect_talk(
    "{betrayal}; bell; skip; skip; skip; dot beats sal; bell; sal cheats dot; bell",
    "Dot wants Sal: heat 8 this Sunday, building to 20 in week 9.",
  )
  game.expect_talk("skip", "Dot wants Sal: heat 20 this Sunday, RIPE NOW.")
}

test "a forgotten wrong is no part of the feud that goes the other way" {
  var game = Game.new(1)
  game.expect_talk(
    "{betrayal}; bell; skip; skip; skip; skip; dot cheats sal; bell",
    "Dot wants Sal: heat 20 this Sunday, and it's the last chance.",
  )
  expect game.play("feuds").contains("Sal wants Dot: heat 8 this Sunday")
  game.expect_talk("skip", "Sal wants Dot: heat 20 this Sunday, RIPE NOW.")
  expect game.play("feuds").count(" wants ") == 1
}

test "the cheer for a small revenge says whether it came early, on time or late" {
  (skips, cheer, hat) = each(
    (0, "They clap, but they'd hardly had time to get angry.", "$36"),
    (1, "A roar goes up, and popcorn flies.", "$83"),
    (2, "A cheer from those who still remember what it was about.", "$50"),
  )

  expect last_answer("rex cheats dot; bell; {"skip; ".repeat(skips)}dot beats rex; bell")
    .contains("{cheer} The hat comes back with {hat}.")
}

test "revenge at a heat of 90 gets the biggest cheer" {
  var game = Game.new(1)
  _ = game.play("{betrayal}; bell; dot beats otis; sal attacks dot; bell; skip; skip")
  expect game.play("dot beats sal").contains("Revenge, at heat 90\n")
  night = game.play("bell")
  expect night.contains("Grown adults weep.") and night.contains("The hat comes back with $324.")
  expect night.contains("72 people find") and night.contains("Regulars: 55.")
}

test "the roster shows wear building up with each beating, and easing with rest" {
  var game = Game.new(1)
  game.expect_body(:dot, "fresh")
  for (opponent, body) in [("pip", "fine"), ("otis", "sore"), ("vic", "battered")] {
    _ = game.play("dot beats {opponent}; sal attacks dot; bell")
    game.expect_body(:dot, body)
  }

  _ = game.play("skip")
  game.expect_body(:dot, "sore")
}

test "friends who were exposed count as allies, and can start a new feud" {
  var game = Game.new(11)
  expect game.play("dot cheats june; bell").contains("EXPOSED: Dot and June")
  night = game.play("dot cheats june; bell")
  expect night.contains("BETRAYAL!")
  expect night.contains("June wants Dot: heat 9 this Sunday, building to 60 in week 6.")
  expect game.play("secrets").contains("Dot & June")
}

test "no news follows the finale, even of a wrong that's forgotten" {
  var game = Game.new(1)
  finale = game.play("{"skip; ".repeat(7)}rex cheats dot; bell; skip; skip; skip; skip")
  expect game.season().crowd.memory.forgotten.size == 1
  expect not finale.contains("After the show") and not finale.contains("Nobody cares any more.")
  expect finale.contains("The roof fund stands at -$2,165.")
}

test "a word that can't be read is named in the answer" (seed: Int) {
  var game = Game.new(seed)
  expect game.play("dot beats hulk")
    == "Nobody here is called hulk. The names are dot, june, mona, otis, pip, rex, sal, vic."
  expect game.play("cut two") == "That needs a number from the list, not two."
  expect game.play("promise dot sal soon") == "That needs a week's number, not soon."
}
