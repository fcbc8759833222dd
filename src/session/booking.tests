// Writing the card, and what's said when a line is turned down.
import ../card { Bout, Finish }
import ../session { Game, last_answer }

test "each booking shows the card" {
  expect last_answer("rex beats dot; sal squashes pip; main 1") == """
    Sunday's card
      1. Sal Salami squashes Pip the Kid
      2. Rex Platinum beats Dot Postal (main event)
    Expect 108 people, and $220 for the roof.

    """
}

test "the card marks a revenge match, but not one that's won by cheating" {
  expect last_answer("rex cheats dot; bell; skip; dot beats rex").contains("Revenge, at heat 20")
  expect not last_answer("rex cheats dot; bell; skip; dot cheats rex").contains("Revenge")
}

test "the card counts the wrong on tonight's tape" {
  expect last_answer("june beats otis; reveal 1").contains("Revenge, at heat 7\n")
  expect last_answer("otis cheats june; bell; skip; skip; june beats otis; reveal 1")
    .contains("Revenge, at heat 20\n")
  expect not last_answer("june beats otis; reveal 1; cut reveal").contains("Revenge")
}

expect last_answer("rex beats dot; rex beats sal") == "Rex already has a match this Sunday."
expect last_answer("rex beats dot; cut 1").starts_with("The card is empty.")
expect last_answer("bell") == "There's no show yet. Book a match, or skip the week."
expect last_answer("rex beats dot; skip") == "You have matches booked. Cut them first."

expect last_answer("reveal 1") == "Nobody comes just for a tape. Book a match first."

test "a line that's turned down says why, and the season goes on as if it was never typed" {
  (line, answer) = each(
    ("mona beats mona", "It takes two to wrestle."),
    ("mona beats sal", "There's only time for 3 matches. Cut one first."),
    ("cut 4", "No match on the card has that number."),
    ("sal attacks mona", "Mona has no match to interrupt. Book one first."),
    ("rex attacks dot", "Rex is in that match, so it would surprise nobody."),
    ("cut run-in 1", "That match has no run-in."),
    ("reveal 2", "No tape has that number. Type secrets for the list."),
    ("cut reveal", "There's no tape on the card."),
    ("skip", "You have matches booked. Cut them first."),
  )

  card = "rex cheats dot; vic beats pip; june beats otis"
  rest = "bell; skip; dot beats rex; reveal 1; bell"
  expect last_answer("{card}; {line}") == answer
  expect last_answer("{card}; {line}; {rest}") == last_answer("{card}; {rest}")
}

test "a word that can't be read is named in the answer" (seed: Int) {
  var game = Game.new(seed)
  expect game.play("dot beats hulk")
    == "Nobody here is called hulk. The names are dot, june, mona, otis, pip, rex, sal, vic."
  expect game.play("cut two") == "That needs a number from the list, not two."
  expect game.play("promise dot sal soon") == "That needs a week's number, not soon."
}

test "a refusal says what the loss would cost" {
  expect last_answer("dot beats rex").lines() == [
    "Rex refuses. \"My face is on a bench. Faces on benches don't lose like that.\"",
    "That loss costs 3 goodwill, and Rex has 2. Wins earn it back, and a gentler finish costs less.",
  ]
}

test "a refusal to be cheated suggests no gentler finish" {
  expect last_answer("dot cheats rex; bell; dot cheats rex").lines()[1]
    == "That loss costs 2 goodwill, and Rex has 0. Wins earn it back."
}

test "a refusal suggests a gentler finish just when one costs less" {
  var game = Game.new(1)
  bout = Bout { winner: :dot, loser: :rex, finish: each(Finish.all) }
  answer = game.play("dot cheats rex; bell; dot {bout.finish.verb} rex")
  costs = Finish.all.map(
    finish => game.season().backstage.sting(Bout { ..bout, finish }, game.season().crowd)
  )
  expect answer.starts_with("Rex refuses.")
  expect answer.contains("gentler finish") == costs.any(cost => cost < costs[Int(bout.finish)])
}
