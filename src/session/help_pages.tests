// What the game says about itself.
import ../help
import ../session { Game, last_answer }

fn try_first_steps(seed: Int) {
  var game = Game.new(seed)
  night = game.play(help.first_steps(game.season().backstage.friends).lines()[1..].join(";"))
  expect night.contains("cheated Dot in week 1.") and night.contains("ambushed Dot in week 1.")
}

test "the suggested first steps work in every season" (seed: Int) { try_first_steps(seed) }
test "the first steps avoid Sal when Sal is Dot's friend" { try_first_steps(3866662) }

expect last_answer("rules").contains("betrayal  do any of those to an ally  4 weeks     60")

expect last_answer("rules")
  .contains(each("KEPT PROMISE", "STAND-IN", "POSTPONEMENT", "BROKEN PROMISE"))

expect last_answer("help").contains(each("promise dot sal 6", "cut promise", "posters"))
expect last_answer("help").contains(each("  postpone ", "cut postpone"))
