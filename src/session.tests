// The helpers that the tests in session/ share, and the one test that needs a bare Session.
import ./cast { Pair, Performer }

// A session, as the tests play it.
pub type Game { session: Session }

pub fn Game.new(seed: Int) -> Game { Game { session: Session.new(seed) } }

pub fn Game.season(self) -> read Season { @session.season }

pub fn Game.is_over(self) -> Bool { @session.is_over }

// Types each of the lines, which semicolons separate, and returns the answer to the last.
pub fn Game.play(edit self, lines: Str) -> Text {
  var last = ""
  for line in lines.split(';') { last = @session.answer(line) }
  last
}

// Checks the Body column of this performer's row on the roster.
pub fn Game.expect_body(edit self, who: Performer, body: Str) {
  expect @play("roster")
    .lines()
    .any(row => row.starts_with(who.ring_name) and row.contains("  {body}  "))
}

pub fn last_answer(lines: Str) -> Text {
  var game = Game.new(1)
  game.play(lines)
}

// Books Sal's betrayal of Dot, up to the bell of week 2. It's ripe in week 6, and forgotten after
// week 8.
pub const betrayal = "rex beats dot; sal saves dot; bell; dot beats pip; sal attacks dot"

// It's week 6. Sal's betrayal of Dot is ripe, and their match has been promised since week 2.
pub fn game_on_the_promised_night() -> Game {
  var game = Game.new(1)
  _ = game.play(betrayal)
  expect game.play("promise dot sal 6; bell").contains("Rent and pay   -$320")
  _ = game.play("sal beats vic; bell; sal beats otis; bell; mona beats june; bell")
  game
}

// Dot is out for weeks 3 and 4, and is promised to Rex for week 3. Vic is her ally in the ring, and
// June is her real friend.
pub fn game_with_dot_injured() -> Game {
  var game = Game.new(11)
  _ = game.play("rex cheats dot; vic saves dot; promise dot rex 3; bell")
  expect game.play("dot beats pip; rex attacks dot; bell").contains("is out for 2 Sundays.")
  game
}

test "any line gets an answer" (lines: List<Text>) {
  var session = Session.new(1)
  for line in lines {
    if not session.is_over { expect not session.answer(line).is_empty() }
  }
}
