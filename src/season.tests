import ./card { Tape }

// Returns whether the booking is accepted.
pub fn attempt(edit game: Season, booking: Booking) -> Bool {
  game.book(booking) catch _ { return false }
  true
}

// Plays the newest tape every week, and returns the tapes that were played.
fn play_every_tape(seed: Int) -> List<Tape> {
  var game = Season.new(seed), played = List<Tape>()
  while not game.is_over() {
    for winner in Performer.all {
      for loser in Performer.all {
        _ = attempt(edit game, :bout(Bout { winner, loser, finish: :clean }))
      }
    }

    _ = attempt(edit game, :play_tape(game.backstage.tapes.size))
    if game.ring_bell().night.screening is some(screening) { played.push(screening.tape) }
  }

  played
}

test "no tape is played twice in a season" (seed: Int) {
  played = play_every_tape(seed)
  expect not played.is_empty() and Set.of(played).size == played.size
}

test "the janitor doesn't hand over a prank that has been shown" {
  played = play_every_tape(each(22, 29, 31))  // Each of these seasons once had a repeat.
  expect played.size > 1 and Set.of(played).size == played.size
}
