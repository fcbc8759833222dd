// Simple promoters play whole seasons, to check that stories and timing are what win the game.
import ./calendar { is_finale }
import ./card { Bout, Deed, Finish, RunIn }
import ./cast { Performer }
import ./memory { Wrong, total_heat }
import ./season { Booking, Season, attempt, roof_price }

// `sporting` books only clean matches, `hasty` settles each score at once, and `patient` waits
// until a feud can get no hotter.
type Style = sporting | hasty | patient

fn heat(game: Season, wrong: Wrong, weeks_ahead: Int) -> Int {
  total_heat(game.crowd.memory.owed(wrong.victim, wrong.offender), game.week + weeks_ahead)
}

fn hottest_first(game: Season) -> List<Wrong> {
  game.crowd.memory.open.sorted_by(wrong => -heat(game, wrong, 0))
}

fn book_revenge(edit game: Season, style: Style) {
  for wrong in hottest_first(game) {
    is_due = style is :hasty or is_finale(game.week) or heat(game, wrong, 0) >= heat(game, wrong, 1)
    if not is_due { continue }
    for finish in [Finish.squash, :clean] {
      _ = attempt(edit game, :bout(Bout { winner: wrong.victim, loser: wrong.offender, finish }))
    }
  }
}

fn fill_card(edit game: Season, finish: Finish) {
  freshest = Performer.all.sorted_by(who => game.backstage.condition(who).wear)
  for winner in freshest {
    for offset in 0..8 {
      loser = freshest[(game.week + offset) % 8]
      _ = attempt(edit game, :bout(Bout { winner, loser, finish }))
    }
  }
}

fn interrupt(edit game: Season, intruder: Performer, deed: Deed, target: Performer) {
  is_free = game.card.bouts.any(bout => bout.has_wrestler(target) and bout.run_in is none)
  if is_free and game.card.run_in_count() < 2 {
    _ = attempt(edit game, :run_in(RunIn { intruder, deed, target }))
  }
}

fn book_run_ins(edit game: Season) {
  for pair in copy game.crowd.allies { interrupt(edit game, pair.first, :attack, pair.second) }
  for wrong in hottest_first(game) { interrupt(edit game, wrong.offender, :attack, wrong.victim) }
  for target in Performer.all {
    interrupt(edit game, Performer.all[(game.week + Int(target)) % 8], :save, target)
  }
}

fn final_fund(style: Style, seed: Int) -> Int {
  var game = Season.new(seed)
  while not game.is_over() {
    book_revenge(edit game, style)
    fill_card(edit game, if style is :sporting { :clean } else { :dirty })
    if style is not :sporting { book_run_ins(edit game) }
    _ = attempt(edit game, :main_event(1))
    _ = game.ring_bell()
  }

  game.fund
}

fn roofs_in_forty_seasons(style: Style) -> Int {
  List.filled_by(40, seed => final_fund(style, seed)).count(fund => fund >= roof_price)
}

expect roofs_in_forty_seasons(:sporting) == 0
expect roofs_in_forty_seasons(:hasty) <= 2

// This promoter ignores tapes and doesn't plan ahead, so a player has room to do better.
expect 12 <= roofs_in_forty_seasons(:patient) <= 28
