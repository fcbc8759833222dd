// Types whole seasons at random, and checks what's printed against what happened.
import random
import ../cast { Performer }
import ../layout { dollars }
import ../memory { total_heat }
import ../season { Report }
import ../session { Game }

// One week: what the promoter was shown, and what really came of it.
data Sunday {
  posters: Text,  // the list, just before the bell
  card: Text,     // the card, just before the bell
  show: Text,     // the answer to the bell
  report: Report,
  takings: Int,  // the change in the fund
  fund: Int,     // after the show
}

// Types a match and one more change to the card. The match is often between two with a history.
fn Game.book_at_random(edit self, edit rng: random.Rng) {
  names = rng.sample(Performer.all, 3)
  var rivals: List<(Performer, Performer)> = [(names[0], names[1])]
  rivals += @season().backstage.tapes.map(tape => (tape.victim, tape.offender))
  rivals += @season().crowd.memory.open.map(wrong => (wrong.victim, wrong.offender))
  rivals += @season().crowd.posters.map(poster => (poster.pair.first, poster.pair.second))
  (winner, loser) = rivals[rng.below(rivals.size)]
  finish = ["beats", "cheats", "squashes"][rng.below(3)]
  number = rng.between(1, 3)
  changes: List<Text> = [
    "{names[2].name} attacks {winner.name}",
    "{names[2].name} saves {loser.name}",
    "reveal {number}",
    "main {number}",
    "cut {number}",
    "promise {winner.name} {loser.name} {@season().week + number}",
    "postpone",
  ]

  _ = @play("{winner.name} {finish} {loser.name}; {changes[rng.below(changes.size)]}")
}

fn random_season(seed: Int) -> List<Sunday> {
  var game = Game.new(seed), rng = random.stream(seed, 1), sundays = List<Sunday>()
  while not game.is_over() {
    for _ in 0..rng.below(8) { game.book_at_random(edit rng) }
    _ = game.play("roster; secrets; feuds")
    posters = game.play("posters")
    card = game.play("card")

    // A session gives only words, so a twin of its season gives the facts.
    var twin = copy game.season()
    report = twin.ring_bell()
    takings = twin.fund - game.season().fund
    show = game.play(if game.season().card.bouts.is_empty() { "skip" } else { "bell" })
    sundays.push(Sunday { posters, card, show, report, takings, fund: twin.fund })
  }

  sundays
}

// Reads each match's heat from a printed card. It's 0 for one that isn't marked as revenge.
fn heats_on_card(card: Str) -> List<Int> {
  var heats = List<Int>()
  for line in card.lines() {
    match line.words().list() {
      ["1." | "2." | "3.", ..] => heats.push(0)
      ["Revenge,", "at", "heat", heat] =>
        heats[heats.size - 1] = heat.to_int() else panic("a heat is a number")
      else => {}
    }
  }

  heats
}

test "each match settles just the heat that the card gave it" (seed: Int) {
  for Sunday { card, report, .. } in random_season(seed) {
    night = report.night
    expect heats_on_card(card)
      == night.reactions.map(reaction => total_heat(reaction.settled, night.week))
  }
}

test "a card ends with the head count and the money that the bell then gives" (seed: Int) {
  for Sunday { card, report, takings, .. } in random_season(seed) {
    if report.night.reactions.is_empty() { continue }
    heads = report.night.attendance
    expect card.ends_with("\nExpect {heads} people, and {dollars(takings)} for the roof.\n")
  }
}

test "every payoff, injury and exposure in a season is printed, with the money" (seed: Int) {
  for Sunday { show, report, takings, fund, .. } in random_season(seed) {
    text = show.words().list().join(" ")
    payoffs = report.night.reactions.filter(reaction => reaction.bonus > 0)
    expect text.count("REVENGE!") == payoffs.size
    expect payoffs.all(payoff => text.contains("comes back with {dollars(payoff.bonus)}."))
    expect text.contains("Tickets {dollars(5 * report.night.attendance)} ")
    expect text.contains("Revenge bonus {dollars(payoffs.sum(payoff => payoff.bonus))} ")
    expect text.contains("For the roof {dollars(takings)} ")
    if report.night.week == 12 {
      expect text.contains("stands at {dollars(fund)}.")
    } else {
      expect text.contains("Roof fund: {dollars(fund)} ")
      expect text.count("INJURY:") == report.aftermath.injuries.size
      expect text.count("EXPOSED:") == report.exposed.size
    }
  }
}

test "each poster that's announced is seen to end once, as the card foretold" (seed: Int) {
  var up = 0
  for Sunday { posters, card, show, report, .. } in random_season(seed) {
    night = report.night
    expect posters.count("  Week ") == up
    up += show.count("ANNOUNCED") - show.count("PROMISE ") - show.count(" comes down: ")
    expect card.contains("Announce:") == show.contains("ANNOUNCED")
    expect card.contains("would be kept") == show.contains("PROMISE KEPT")
    expect card.contains("would be BROKEN") == show.contains("PROMISE BROKEN")
    expect card.contains("would be postponed") == show.contains("POSTPONED")
    outcome = night.outcome else continue
    if outcome.verdict is :broken | :postponed {
      expect card.contains("cost {night.walkouts} regular")
    } else {
      expect card.contains("draw {outcome.extra} extra")
        and show.contains("in {outcome.extra} extra")
    }

    if outcome.verdict is :kept {
      line = posters.lines().first_where(each => each.starts_with("  Week {night.week}:")) else ""
      expect line.contains(", {outcome.extra} extra")
    }
  }

  expect up == 0
}
