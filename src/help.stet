// What the game says about itself.
import unicode
import ./calendar { last_week }
import ./cast { Pair, Performer }
import ./layout { dollars }
import ./memory { Offense }
import ./season { roof_price }

pub fn welcome() -> Text {
  """
    SUNDAY NIGHT WRESTLING

    The roof of the Alder Street Hall leaks. You have {last_week} Sundays, a secondhand ring and eight neighbors to raise {dollars(roof_price)} for a new one.
    """
}

pub const commands = """
  Write Sunday's card, using first names
    rex beats dot       a clean win
    rex cheats dot      a dirty win
    rex squashes pip    a humiliating win
    sal attacks dot     a run-in: Sal jumps Dot during Dot's match
    sal saves dot       a run-in: Sal comes to help, and they become allies
    reveal 1            open the show by playing secret tape 1
    promise dot sal 6   announce that Dot will meet Sal in week 6
    postpone            put off tonight's poster until next Sunday
    main 1              make match 1 the main event
    cut 1               take match 1 off the card
    cut run-in 1        keep match 1, but drop its run-in
    cut reveal          keep the tape a secret after all
    cut promise         drop tonight's announcement
    cut postpone        leave tonight's poster for tonight after all
  Run the week
    bell                put on the show
    skip                leave the hall dark this Sunday
  Look around
    card                what's booked so far, and what it would bring in
    feuds               what the crowd wants settled, and when
    posters             the matches that you've promised, and their draw
    roster              the performers
    secrets             what you know and the crowd doesn't
    rules               how heat, money, promises and pride work
    help, quit
  """

// The suggestion leaves out Dot's one real friend, whose feud might be exposed at once.
pub fn first_steps(friends: [Pair]) -> Text {
  villains = [Performer.rex, :sal, :mona].filter(who => not friends.has(Pair.of(who, :dot)))
  """
    Start some trouble, let it simmer, and have the victim win when the crowd can't wait any longer. Try these lines, or type help or rules.
      vic beats pip
      june beats otis
      {villains[0].name} cheats dot
      {villains[1].name} attacks dot
      bell

    """
}

pub fn rules() -> Text {
  """
    WRONGS build heat until they're ripe, and are forgotten three weeks after that.
    {wrongs()}
    REVENGE is the victim beating or squashing the offender. It settles all of that offender's wrongs to that victim, once. Everyone in the hall pays a nickel for each point of heat. A squash pays half as much again. Only the main event pays in full, except in week {last_week}, when every match does.

    TICKETS go to the regulars, and to the fans of famous names. Hot revenge wins you regulars and makes a star, and a squash moves fame to the winner. You lose regulars by a thin card, a rematch within two weeks, a forgotten wrong or more than two surprises (run-ins and tapes) in a night.

    PROMISES: a show can announce one match, 1 to 4 weeks ahead, for $40. It's no surprise, and names no winner. A week has room for one poster, and you can't promise anyone for a week that their injury covers. To keep it, the two must meet in that week's main event, or in any match of the finale. A poster overrides neither injury nor pride.

    A KEPT PROMISE draws extra people that night: the heat between the two as the doors open, times the weeks of notice, divided by 4, and at most 60. Wrongs in either direction count, but that night's tape is too late. Each wrong sells tickets once, even above the 60, though it can still be avenged.

    A STAND-IN keeps the promise if just one of the two is injured, and the other meets that one's ally in the ring, with the same billing. That draws half as many, and uses the same wrongs. Stand-ins settle only their own scores.

    A POSTPONEMENT moves tonight's poster to next Sunday, for $40 and 2 regulars, down to the last 20. It needs a match on the card, and a next Sunday that no other poster or promise has. It's no surprise, and injuries make no difference. Tonight the promise is neither kept nor broken, draws nobody and uses no wrong, even if the two meet. Next Sunday it goes by that night's heat and the notice that it had, and can be postponed again.

    A BROKEN PROMISE is anything else, even a dark hall. It uses no wrong, and costs 10 regulars, or 4 if either of the two is injured, down to the last 20. Settling the feud early doesn't release you.

    PRIDE: a loser spends goodwill, and refuses if there isn't enough. It costs 1 to be cheated, 2 to be beaten and 4 to be squashed, and 1 more if the winner is less famous. A win earns 1, and so does rest for anyone below where they started.

    INJURIES get likelier with each match and each beating. A whole night off helps.

    FRIENDS lose to each other for nothing, and get hurt half as often. But each week that they feud, there's one chance in five that they're seen together, which ends the feud unpaid and takes down their posters at no further cost.
    """
}

fn wrongs() -> Text {
  var rows: List<List<Text>> = [["  Wrong", "How it's done", "Ripe after", "Heat"]]
  for offense in Offense.all {
    ripe_after = offense.weeks_to_ripen.with_noun("week", "weeks")
    rows.push(["  {offense.name}", recipe(offense), ripe_after, "{offense.peak_heat}"])
  }

  unicode.format_table(rows, [])
}

table recipe(offense: Offense) -> Str {
  :sabotage => "reveal a tape"
  :cheating => "cheat to win"
  :ambush   => "attack in a run-in"
  :betrayal => "do any of those to an ally"
}
