// Tells the story of a show. It's given only what the audience saw.
import ./card { Bout, Tape, max_bouts }
import ./cast { Pair, Performer }
import ./crowd { Night, Reaction, Screening, Surprise }
import ./layout { dollars, join_with_and }
import ./memory { Wrong, total_heat }
import ./poster { Outcome }

// In these lines, $A is the one who acts, $B is the other one, and $MOVE is $A's finisher.
const openings: List<Text> = [
  "$B backs $A into the corner and chops away while the front row counts.",
  "They trade headlocks until $B sends $A over the top rope and into the raffle table.",
  "$A starts fast, but runs into a clothesline that rattles the trophy case.",
  "The fight spills past the coffee urn, and both dive back in at the count of nine.",
  "$B climbs the ropes, waves to a cousin, and lands where $A used to be.",
  "$A fights out of a sleeper hold as the bleachers stamp in time.",
  "$B gets a two count, then another, and stops to argue with the referee.",
]

const clean_finishes: List<Text> = [
  "$A ducks a wild swing and hits the $MOVE. One, two, three!",
  "Out of nowhere, the $MOVE! $A pins $B in the middle of the ring.",
  "$B kicks out of one $MOVE, but nobody kicks out of two. $A wins.",
  "$A has just enough left for the $MOVE, and $B stays down.",
]

const dirty_finishes: List<Text> = [
  "The referee stops to tie a shoe, and $A flattens $B with a cookie sheet for the pin.",
  "$A throws a fistful of flour in $B's face and steals the three count.",
  "$A pins $B with both feet on the ropes. Everyone sees it but the referee.",
  "$A begs for a handshake, and $B falls for it. A roll of quarters ends the match.",
]

const squashes: List<Text> = [
  "The bell is still ringing when $A hits the $MOVE. $B is pinned with one finger.",
  "$A throws $B from corner to corner, stops for a photo, and ends it with the $MOVE.",
  "$B lands one punch. $A looks at the spot, sighs, and delivers the $MOVE three times.",
  "$A hits the $MOVE, sits down on $B, and eats a fan's hot dog during the count.",
]

const ambushes: List<Text> = [
  "Wait! The fire door bangs open, and $A lays out $B with a folding chair!",
  "That's no popcorn seller! $A tears off the apron and gives $B the $MOVE!",
  "$A crawls out from under the ring, and puts $B through the bake sale table!",
  "The lights flicker. When they come back, $A is standing over $B with a snow shovel!",
]

const betrayals: List<Text> = [
  "Here comes $A to help $B. They hug... and $A hits the $MOVE! BETRAYAL! A child throws a shoe.",
  "$A raises $B's hand, smiles for the camera, and swings a chair. BETRAYAL! Nobody breathes.",
]

const saves: List<Text> = [
  "It turns ugly after the bell, until $A charges down the aisle to stand by $B.",
  "$B is cornered by a chair after the bell, when $A vaults the rail and snatches it away.",
  "The fight starts up again, but $A arrives in work clothes and hauls $B to safety.",
  "$B is about to go through the piano when $A throws a mop bucket and clears the ring.",
]

pub fn night(show: Night) -> Text {
  var text = if show.reactions.is_empty() {
    "The hall stays dark. A few regulars try the door.\n"
  } else {
    "{show.attendance} people find a folding chair.\n"
  }

  if show.outcome is some(outcome) { text.add("\n{reckoning(outcome, show.walkouts)}") }
  if show.screening is some(screening) { text.add("\nCAUGHT ON TAPE\n  {projection(screening)}\n") }
  for index, reaction in show.reactions {
    billing = if index == show.reactions.size - 1 { "MAIN EVENT" } else { "MATCH {index + 1}" }
    text.add("\n{billing}: {matchup(Pair.of(reaction.bout.winner, reaction.bout.loser))}\n")
    for paragraph in action(reaction, show.week, index) { text.add("  {paragraph}\n") }
  }

  if show.announced is some(poster) {
    text.add("\nANNOUNCED: {matchup(poster.pair)}, in week {poster.week}!\n")
    text.add("  The poster is on the door before the chairs are stacked.\n")
  }

  if show.is_overbooked() {
    text.add("\nSo many surprises that none was one. People leave grumbling.\n")
  }

  text
}

fn reckoning(outcome: Outcome, walkouts: Int) -> Text {
  names = matchup(outcome.poster.pair)
  draw = "The poster brought in {extra_people(outcome.extra)}."
  match outcome.verdict {
    :kept => "PROMISE KEPT: {names}\n  {draw}\n"
    :stand_in(ally) => "PROMISE KEPT: {names}\n  {absence(outcome.injured)}, so {ally.first_name()} stands in. {draw}\n"
    :broken => "PROMISE BROKEN: {names}\n  {excuse(outcome.injured)} {loss(walkouts)}\n"
    :postponed => {
      week = outcome.poster.reprinted().week
      "POSTPONED: {names}, to week {week}\n  The crowd is told to come back next Sunday. {loss(walkouts)}\n"
    }
  }
}

fn loss(walkouts: Int) -> Text {
  if walkouts == 0 {
    return "Only the diehards are left, and they'll put up with anything."
  }

  "It costs you {regulars(walkouts)}."
}

pub fn regulars(count: Int) -> Text { count.with_noun("regular", "regulars") }

pub fn extra_people(count: Int) -> Text { count.with_noun("extra person", "extra people") }

fn excuse(injured: [Performer]) -> Text {
  if injured.is_empty() { return "Somebody rips the poster off the door." }
  "{absence(injured)}, and most people understand."
}

fn absence(injured: [Performer]) -> Text {
  names = join_with_and(injured.map(who => "{who.first_name()}"))
  if injured.size == 1 { "{names} is out injured" } else { "{names} are out injured" }
}

pub fn footage(tape: Tape) -> Text { fill("$A {tape.prank.story}", tape.offender, tape.victim) }

fn projection(screening: Screening) -> Text {
  shock = if screening.offense is :betrayal {
    "BETRAYAL! And they were supposed to be allies!"
  } else {
    "The boos shake dust from the rafters."
  }

  "The raffle is cut short as the projector flickers on. It's {footage(screening.tape)}! {shock}"
}

// The names go in alphabetical order, so that they don't give the winner away.
pub fn matchup(pair: Pair) -> Text {
  [pair.first.ring_name, pair.second.ring_name].sorted().join(" vs. ")
}

fn action(reaction: Reaction, week: Int, index: Int) -> List<Text> {
  turn = max_bouts * week + index  // This chooses the lines, so that neighboring matches differ.
  bout = reaction.bout
  var paragraphs = List<Text>()
  if reaction.is_rematch { paragraphs.push("\"We just saw this one!\" somebody yells.") }
  paragraphs.push(fill(script(bout, turn), bout.winner, bout.loser))
  if not reaction.settled.is_empty() { paragraphs.push(payoff(reaction, week)) }
  if reaction.is_betrayal {
    paragraphs.push("BETRAYAL! Those two were allies! A child throws a shoe.")
  }

  if bout.run_in is some(run_in) and reaction.surprise is some(surprise) {
    paragraphs.push(fill(interruption(surprise, turn), run_in.intruder, run_in.target))
  }

  paragraphs
}

fn interruption(surprise: Surprise, turn: Int) -> Text {
  match surprise {
    :ambush => pick(ambushes, turn)
    :betrayal => pick(betrayals, turn)
    :alliance => "{pick(saves, turn)} They leave as allies."
    :suspicious => "$A runs in to help $B, who won't shake hands. There's a score to settle first."
  }
}

fn payoff(reaction: Reaction, week: Int) -> Text {
  heat = total_heat(reaction.settled, week)
  sound = if heat >= 90 {
    "Grown adults weep. They can hear it at the fire station."
  } else if heat >= 45 {
    "The whole hall is standing on its chairs."
  } else if reaction.settled.all(wrong => week < wrong.best_week()) {
    "They clap, but they'd hardly had time to get angry."
  } else if reaction.settled.all(wrong => week > wrong.best_week()) {
    "A cheer from those who still remember what it was about."
  } else {
    "A roar goes up, and popcorn flies."
  }

  "REVENGE! {grievance(reaction.settled)} That score is settled. {sound} The hat comes back with {dollars(reaction.bonus)}."
}

// Sums up one offender's wrongs to one victim, as in "Rex cheated Dot in weeks 1 and 2."
pub fn grievance(wrongs: [Wrong]) -> Text {
  require not wrongs.is_empty()

  var deeds = List<Text>()
  for offense, alike in wrongs.group_by(wrong => wrong.offense) {
    weeks = join_with_and(alike.map(wrong => "{wrong.week}"))
    noun = if alike.size == 1 { "week" } else { "weeks" }
    deeds.push("{offense.verb} {wrongs[0].victim.first_name()} in {noun} {weeks}")
  }

  "{wrongs[0].offender.first_name()} {deeds.join(", and ")}."
}

fn script(bout: Bout, turn: Int) -> Text {
  match bout.finish {
    :clean => "{pick(openings, turn)} {pick(clean_finishes, turn)}"
    :dirty => "{pick(openings, turn)} {pick(dirty_finishes, turn)}"
    :squash => pick(squashes, turn)
  }
}

fn pick(lines: [Text], turn: Int) -> Text { lines[turn % lines.size] }

fn fill(line: Str, actor: Performer, other: Performer) -> Text {
  line
    .replace("$A", actor.first_name())
    .replace("$B", other.first_name())
    .replace("$MOVE", actor.finisher)
}
