// How things really stand behind the curtain. The crowd's module never sees any of this.
import random
import ./card { Bout, Card, Prank, Tape, listed, nobody_wrestles_twice }
import ./cast { Pair, Performer }
import ./crowd { Crowd }

const injury_percent_per_wear = 3
const wear_healed_by_rest = 3
const longest_injury = 3  // in Sundays
const max_goodwill = 6
const friendship_count = 3
const new_tape_percent = 60
const spotted_percent = 20

// Goodwill is how much of a blow to their pride they'll take for the sake of the show.
pub data Condition { goodwill: Size, wear: Size = 0, sundays_out: Size = 0 }

pub type Backstage {
  conditions: [Condition; 8],
  pub readonly friends: List<Pair>,
  pub readonly tapes: List<Tape> = [],  // on the shelf
  pub readonly played: List<Tape> = [],
  rng: random.Rng,
}
  claim every pair: Pair { @friends.count_of(pair) <= 1 }
  // A tape is on the shelf or has been played, never both, and never twice.
  claim every tape: Tape { @tapes.count_of(tape) + @played.count_of(tape) <= 1 }

// Why a performer can't or won't do what's written.
pub type Refusal =
  | injured(who: Performer, sundays_out: Int)
  | too_proud(bout: Bout, sting: Int, goodwill: Int)

pub data Injury { who: Performer, sundays_out: Int }

// What the promoter hears after a show.
pub data Aftermath {
  injuries: List<Injury> = [],
  recovered: List<Performer> = [],
  new_tape: Tape? = none,
}

pub fn Backstage.new(seed: Int) -> Backstage {
  var rng = random.new(seed), conditions = [Condition { goodwill: 0 }; 8]
  for who in Performer.all { conditions[Int(who)].goodwill = who.humility }
  chosen = rng.sample(Performer.all, 2 * friendship_count)
  friends = chosen.chunks(2).map(two => Pair.of(two[0], two[1]))

  // Six different people make three different pairs.
  prove chosen.size == 6
  prove every j in 0..6 {
    every i in 0..j { chosen[i] != chosen[j] }
  }

  prove friends.size == 3
  prove every i in 0..3 { friends[i] == Pair.of(chosen[2 * i], chosen[2 * i + 1]) }
  prove friends[0] != friends[1] and friends[0] != friends[2] and friends[1] != friends[2]
  prove friends == [friends[0], friends[1], friends[2]]
  var backstage = Backstage { conditions, friends, rng }
  _ = backstage.catch_prank()
  backstage
}

pub fn Backstage.condition(self, who: Performer) -> Condition { @conditions[Int(who)] }

pub fn Backstage.is_between_friends(self, bout: Bout) -> Bool {
  @friends.has(Pair.of(bout.winner, bout.loser))
}

// What a loss costs in goodwill. Being cheated is a good excuse, losing to a smaller name is worse,
// and anyone will lose to a real friend for nothing.
pub fn Backstage.sting(self, bout: Bout, crowd: Crowd) -> Int {
  claim (result == 0) == @friends.has(Pair.of(bout.winner, bout.loser))
  claim if result != 0 {
    is_upset = crowd.fame_of(bout.winner) < crowd.fame_of(bout.loser)
    (bout.finish, result - Int(is_upset)) is (:dirty, 1) | (:clean, 2) | (:squash, 4)
  }

  if @is_between_friends(bout) { return 0 }
  upset = if crowd.fame_of(bout.winner) < crowd.fame_of(bout.loser) { 1 } else { 0 }
  upset + match bout.finish {
    :dirty => 1
    :clean => 2
    :squash => 4
  }
}

pub fn Backstage.require_fit(self, who: Performer, weeks_ahead: Int = 0) {
  sundays_out = @condition(who).sundays_out
  if sundays_out > weeks_ahead { fail Refusal.injured(who, sundays_out) }
}

pub fn Backstage.require_consent(self, bout: Bout, crowd: Crowd) {
  @require_fit(bout.winner)
  @require_fit(bout.loser)
  if bout.run_in is some(run_in) { @require_fit(run_in.intruder) }
  sting = @sting(bout, crowd)
  goodwill = @condition(bout.loser).goodwill
  if sting > goodwill { fail Refusal.too_proud(bout, sting, goodwill) }
}

// Works a card that everyone has consented to. `crowd` is as it was when they did. They all finish
// the show, and injuries come to light afterward.
pub fn Backstage.work(edit self, card: Card, crowd: Crowd) -> Aftermath {
  proved require if card.tape is some(shown) { @tapes.has(shown) }

  // The card's tape goes on the record, and the others stay on the shelf.
  claim @played == old @played + listed(card.tape)
  claim @tapes == (old @tapes).filter(tape => card.tape != tape) + listed(result.new_tape)

  // Each loser pays what the loss costs.
  claim every bout in card.bouts {
    @condition(bout.loser).goodwill
      == (old self).condition(bout.loser).goodwill - (old self).sting(bout, crowd)
  }

  // An injury starts as the doctor says, and each night off takes just one Sunday from it.
  claim every injury in result.injuries {
    1 <= injury.sundays_out <= 3 and @condition(injury.who).sundays_out == injury.sundays_out
  }

  claim every who: Performer {
    if not card.bouts.any(bout => bout.involves(who)) {
      @condition(who).sundays_out == max((old self).condition(who).sundays_out - 1, 0)
    }
  }

  // Only those who wrestled are hurt, and nobody is put out without a word.
  claim every injury in result.injuries { card.has_wrestler(injury.who) }
  claim every who: Performer {
    @condition(who).sundays_out <= (old self).condition(who).sundays_out
      or any injury in result.injuries { injury.who == who }
  }

  for index, bout in card.bouts {
    invariant every at, other in card.bouts {
      spent = if at < index { (old self).sting(other, crowd) } else { 0 }
      @condition(other.loser).goodwill == (old self).condition(other.loser).goodwill - spent
    }

    proof nobody_wrestles_twice(card, index)
    @settle_pride(bout, crowd)
  }

  var aftermath = Aftermath {}
  for at, who in Performer.all {
    invariant every injury in aftermath.injuries {
      Int(injury.who) < at
        and 1 <= injury.sundays_out <= 3
        and @condition(injury.who).sundays_out == injury.sundays_out
    }

    invariant every other: Performer {
      before = (old self).condition(other).sundays_out
      if not card.bouts.any(bout => bout.involves(other)) {
        @condition(other).sundays_out == if Int(other) < at { max(before - 1, 0) } else { before }
      }
    }

    invariant every other: Performer {
      @condition(other).sundays_out <= (old self).condition(other).sundays_out
        or any injury in aftermath.injuries { injury.who == other }
    }

    invariant every worked in card.bouts {
      @condition(worked.loser).goodwill
        == (old self).condition(worked.loser).goodwill - (old self).sting(worked, crowd)
    }

    if card.bouts.first_where(bout => bout.has_wrestler(who)) is some(bout) {
      if @wrestle(who, bout) is some(injury) { aftermath.injuries.push(injury) }
    } else if not card.bouts.any(bout => bout.involves(who)) {
      if @condition(who).sundays_out == 1 { aftermath.recovered.push(who) }
      @conditions[Int(who)].rest(who)
    }
  }

  if card.tape is some(shown) {
    @tapes.retain(tape => tape != shown)
    @played.push(shown)
  }

  if @rng.below(100) < new_tape_percent { aftermath.new_tape = @catch_prank() }
  aftermath
}

// Adds a tape, and returns it. Real friends don't do this to each other, and the janitor doesn't
// bother with a second tape of the same two people, or with a prank that has been shown.
fn Backstage.catch_prank(edit self) -> Tape? {
  claim @tapes == old @tapes + listed(result)

  var candidates = List<Tape>()
  prank = Prank.all[@rng.below(Prank.all.size)]
  for offender in Performer.all {
    invariant every candidate in candidates { not @tapes.has(candidate) }

    for victim in Performer.all {
      pair = Pair.of(offender, victim)
      is_on_tape = @tapes.any(tape => Pair.of(tape.offender, tape.victim) == pair)
      if offender != victim and not @friends.has(pair) and not is_on_tape {
        candidates.push(Tape { offender, victim, prank })
      }
    }
  }

  tape = try @rng.choice(candidates)
  if @played.has(tape) { return none }
  @tapes.push(tape)
  tape
}

// Returns the feuding friends who are seen together this week.
pub fn Backstage.spot_friends(edit self, crowd: Crowd) -> List<Pair> {
  claim every pair: Pair { result.count_of(pair) <= @friends.count_of(pair) }

  claim every pair in result { crowd.memory.has_feud(pair) }

  var spotted = List<Pair>()
  for pair in @friends {
    if crowd.memory.has_feud(pair) and @rng.below(100) < spotted_percent { spotted.push(pair) }
  }

  spotted
}

fn Backstage.settle_pride(edit self, bout: Bout, crowd: Crowd) {
  sting = @sting(bout, crowd)
  @conditions[Int(bout.loser)].goodwill -= sting
  edit winner = @conditions[Int(bout.winner)]
  winner.goodwill = min(winner.goodwill + 1, max_goodwill)
}

fn Backstage.wrestle(edit self, who: Performer, bout: Bout) -> Injury? {
  odds = if @is_between_friends(bout) { 200 } else { 100 }  // Friends look after each other.
  edit condition = @conditions[Int(who)]
  condition.wear += wear_from(bout, who)
  if @rng.below(odds) >= condition.wear * injury_percent_per_wear { return none }
  condition.sundays_out = @rng.between(1, longest_injury)
  Injury { who, sundays_out: condition.sundays_out }
}

fn wear_from(bout: Bout, who: Performer) -> Int {
  var wear = 1
  if bout.finish is :squash and bout.loser == who { wear += 1 }
  if bout.run_in is some(run_in) and run_in.deed is :attack and run_in.target == who { wear += 1 }
  wear
}

fn Condition.rest(edit self, who: Performer) {
  if @goodwill < who.humility { @goodwill += 1 }
  @wear = max(@wear - wear_healed_by_rest, 0)
  if @sundays_out > 0 { @sundays_out -= 1 }
}
