// How things really stand behind the curtain. The crowd's module never sees any of this.
import random
import ./card { Bout, Card }
import ./cast { Performer }

const injury_percent_per_wear = 3
const wear_healed_by_rest = 3
const longest_injury = 3  // in Sundays

pub data Condition { wear: Size = 0, sundays_out: Size = 0 }

pub type Backstage { conditions: [Condition; 8], rng: random.Rng }

// Why a performer can't or won't do what's written.
pub type Refusal = injured(who: Performer, sundays_out: Int)

pub data Injury { who: Performer, sundays_out: Int }

// What the promoter hears after a show.
pub data Aftermath { injuries: List<Injury> = [], recovered: List<Performer> = [] }

pub fn Backstage.new(seed: Int) -> Backstage {
  Backstage { conditions: [Condition {}; 8], rng: random.new(seed) }
}

pub fn Backstage.condition(self, who: Performer) -> Condition { @conditions[Int(who)] }

pub fn Backstage.require_fit(self, who: Performer) {
  sundays_out = @condition(who).sundays_out
  if sundays_out > 0 { fail Refusal.injured(who, sundays_out) }
}

pub fn Backstage.require_consent(self, bout: Bout) {
  @require_fit(bout.winner)
  @require_fit(bout.loser)
  if bout.run_in is some(run_in) { @require_fit(run_in.intruder) }
}

// Everyone finishes the show. Injuries come to light afterward, in the locker room.
pub fn Backstage.work(edit self, card: Card) -> Aftermath {
  var aftermath = Aftermath {}
  for who in Performer.all {
    if card.bouts.first_where(bout => bout.has_wrestler(who)) is some(bout) {
      if @wrestle(who, bout) is some(injury) { aftermath.injuries.push(injury) }
    } else if not card.bouts.any(bout => bout.involves(who)) {
      if @condition(who).sundays_out == 1 { aftermath.recovered.push(who) }
      @conditions[Int(who)].rest()
    }
  }

  aftermath
}

fn Backstage.wrestle(edit self, who: Performer, bout: Bout) -> Injury? {
  edit condition = @conditions[Int(who)]
  condition.wear += wear_from(bout, who)
  if @rng.below(100) >= condition.wear * injury_percent_per_wear { return none }
  condition.sundays_out = @rng.between(1, longest_injury)
  Injury { who, sundays_out: condition.sundays_out }
}

fn wear_from(bout: Bout, who: Performer) -> Int {
  var wear = 1
  if bout.finish is :squash and bout.loser == who { wear += 1 }
  if bout.run_in is some(run_in) and run_in.deed is :attack and run_in.target == who { wear += 1 }
  wear
}

fn Condition.rest(edit self) {
  @wear = max(@wear - wear_healed_by_rest, 0)
  if @sundays_out > 0 { @sundays_out -= 1 }
}
