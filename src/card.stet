// The card is the script for one Sunday: all that will happen in front of the audience.
import ./calendar { is_finale }
import ./cast { Performer }
import ./poster { Poster }

pub const max_bouts = 3

pub table Finish | verb: Str {
  clean          | "beats"
  dirty          | "cheats"
  squash         | "squashes"
}

pub table Deed | verb: Str {
  attack       | "attacks"
  save         | "saves"
}

// A surprise interruption, by someone who isn't in the match, aimed at someone who is.
pub data RunIn { intruder: Performer, deed: Deed, target: Performer }

pub data Bout { winner: Performer, loser: Performer, finish: Finish, run_in: RunIn? = none }

pub fn Bout.has_wrestler(self, performer: Performer) -> Bool {
  @winner == performer or @loser == performer
}

// Whether they wrestle in this bout or interrupt it.
pub fn Bout.involves(self, performer: Performer) -> Bool {
  @has_wrestler(performer) or @run_in?.intruder == performer
}

// A run-in is by someone outside the match, and is aimed at someone in it.
pub spec fn Bout.run_in_fits(self) -> Bool {
  if @run_in is some(run_in) {
    @has_wrestler(run_in.target) and not @has_wrestler(run_in.intruder)
  }
}

// In a story, $B is the victim.
pub table Prank | story: Str {
  boots         | "filling $B's boots with oatmeal"
  tires         | "letting the air out of $B's tires"
  trophy        | "pawning $B's bowling trophy"
  cape          | "washing a car with $B's cape"
  cake          | "eating $B's entire birthday cake"
  tomatoes      | "backing a van over $B's prize tomatoes"
}

// Something that the janitor's camera caught backstage.
pub data Tape { offender: Performer, victim: Performer, prank: Prank }

// Why a change to the card makes no sense.
pub type Mistake =
  | own_opponent
  | already_wrestling(Performer)
  | card_full
  | no_such_match
  | not_wrestling(Performer)
  | own_match(Performer)
  | no_run_in
  | no_such_tape
  | no_show_to_play_tape
  | no_tape
  | no_show_to_announce
  | week_out_of_reach(this_week: Int)
  | week_taken(Poster)
  | week_on_card(Poster)
  | no_promise
  | no_poster_tonight
  | no_show_to_postpone
  | no_next_week
  | no_postponement

// The tape opens the show, and the last bout is the main event.
pub type Card {
  pub readonly bouts: List<Bout> = [],
  pub readonly tape: Tape? = none,
  pub readonly promise: Poster? = none,  // It goes up at the bell.
  pub readonly postpones: Bool = false,  // Tonight's poster moves to next Sunday at the bell.
}
  claim if @bouts.is_empty() { @tape is none and @promise is none and not @postpones }
  claim if @promise is some(poster) { poster.pair.first != poster.pair.second }
  claim @bouts.size <= max_bouts
  claim every bout in @bouts { bout.winner != bout.loser }
  claim every bout in @bouts { bout.run_in_fits() }
  // Nobody wrestles twice in a night.
  claim every performer: Performer {
    @bouts.count(bout => bout.winner == performer or bout.loser == performer) <= 1
  }

pub proof fn nobody_wrestles_twice(card: Card, index: Int) {
  require 0 <= index < card.bouts.size
  claim every at, other in card.bouts {
    if at != index {
      not other.has_wrestler(card.bouts[index].winner)
        and not other.has_wrestler(card.bouts[index].loser)
    }
  }
}

// Any optional value, as a list of at most one.
pub spec fn listed<T: Exact>(item: T?) -> [T] {
  if item is some(one) { [one] } else { [] }
}

pub fn Card.new() -> Card { Card {} }

pub fn Card.has_wrestler(self, performer: Performer) -> Bool {
  @bouts.any(bout => bout.has_wrestler(performer))
}

// Whether the audience would see the offender do the victim wrong in this bout.
pub spec fn Bout.shows_wrong(self, offender: Performer, victim: Performer) -> Bool {
  (@finish is :dirty and @winner == offender and @loser == victim)
    or (@run_in is some(run_in)
      and run_in.deed is :attack
      and run_in.intruder == offender
      and run_in.target == victim)
}

pub spec fn Card.shows_wrong(self, offender: Performer, victim: Performer) -> Bool {
  (@tape is some(tape) and tape.offender == offender and tape.victim == victim)
    or any bout in @bouts { bout.shows_wrong(offender, victim) }
}

pub spec fn Card.times_shown(self, offender: Performer, victim: Performer) -> Int {
  Int(@tape is some(tape) and tape.offender == offender and tape.victim == victim)
    + @bouts.count(bout => bout.shows_wrong(offender, victim))
}

pub spec fn Card.wrong_count(self) -> Int {
  (if @tape is none { 0 } else { 1 })
    + @bouts.count(bout => bout.finish is :dirty)
    + @bouts.count(bout => bout.run_in is some(run_in) and run_in.deed is :attack)
}

// Whether these two meet in the main event, or in any match of the finale.
pub spec fn Card.headlines(self, one: Performer, other: Performer, week: Int) -> Bool {
  any index, bout in @bouts {
    (index == @bouts.size - 1 or week == 12)
      and ((bout.winner == one and bout.loser == other)
        or (bout.winner == other and bout.loser == one))
  }
}

pub fn Card.is_main_event(self, index: Int) -> Bool { index == @bouts.size - 1 }

pub fn Card.has_top_billing(self, index: Int, week: Int) -> Bool {
  @is_main_event(index) or is_finale(week)
}

// Returns who they wrestle, if that match has top billing.
pub fn Card.top_opponent(self, performer: Performer, week: Int) -> Performer? {
  claim every other: Performer { (result == other) == @headlines(performer, other, week) }

  index = try @bouts.find_where(bout => bout.has_wrestler(performer))
  if not @has_top_billing(index, week) { return none }
  bout = @bouts[index]
  if bout.winner == performer { bout.loser } else { bout.winner }
}

pub fn Card.run_in_count(self) -> Int { @bouts.count(bout => bout.run_in is not none) }

pub fn Card.add(edit self, bout: Bout) {
  claim succeeds
    == (old @bouts.size < max_bouts
      and bout.winner != bout.loser
      and not (old self).has_wrestler(bout.winner)
      and not (old self).has_wrestler(bout.loser)
      and bout.run_in_fits())
  claim @bouts == if fails { old @bouts } else { old @bouts + [bout] }

  if bout.winner == bout.loser { fail Mistake.own_opponent }
  if @has_wrestler(bout.winner) { fail Mistake.already_wrestling(bout.winner) }
  if @has_wrestler(bout.loser) { fail Mistake.already_wrestling(bout.loser) }
  if @bouts.size == max_bouts { fail Mistake.card_full }
  if bout.run_in is some(run_in) { bout.check_run_in(run_in) }
  @bouts.push(bout)
}

// Adds the run-in to its target's match, in place of any that was there.
pub fn Card.interrupt(edit self, run_in: RunIn) {
  index = @bouts.find_where(bout => bout.has_wrestler(run_in.target))
    else fail Mistake.not_wrestling(run_in.target)
  @bouts[index].check_run_in(run_in)
  @bouts[index].run_in = run_in
}

fn Bout.check_run_in(self, run_in: RunIn) {
  if not @has_wrestler(run_in.target) { fail Mistake.not_wrestling(run_in.target) }
  if @has_wrestler(run_in.intruder) { fail Mistake.own_match(run_in.intruder) }
}

// Matches are numbered from 1, as the promoter sees them.
fn Card.index_of(self, number: Int) -> Int {
  if not 1 <= number <= @bouts.size { fail Mistake.no_such_match }
  number - 1
}

pub fn Card.cut(edit self, number: Int) {
  _ = @bouts.remove(@index_of(number))
  if @bouts.is_empty() {
    @tape = none
    @promise = none
    @postpones = false
  }
}

pub fn Card.cut_run_in(edit self, number: Int) {
  index = @index_of(number)
  if @bouts[index].run_in is none { fail Mistake.no_run_in }
  @bouts[index].run_in = none
}

pub fn Card.make_main_event(edit self, number: Int) {
  bout = @bouts.remove(@index_of(number))
  @bouts.push(bout)
}

// Plays this tape, in place of any other.
pub fn Card.play_tape(edit self, tape: Tape) {
  if @bouts.is_empty() { fail Mistake.no_show_to_play_tape }
  @tape = tape
}

pub fn Card.cut_tape(edit self) {
  if @tape is none { fail Mistake.no_tape }
  @tape = none
}

// Announces this match, in place of any other.
pub fn Card.announce(edit self, poster: Poster) {
  if @bouts.is_empty() { fail Mistake.no_show_to_announce }
  if poster.pair.first == poster.pair.second { fail Mistake.own_opponent }
  @promise = poster
}

pub fn Card.cut_promise(edit self) {
  if @promise is none { fail Mistake.no_promise }
  @promise = none
}

pub fn Card.postpone(edit self) {
  if @bouts.is_empty() { fail Mistake.no_show_to_postpone }
  @postpones = true
}

pub fn Card.cut_postponement(edit self) {
  if not @postpones { fail Mistake.no_postponement }
  @postpones = false
}
