// The card is the script for one Sunday: all that will happen in front of the audience.
import ./cast { Performer }

pub const max_bouts = 3

pub table Finish | verb: Str {
  clean          | "beats"
  dirty          | "cheats"
  squash         | "squashes"
}

pub data Bout { winner: Performer, loser: Performer, finish: Finish }

pub fn Bout.has_wrestler(self, performer: Performer) -> Bool {
  @winner == performer or @loser == performer
}

// Why a change to the card makes no sense.
pub type Mistake = own_opponent | already_wrestling(Performer) | card_full | no_such_match

// The last bout is the main event.
pub type Card { pub readonly bouts: List<Bout> = [] }
  claim @bouts.size <= max_bouts
  claim every bout in @bouts { bout.winner != bout.loser }
  // Nobody wrestles twice in a night.
  claim every performer: Performer {
    @bouts.count(bout => bout.winner == performer or bout.loser == performer) <= 1
  }

pub fn Card.new() -> Card { Card {} }

pub fn Card.has_wrestler(self, performer: Performer) -> Bool {
  @bouts.any(bout => bout.has_wrestler(performer))
}

pub fn Card.is_main_event(self, index: Int) -> Bool { index == @bouts.size - 1 }

pub fn Card.add(edit self, bout: Bout) {
  claim @bouts == if fails { old @bouts } else { old @bouts + [bout] }

  if bout.winner == bout.loser { fail Mistake.own_opponent }
  if @has_wrestler(bout.winner) { fail Mistake.already_wrestling(bout.winner) }
  if @has_wrestler(bout.loser) { fail Mistake.already_wrestling(bout.loser) }
  if @bouts.size == max_bouts { fail Mistake.card_full }
  @bouts.push(bout)
}

// Matches are numbered from 1, as the promoter sees them.
fn Card.index_of(self, number: Int) -> Int {
  if not 1 <= number <= @bouts.size { fail Mistake.no_such_match }
  number - 1
}

pub fn Card.cut(edit self, number: Int) { _ = @bouts.remove(@index_of(number)) }

pub fn Card.make_main_event(edit self, number: Int) {
  bout = @bouts.remove(@index_of(number))
  @bouts.push(bout)
}
