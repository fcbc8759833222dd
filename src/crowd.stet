// The audience. All that it knows comes from the cards that it has watched.
import ./card { Bout, Card }
import ./cast { Pair, Performer }

const ticket_price = 5
const diehards = 20  // These regulars come however bad the show gets.
const rematch_weeks = 2

type Fame = Int where 1 <= it <= 9

pub type Crowd {
  pub readonly regulars: Int = 60,
  fame: [Fame; 8],
  last_met: Map<Pair, Int> = Map(),  // the week of each pair's latest match
}

// How the crowd took one bout.
pub data Reaction { bout: Bout, is_rematch: Bool }

// A show, as it looked from the seats.
pub data Night { week: Int, attendance: Int, reactions: List<Reaction> }

pub fn Night.ticket_money(self) -> Int { @attendance * ticket_price }

pub fn Crowd.new() -> Crowd {
  var fame: [Fame; 8] = [1; 8]
  for performer in Performer.all { fame[Int(performer)] = performer.first_fame }
  Crowd { fame }
}

pub fn Crowd.fame_of(self, performer: Performer) -> Int { @fame[Int(performer)] }

pub fn Crowd.watch(edit self, card: Card, week: Int) -> Night {
  attendance = @turnout(card)
  var reactions = List<Reaction>()
  for bout in card.bouts { reactions.push(@watch_bout(bout, week)) }
  night = Night { week, attendance, reactions }
  @change_regulars(night.excitement() - @expectation())
  night
}

// Each name on the poster brings its own fans, and twice as many for the main event.
fn Crowd.turnout(self, card: Card) -> Int {
  if card.bouts.is_empty() { return 0 }
  var heads = @regulars
  for index, bout in card.bouts {
    fans_per_star = if card.is_main_event(index) { 4 } else { 2 }
    heads += fans_per_star * (@fame_of(bout.winner) + @fame_of(bout.loser))
  }

  heads
}

fn Crowd.watch_bout(edit self, bout: Bout, week: Int) -> Reaction {
  pair = Pair.of(bout.winner, bout.loser)
  is_rematch = @last_met.get(pair) is some(met) and week - met <= rematch_weeks
  @last_met[pair] = week
  if bout.finish is :squash {
    @change_fame(bout.winner, 1)
    @change_fame(bout.loser, -1)
  }

  Reaction { bout, is_rematch }
}

fn Reaction.excitement(self) -> Int {
  if @is_rematch { -2 } else { 2 }
}

fn Night.excitement(self) -> Int { @reactions.sum(reaction => reaction.excitement()) }

// The excitement that it takes to hold on to the regulars. A bigger crowd is harder to please.
fn Crowd.expectation(self) -> Int { @regulars / 7 }

fn Crowd.change_regulars(edit self, change: Int) { @regulars = max(@regulars + change, diehards) }

fn Crowd.change_fame(edit self, performer: Performer, change: Int) {
  @fame[Int(performer)] = (@fame_of(performer) + change).clamp(1, 9)
}
