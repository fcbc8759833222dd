// A poster's night. As the doors open, the crowd holds the card to tonight's poster, and any extra
// people come in. As they close, the posters change, and those who were let down walk out.
part of crowd

pub fn Crowd.poster_for(self, week: Int) -> Poster? {
  @posters.first_where(poster => poster.week == week)
}

// The poster that this card moves to next Sunday, as it will then read.
pub fn Crowd.reprint(self, card: Card, week: Int) -> Poster? {
  claim (result is not none) == (card.postpones and @poster_for(week) is not none)
  claim if result is some(moved) and @poster_for(week) is some(poster) {
    moved.pair == poster.pair and moved.week == week + 1 and moved.notice == poster.notice
  }

  if card.postpones { @poster_for(week)?.reprinted() } else { none }
}

// Holds the card to tonight's poster, if there is one. This comes before the show, so that
// tonight's wrongs and saves have no part in it.
fn Crowd.open_doors(edit self, card: Card, week: Week, injured: [Performer]) -> Outcome? {
  claim result?.poster == (old self).poster_for(week)
  claim if result is some(outcome) { (old self).is_honest_draw(outcome) }
  claim if card.bouts.is_empty() { (result?.extra else 0) == 0 }
  claim if card.postpones and result is some(outcome) {
    outcome.extra == 0 and outcome.sold.is_empty()
  }

  claim @memory.sold == old @memory.sold + (result?.sold else [])
  claim @memory.seen == old @memory.seen
    and @memory.open == old @memory.open
    and @memory.avenged == old @memory.avenged
  claim if result is some(outcome) {
    outcome.injured == injured
      and (old self).is_fair_verdict(outcome, card)
      and (old self).is_fair_sale(outcome)
      and outcome.extra == outcome.due_extra()
  }

  poster = try @poster_for(week)
  verdict = @judge(poster.pair, card, week, injured)
  sold = if verdict is :broken | :postponed { [] } else { @memory.sell(poster.pair) }
  extra = if verdict is :stand_in(_) { poster.draw(sold) / 2 } else { poster.draw(sold) }
  Outcome { poster, verdict, injured, sold, extra }
}

// Changes the posters, and returns how many regulars walk out over tonight's. This comes after the
// night's usual change in regulars, since the diehards stay whatever happens.
fn Crowd.close_doors(edit self, card: Card, week: Week, outcome: Outcome?) -> Int {
  reprint = @reprint(card, week)  // It's made from tonight's poster, so that has to be still up.
  @posters.retain(poster => poster.week != week)
  if reprint is some(poster) { @posters.push(poster) }
  if card.promise is some(poster) { @posters.push(poster) }

  walkouts = min(outcome?.penalty() else 0, @regulars - diehards)
  @change_regulars(-walkouts)
  walkouts
}

// If just one of the two is out, the crowd accepts that one's ally instead.
fn Crowd.judge(self, pair: Pair, card: Card, week: Week, injured: [Performer]) -> Verdict {
  require injured.all(who => who == pair.first or who == pair.second)

  if card.postpones { return :postponed }
  if card.top_opponent(pair.first, week) == pair.second { return :kept }
  [absent] = injured else return :broken
  present = if absent == pair.first { pair.second } else { pair.first }
  opponent = card.top_opponent(present, week) else return :broken
  if @allies.has(Pair.of(opponent, absent)) { :stand_in(opponent) } else { :broken }
}

// Unless the card postpones it, a promise is kept by the match on its poster or by a stand-in, and
// anything else breaks it.
pub spec fn Crowd.is_fair_verdict(self, outcome: Outcome, card: Card) -> Bool {
  if card.postpones { return outcome.verdict is :postponed }
  pair = outcome.poster.pair
  week = outcome.poster.week
  is_kept = card.headlines(pair.first, pair.second, week)
  match outcome.verdict {
    :kept => is_kept
    :stand_in(ally) => not is_kept and @has_stand_in(ally, pair, card, week, outcome.injured)
    :broken => not is_kept
      and every ally: Performer { not @has_stand_in(ally, pair, card, week, outcome.injured) }
    :postponed => false
  }
}

// Whether just one of the pair is out, and this ally of theirs headlines against the other.
spec fn Crowd.has_stand_in(
  self,
  ally: Performer,
  pair: Pair,
  card: Card,
  week: Int,
  injured: [Performer],
) -> Bool {
  (injured == [pair.first]
      and @allies.has(Pair.of(ally, pair.first))
      and card.headlines(pair.second, ally, week))
    or (injured == [pair.second]
      and @allies.has(Pair.of(ally, pair.second))
      and card.headlines(pair.first, ally, week))
}

// A kept promise uses each open wrong between its two that hasn't sold tickets, and no other. A
// broken or postponed one uses none.
pub spec fn Crowd.is_fair_sale(self, outcome: Outcome) -> Bool {
  every wrong: Wrong {
    is_used = outcome.verdict is :kept | :stand_in(_)
      and Pair.of(wrong.offender, wrong.victim) == outcome.poster.pair
      and not @memory.sold.has(wrong)
    outcome.sold.count_of(wrong) == if is_used { @memory.open.count_of(wrong) } else { 0 }
  }
}

// A poster never keeps anyone away. Nobody extra comes but for a wrong that the crowd has already
// seen, and that has never sold a ticket.
pub spec fn Crowd.is_honest_draw(self, outcome: Outcome) -> Bool {
  0 <= outcome.extra <= 60
    and (outcome.extra == 0 or not outcome.sold.is_empty())
    and every wrong in outcome.sold { @memory.seen.has(wrong) and not @memory.sold.has(wrong) }
}
