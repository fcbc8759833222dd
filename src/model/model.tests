// A plain model of the rules in README.md and NOTES.md. It calls none of the game's rules. It's
// told only the luck: who's hurt, who's friends, who's spotted and what's caught on tape.
import ../card { Bout, RunIn, Tape }
import ../cast { Pair, Performer }
import ../season { Booking, Report }
import ./printed_feuds { Listing }

// `heats` has the heat in each week, from the night of the wrong.
pub data Grudge {
  offender: Performer,
  victim: Performer,
  week: Int,
  heats: List<Int>,
  has_sold: Bool = false,
}

pub data Promise { pair: Pair, week: Int, notice: Int }

// The model's own card.
pub data Plan {
  bouts: List<Bout> = [],
  tape: Tape? = none,
  promise: Promise? = none,
  postpones: Bool = false,
}

// The head count of a show, and each bout's bonus.
pub data House { heads: Int, bonuses: List<Int> }

pub data Model {
  friends: List<Pair>,
  shelf: List<Tape>,
  plan: Plan = Plan {},
  fund: Int = 0,
  posters: List<Promise> = [],
  goodwill: Map<Performer, Int> = Map.of(Performer.all, who => (who, who.humility)),
  fame: Map<Performer, Int> = Map.of(Performer.all, who => (who, who.first_fame)),
  back_in_week: Map<Performer, Int> = Map.of(Performer.all, who => (who, 1)),
  grudges: List<Grudge> = [],
  allies: Set<Pair> = Set(),
  regulars: Int = 60,
  matches: List<(Pair, Int)> = [],  // who has met, and in which week
}

pub fn Grudge.heat(self, week: Int) -> Int { @heats.get(week - @week) else 0 }

pub fn Model.open_grudges(self, week: Int) -> List<Grudge> {
  @grudges.filter(grudge => grudge.heat(week) > 0)
}

fn Model.has_feud(self, pair: Pair, week: Int) -> Bool {
  @open_grudges(week).any(grudge => Pair.of(grudge.offender, grudge.victim) == pair)
}

// Those that were forgotten are still here, with the heat that they had. One that was avenged has
// none, and one that an exposure dismissed is gone.
pub fn Model.feud(self, victim: Performer, offender: Performer) -> List<Grudge> {
  @grudges.filter(grudge => grudge.victim == victim and grudge.offender == offender)
}

pub fn heat_of(grudges: [Grudge], week: Int) -> Int { grudges.sum(grudge => grudge.heat(week)) }

pub fn trend_of(grudges: [Grudge], week: Int) -> Text {
  heats = List.filled_by(13 - week, ahead => heat_of(grudges, week + ahead))
  peak = heats.max() else panic("the season isn't over")
  if heats.find(peak) is some(ahead) and ahead > 0 {
    return "building to {peak} in week {week + ahead}."
  }

  if heats[1..].sum() == 0 { return "and it's the last chance." }
  if heats[0] > heat_of(grudges, week - 1) { "RIPE NOW." } else { "and going stale." }
}

pub fn Model.feuds_list(self, week: Int) -> List<Listing> {
  var list = List<Listing>()
  for Grudge { victim, offender, .. } in @open_grudges(week) {
    grudges = @feud(victim, offender)
    heat = heat_of(grudges, week)
    list.push_unique(Listing { victim, offender, heat, trend: trend_of(grudges, week) })
  }

  list.sorted_by(listing => -listing.heat)
}

fn Model.goodwill_cost(self, bout: Bout) -> Int {
  if @friends.has(Pair.of(bout.winner, bout.loser)) { return 0 }
  base = match bout.finish {
    :dirty => 1
    :clean => 2
    :squash => 4
  }

  if @fame[bout.winner] < @fame[bout.loser] { base + 1 } else { base }
}

fn Model.allows(self, bout: Bout, week: Int) -> Bool {
  names = @plan.bouts.map(other => other.winner) + @plan.bouts.map(other => other.loser)
  @plan.bouts.size < 3
    and bout.winner != bout.loser
    and @goodwill_cost(bout) <= @goodwill[bout.loser]
    and [bout.winner, bout.loser].all(who => not names.has(who) and @back_in_week[who] <= week)
}

fn Model.allows_promise(self, pair: Pair, due: Int, week: Int) -> Bool {
  not @plan.bouts.is_empty()
    and pair.first != pair.second
    and [1, 2, 3, 4].has(due - week)
    and due <= 12
    and @posters.all(poster => poster.week != due)
    and not (@plan.postpones and due == week + 1)
    and [pair.first, pair.second].all(who => @back_in_week[who] <= due)
}

fn Model.allows_postponement(self, week: Int) -> Bool {
  weeks = @posters.map(poster => poster.week)
  not @plan.bouts.is_empty()
    and weeks.has(week)
    and week < 12
    and not weeks.has(week + 1)
    and @plan.promise?.week != week + 1
}

fn Model.interrupt(edit self, run_in: RunIn) -> Bool {
  for edit bout in @plan.bouts {
    wrestlers = [bout.winner, bout.loser]
    if wrestlers.has(run_in.target) and not wrestlers.has(run_in.intruder) {
      bout.run_in = run_in
      return true
    }
  }

  false
}

// Returns whether the booking is accepted.
pub fn Model.book(edit self, booking: Booking, week: Int) -> Bool {
  match booking {
    :bout(bout) if @allows(bout, week) => @plan.bouts.push(bout)
    :run_in(run_in) if @back_in_week[run_in.intruder] <= week => return @interrupt(run_in)
    :cut(number) if 1 <= number <= @plan.bouts.size =>
      @plan.bouts = @plan.bouts[..number - 1] + @plan.bouts[number..]
    :cut_run_in(number) if @plan.bouts.get(number - 1)?.run_in is not none =>
      @plan.bouts[number - 1].run_in = none
    :main_event(number) if 1 <= number <= @plan.bouts.size =>
      @plan.bouts = @plan.bouts[..number - 1] + @plan.bouts[number..] + [@plan.bouts[number - 1]]
    :play_tape(number) if 1 <= number <= @shelf.size and not @plan.bouts.is_empty() =>
      @plan.tape = @shelf[number - 1]
    :cut_tape if @plan.tape is not none => @plan.tape = none
    :promise(pair, due) if @allows_promise(pair, due, week) => @plan.promise = Promise {
      pair,
      week: due,
      notice: due - week,
    }
    :cut_promise if @plan.promise is not none => @plan.promise = none
    :postpone if @allows_postponement(week) => @plan.postpones = true
    :cut_postponement if @plan.postpones => @plan.postpones = false
    else => return false
  }

  if @plan.bouts.is_empty() { @plan = Plan {} }
  true
}

fn Model.wrong(edit self, offender: Performer, victim: Performer, week: Int, heats: [Int]) {
  var grudge = Grudge { offender, victim, week, heats: copy heats }
  if @allies.has(Pair.of(offender, victim)) { grudge.heats = [2, 9, 21, 38, 60, 40, 20] }
  @allies.retain(pair => pair != Pair.of(offender, victim))
  @grudges.push(grudge)
}

fn Model.update_goodwill(edit self, bouts: [Bout]) {
  var working = Set<Performer>()
  for bout in bouts {
    @goodwill[bout.loser] -= @goodwill_cost(bout)
    @goodwill[bout.winner] = min(@goodwill[bout.winner] + 1, 6)
    working.extend([bout.winner, bout.loser])
    if bout.run_in is some(run_in) { working.add(run_in.intruder) }
  }

  for who in Performer.all {
    if not working.has(who) and @goodwill[who] < who.humility { @goodwill[who] += 1 }
  }
}

// Returns the heat that the bout settles.
fn Model.watch(edit self, bout: Bout, week: Int) -> Int {
  var heat = 0
  if bout.finish is :dirty {
    @wrong(bout.winner, bout.loser, week, [2, 8, 20, 13, 6])
  } else {
    for edit grudge in @grudges {
      if grudge.victim != bout.winner or grudge.offender != bout.loser { continue }
      heat += grudge.heat(week)
      grudge.heats = []
    }
  }

  if bout.finish is :squash or heat >= 20 { @fame[bout.winner] = min(@fame[bout.winner] + 1, 9) }
  if bout.finish is :squash { @fame[bout.loser] = max(@fame[bout.loser] - 1, 1) }
  run_in = bout.run_in else return heat
  pair = Pair.of(run_in.intruder, run_in.target)
  if run_in.deed is :attack {
    @wrong(run_in.intruder, run_in.target, week, [1, 7, 16, 30, 20, 10])
  } else if not @has_feud(pair, week) {
    @allies.add(pair)
  }

  heat
}

fn Model.heads(self, bouts: [Bout]) -> Int {
  main_event = bouts.last() else return 0
  stars = bouts.sum(bout => @fame[bout.winner] + @fame[bout.loser])
  @regulars + 2 * stars + 2 * (@fame[main_event.winner] + @fame[main_event.loser])
}

// Returns the regulars that a bout wins, if it settles this much heat.
fn Model.meet(edit self, bout: Bout, week: Int, heat: Int) -> Int {
  pair = Pair.of(bout.winner, bout.loser)
  is_recent = @matches.has((pair, week - 1)) or @matches.has((pair, week - 2))
  @matches.push((pair, week))
  if is_recent and heat < 20 { -2 } else { 2 + heat / 4 }
}

// Returns the extra people that a kept promise draws.
fn Model.sell_tickets(edit self, poster: Promise) -> Int {
  var heat = 0
  for edit grudge in @grudges {
    if grudge.has_sold or Pair.of(grudge.offender, grudge.victim) != poster.pair { continue }
    heat += grudge.heat(poster.week)
    grudge.has_sold = true
  }

  min(heat * poster.notice / 4, 60)
}

// Returns the extra people that tonight's poster draws, and the regulars who'll leave over it.
fn Model.open_doors(edit self, plan: Plan, week: Int) -> (Int, Int) {
  poster = @posters.first_where(each => each.week == week) else return (0, 0)
  @posters = @posters.filter(each => each != poster)
  if plan.postpones {
    @posters.push(Promise { ..poster, week: week + 1 })
    return (0, 2)
  }

  billed = if week == 12 { plan.bouts[..] } else { plan.bouts.last_items(1) }
  meetings = billed.map(bout => Pair.of(bout.winner, bout.loser))
  if meetings.has(poster.pair) { return (@sell_tickets(poster), 0) }
  for (out, fit) in [
    (poster.pair.first, poster.pair.second),
    (poster.pair.second, poster.pair.first),
  ] {
    if @back_in_week[out] <= week or @back_in_week[fit] > week { continue }
    stand_ins = Performer.all.filter(who => @allies.has(Pair.of(who, out)))
    if stand_ins.any(who => meetings.has(Pair.of(who, fit))) {
      return (@sell_tickets(poster) / 2, 0)
    }
  }

  is_excused = @back_in_week[poster.pair.first] > week or @back_in_week[poster.pair.second] > week
  (0, if is_excused { 4 } else { 10 })
}

// Returns each bout's bonus.
fn Model.show(edit self, plan: Plan, week: Int, heads: Int, let_down: Int) -> List<Int> {
  bouts = plan.bouts
  @update_goodwill(bouts)
  if plan.tape is some(played) {
    @wrong(played.offender, played.victim, week, [7, 30, 20, 10])
    @shelf = @shelf.filter(other => other != played)
  }

  var bonuses = List<Int>(), won = 0
  for index, bout in bouts {
    halves = if bout.finish is :squash { 3 } else { 2 }
    shares = if week == 12 or index == bouts.size - 1 { 2 } else { 1 }
    heat = @watch(bout, week)
    bonuses.push(heat * 5 * heads * halves * shares / 400)
    won += @meet(bout, week, heat)
  }

  surprises = bouts.count(bout => bout.run_in is not none) + Int(plan.tape is not none)
  forgotten = @open_grudges(week).size - @open_grudges(week + 1).size
  won += [0, 2, 4, -3, -3][surprises] - 2 * forgotten
  @regulars = max(@regulars - @regulars / 7 + won, 20)
  @regulars = max(@regulars - let_down, 20)
  if plan.promise is some(promise) { @posters.push(promise) }
  bonuses
}

fn Plan.costs(self) -> Int {
  pay = @bouts.sum(bout => if bout.run_in is none { 60 } else { 80 })
  printing = if @promise is none { 0 } else { 40 }
  reprinting = if @postpones { 40 } else { 0 }
  200 + pay + printing + reprinting
}

pub fn Model.ring_bell(edit self, week: Int) -> House {
  plan = replace(edit @plan, Plan {})
  (extra, let_down) = @open_doors(plan, week)
  heads = @heads(plan.bouts) + extra
  bonuses = @show(plan, week, heads, let_down)
  @fund += 5 * heads + bonuses.sum() - plan.costs()
  House { heads, bonuses }
}

// Takes in the night's luck.
pub fn Model.hear(edit self, report: Report) {
  if report.aftermath.new_tape is some(tape) { @shelf.push(tape) }
  for injury in report.aftermath.injuries {
    @back_in_week[injury.who] = report.night.week + 1 + injury.sundays_out
  }

  for pair in report.exposed {
    expect @friends.has(pair) and @has_feud(pair, report.night.week + 1)
    @regulars = max(@regulars - 8, 20)
    @grudges.retain(grudge => Pair.of(grudge.offender, grudge.victim) != pair)
    @allies.add(pair)
    @posters.retain(poster => poster.pair != pair)
  }
}
