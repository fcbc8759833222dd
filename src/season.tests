// Plays whole seasons of random bookings beside a plain model of the rules page and NOTES.md. The
// model calls none of the game's rules. It's told only the luck: who's hurt, who's friends,
// who's spotted and what's caught on tape.
import random
import ./card { Deed, Finish, Tape }
import ./cast { Performer }
import ./feuds

// `heats` has the heat in each week, from the night of the wrong.
data Grudge {
  offender: Performer,
  victim: Performer,
  week: Int,
  heats: List<Int>,
  has_sold: Bool = false,
}

data Promise { pair: Pair, week: Int, notice: Int }

// The model's own card.
data Plan {
  bouts: List<Bout> = [],
  tape: Tape? = none,
  promise: Promise? = none,
  postpones: Bool = false,
}

// The head count of a show, and each bout's bonus.
data House { heads: Int, bonuses: List<Int> }

data Model {
  friends: List<Pair>,
  shelf: List<Tape>,
  plan: Plan = Plan {},
  fund: Int = 0,
  posters: List<Promise> = [],
  goodwill: Map<Performer, Int> = Map.of(Performer.all, who => (who, who.humility)),
  fame: Map<Performer, Int> = Map.of(Performer.all, who => (who, who.first_fame)),
  back_in_week: Map<Performer, Int> = Map.of(Performer.all, who => (who, 1)),
  grudges: List<Grudge> = [],
  allies: Set<Pair> = Set(),
  regulars: Int = 60,
  matches: List<(Pair, Int)> = [],  // who has met, and in which week
}

fn Grudge.heat(self, week: Int) -> Int { @heats.get(week - @week) else 0 }

fn Model.open_grudges(self, week: Int) -> List<Grudge> {
  @grudges.filter(grudge => grudge.heat(week) > 0)
}

fn Model.has_feud(self, pair: Pair, week: Int) -> Bool {
  @open_grudges(week).any(grudge => Pair.of(grudge.offender, grudge.victim) == pair)
}

// Those that were forgotten are still here, with the heat that they had. One that was avenged has
// none, and one that was exposed is gone.
fn Model.feud(self, victim: Performer, offender: Performer) -> List<Grudge> {
  @grudges.filter(grudge => grudge.victim == victim and grudge.offender == offender)
}

fn heat_of(grudges: [Grudge], week: Int) -> Int { grudges.sum(grudge => grudge.heat(week)) }

fn trend_of(grudges: [Grudge], week: Int) -> Text {
  heats = List.filled_by(13 - week, ahead => heat_of(grudges, week + ahead))
  peak = heats.max() else panic("the season isn't over")
  if heats.find(peak) is some(ahead) and ahead > 0 {
    return "building to {peak} in week {week + ahead}."
  }

  if heats[1..].sum() == 0 { return "and it's the last chance." }
  if heats[0] > heat_of(grudges, week - 1) { "RIPE NOW." } else { "and going stale." }
}

// A line of the feuds list.
data Listing { victim: Performer, offender: Performer, heat: Int, trend: Text }

fn Model.feuds_list(self, week: Int) -> List<Listing> {
  var list = List<Listing>()
  for Grudge { victim, offender, .. } in @open_grudges(week) {
    grudges = @feud(victim, offender)
    heat = heat_of(grudges, week)
    list.push_unique(Listing { victim, offender, heat, trend: trend_of(grudges, week) })
  }

  list.sorted_by(listing => -listing.heat)
}

fn Model.goodwill_cost(self, bout: Bout) -> Int {
  if @friends.has(Pair.of(bout.winner, bout.loser)) { return 0 }
  base = match bout.finish {
    :dirty => 1
    :clean => 2
    :squash => 4
  }

  if @fame[bout.winner] < @fame[bout.loser] { base + 1 } else { base }
}

fn Model.allows(self, bout: Bout, week: Int) -> Bool {
  names = @plan.bouts.map(other => other.winner) + @plan.bouts.map(other => other.loser)
  @plan.bouts.size < 3
    and bout.winner != bout.loser
    and @goodwill_cost(bout) <= @goodwill[bout.loser]
    and [bout.winner, bout.loser].all(who => not names.has(who) and @back_in_week[who] <= week)
}

fn Model.allows_promise(self, pair: Pair, due: Int, week: Int) -> Bool {
  not @plan.bouts.is_empty()
    and pair.first != pair.second
    and [1, 2, 3, 4].has(due - week)
    and due <= 12
    and @posters.all(poster => poster.week != due)
    and not (@plan.postpones and due == week + 1)
    and [pair.first, pair.second].all(who => @back_in_week[who] <= due)
}

fn Model.allows_postponement(self, week: Int) -> Bool {
  weeks = @posters.map(poster => poster.week)
  not @plan.bouts.is_empty()
    and weeks.has(week)
    and week < 12
    and not weeks.has(week + 1)
    and @plan.promise?.week != week + 1
}

fn Model.interrupt(edit self, run_in: RunIn) -> Bool {
  for edit bout in @plan.bouts {
    wrestlers = [bout.winner, bout.loser]
    if wrestlers.has(run_in.target) and not wrestlers.has(run_in.intruder) {
      bout.run_in = run_in
      return true
    }
  }

  false
}

// Returns whether the booking is accepted.
fn Model.book(edit self, booking: Booking, week: Int) -> Bool {
  match booking {
    :bout(bout) if @allows(bout, week) => @plan.bouts.push(bout)
    :run_in(run_in) if @back_in_week[run_in.intruder] <= week => return @interrupt(run_in)
    :cut(number) if 1 <= number <= @plan.bouts.size =>
      @plan.bouts = @plan.bouts[..number - 1] + @plan.bouts[number..]
    :cut_run_in(number) if @plan.bouts.get(number - 1)?.run_in is not none =>
      @plan.bouts[number - 1].run_in = none
    :main_event(number) if 1 <= number <= @plan.bouts.size =>
      @plan.bouts = @plan.bouts[..number - 1] + @plan.bouts[number..] + [@plan.bouts[number - 1]]
    :play_tape(number) if 1 <= number <= @shelf.size and not @plan.bouts.is_empty() =>
      @plan.tape = @shelf[number - 1]
    :cut_tape if @plan.tape is not none => @plan.tape = none
    :promise(pair, due) if @allows_promise(pair, due, week) => @plan.promise = Promise {
      pair,
      week: due,
      notice: due - week,
    }
    :cut_promise if @plan.promise is not none => @plan.promise = none
    :postpone if @allows_postponement(week) => @plan.postpones = true
    :cut_postponement if @plan.postpones => @plan.postpones = false
    else => return false
  }

  if @plan.bouts.is_empty() { @plan = Plan {} }
  true
}

fn Model.wrong(edit self, offender: Performer, victim: Performer, week: Int, heats: [Int]) {
  var grudge = Grudge { offender, victim, week, heats: copy heats }
  if @allies.has(Pair.of(offender, victim)) { grudge.heats = [2, 9, 21, 38, 60, 40, 20] }
  @allies.retain(pair => pair != Pair.of(offender, victim))
  @grudges.push(grudge)
}

fn Model.update_goodwill(edit self, bouts: [Bout]) {
  var working = Set<Performer>()
  for bout in bouts {
    @goodwill[bout.loser] -= @goodwill_cost(bout)
    @goodwill[bout.winner] = min(@goodwill[bout.winner] + 1, 6)
    working.extend([bout.winner, bout.loser])
    if bout.run_in is some(run_in) { working.add(run_in.intruder) }
  }

  for who in Performer.all {
    if not working.has(who) and @goodwill[who] < who.humility { @goodwill[who] += 1 }
  }
}

// Returns the heat that the bout settles.
fn Model.watch(edit self, bout: Bout, week: Int) -> Int {
  var heat = 0
  if bout.finish is :dirty {
    @wrong(bout.winner, bout.loser, week, [2, 8, 20, 13, 6])
  } else {
    for edit grudge in @grudges {
      if grudge.victim != bout.winner or grudge.offender != bout.loser { continue }
      heat += grudge.heat(week)
      grudge.heats = []
    }
  }

  if bout.finish is :squash or heat >= 20 { @fame[bout.winner] = min(@fame[bout.winner] + 1, 9) }
  if bout.finish is :squash { @fame[bout.loser] = max(@fame[bout.loser] - 1, 1) }
  run_in = bout.run_in else return heat
  pair = Pair.of(run_in.intruder, run_in.target)
  if run_in.deed is :attack {
    @wrong(run_in.intruder, run_in.target, week, [1, 7, 16, 30, 20, 10])
  } else if not @has_feud(pair, week) {
    @allies.add(pair)
  }

  heat
}

fn Model.heads(self, bouts: [Bout]) -> Int {
  main_event = bouts.last() else return 0
  stars = bouts.sum(bout => @fame[bout.winner] + @fame[bout.loser])
  @regulars + 2 * stars + 2 * (@fame[main_event.winner] + @fame[main_event.loser])
}

// Returns the regulars that a bout wins, if it settles this much heat.
fn Model.meet(edit self, bout: Bout, week: Int, heat: Int) -> Int {
  pair = Pair.of(bout.winner, bout.loser)
  is_recent = @matches.has((pair, week - 1)) or @matches.has((pair, week - 2))
  @matches.push((pair, week))
  if is_recent and heat < 20 { -2 } else { 2 + heat / 4 }
}

// Returns the extra people that a kept promise draws.
fn Model.sell_tickets(edit self, poster: Promise) -> Int {
  var heat = 0
  for edit grudge in @grudges {
    if grudge.has_sold or Pair.of(grudge.offender, grudge.victim) != poster.pair { continue }
    heat += grudge.heat(poster.week)
    grudge.has_sold = true
  }

  min(heat * poster.notice / 4, 60)
}

// Returns the extra people that tonight's poster draws, and the regulars who'll leave over it.
fn Model.open_doors(edit self, plan: Plan, week: Int) -> (Int, Int) {
  poster = @posters.first_where(each => each.week == week) else return (0, 0)
  @posters = @posters.filter(each => each != poster)
  if plan.postpones {
    @posters.push(Promise { ..poster, week: week + 1 })
    return (0, 2)
  }

  billed = if week == 12 { plan.bouts[..] } else { plan.bouts.last_items(1) }
  meetings = billed.map(bout => Pair.of(bout.winner, bout.loser))
  if meetings.has(poster.pair) { return (@sell_tickets(poster), 0) }
  for (out, fit) in [
    (poster.pair.first, poster.pair.second),
    (poster.pair.second, poster.pair.first),
  ] {
    if @back_in_week[out] <= week or @back_in_week[fit] > week { continue }
    stand_ins = Performer.all.filter(who => @allies.has(Pair.of(who, out)))
    if stand_ins.any(who => meetings.has(Pair.of(who, fit))) {
      return (@sell_tickets(poster) / 2, 0)
    }
  }

  is_excused = @back_in_week[poster.pair.first] > week or @back_in_week[poster.pair.second] > week
  (0, if is_excused { 4 } else { 10 })
}

// Returns each bout's bonus.
fn Model.show(edit self, plan: Plan, week: Int, heads: Int, let_down: Int) -> List<Int> {
  bouts = plan.bouts
  @update_goodwill(bouts)
  if plan.tape is some(played) {
    @wrong(played.offender, played.victim, week, [7, 30, 20, 10])
    @shelf = @shelf.filter(other => other != played)
  }

  var bonuses = List<Int>(), won = 0
  for index, bout in bouts {
    halves = if bout.finish is :squash { 3 } else { 2 }
    shares = if week == 12 or index == bouts.size - 1 { 2 } else { 1 }
    heat = @watch(bout, week)
    bonuses.push(heat * 5 * heads * halves * shares / 400)
    won += @meet(bout, week, heat)
  }

  surprises = bouts.count(bout => bout.run_in is not none) + Int(plan.tape is not none)
  forgotten = @open_grudges(week).size - @open_grudges(week + 1).size
  won += [0, 2, 4, -3, -3][surprises] - 2 * forgotten
  @regulars = max(@regulars - @regulars / 7 + won, 20)
  @regulars = max(@regulars - let_down, 20)
  if plan.promise is some(promise) { @posters.push(promise) }
  bonuses
}

fn Plan.costs(self) -> Int {
  pay = @bouts.sum(bout => if bout.run_in is none { 60 } else { 80 })
  printing = if @promise is none { 0 } else { 40 }
  reprinting = if @postpones { 40 } else { 0 }
  200 + pay + printing + reprinting
}

fn Model.ring_bell(edit self, week: Int) -> House {
  plan = replace(edit @plan, Plan {})
  (extra, let_down) = @open_doors(plan, week)
  heads = @heads(plan.bouts) + extra
  bonuses = @show(plan, week, heads, let_down)
  @fund += 5 * heads + bonuses.sum() - plan.costs()
  House { heads, bonuses }
}

// Takes in the night's luck.
fn Model.hear(edit self, report: Report) {
  if report.aftermath.new_tape is some(tape) { @shelf.push(tape) }
  for injury in report.aftermath.injuries {
    @back_in_week[injury.who] = report.night.week + 1 + injury.sundays_out
  }

  for pair in report.exposed {
    expect @friends.has(pair) and @has_feud(pair, report.night.week + 1)
    @regulars = max(@regulars - 8, 20)
    @grudges.retain(grudge => Pair.of(grudge.offender, grudge.victim) != pair)
    @allies.add(pair)
    @posters.retain(poster => poster.pair != pair)
  }
}

fn Promise.of(poster: Poster) -> Promise {
  Promise { pair: poster.pair, week: poster.week, notice: poster.notice }
}

fn performer_called(name: Str) -> Performer {
  Performer.from_name(name.lower_ascii()) else panic("only performers have feuds")
}

// Reads the list that the promoter is shown.
fn printed_feuds(game: Season) -> List<Listing> {
  feuds.talk(game.crowd.memory, game.week).lines().filter_map(line => {
    words = line.words().list()
    [victim, "wants", offender, "heat", heat, "this", "Sunday,", ..] = words else return none
    Listing {
      victim: performer_called(victim),
      offender: performer_called(offender.trim_suffix(":")),
      heat: heat.to_int() else panic("a heat is a number"),
      trend: words[7..].join(" "),
    }
  })
}

fn Model.check(self, game: Season) {
  if not game.is_over() { expect printed_feuds(game) == @feuds_list(game.week) }
  expect game.crowd.posters.map(poster => Promise.of(poster)) == @posters
  expect game.card.bouts.is_empty() and game.backstage.tapes == @shelf
  expect game.fund == @fund and game.crowd.regulars == @regulars
  expect Set.of(game.crowd.allies) == @allies
  expect game.crowd.memory.open.map(wrong => (wrong.offender, wrong.victim, wrong.heat(game.week)))
    == @open_grudges(game.week).map(each => (each.offender, each.victim, each.heat(game.week)))

  for who in Performer.all {
    expect game.crowd.fame_of(who) == @fame[who]
    expect game.backstage.condition(who).goodwill == @goodwill[who]
    expect game.backstage.condition(who).sundays_out == max(@back_in_week[who] - game.week, 0)
  }
}

// Returns whether the booking is accepted.
pub fn attempt(edit game: Season, booking: Booking) -> Bool {
  game.book(booking) catch _ { return false }
  true
}

fn anyone(edit rng: random.Rng) -> Performer { Performer.all[rng.below(8)] }

fn book_in_both(edit game: Season, edit model: Model, booking: Booking) {
  expect attempt(edit game, booking) == model.book(booking, game.week)
  expect game.card.bouts == model.plan.bouts and game.card.tape == model.plan.tape
  expect game.card.promise.map(poster => Promise.of(poster)) == model.plan.promise
  expect game.card.postpones == model.plan.postpones
}

// The promise is often between two with a history, and sometimes for a week that's out of reach.
fn random_promise(model: Model, week: Int, edit rng: random.Rng) -> Booking {
  var pair = Pair.of(anyone(edit rng), anyone(edit rng))
  if rng.below(3) > 0 and rng.choice(model.open_grudges(week)) is some(grudge) {
    pair = Pair.of(grudge.offender, grudge.victim)
  }

  :promise(pair, week + rng.below(6))
}

fn book_at_random(edit game: Season, edit model: Model, edit rng: random.Rng) {
  for _ in 0..rng.below(10) {
    var bout = Bout {
      winner: anyone(edit rng),
      loser: anyone(edit rng),
      finish: Finish.all[rng.below(3)],
    }

    if rng.below(2) == 0 and rng.choice(model.grudges) is some(grudge) {
      bout = Bout { ..bout, winner: grudge.victim, loser: grudge.offender }
    }

    run_in = RunIn {
      intruder: anyone(edit rng),
      deed: Deed.all[rng.below(2)],
      target: anyone(edit rng),
    }

    number = rng.below(5)
    changes: List<Booking> = [
      :play_tape(rng.below(model.shelf.size + 2)),
      :main_event(number),
      :cut(number),
      :cut_run_in(number),
      :cut_tape,
      :cut_promise,
      :postpone,
      :cut_postponement,
    ]

    book_in_both(edit game, edit model, :bout(bout))
    book_in_both(edit game, edit model, :run_in(run_in))
    if rng.below(3) == 0 {
      book_in_both(edit game, edit model, random_promise(model, game.week, edit rng))
    }

    book_in_both(edit game, edit model, changes[rng.below(changes.size)])
  }
}

// Tries for the match on tonight's poster, and then for one with somebody's ally in it. Later
// bookings may cut it, or take its top billing.
fn book_for_poster(edit game: Season, edit model: Model, edit rng: random.Rng) {
  poster = model.posters.first_where(each => each.week == game.week) else return
  names = rng.sample([poster.pair.first, poster.pair.second], 2)
  bout = Bout { winner: names[0], loser: names[1], finish: Finish.all[rng.below(3)] }
  book_in_both(edit game, edit model, :bout(bout))
  for name in names {
    allies = rng.choice(model.allies.keys()) else return
    loser = if names.has(allies.first) { allies.second } else { allies.first }
    book_in_both(edit game, edit model, :bout(Bout { winner: name, loser, finish: :dirty }))
  }
}

fn ring_in_both(edit game: Season, edit model: Model) -> Night {
  house = model.ring_bell(game.week)
  report = game.ring_bell()
  expect report.night.attendance == house.heads
  expect report.night.reactions.map(reaction => reaction.bonus) == house.bonuses
  model.hear(report)
  model.check(game)
  report.night
}

fn play_beside_model(seed: Int) -> List<Night> {
  var game = Season.new(seed), rng = random.stream(seed, 1), nights = List<Night>()
  var model = Model { friends: game.backstage.friends, shelf: game.backstage.tapes }
  while not game.is_over() {
    book_for_poster(edit game, edit model, edit rng)
    book_at_random(edit game, edit model, edit rng)
    if rng.below(2) == 0 { book_in_both(edit game, edit model, :main_event(1)) }
    nights.push(ring_in_both(edit game, edit model))
  }

  expect game.crowd.posters.is_empty()
  nights
}

test "bookings, the gate and the crowd match the model" (seed: Int) {
  expect play_beside_model(seed).all(night => night.bonus() >= 0)
}

test "the random seasons have plenty of revenge in them" {
  seasons = List.filled_by(50, seed => play_beside_model(seed))
  expect seasons.count(nights => nights.any(night => night.bonus() > 0)) >= 45
}

test "the random seasons have promises that are postponed, and that end in each way" {
  nights = List.filled_by(300, seed => play_beside_model(seed)).flat_map(each => each)
  outcomes = nights.filter_map(night => night.outcome)
  expect outcomes.count(each => each.verdict is :kept and each.extra > 0) >= 50
  expect outcomes.count(each => each.verdict is :stand_in(_) and each.extra > 0) >= 3
  for out in 0..=2 {
    expect outcomes.count(each => each.verdict is :broken and each.injured.size == out) >= 3
  }

  expect outcomes.count(each => each.verdict is :postponed) >= 50
}

// Books one week of a feud, in which the offender's wrongs mostly pile up.
fn book_for_feud(
  edit game: Season,
  edit model: Model,
  victim: Performer,
  offender: Performer,
  edit rng: random.Rng,
) {
  warm_up = Bout { winner: victim, loser: anyone(edit rng), finish: :dirty }
  run_in = RunIn { intruder: offender, deed: :attack, target: victim }
  bookings: List<Booking> = match rng.below(12) {
    0..=2 => [:bout(Bout { winner: offender, loser: victim, finish: :dirty })]
    3..=4 => [:bout(warm_up), :run_in(run_in)]
    5 => [:bout(warm_up), :run_in(RunIn { ..run_in, deed: :save }), :play_tape(1)]
    6 => [:bout(Bout { winner: victim, loser: offender, finish: Finish.all[rng.below(3)] })]
    else => []
  }

  for booking in bookings { book_in_both(edit game, edit model, booking) }
}

// A line of the list in one week, and the model's record of that feud.
data Sighting { week: Int, listing: Listing, grudges: List<Grudge> }

// Plays a season of feuding between real friends, or the two on the first tape. Returns what the
// list says of one victim and offender in each week that it has them.
fn follow_feud(seed: Int) -> List<Sighting> {
  var game = Season.new(seed), rng = random.stream(seed, 1), sightings = List<Sighting>()
  var model = Model { friends: game.backstage.friends, shelf: game.backstage.tapes }
  (victim, offender) = if rng.below(2) == 0 {
    (model.friends[0].first, model.friends[0].second)
  } else {
    (model.shelf[0].victim, model.shelf[0].offender)
  }

  while not game.is_over() {
    for listing in printed_feuds(game) {
      if listing.victim != victim or listing.offender != offender { continue }
      sightings.push(Sighting { week: game.week, listing, grudges: model.feud(victim, offender) })
    }

    book_for_feud(edit game, edit model, victim, offender, edit rng)
    _ = ring_in_both(edit game, edit model)
  }

  sightings
}

test "a feud is never ripe unless it's hotter than on last week's list" (seed: Int) {
  sightings = follow_feud(seed)
  for now in sightings {
    before = sightings.first_where(each => each.week == now.week - 1) else continue
    if now.listing.trend == "RIPE NOW." { expect now.listing.heat > before.listing.heat }
  }
}

test "a feud that's left alone is ripe in the week that it was building to" (seed: Int) {
  sightings = follow_feud(seed)
  for early in sightings {
    due = sightings.first_where(each => early.listing.trend.ends_with(" in week {each.week}."))
      else continue
    if due.week < 12 and due.grudges == early.grudges { expect due.listing.trend == "RIPE NOW." }
  }
}

test "the random feuds often peak just as a wrong is forgotten, both above last Sunday and below" {
  var hotter = 0, cooler = 0
  for Sighting { week, listing, grudges } in List.filled_by(500, follow_feud)
      .flat_map(each => each) {
    left = grudges.filter(grudge => grudge.heat(week) > 0)
    last_heat = heat_of(grudges, week - 1)
    if heat_of(left, week - 1) == last_heat or trend_of(left, week) != "RIPE NOW." { continue }
    hotter += Int(listing.heat > last_heat)
    cooler += Int(listing.heat < last_heat)
  }

  expect hotter >= 20 and cooler >= 20
}

// Plays the newest tape every week, and returns the tapes that were played.
fn play_every_tape(seed: Int) -> List<Tape> {
  var game = Season.new(seed), played = List<Tape>()
  while not game.is_over() {
    for winner in Performer.all {
      for loser in Performer.all {
        _ = attempt(edit game, :bout(Bout { winner, loser, finish: :clean }))
      }
    }

    _ = attempt(edit game, :play_tape(game.backstage.tapes.size))
    if game.ring_bell().night.screening is some(screening) { played.push(screening.tape) }
  }

  played
}

test "no tape is played twice in a season" (seed: Int) {
  played = play_every_tape(seed)
  expect not played.is_empty() and Set.of(played).size == played.size
}

test "the janitor doesn't hand over a prank that has been shown" {
  played = play_every_tape(each(22, 29, 31))  // Each of these seasons once had a repeat.
  expect played.size > 1 and Set.of(played).size == played.size
}
