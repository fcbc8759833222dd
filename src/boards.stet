// The lists that the promoter looks at between shows.
import unicode
import ./backstage { Backstage, Condition }
import ./cast { Pair, Performer }
import ./commentary { extra_people, footage, matchup, regulars }
import ./crowd { Crowd, Night }
import ./layout { dollars }
import ./memory { total_heat }
import ./season { Season }

pub fn roster(season: Season) -> Text {
  var rows: List<List<Text>> = [["Performer", "Day job", "Fame", "Body", "Goodwill"]]
  for performer in Performer.all {
    condition = season.backstage.condition(performer)
    rows.push([
      performer.ring_name,
      performer.day_job,
      "*".repeat(season.crowd.fame_of(performer)),
      body(condition),
      "{condition.goodwill}",
    ])
  }

  unicode.format_table(rows, []) + pairs("Allies in the ring", season.crowd.allies)
}

fn body(condition: Condition) -> Text {
  if condition.sundays_out > 0 { return "OUT for {condition.sundays_out}" }
  match condition.wear {
    0 => "fresh"
    1..=2 => "fine"
    3..=4 => "sore"
    else => "battered"
  }
}

pub fn secrets(backstage: Backstage) -> Text {
  var text = pairs("Friends in real life", backstage.friends)
  text.add(
    if backstage.tapes.is_empty() {
      "You have no tapes.\n"
    } else {
      "Tapes that the crowd hasn't seen\n"
    }
  )
  for index, tape in backstage.tapes { text.add("  {index + 1}. {footage(tape)}\n") }
  text
}

fn pairs(title: Str, list: [Pair]) -> Text {
  if list.is_empty() { return "" }
  names = list.map(pair => "{pair.first.first_name()} & {pair.second.first_name()}")
  "{title}: {names.join(", ")}\n"
}

pub fn posters(crowd: Crowd) -> Text {
  if crowd.posters.is_empty() { return "No posters are up.\n" }
  var text = "Posters, and what each would draw from the wrongs open now\n"
  by_week = crowd.posters.sorted_by(poster => poster.week)
  for index, poster in by_week {
    draw = poster.draw(crowd.memory.unsold(poster.pair))
    text.add("  Week {poster.week}: {matchup(poster.pair)}, {extra_people(draw)}\n")
    if draw > 0 and by_week[..index].any(earlier => earlier.pair == poster.pair) {
      text.add("    Their earlier poster would use those wrongs first, if it's kept.\n")
    }
  }

  text
}

pub fn card(season: Season) -> Text {
  forecast = season.forecast()
  if season.card.bouts.is_empty() {
    return "The card is empty. Book a match, as in: rex beats dot\n{prospect(forecast.night)}"
  }

  var text = "Sunday's card\n"
  if season.card.tape is some(tape) { text.add("  Reveal: {footage(tape)}\n") }
  for index, reaction in forecast.night.reactions {
    bout = reaction.bout
    billing = if season.card.is_main_event(index) { " (main event)" } else { "" }
    text.add(
      "  {index + 1}. {bout.winner.ring_name} {bout.finish.verb} {bout.loser.ring_name}{billing}\n"
    )

    heat = total_heat(reaction.settled, season.week)
    if heat > 0 { text.add("     Revenge, at heat {heat}\n") }
    if bout.run_in is some(run_in) {
      text.add(
        "     Run-in: {run_in.intruder.first_name()} {run_in.deed.verb} {run_in.target.first_name()}\n"
      )
    }
  }

  if season.card.promise is some(poster) {
    text.add("  Announce: {matchup(poster.pair)}, in week {poster.week}\n")
  }

  text.add(prospect(forecast.night))
  text.add(
    "Expect {forecast.night.attendance} people, and {dollars(forecast.takings)} for the roof.\n"
  )
  text
}

// What would come of tonight's poster, if there is one.
fn prospect(night: Night) -> Text {
  outcome = night.outcome else return ""
  fate = match outcome.verdict {
    :kept => "kept, and draw {extra_people(outcome.extra)}"
    :stand_in(ally) =>
      "kept by a stand-in, {ally.first_name()}, and draw {extra_people(outcome.extra)}"
    :broken => "BROKEN, and cost {regulars(night.walkouts)}"
    :postponed =>
      "postponed to week {outcome.poster.reprinted().week}, and cost {regulars(night.walkouts)}"
  }

  "Tonight's poster: {matchup(outcome.poster.pair)}\n  The promise would be {fate}.\n"
}
