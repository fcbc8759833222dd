// What the promoter reads after a show, and at the end of the season.
import unicode
import ./backstage { Injury }
import ./boards
import ./calendar { is_finale, last_week }
import ./cast { Performer }
import ./commentary
import ./layout { dollars, join_with_and }
import ./season { Report, Season, roof_price }

pub fn sunday(report: Report) -> Text {
  night = report.night
  var text = "===== SUNDAY NIGHT {night.week} =====\n{commentary.night(night)}\n{gate(report)}"
  items = if is_finale(night.week) { [] } else { news(report) }
  if not items.is_empty() { text.add("\nAfter the show\n") }
  for item in items { text.add("  {item}\n") }
  text
}

fn news(report: Report) -> List<Text> {
  aftermath = report.aftermath
  var items = aftermath.injuries.map(injury => diagnosis(injury, report.night.week))
  for who in aftermath.recovered { items.push("{who.first_name()} is cleared to wrestle.") }
  for wrong in report.night.forgotten {
    items.push("{commentary.grievance([wrong])} Nobody cares any more.")
  }

  for pair in report.exposed {
    items.push(
      "EXPOSED: {pair.first.first_name()} and {pair.second.first_name()} are seen sharing pancakes at the diner. Nobody believes in their feud now, and some fans won't be back."
    )
  }

  for poster in report.taken_down {
    items.push("The poster for week {poster.week} comes down: {commentary.matchup(poster.pair)}.")
  }

  if aftermath.new_tape is some(tape) {
    items.push("The janitor slips you a secret tape of {commentary.footage(tape)}.")
  }

  items
}

const ailments: List<Text> = [
  "a bad knee", "a sprained wrist", "a cracked rib", "a stiff neck", "a twisted ankle",
]

fn diagnosis(injury: Injury, week: Int) -> Text {
  ailment = ailments[(week + Int(injury.who)) % ailments.size]
  "INJURY: {injury.who.first_name()} has {ailment}, and is out for {injury.sundays_out.with_noun("Sunday", "Sundays")}."
}

fn gate(report: Report) -> Text {
  night = report.night
  rows: List<List<Text>> = [
    ["  Tickets", dollars(night.ticket_money())],
    ["  Revenge bonus", dollars(night.bonus())],
    ["  Rent and pay", dollars(-report.costs)],
    ["  For the roof", dollars(night.gate() - report.costs)],
  ]

  "The gate\n{unicode.format_table(rows, [:left, :right])}"
}

pub fn standing(season: Season) -> Text {
  fund = "Roof fund: {dollars(season.fund)} of {dollars(roof_price)}."
  var text = "WEEK {season.week} OF {last_week}. {fund} Regulars: {season.crowd.regulars}."
  injured = Performer.all.filter(who => season.backstage.condition(who).sundays_out > 0)
  if not injured.is_empty() {
    text.add("\nOut injured: {join_with_and(injured.map(who => "{who.first_name()}"))}.")
  }

  if is_finale(season.week) {
    text.add("\nIt's the finale, so every match pays like a main event.")
  }

  if not season.crowd.posters.is_empty() { text.add("\n{boards.posters(season.crowd)}") }
  text
}

pub fn ending(season: Season) -> Text {
  "THE SEASON IS OVER. The roof fund stands at {dollars(season.fund)}.\n{epilogue(season.fund)}"
}

fn epilogue(fund: Int) -> Str {
  if fund >= roof_price * 3 / 2 {
    "The hall gets a new roof, and a neon sign with your name on it."
  } else if fund >= roof_price {
    "The hall gets its new roof! The whole street wants another season."
  } else if fund >= roof_price / 2 {
    "It buys a very good tarp. There's always next year."
  } else if fund >= 0 {
    "It buys a few more buckets. Sundays go back to bingo."
  } else {
    "You sell the ring to pay the rent. Sundays go back to bingo."
  }
}

expect epilogue(roof_price).contains("new roof") and epilogue(roof_price - 1).contains("tarp")
expect epilogue(9000).contains("neon") and epilogue(8999).contains("another season")
expect epilogue(3000).contains("tarp") and epilogue(2999).contains("buckets")
expect epilogue(0).contains("buckets") and epilogue(-1).contains("sell the ring")
