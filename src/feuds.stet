// The feuds that people are talking about, and when each will be hottest.
import ./calendar { last_week }
import ./commentary { grievance }
import ./memory { Memory, Wrong, total_heat }

// All that one offender owes one victim. Their forgotten wrongs have no heat left, but one may
// still have had some last Sunday.
type Feud { open: List<Wrong>, forgotten: List<Wrong> } where not open.is_empty()

pub fn talk(memory: Memory, week: Int) -> Text {
  if memory.open.is_empty() {
    return "Nobody has a score to settle. People talk about the roof.\n"
  }

  var text = "People are talking about\n"
  for feud in hottest_first(memory, week) {
    first = feud.open[0]
    text.add(
      "  {first.victim.first_name()} wants {first.offender.first_name()}: {feud.outlook(week)}\n"
    )
    text.add("    {grievance(feud.open)}\n")
  }

  text
}

fn hottest_first(memory: Memory, week: Int) -> List<Feud> {
  groups = memory.open.group_by(wrong => (wrong.victim, wrong.offender))
  feuds = groups.map((rivals, open) => Feud {
    open,
    forgotten: memory.forgotten.filter(wrong => (wrong.victim, wrong.offender) == rivals),
  })

  feuds.sorted_by(feud => -feud.heat(week))
}

fn Feud.heat(self, week: Int) -> Int { total_heat(@open, week) + total_heat(@forgotten, week) }

// The earliest of the hottest weeks that the season has left.
fn Feud.best_week(self, this_week: Int) -> Int {
  var best = this_week
  for week in this_week..=last_week {
    if @heat(week) > @heat(best) { best = week }
  }

  best
}

fn Feud.outlook(self, week: Int) -> Text {
  best = @best_week(week)
  trend = if best > week {
    "building to {@heat(best)} in week {best}."
  } else if week == last_week or @heat(week + 1) == 0 {
    "and it's the last chance."
  } else if @heat(week) <= @heat(week - 1) {
    "and going stale."
  } else {
    "RIPE NOW."
  }

  "heat {@heat(week)} this Sunday, {trend}"
}
