// The lists that the promoter looks at between shows.
import unicode
import ./cast { Performer }

pub fn roster() -> Text {
  var rows: List<List<Text>> = [["Performer", "Day job"]]
  for performer in Performer.all { rows.push([performer.ring_name, performer.day_job]) }
  unicode.format_table(rows, [])
}
