// Reads back the list of feuds that the promoter is shown.
import ../cast { Performer }
import ../feuds
import ../season { Season }

// A line of the feuds list.
pub data Listing { victim: Performer, offender: Performer, heat: Int, trend: Text }

fn performer_called(name: Str) -> Performer {
  Performer.from_name(name.lower_ascii()) else panic("only performers have feuds")
}

pub fn printed_feuds(game: Season) -> List<Listing> {
  feuds.talk(game.crowd.memory, game.week).lines().filter_map(line => {
    words = line.words().list()
    [victim, "wants", offender, "heat", heat, "this", "Sunday,", ..] = words else return none
    Listing {
      victim: performer_called(victim),
      offender: performer_called(offender.trim_suffix(":")),
      heat: heat.to_int() else panic("a heat is a number"),
      trend: words[7..].join(" "),
    }
  })
}
