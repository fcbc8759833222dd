// Says why a booking was turned down.
import ./backstage { Refusal }
import ./calendar { last_week }
import ./card { Mistake, max_bouts }
import ./cast { Performer }
import ./commentary { matchup }
import ./poster { max_notice }

pub fn mistake(reason: Mistake) -> Text {
  match reason {
    :own_opponent => "It takes two to wrestle."
    :already_wrestling(performer) => "{performer.first_name()} already has a match this Sunday."
    :card_full => "There's only time for {max_bouts} matches. Cut one first."
    :no_such_match => "No match on the card has that number."
    :not_wrestling(performer) =>
      "{performer.first_name()} has no match to interrupt. Book one first."
    :own_match(performer) =>
      "{performer.first_name()} is in that match, so it would surprise nobody."
    :no_run_in => "That match has no run-in."
    :no_such_tape => "No tape has that number. Type secrets for the list."
    :no_show_to_play_tape => "Nobody comes just for a tape. Book a match first."
    :no_tape => "There's no tape on the card."
    :no_show_to_announce => "There's no show to announce it at. Book a match first."
    :week_out_of_reach(this_week) => "A promise is for 1 to {max_notice} weeks ahead, within the season. {weeks_in_reach(this_week)}"
    :week_taken(poster) => "Week {poster.week} already has a poster: {matchup(poster.pair)}."
    :week_on_card(poster) => "This card already gives week {poster.week} to {matchup(poster.pair)}."
    :no_promise => "There's no promise on the card."
    :no_poster_tonight => "There's no poster for tonight."
    :no_show_to_postpone => "There's no show to tell the crowd at. Book a match first."
    :no_next_week => "It's the finale, so there's no next Sunday."
    :no_postponement => "There's no postponement on the card."
  }
}

fn weeks_in_reach(this_week: Int) -> Text {
  first = this_week + 1
  last = min(this_week + max_notice, last_week)
  if first > last { return "No week is left." }
  if first == last { "That leaves week {last}." } else { "That leaves weeks {first} to {last}." }
}

pub fn refusal(reason: Refusal) -> Text {
  match reason {
    :injured(who, sundays_out) =>
      "{who.first_name()} is injured, and out for {sundays_out.with_noun("Sunday", "Sundays")}."
    :too_proud(bout, sting, goodwill) => {
      name = bout.loser.first_name()
      advice = if bout.finish is :dirty { "" } else { ", and a gentler finish costs less" }
      """
        {name} refuses. "{excuse(bout.loser)}"
        That loss costs {sting} goodwill, and {name} has {goodwill}. Wins earn it back{advice}.
        """
    }
  }
}

table excuse(who: Performer) -> Str {
  :dot  => "I have to face these people at their doors on Monday."
  :june => "Forty children would bring it up on the bus."
  :mona => "Would you let a loser near your teeth?"
  :otis => "I have been quiet about this for long enough."
  :pip  => "My grandma's coming this week. Please, not again."
  :rex  => "My face is on a bench. Faces on benches don't lose like that."
  :sal  => "Nobody buys a brisket from a pushover."
  :vic  => "Remind me who keeps the lights on in this place?"
}
