// Says why a booking was turned down.
import ./backstage { Refusal }
import ./card { Mistake, max_bouts }

pub fn mistake(reason: Mistake) -> Text {
  match reason {
    :own_opponent => "It takes two to wrestle."
    :already_wrestling(performer) => "{performer.first_name()} already has a match this Sunday."
    :card_full => "There's only time for {max_bouts} matches. Cut one first."
    :no_such_match => "No match on the card has that number."
    :not_wrestling(performer) =>
      "{performer.first_name()} has no match to interrupt. Book one first."
    :own_match(performer) =>
      "{performer.first_name()} is in that match, so it would surprise nobody."
    :no_run_in => "That match has no run-in."
  }
}

pub fn refusal(reason: Refusal) -> Text {
  match reason {
    :injured(who, sundays_out) =>
      "{who.first_name()} is injured, and out for {sundays_out.with_noun("Sunday", "Sundays")}."
  }
}
