// Says why a booking was turned down.
import ./card { Mistake, max_bouts }

pub fn mistake(reason: Mistake) -> Text {
  match reason {
    :own_opponent => "It takes two to wrestle."
    :already_wrestling(performer) => "{performer.first_name()} already has a match this Sunday."
    :card_full => "There's only time for {max_bouts} matches. Cut one first."
    :no_such_match => "No match on the card has that number."
  }
}
