// Types each line, and returns the answer to the last.
fn Session.play(edit self, lines: Str) -> Text {
  var last = ""
  for line in lines.split(';') { last = @answer(line) }
  last
}

fn last_answer(lines: Str) -> Text {
  var game = Session.new()
  game.play(lines)
}

test "each booking shows the card" {
  expect last_answer("dot beats rex; sal squashes pip; main 1") == """
    Sunday's card
      1. Sal Salami squashes Pip the Kid
      2. Dot Postal beats Rex Platinum (main event)

    """
}

expect last_answer("dot beats rex; rex beats sal") == "Rex already has a match this Sunday."
expect last_answer("dot beats rex; cut 1").starts_with("The card is empty.")
