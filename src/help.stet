// What the game says about itself.
import ./calendar { last_week }
import ./layout { dollars }
import ./season { roof_price }

pub fn welcome() -> Text {
  """
    SUNDAY NIGHT WRESTLING

    The roof of the Alder Street Hall leaks. You have {last_week} Sundays, a secondhand ring and eight neighbors to raise {dollars(roof_price)} for a new one.
    """
}

pub const commands = """
  Write Sunday's card, using first names
    rex beats dot       a clean win
    rex cheats dot      a dirty win
    rex squashes pip    a humiliating win
    sal attacks dot     a run-in: Sal jumps Dot during Dot's match
    sal saves dot       a run-in: Sal comes to help, and they become allies
    reveal 1            open the show by playing secret tape 1
    main 1              make match 1 the main event
    cut 1               take match 1 off the card
    cut run-in 1        keep match 1, but drop its run-in
    cut reveal          keep the tape a secret after all
  Run the week
    bell                put on the show
    skip                leave the hall dark this Sunday
  Look around
    card                what's booked so far
    feuds               what the crowd wants settled, and when
    roster              the performers
    secrets             what you know and the crowd doesn't
    help, quit
  """
