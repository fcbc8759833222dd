// What the game says about itself.

pub const welcome = """
  SUNDAY NIGHT WRESTLING
  Live from the Alder Street Hall
  """

pub const commands = """
  Write Sunday's card, using first names
    dot beats rex       a clean win
    dot cheats rex      a dirty win
    dot squashes rex    a humiliating win
    main 1              make match 1 the main event
    cut 1               take match 1 off the card
  Look around
    card                what's booked so far
    roster              the performers
    help, quit
  """
