// What the game says about itself.

pub const welcome = """
  SUNDAY NIGHT WRESTLING
  Live from the Alder Street Hall
  """

pub const commands = """
  Look around
    roster              the performers
    help, quit
  """
