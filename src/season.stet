// One game. Every change to it goes through the methods here.
import ./card { Bout, Card }

// A change to Sunday's card.
pub type Booking = bout(Bout) | cut(Int) | main_event(Int)

pub type Season { pub readonly card: Card = Card.new() }

pub fn Season.new() -> Season { Season {} }

pub fn Season.book(edit self, booking: Booking) {
  // A booking that's turned down changes nothing.
  claim if fails { identical(self, old self) }

  match booking {
    :bout(bout) => @card.add(bout)
    :cut(number) => @card.cut(number)
    :main_event(number) => @card.make_main_event(number)
  }
}
