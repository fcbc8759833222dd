// A poster advertises a match for a later Sunday.
import ./calendar { Week }
import ./cast { Pair, Performer }

pub const max_notice = 4  // in weeks
const fans_lost_per_broken_promise = 10
const fans_lost_with_an_excuse = 4

pub data Poster { pair: Pair, week: Week, announced: Week }

pub type Verdict = kept | broken

// What came of a poster on its night.
pub data Outcome {
  poster: Poster,
  verdict: Verdict,
  injured: List<Performer>,  // those on the poster who were out
}

// The regulars that it drives off, unless too few are left.
pub fn Outcome.penalty(self) -> Int {
  if @verdict is not :broken { return 0 }
  if @injured.is_empty() { fans_lost_per_broken_promise } else { fans_lost_with_an_excuse }
}
