// A poster advertises a match for a later Sunday.
import ./calendar { Week }
import ./cast { Pair, Performer }
import ./memory { Wrong, total_heat }

pub const max_notice = 4  // in weeks
const max_draw = 60       // in people
const fans_lost_per_broken_promise = 10
const fans_lost_with_an_excuse = 4

pub data Poster { pair: Pair, week: Week, announced: Week }

// The extra people who'd come on the poster's night, on the strength of these wrongs.
pub fn Poster.draw(self, wrongs: [Wrong]) -> Int {
  min(total_heat(wrongs, @week) * (@week - @announced) / 4, max_draw)
}

pub type Verdict = kept | stand_in(Performer) | broken

// What came of a poster on its night.
pub data Outcome {
  poster: Poster,
  verdict: Verdict,
  injured: List<Performer>,  // those on the poster who were out
  sold: List<Wrong>,         // the wrongs that it used
  extra: Int,                // the people that it drew
}

// The regulars that it drives off, unless too few are left.
pub fn Outcome.penalty(self) -> Int {
  if @verdict is not :broken { return 0 }
  if @injured.is_empty() { fans_lost_per_broken_promise } else { fans_lost_with_an_excuse }
}
