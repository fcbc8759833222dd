// A poster advertises a match for a later Sunday.
import ./calendar { Week }
import ./cast { Pair, Performer }
import ./memory { Wrong, total_heat }

pub const max_notice = 4  // in weeks
const max_draw = 60       // in people
const fans_lost_per_broken_promise = 10
const fans_lost_with_an_excuse = 4
const fans_lost_per_postponement = 2

// `notice` is how many weeks ahead it was first announced.
pub data Poster { pair: Pair, week: Week, notice: Int } where 1 <= notice < week

pub spec fn has_one_a_week(posters: [Poster]) -> Bool {
  every week: Int { posters.count(poster => poster.week == week) <= 1 }
}

// The extra people who'd come on the poster's night, on the strength of these wrongs.
pub fn Poster.draw(self, wrongs: [Wrong]) -> Int {
  min(total_heat(wrongs, @week) * @notice / 4, max_draw)
}

// The same poster, for the Sunday after.
pub fn Poster.reprinted(self) -> Poster { Poster { ..self, week: @week + 1 } }

pub type Verdict = kept | stand_in(Performer) | broken | postponed

// What came of a poster on its night.
pub data Outcome {
  poster: Poster,
  verdict: Verdict,
  injured: List<Performer>,  // those on the poster who were out
  sold: List<Wrong>,         // the wrongs that it used
  extra: Int,                // the people that it drew
}

// A kept promise draws the heat of the wrongs that it used, times the weeks of notice, over four,
// and at most 60. A stand-in draws half of that.
pub spec fn Outcome.due_extra(self) -> Int {
  heat = @sold.sum(wrong => wrong.due_heat(@poster.week))
  full = min(heat * @poster.notice / 4, 60)
  match @verdict {
    :kept => full
    :stand_in(_) => full / 2
    :broken | :postponed => 0
  }
}

pub spec fn Outcome.due_penalty(self) -> Int {
  match @verdict {
    :kept | :stand_in(_) => 0
    :broken => if @injured.size > 0 { 4 } else { 10 }
    :postponed => 2
  }
}

// The regulars that it drives off, unless too few are left.
pub fn Outcome.penalty(self) -> Int {
  match @verdict {
    :kept | :stand_in(_) => 0
    :broken if @injured.is_empty() => fans_lost_per_broken_promise
    :broken => fans_lost_with_an_excuse
    :postponed => fans_lost_per_postponement
  }
}
