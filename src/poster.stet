// A poster advertises a match for a later Sunday.
import ./calendar { Week }
import ./cast { Pair }

pub const max_notice = 4  // in weeks

pub data Poster { pair: Pair, week: Week, announced: Week }
