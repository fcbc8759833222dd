// The lemmas that the proof of Season.ring_bell needs.
part of season

// What becomes of the posters, as the show changes them and then these friendships get out.
proof fn posters_stay_in_order(before: Season, exposed: [Pair]) {
  require not before.is_over()

  spec week = before.week
  spec reprint = before.crowd.reprint(before.card, week)
  spec promise = before.card.promise
  spec after_show =
    before.crowd.posters.filter(poster => poster.week != week) + listed(reprint) + listed(promise)
  spec left_up = after_show.filter(poster => not exposed.has(poster.pair))

  // Since no week has two posters, the one that was judged is the only one that came down.
  claim every poster: Poster {
    before.crowd.posters.count_of(poster) + Int(reprint == poster) + Int(promise == poster)
      == after_show.count_of(poster) + Int(before.crowd.poster_for(week) == poster)
  }

  // Every poster that's left is for two people and a later Sunday of its own.
  claim has_one_a_week(left_up)
  claim every poster in left_up { poster.week - poster.notice <= week < poster.week <= 12 }
  claim every poster in left_up { poster.pair.first != poster.pair.second }
  claim if reprint is some(moved) { exposed.has(moved.pair) or left_up.has(moved) }

  only_one_comes_down(before.crowd, week)
  still_one_a_week(before.crowd.posters, week, reprint, promise)
  one_a_week_without(after_show, exposed)
}

proof fn only_one_comes_down(crowd: Crowd, week: Int) {
  require crowd.posters.count(poster => poster.week == week) <= 1
  claim every poster: Poster {
    crowd.posters.count_of(poster)
      == crowd.posters.filter(each => each.week != week).count_of(poster)
        + Int(crowd.poster_for(week) == poster)
  }
}

proof fn still_one_a_week(posters: [Poster], week: Int, reprint: Poster?, promise: Poster?) {
  require has_one_a_week(posters)
  require if reprint is some(moved) {
    promise?.week != moved.week and every poster in posters { poster.week != moved.week }
  }

  require if promise is some(new) {
    every poster in posters { poster.week != new.week }
  }

  claim has_one_a_week(
    posters.filter(poster => poster.week != week) + listed(reprint) + listed(promise)
  )
}

proof fn one_a_week_without(posters: [Poster], exposed: [Pair]) {
  require has_one_a_week(posters)
  claim has_one_a_week(posters.filter(poster => not exposed.has(poster.pair)))
}
