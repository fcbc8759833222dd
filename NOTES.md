# Notes

## Rules that must always hold
1. A revenge match only earns a bonus for a wrong that the audience saw.
2. No wrong pays off twice, and no tape is played twice.
3. A backstage secret does nothing to the crowd or the gate until it's revealed.
4. Nobody who's injured wrestles or runs in.
5. Nobody is booked for a loss that they'd refuse, or for two matches in a night.
6. A wrong's heat rises until it's ripe, and then falls until it's forgotten. A forgotten wrong pays nothing.
7. A booking that's turned down changes nothing.
8. Only real friends with an open feud can be exposed.
9. A run-in is by someone outside the match, and is aimed at someone in it.
10. A wrong sells tickets at most once, and only after the crowd has seen it.
11. Every poster ends exactly once: it's kept, broken, or taken down by an exposure. Exposures come after the show, so one doesn't excuse a promise that was just broken, or give back the money or the regulars that a new poster or a postponement has just cost.
12. A postponement only moves a poster. That night, the poster draws nobody extra and uses no wrong.
13. The card's head count and money are the bell's.
14. A feud is never called RIPE NOW when its heat is the same as on last week's list, or lower. It always is in the week that it was building to, unless that's the finale, or a new wrong, revenge or exposure has touched it. The list goes by the total heat of one offender's wrongs to one victim, and says the first of these that fits:
    - The feud is building if a later Sunday of the season will be hotter.
    - It's the last chance in the finale, or if no heat will be left next week.
    - It's RIPE NOW if it's hotter than those wrongs really were last Sunday. That counts one that was done that night or has since been forgotten, and never one that was avenged or dismissed.
    - Otherwise it's going stale.

## Other rules
Neither SPEC.md nor README.md gives these.

**The card**
- A card has at most one tape, one promise and one postponement. A second tape or promise, or a second run-in for a match, replaces the first.
- Cutting every match clears the rest of the card, and its tape goes back on the shelf.

**Tapes and friends**
- A tape can be avenged on the night that it's played, for very little, and the card counts it in that match's heat.
- A tape of someone who's injured can still be played.
- A prank that has been shown never turns up on a new tape, since it would look like one wrong paying twice. The same two people can be caught in another.
- Friends who have been exposed stay on the `secrets` list, and can start a new feud and be exposed again.

**Posters**
- A poster goes up even if one of its two is hurt in the show that announces it.
- A later poster never moves to make room for a postponed one. If a postponement and a promise on one card both want next Sunday, whichever is typed second is turned down.
- The crowd is told of an injury only on the night that it keeps someone from a promised match, and not if that match is postponed.
- The `posters` list shows what each would draw by itself, with no allowance for an injury. If a pair has two, the later one says that the earlier may use those wrongs first. A postponed poster stays under tonight's week until the bell.
- The card and the show give the regulars that a broken promise or a postponement really costs, which is fewer near the last 20.

**The crowd and the performers**
- Each Sunday, even a dark one, a seventh of the regulars drift off. A match wins 2, and 1 more for every 4 points of heat that it settles, but a rematch loses 2. One or two surprises win 2 each, and more than that lose 3 in all. A forgotten wrong loses 2.
- Revenge at a heat below 20 still uses up its wrongs, but earns no fame and can count as a rematch.
- Revenge at a heat of 45 or more gets a big cheer, and at 90 or more the biggest. Below 45, the cheer goes by whether it came early, on time or late.
- Goodwill is at most 6. A run-in costs none, but it isn't a night off.

**The end of the season**
- No injuries, exposures or other news are printed after the finale. The show itself still tells of a promise kept or broken.
- The ending depends on whether the fund has reached $9,000, $6,000, $3,000 or $0, or is in debt.
