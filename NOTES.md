# Notes

## Open questions
SPEC.md is a short brief. These are the readings that I chose.
- **Does a wrong on tape count as seen?** Yes, from the night that the tape is played, and not before.
- **Can a prank that has been shown turn up on a new tape?** No, since it would look like one wrong paying twice. The same two people can be caught in another.
- **What's a revenge match?** One in which the victim beats the offender without cheating. It settles every wrong that the crowd still holds against that offender for that victim.
- **May an injured performer interrupt a match?** No. A run-in is as rough as wrestling. A tape of them can still be played.
- **When does a performer refuse?** As the match is booked, so the promoter can write another.

## Rules that must always hold
1. A revenge match only earns a bonus for a wrong that the audience saw.
2. No wrong pays off twice, and no tape is played twice.
3. A backstage secret does nothing to the crowd or the gate until it's revealed.
4. Nobody who's injured is on the card.
5. Nobody is booked for a loss that they'd refuse, or for two matches in a night.
6. A grudge grows until its best night, and then goes stale. A stale wrong pays nothing.
7. A booking that's turned down changes nothing.
8. Only real friends with an open feud can be exposed.
9. A run-in is by someone outside the match, and is aimed at someone in it.
10. A wrong sells tickets at most once, and only after the crowd has seen it.
11. Every poster ends exactly once: kept, broken, or taken down by an exposure. A postponement only moves it.
12. The card's head count and money are the bell's.
13. On the night that it's postponed, a poster draws nobody extra and uses no wrong.
14. A season without postponements has the figures that it had before there were any.
15. A feud is never called RIPE NOW when its heat is the same as on last week's list, or lower.
16. If the list says that a feud is building to any week but the finale, and no new wrong, revenge or exposure touches it, it's RIPE NOW in that week.

## Other rules
The game's own `rules` page (src/help.stet) gives heat, bonuses, promises, postponements, goodwill and what wins or loses regulars. These aren't on it.
- A card has up to three matches, one run-in for each, one tape, one promise and one postponement. A second run-in for a match, or a second tape or promise, replaces the first.
- The last match is the main event. The tape opens the show, and goes back on the shelf if every match is cut. The promise and the postponement are dropped then too.
- A tape can be avenged on the night that it's played, for very little, and the card counts it in that match's heat.
- A poster goes up at the bell, even if one of its two is hurt in that show. Its $40 is paid even if an exposure takes it down that night. So are a postponement's $40 and its two regulars.
- A later poster never moves to make room for a postponed one. If a postponement and a promise on one card both want next Sunday, whichever is typed second is turned down.
- The crowd is told of an injury only on the night that it keeps someone from a promised match. It's told of none on a night when the poster is postponed.
- The `posters` list shows what each would draw by itself, with no allowance for an injury. If a pair has two, the later one says that the earlier may use those wrongs first. A postponed poster stays under tonight's week until the bell.
- A poster is kept or broken before that night's exposures, so an exposure doesn't excuse a promise that was just broken.
- A stand-in draws half of the extra people after the limit of 60, so at most 30. A wrong or a save in that night's show doesn't change who may stand in.
- The card and the show give the regulars that a broken promise or a postponement really costs, which is fewer near the last 20.
- A ticket is $5. Each star of a wrestler's fame (1 to 9) sells two, or four in the main event.
- Rent is $200 even for a skipped week, each wrestler gets $30 and a run-in $20. The fund may go into debt, and the season goes on.
- There are 60 regulars at first, and never fewer than 20. Each Sunday, even a dark one, a seventh of them drift off. A match wins 2, and 1 more for every 4 points of heat that it settles, but a rematch loses 2. One or two surprises win 2 each, and more than that lose 3 in all. A forgotten wrong loses 2.
- Revenge at a heat below 20 still uses up its wrongs, but earns no fame and can count as a rematch.
- The feuds list goes by the total heat of one offender's wrongs to one victim. A feud is building if a later Sunday of the season will be hotter. Failing that, it's the last chance in the finale, or if no heat will be left next week. Otherwise it's RIPE NOW if it's hotter than it was last Sunday, and going stale if it isn't.
- Last Sunday's heat is what those wrongs really came to then. It includes one that was done that night or has since been forgotten, and never one that was avenged, or dropped by an exposure.
- Revenge at a heat of 45 or more gets the biggest cheers. Below that, the cheer goes by whether it came early, on time or late.
- A victim who wins by cheating settles nothing, and starts a grudge the other way.
- A save makes two performers allies, unless there's an open wrong between them. A betrayal ends the alliance.
- Goodwill is at most 6. A run-in costs none, but it isn't a night off.
- An injury comes to light after the show, and lasts one to three Sundays.
- Each season has three pairs of real friends. If a pair is exposed, their feud is dropped, eight regulars leave, and the crowd counts them as allies. They stay on the `secrets` list, and can start a new feud and be exposed again.
- The promoter starts with one tape, and gets another after about three weeks in five. A tape keeps until it's played, and plays once.
- No injuries, exposures or other news are printed after the finale. The show itself still tells of a promise kept or broken.
- The ending depends on the fund: $9,000, $6,000, $3,000, $0, or debt.
