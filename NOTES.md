# Notes

## Open questions
SPEC.md is a short brief. These are the readings that I chose.
- **Does a wrong on tape count as seen?** Yes, from the night that the tape is played, and not before.
- **Can a prank that has been shown turn up on a new tape?** No, since it would look like one wrong paying twice. The same two people can be caught in another.
- **What's a revenge match?** One in which the victim beats the offender without cheating. It settles every wrong that the crowd still holds against that offender for that victim.
- **May an injured performer interrupt a match?** No. A run-in is as rough as wrestling. A tape of them can still be played.
- **Can a tape be avenged on the night that it's played?** Yes, for very little, and the card counts it in that match's heat. The alternative is to keep that wrong for a later week.
- **Can the same friends be exposed twice?** Yes. They stay on the `secrets` list, can start a new feud with a betrayal, and cost eight more regulars if they're seen again. The alternative is that a friendship, once out, is no secret, and the crowd never believes their feuds again.
- **When does a performer refuse?** As the match is booked, so the promoter can write another.

## Rules that must always hold
1. A revenge match only earns a bonus for a wrong that the audience saw.
2. No wrong pays off twice, and no tape is played twice.
3. A backstage secret does nothing to the crowd or the gate until it's revealed.
4. Nobody who's injured is on the card.
5. Nobody is booked for a loss that they'd refuse, or for two matches in a night.
6. A grudge grows until its best night, and then goes stale. A stale wrong pays nothing.
7. A booking that's turned down changes nothing.
8. Only real friends with an open feud can be exposed.
9. A run-in is by someone outside the match, and is aimed at someone in it.

## Other rules
The game's own `rules` page (src/help.stet) gives heat, bonuses, goodwill and what wins or loses regulars. These aren't on it.
- A card has up to three matches, one run-in for each, and one tape. A second run-in for a match, or a second tape, replaces the first.
- The last match is the main event. The tape opens the show, and goes back on the shelf if every match is cut.
- A ticket is $5. Each star of a wrestler's fame (1 to 9) sells two, or four in the main event.
- Rent is $200 even for a skipped week, each wrestler gets $30 and a run-in $20. The fund may go into debt, and the season goes on.
- There are 60 regulars at first, and never fewer than 20. Each Sunday, even a dark one, a seventh of them drift off. A match wins 2, and 1 more for every 4 points of heat that it settles, but a rematch loses 2. One or two surprises win 2 each, and more than that lose 3 in all. A forgotten wrong loses 2.
- Revenge at a heat below 20 still uses up its wrongs, but earns no fame and can count as a rematch.
- The feuds list goes by the total heat of one offender's wrongs to one victim, leaving out any that are now forgotten. It says RIPE NOW when that has just risen and will get no higher, except in the finale, which is every feud's last chance.
- A victim who wins by cheating settles nothing, and starts a grudge the other way.
- A save makes two performers allies, unless there's an open wrong between them. A betrayal ends the alliance.
- Goodwill is at most 6. A run-in costs none, but it isn't a night off.
- An injury comes to light after the show, and lasts one to three Sundays.
- Each season has three pairs of real friends. If a pair is exposed, their feud is dropped, eight regulars leave, and the crowd counts them as allies.
- The promoter starts with one tape, and gets another after about three weeks in five. A tape keeps until it's played, and plays once.
- No injuries, exposures or other news are printed after the finale.
- The ending depends on the fund: $9,000, $6,000, $3,000, $0, or debt.
