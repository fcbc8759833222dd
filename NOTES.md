# Notes

## Open questions
SPEC.md is a short brief. These are the readings that I chose.
- **Does a wrong on tape count as seen?** Yes, from the night that the tape is played, and not before.
- **What's a revenge match?** One in which the victim beats the offender without cheating. It settles every wrong that the crowd still holds against that offender for that victim.
- **May an injured performer interrupt a match?** No. A run-in is as rough as wrestling.
- **When does a performer refuse?** As the match is booked, so the promoter can write another.

## Rules that must always hold
1. A revenge match only earns a bonus for a wrong that the audience saw.
2. No wrong pays off twice.
3. A backstage secret does nothing to the crowd or the gate until it's revealed.
4. Nobody who's injured is on the card.
5. Nobody is booked for a loss that they'd refuse, or for two matches in a night.
6. A grudge grows until its best night, and then goes stale.
7. A booking that's turned down changes nothing.
