# Reviews

## 2027-01-06, at cd1035e (with promises and postponements)
**No bug found.**

### What I tried
All of it was on the built program.
- 4,000 random seasons (374,000 bookings), against a throwaway model of the rules written in Python. It checked whether each booking was accepted, and the printed figures on the card, the show, the gate, the feuds, the posters and the roster. They all agreed. The seasons had 2,121 postponements, 88 stand-ins, 1,282 posters judged in the finale and 503 exposures, five of which took down a poster on the night that it was postponed.
- By hand: README.md's promise and postponement examples, postponing into the finale and in it, postponing with 20 regulars, a dark hall on a poster's night, two posters for one pair, and a season of twelve skips. The suggested first show can be booked with each of 300 seeds.
- Odd input: capitals, tabs, CR LF, a byte-order mark, invalid UTF-8, escape codes, extreme numbers and seeds, 20 MB and 40 MB lines, 400,000 commands (0.3 s), a folder as input, and the game's output piped into itself.

### For the owner to decide
Both are deliberate, and are among the open questions in NOTES.md. In each, the game says why it refuses, and the card shows the cost before the bell.
1. **A poster can't be postponed if next Sunday has one too.** So a promoter who advertises every week can't postpone around an injury, which is what the ticket wanted it for. Seed 11: `rex cheats dot; vic saves dot; promise dot rex 3; bell; dot beats pip; rex attacks dot; promise mona otis 4; bell; mona beats otis; postpone`. Dot is injured, and the answer is "Week 4 already has a poster". `bell` then breaks the promise, for 4 regulars, though the poster in the way would draw nobody. Should the later poster move back too?
2. **A show that postpones can't promise a match for next Sunday,** though the ticket says that it "can still announce a promise". Seed 1: `vic beats pip; promise june otis 2; bell; rex beats dot; postpone; promise sal pip 3` is turned down. Later weeks are accepted.
