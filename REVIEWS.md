# Reviews

## 2027-01-06, at cd1035e (with promises and postponements)
**No bug found.**

### What I tried
All of it was on the built program.
- 4,000 random seasons (374,000 bookings), against a throwaway model of the rules written in Python. It checked whether each booking was accepted, and the printed figures on the card, the show, the gate, the feuds, the posters and the roster. They all agreed. The seasons had 2,121 postponements, 88 stand-ins, 1,282 posters judged in the finale and 503 exposures, five of which took down a poster on the night that it was postponed.
- By hand: README.md's promise and postponement examples, postponing into the finale and in it, postponing with 20 regulars, a dark hall on a poster's night, two posters for one pair, and a season of twelve skips. The suggested first show can be booked with each of 300 seeds.
- Odd input: capitals, tabs, CR LF, a byte-order mark, invalid UTF-8, escape codes, extreme numbers and seeds, 20 MB and 40 MB lines, 400,000 commands (0.3 s), a folder as input, and the game's output piped into itself.

### For the owner to decide
Both are deliberate, and are among the open questions in NOTES.md. In each, the game says why it refuses, and the card shows the cost before the bell.
1. **A poster can't be postponed if next Sunday has one too.** So a promoter who advertises every week can't postpone around an injury, which is what the ticket wanted it for. Seed 11: `rex cheats dot; vic saves dot; promise dot rex 3; bell; dot beats pip; rex attacks dot; promise mona otis 4; bell; mona beats otis; postpone`. Dot is injured, and the answer is "Week 4 already has a poster". `bell` then breaks the promise, for 4 regulars, though the poster in the way would draw nobody. Should the later poster move back too?
2. **A show that postpones can't promise a match for next Sunday,** though the ticket says that it "can still announce a promise". Seed 1: `vic beats pip; promise june otis 2; bell; rex beats dot; postpone; promise sal pip 3` is turned down. Later weeks are accepted.

## 2027-01-06, at 8ddf80c (the same code, where the first review didn't look)
**No bug found.**

### What I tried
All of it was on the built program.
- The ticket's seven cases give its figures. 3,000 random seasons without postponements printed the same text, byte for byte, as a build from before the ticket (11b315e).
- The words, in 3,000 more seasons with 2,171 postponements. Each of 100,789 entries on the feuds list gave the right heat and best week for the wrongs named under it. The hats add up to the bonus, and the gates to the fund. Nobody injured is named in a match, and each is cleared on the right night. No line is over 79 columns or has a placeholder left in it.
- Changing one's mind. I replayed those seasons with a match, tape, promise and postponement tried and then cut each week, and with every list looked at before the bell. No show, injury or exposure changed.
- Secrets and luck, over 3,000 seeds. One first show gave the same story and gate with every seed. All 28 pairs are friends about equally often, feuding friends were exposed in 21% of first weeks, and a tape came in 61%.
- A real terminal, and a pipe fed half a line at a time. Each answer comes at once. I tried Ctrl-D (also in mid-line), Ctrl-C, an arrow key, stopping and resuming, `bell` twice, closed input, a full disk for output, and odd forms of `--seed` and of commands.
- Gaps that NOTES.md names: promising someone who's hurt in that same show, postponing into a finale that an injury covers, and a feud that has lost a wrong (below).

### For the owner to decide
**A feud can be called RIPE NOW in a week when its heat has fallen.** NOTES.md allows it, since a forgotten wrong is left out of last week's heat. The week is still the best that's left, so the harm is small, but a promoter who waits for those words can take a third of the peak for the peak. It happened 38 times in the 3,000 seasons.
- Seed 1: `rex beats dot; sal saves dot; bell; dot beats pip; sal attacks dot; bell; skip; skip; skip; skip; sal cheats dot; bell; skip`. In weeks 6 to 9, "Dot wants Sal" reads 60 RIPE NOW, 40 going stale, 28 going stale, and then 20 RIPE NOW.
- Seed 1: `rex cheats dot; bell; skip; rex cheats dot; bell; rex cheats dot; bell; skip`. It's RIPE NOW at 34 in week 5, and again at 33 in week 6.

Should those weeks say "going stale"?
