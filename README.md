# Sunday Night Wrestling
This is a terminal game in which you promote a staged wrestling show in a neighborhood hall. You write each Sunday's matches, and choose who wins and who interrupts. The audience remembers every betrayal, and pays to see old scores settled at the right moment. You have twelve Sundays to raise $6,000 for the hall's roof.

## How to play
Build the game with `stet build`, and start it with `tmp/main`. It reads and prints whole lines. In the game, `help` lists the commands and `rules` gives the numbers. A season isn't saved, but it prints its number as it starts, and `--seed N` with the same commands replays it exactly.

Each week you write the *card*, which is Sunday's script. It has room for three matches, and the last is the *main event*. Type `rex beats dot` for a clean win, `rex cheats dot` for a dirty one, or `rex squashes dot` for a humiliating one. Each match can have a *run-in*, where someone outside it interrupts, as in `sal attacks dot` or `sal saves dot`. After each change, the game shows the card, with the number of people and the money that it would bring.

Type `bell` to put on the show, or `skip` to leave the hall dark. The game then prints the night's action, the money and the feuds that people are talking about. The season ends with the *finale*, in week 12.

### An example
In this season, Sal saves Dot and then betrays her, and she gets her revenge four weeks later. Paste it into a shell in the project's folder, or start `tmp/main --seed 1` and type the game's lines yourself.

```sh
stet build
tmp/main --seed 1 <<'END'
rex beats dot
sal saves dot
bell
dot beats pip
sal attacks dot
bell
sal beats vic
bell
sal beats otis
bell
mona beats june
bell
dot squashes sal
bell
quit
END
```

The last show has this match in it:

```text
MAIN EVENT: Dot Postal vs. Sal Salami
  Sal lands one punch. Dot looks at the spot, sighs, and delivers the Return to
  Sender three times.
  REVENGE! Sal betrayed Dot in week 2. That score is settled. The whole hall is
  standing on its chairs. The hat comes back with $337.
```

### Feuds
A feud starts when the crowd sees one performer do another a *wrong*. A wrong's *heat* is how badly the crowd wants to see it avenged. The heat rises each week until the wrong is *ripe*, and then it falls. Three weeks after it's ripe, the wrong is *forgotten*. Type `feuds` to see each feud's heat, and when it will be hottest.

| Wrong | How it's done | Ripe after | Heat when ripe |
|-|-|-|-|
| Sabotage | You play a secret tape of a prank (see Secrets). | 1 week | 30 |
| Cheating | Someone cheats to win. | 2 weeks | 20 |
| Ambush | Someone attacks in a run-in. | 3 weeks | 30 |
| Betrayal | Someone does any of those to an ally. | 4 weeks | 60 |

A save makes two performers *allies*, unless they have a score to settle. A betrayal ends the alliance.

*Revenge* is a match in which the victim beats or squashes the offender. It settles every wrong that the crowd still holds against that offender for that victim. A victim who wins by cheating settles nothing, and starts a feud the other way. A wrong is *open* until it's avenged, forgotten or dismissed (see Secrets).

After a revenge match a hat goes round, and each person in the hall pays a nickel for each point of heat that was settled. That's the *bonus*, and a squash earns half as much again. The main event has *top billing*, and so does every match of the finale. Any other match earns half.

### Tickets and costs
A ticket is $5. The *regulars* come to every show. There are 60 at first, and never fewer than 20. Matches, hot revenge and a surprise or two win you more of them, where a *surprise* is a run-in or a tape. You lose some to a thin card, a rematch within two weeks, a forgotten wrong or more than two surprises in a night.

Each wrestler also brings fans, according to their *fame*, which runs from one star to nine. A star sells two tickets, or four in the main event. Hot revenge makes the winner more famous, and a squash moves fame from the loser to the winner.

Rent is $200 a week, even for a dark hall. Each wrestler is paid $30, and a run-in costs $20. What's left goes into the roof fund. The fund can go into debt, and the season still goes on.

### The performers
Type `roster` to see the eight performers. Each has some *goodwill*, which they spend when they lose. Being cheated costs 1, being beaten costs 2 and being squashed costs 4, and each costs 1 more if the winner is less famous. A performer who hasn't enough refuses as you book the match, so you can write another. A win earns 1, and so does a night off for anyone who has less than they started with.

Every match and every beating makes an injury likelier, and a night off helps. An injury comes to light after the show, and lasts one to three Sundays. Until it heals, that performer can't wrestle or run in.

### Secrets
Type `secrets` to see what you know and the crowd doesn't.

A *tape* is the janitor's film of one performer playing a prank on another. You start with one, and get another in about three weeks out of five. A tape keeps until you play it, and it plays only once. Type `reveal 1` to open the show with the first tape on the list. The crowd has seen that wrong from that night, and not before.

Three pairs of performers are real friends. They lose to each other for no goodwill, and hurt each other half as often. But in each week that they feud, there's one chance in five that they're seen together, which is an *exposure*. The crowd then *dismisses* the wrongs between them unpaid and counts them as allies, and eight regulars leave.

### Promising a match
You can sell more tickets by advertising a match. Type `promise dot sal 6` to announce, at this Sunday's show, that Dot will meet Sal in week 6. The card needs a match on it first, and `cut promise` drops the promise. Its *poster* goes up at the bell, for $40. The week has to be one to four weeks ahead, within the season, free of other posters and clear of both performers' injuries.

- You keep the promise by having the two meet that week with top billing. That draws extra people. Their number is the heat of the open wrongs between the two as the doors open, times the weeks of notice, divided by four, and at most 60. Each wrong sells tickets only once, though it can still be avenged.
- If just one of the two is injured, that one's ally can stand in. That draws half as many extra people, so at most 30.
- Unless you postpone it, anything else breaks the promise, even a dark hall. That costs ten regulars, or four if either of the two is injured.
- If the two are exposed, their posters come down at no further cost.

Type `posters` to list your promises, which also head each week. On a poster's night, the card says what would come of it.

In the example, add `promise dot sal 6` after `sal attacks dot`. The last show then draws 135 people instead of 75, and the hat comes back with $607.

### Postponing a match
Type `postpone` on a poster's night to move it to next Sunday. The card needs a match on it first, and `cut postpone` drops the postponement. At the bell, the reprint costs $40 and two regulars leave, whether or not anyone is injured. Neither a promise nor a postponement counts as a surprise.

That night the promise is neither kept nor broken, even if the two meet, so it draws nobody extra and uses no wrong. After that it's an ordinary poster for its new week. It goes by that night's heat and the weeks of notice that it had, and it can be postponed again at the same price.

Next Sunday has to be free, so `postpone` is turned down in the finale, or if that week has another poster or this card's promise. The same show can still promise a match for a later week.

In the example with the promise, add `vic beats pip`, `postpone` and `bell` just before `dot squashes sal`. The betrayal has cooled by week 7, so the poster draws 40 extra people instead of 60.

## What's proved
Stet's prover checks that these rules hold for every season and every booking, when you run `stet prove`. They rely on the jobs that the next section lists.

**Wrongs and revenge**
- A match earns a bonus only when a victim beats the offender without cheating, for a wrong that was acted out or played on tape at a show.
- No wrong is paid for twice, and no tape is played twice.
- The bonus is just the one given above, rounded down to a dollar.
- A wrong's heat rises every week until it's ripe, and then falls every week until it's gone. Then the wrong is forgotten, and can't be avenged.
- Each wrong that's shown is remembered just once, and is open at the end of that show unless it was avenged there.
- An open wrong stays open until it's forgotten, an exposure dismisses it or the victim's honest win settles it.
- If one of two who began the night as allies wrongs the other, the crowd remembers a betrayal between them.

**Money**
- The fund changes by just the tickets and the bonuses, less the rent, the pay and the printing, at the prices given above.
- A dark hall sells no tickets, and any show draws more than the regulars.
- The card's forecast is just what the bell brings: the head count, what comes of tonight's poster and the sum for the roof.

**Promises**
- A promise is accepted just when the card has a match, and it names two people who'll be fit by its week. That week has to be one to four ahead, in the season, and free. It isn't free if it has a poster, or if tonight's is being postponed to it.
- On its night, unless it's postponed, a promise is kept when the two meet with top billing. If just one is injured, anyone who's their ally as the doors open can take their place. Anything else breaks it.
- A kept promise uses all of the pair's wrongs that are open as the doors open and have sold no tickets, and a broken one uses none. A kept one adds just the extra people given above to the usual head count.
- No wrong sells tickets twice, or before the crowd has seen it.
- A broken promise costs just the regulars given above, after the night's usual change, and down to the last 20.
- Every poster ends exactly once, however often it's postponed. It's kept or broken in its own week, or taken down because its pair was exposed. No week has two posters, and none outlasts its week, the season or its pair's exposure.

**Postponements**
- A postponement is accepted just when the card has a match, there's a poster for tonight, and next Sunday is in the season with no poster or promise. It stays on the card until it's cut, or until every match is.
- That night the promise is neither kept nor broken, whatever the matches are. Its poster draws nobody extra and uses no wrong.
- The poster is then up for next Sunday, with the same pair and notice, unless that pair was exposed.
- A postponement costs two regulars, after the night's usual change, and down to the last 20.

**Secrets**
- Every season starts with the same crowd, whatever its secrets are.
- The night's matches, the crowd's reactions and the night's takings depend only on the card, the week, what the crowd already knew and whether either of the two on tonight's poster is injured. If that poster is postponed, no injury has any part. The crowd that goes home depends only on those things, and on which pairs were exposed.
- Only real friends who have an open wrong between them after the show are exposed. Each such pair costs eight regulars, down to the last 20, loses its posters, has its wrongs dismissed and counts as allies. Nothing else about the crowd changes.

**The card and the performers**
- Nobody who's injured wrestles or runs in. A run-in is by someone outside the match, and is aimed at someone in it.
- Only those who wrestled get hurt, and each injury is in that night's report. It lasts just as long as the report says, which is one to three Sundays.
- Nobody wrestles twice in a night, or takes a loss that costs more goodwill than they have. The loser spends just the goodwill given above.
- A match is accepted whenever there's room for it, and it's between two people who are free, fit and willing.
- A booking that's turned down changes nothing.

## What's only tested
These jobs are tested, by `stet test --scripts`, but they aren't proved:
- The game reads your commands and prints its text. That includes the feuds list and the figures on the `posters` list.
- It puts the run-in or the tape that you chose on the card, cuts or moves the right match, and keeps a promise on the card until the bell.
- It works out the usual head count and the usual change in regulars, in which a promise or a postponement isn't a surprise. The proofs cover only what a poster adds to those or takes away.
- It keeps track of fame, alliances and the goodwill that's earned.
- It tells what kind of wrong each one is, beyond the proved rule about betrayals.
- It draws injuries, exposures and new tapes by luck. The tapes that you hold have no part in who's hurt or exposed.
- It never crashes. The proofs are about calls that return. Overflow, and the ranges of goodwill, fame and regulars, are checked as the game runs wherever the compiler couldn't rule a fault out.

The tests go about it in these ways:
- Random seasons are compared, week by week, with a plain model that keeps its own card, tapes, posters, wrongs, crowd, goodwill and fund. The model is told only the luck: who's friends, who's hurt, who's exposed and what's caught on tape.
- The printed feuds list is compared with the model's, for its order, its heats and its words. Random feuds check that one is never called RIPE NOW unless it's hotter than on last week's list. They also check that one that's left alone is RIPE NOW in the week that it was building to, unless that's the finale.
- Randomly typed seasons check that the printed card gives the heat, the head count, the money and the fate of the poster that the bell then gives. They also check that payoffs, injuries, exposures, money and the postponement or end of each poster are printed.
- The chances of an injury, an exposure and a new tape are checked by counting many draws.
- Three scripted promoters check that patience wins the game, and that haste doesn't.
- Examples check the commands and the rest of the text.

## The code
| In src/ | What it has |
|-|-|
| cast, calendar, card | The performers, the weeks, and one Sunday's script |
| memory, poster, crowd | What the audience has seen and been promised |
| crowd/ | How it takes a match and a poster, and the record of a night |
| backstage | Injuries, pride, friendships and unplayed tapes |
| season | The whole game's state, and the bookings that change it |
| season/ | The bell, with its claims and lemmas |
| main, session, command | Reading and answering lines |
| commentary, reports, feuds, boards, objections, help, layout | The words |
| session/ | Tests that type lines, by subject |
| model/ | The plain model, and the random tests that play beside it |

A module's own tests are beside it, in a .tests file. NOTES.md has the rules that must always hold, and the finer ones that this page leaves out.
