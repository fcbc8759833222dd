# Sunday Night Wrestling
Book a neighborhood wrestling show whose audience remembers every betrayal, and pays to see old scores settled at the right moment. You have twelve Sundays to raise $6,000 for the hall's roof.

    stet build
    tmp/main

It reads and prints whole lines. Type `help` for the commands and `rules` for the numbers. A season isn't saved, but `--seed N` and the same commands replay it exactly. These lines, typed into `tmp/main --seed 1`, set up a betrayal and get Dot's revenge four weeks later:

    rex beats dot
    sal saves dot
    bell
    dot beats pip
    sal attacks dot
    bell
    sal beats vic
    bell
    sal beats otis
    bell
    mona beats june
    bell
    dot squashes sal
    bell

The last show includes:

    MAIN EVENT: Dot Postal vs. Sal Salami
      Sal lands one punch. Dot looks at the spot, sighs, and delivers the Return to
      Sender three times.
      REVENGE! Sal betrayed Dot in week 2. That score is settled. The whole hall is
      standing on its chairs. The hat comes back with $337.

## Promising a match
`promise dot sal 6` announces, at this Sunday's show, that Dot will meet Sal in week 6. It needs a match on the card, and `cut promise` drops it. Its poster goes up at the bell, for $40. The week has to be one to four weeks ahead, within the season, free of other posters and clear of both performers' injuries.

- **To keep it,** have the two meet in that week's main event, or in any match of the finale. That draws extra people: the heat of the open wrongs between them as the doors open, times the weeks of notice, divided by four, and at most 60. Each wrong sells tickets only once, though it can still be avenged.
- **If just one of them is injured,** that one's ally in the ring can stand in, for half of the extra people.
- **To put it off** for a week, type `postpone` on its night, as below.
- **Anything else breaks it,** even a dark hall. That costs ten regulars, or four if either was injured, down to the last 20.
- **An exposure** takes down that pair's posters, at no further cost.

`posters` and each week's heading list what's been promised. The card says what would come of tonight's poster, and ends with the head count and the sum for the roof.

In the example above, add `promise dot sal 6` after `sal attacks dot`. The last show then draws 135 people instead of 75, and the hat comes back with $607.

## Postponing a match
`postpone` moves tonight's poster to next Sunday, at the bell. It needs a match on the card, and `cut postpone` drops it. Reprinting costs $40, and two regulars leave, down to the last 20. It's no surprise, and injuries make no difference.

Tonight the promise is neither kept nor broken, even if the two meet, so it draws nobody extra and uses no wrong. After that it's an ordinary poster for its new week. It goes by that night's heat and the weeks of notice that it had, and can be postponed again at the same price.

Next Sunday has to be free, so `postpone` is turned down in the finale, or if that week has another poster or this card's promise. The same show can still promise a match for a later week.

With the promise above, type `vic beats pip`, `postpone` and `bell` in week 6. The betrayal has cooled by week 7, when the poster draws 40 extra people instead of 60.

## What's proved
The rules below hold for every season and every booking. They rely on these jobs, which are only tested:
- Reading commands and printing text.
- Working out the usual head count and the usual change in regulars. What's proved is what a poster adds or takes away on top of those. So it's only tested that a promise or a postponement doesn't count as a surprise.
- Keeping track of fame, alliances and the goodwill that's earned.
- Putting the run-in or tape that you chose on the card, cutting or moving the right match, and keeping a promise on the card until the bell.

A match has *top billing* if it's the main event, or any match of the finale. A wrong is *open* while it's on the crowd's list of scores to settle.

**Revenge**
- A match earns a bonus only when a victim beats the offender without cheating, for a wrong that was acted out or played on tape at a show.
- No wrong is paid for twice, and no tape is played twice.
- The bonus is a nickel from each person in the hall for each point of heat in the wrongs that the match settled, rounded down to a dollar, and nothing else adds to it. A squash pays half as much again. A match without top billing pays half.
- A wrong's heat rises every week until it's ripe, and then falls every week until it's gone. Then it's off the crowd's list, and can't be settled.
- Each wrong that's shown is remembered just once, and goes on the crowd's list unless it's avenged that night.
- If one of two who began the night as allies wrongs the other, the crowd remembers a betrayal between them. Beyond that, a wrong's kind is only tested.
- A wrong that's on the list stays there until it goes stale, its feud is exposed, or the victim's honest win settles it.
- The fund changes by $5 a head and the bonuses, less $200 in rent, $60 a match, $20 a run-in and $40 a poster or a reprint. A dark hall sells no tickets, and any show draws more than the regulars.

**Promises**
- A promise is accepted just when the card has a match, and it names two people who'll be fit by its week. That week has to be one to four ahead, in the season, and free. It isn't free if it has a poster, or tonight's is being postponed to it.
- On its night, unless it's postponed, it's kept when the two meet with top billing. If just one is injured, anyone who's their ally as the doors open can take their place. Anything else breaks it.
- A kept promise uses all of the pair's wrongs that are open as the doors open and have sold no tickets, and a broken one uses none. It adds just the extra people given above to the usual head count.
- No wrong sells tickets twice, or before the crowd has seen it.
- A broken promise costs just the regulars given above, after the night's usual change.
- Every poster ends exactly once, however often it's postponed. It's kept or broken in its own week, or taken down because its pair was exposed. No week has two. None outlasts its week, the season or its pair's exposure.
- The card's forecast is just what the bell brings: the head count, what comes of tonight's poster and the sum for the roof. The figures on the `posters` list are only tested.

**Postponements**
- One is accepted just when the card has a match, there's a poster for tonight, and next Sunday is in the season with no poster or promise. It stays on the card until it's cut, or every match is.
- That night the promise is neither kept nor broken, whatever the matches are. Its poster draws nobody extra and uses no wrong.
- The poster is then up for next Sunday, with the same pair and notice, unless that pair was exposed.
- It costs two regulars after the night's usual change, down to the last 20.

**Secrets**
- Every season starts with the same crowd, whatever its secrets are.
- The night's matches, the crowd's reactions and the gate depend only on the card, the week, what the crowd already knew and whether either of the two on tonight's poster is injured. If that poster is postponed, no injury has any part. The crowd that goes home depends only on those, and on which pairs were exposed.
- Only real friends whose feud is open after the show are exposed. Each pair costs eight regulars, down to the last 20, loses its posters, loses its feud unpaid and counts as allies. Nothing else about the crowd changes. It's only tested that they're spotted by luck, whatever tapes are on the shelf.

**The card**
- Nobody who's injured wrestles or runs in. A run-in is by someone outside the match, and is aimed at someone in it.
- Only those who wrestled get hurt, and each injury is in that night's report. It lasts just as long as the report says, which is one to three Sundays.
- Nobody wrestles twice in a night, or takes a loss that costs more goodwill than they have. That cost is the one on the `rules` page, and it's just what the loser spends.
- A match is accepted whenever there's room for it, and it's between two people who are free, fit and willing.
- A booking that's turned down changes nothing.

## What's only tested
Random seasons are compared with a plain model, week by week. It keeps its own card and shelf, so it checks run-ins, cuts, moves, reveals, promises and postponements. It also works out posters, attendance, costs, regulars, fame, alliances, goodwill and the list of wrongs. It's told only the luck: who's friends, who's hurt, who's spotted and what's caught on tape.

The printed feuds list is compared with the model's too, for its order, its heats and when a feud is called ripe. Random feuds check that one is never RIPE NOW unless it's hotter than on last week's list. They also check that one that's left alone is RIPE NOW in the week that it was building to, unless that's the finale.

The chances of an injury, an exposure and a new tape are tested by counting many draws. Random seasons check that the printed card gives the heat that each match then settles, and the head count, money and verdict that the bell then gives. They check that payoffs, injuries, exposures, money and the postponement or end of each poster are printed. Reading commands and the rest of the text are tested by examples. Three scripted promoters check that patience wins the game, and haste doesn't.

The proofs are about calls that return, so that the game never crashes is only tested. Overflow, and the ranges of goodwill, fame and regulars, are checked at run time wherever the compiler couldn't rule a fault out.

## The code
| In src/ | What it has |
|-|-|
| cast, calendar, card | The performers, the weeks, and one Sunday's script |
| memory, poster, crowd, crowd/ | What the audience has seen and been promised, and how it reacts and pays |
| backstage | Injuries, pride, friendships and unplayed tapes |
| season | The whole game's state, and every change to it |
| main, session, command | Reading and answering lines |
| commentary, reports, feuds, boards, objections, help, layout | The words |
