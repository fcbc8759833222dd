# Sunday Night Wrestling
Book a neighborhood wrestling show whose audience remembers every betrayal, and pays to see old scores settled at the right moment. You have twelve Sundays to raise $6,000 for the hall's roof.

    stet build
    tmp/main

It reads and prints whole lines. Type `help` for the commands and `rules` for the numbers. A season isn't saved, but `--seed N` and the same commands replay it exactly. These lines, typed into `tmp/main --seed 1`, set up a betrayal and get Dot's revenge four weeks later:

    rex beats dot
    sal saves dot
    bell
    dot beats pip
    sal attacks dot
    bell
    sal beats vic
    bell
    sal beats otis
    bell
    mona beats june
    bell
    dot squashes sal
    bell

The last show includes:

    MAIN EVENT: Dot Postal vs. Sal Salami
      Sal lands one punch. Dot looks at the spot, sighs, and delivers the Return to
      Sender three times.
      REVENGE! Sal betrayed Dot in week 2. That score is settled. The whole hall is
      standing on its chairs. The hat comes back with $337.

## What's proved
- A match earns a revenge bonus only when a victim beats the offender without cheating, for a wrong that was acted out or played on tape at a show.
- No wrong is paid for twice.
- The night's matches, the crowd's reactions and the gate depend only on the card, the week and what the crowd already knew. Tapes that weren't played have no effect on the crowd, and nor do friendships until one is exposed.
- Nobody on the card is injured, wrestles twice, or takes a loss that costs more goodwill than they have.
- A wrong's heat rises every week until it's ripe, and then falls every week until it's gone.
- A booking that's turned down changes nothing.

## What's only tested
The size of each bonus, what a loss costs in goodwill, how long an injury lasts, and that a fair booking is accepted are compared with a plain model over random seasons. Ticket sales, who gets hurt or exposed, reading commands and all the printed text are tested by examples. Three scripted promoters check that patience wins the game, and haste doesn't.

## The code
| In src/ | What it has |
|-|-|
| cast, calendar, card | The performers, the weeks, and one Sunday's script |
| memory, crowd | What the audience has seen, and how it reacts and pays |
| backstage | Injuries, pride, friendships and unplayed tapes |
| season | The whole game's state, and every change to it |
| main, session, command | Reading and answering lines |
| commentary, reports, feuds, boards, objections, help, layout | The words |
