#!/bin/sh
# Plays a winning season through the built program, and then floods it with input.
set -eu

tr ';' '\n' > commands <<'END'
mona cheats otis; pip saves otis; pip cheats rex; dot cheats june; mona saves june; bell
vic cheats june; dot attacks june; mona cheats otis; june attacks mona; sal cheats dot; bell
sal cheats vic; june attacks vic; dot cheats otis; rex squashes pip; otis attacks pip; bell
dot squashes sal; rex cheats june; dot attacks june; otis squashes mona; june attacks mona; bell
pip cheats otis; dot attacks otis; vic cheats rex; june attacks vic; june squashes dot; bell
pip cheats otis; dot attacks otis; sal cheats vic; mona beats june; rex attacks june; bell
rex squashes vic; sal attacks vic; mona cheats sal; pip squashes otis; dot attacks otis; bell
mona cheats rex; otis squashes pip; dot attacks otis; bell
sal squashes mona; pip cheats otis; dot attacks otis; vic squashes june; sal attacks vic; bell
sal cheats june; rex attacks june; vic cheats pip; sal attacks vic; rex squashes mona; bell
sal cheats pip; dot cheats vic; sal attacks vic; june beats rex; sal attacks june; bell
dot cheats june; sal attacks june; mona cheats pip; vic attacks pip; vic beats sal; bell
END
"$PROGRAM" --seed 7 < commands > out
test "$(grep -c '^===== SUNDAY NIGHT' out)" = 12
grep -qF 'The roof fund stands at $7,215.' out
grep -qF 'The hall gets its new roof!' out

# A promise is kept, and the card says what the bell will bring.
tr ';' '\n' <<'END' | "$PROGRAM" --seed 1 >> out
rex beats dot; sal saves dot; bell; dot beats pip; sal attacks dot; promise dot sal 6; bell
sal beats vic; bell; sal beats otis; bell; mona beats june; bell; posters; dot squashes sal; bell
END
grep -qF 'Week 6: Dot Postal vs. Sal Salami, 60 extra people' out
grep -qF 'Expect 135 people, and $1,022 for the roof.' out
grep -qF 'For the roof   $1,022' out

# A promise is put off for a week, and then kept.
tr ';' '\n' <<'END' | "$PROGRAM" --seed 1 >> out
rex beats dot; sal saves dot; bell; dot beats pip; sal attacks dot; promise dot sal 6; bell
sal beats vic; bell; sal beats otis; bell; mona beats june; bell
vic beats pip; postpone; bell; dot beats sal; bell
END
grep -qF 'POSTPONED: Dot Postal vs. Sal Salami, to week 7' out
grep -qF 'The poster brought in 40 extra people.' out

# Every line of those seasons and of the help pages fits an 80-column terminal.
printf 'help\nrules\n' | "$PROGRAM" >> out
test -z "$(awk 'length > 79' out)"

# A very long session, with one very long line, leaves the game playable.
{
  awk 'BEGIN { for (i = 0; i < 100000; i++) print "rex beats dot\ncut 1" }'
  head -c 10000000 /dev/zero | tr '\0' x
  printf ' beats dot\nrex beats dot\nbell\n'
} | "$PROGRAM" --seed 7 | tail -n 5 > out
grep -qF 'WEEK 2 OF 12. Roof fund: $220' out
