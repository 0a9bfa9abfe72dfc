#!/bin/sh
# Plays the built program, $PROGRAM. It runs in an empty folder.
set -eu

expect_text() {
  grep -qF -- "$1" out || { echo "expected '$1', but the game ended:"; tail -n 20 out; exit 1; }
}

# A whole day, won after one slip.
"$PROGRAM" --seed 1 > out <<'LINES'
Queen, vel nel paneri
Dowager, vash Marshal kosh sofoth
go scribe
Scribe, vel nal lirari
Scribe, vol nal lirari
go falconer
Falconer, vol Queen kel lirath
go marshal
Marshal, vosh Scribe kol dulori
go abbot
Abbot, vosh Falconer kol panoth
go jester
Jester, vosh Baker kosh duloth
Jester, vosh Abbot kosh sofath
LINES
expect_text "The -el of 'vel' implied that the Scribe ranks level with you."
expect_text "He makes you Baker to the Crown"
expect_text "8 of 8 errands"

# The same day in a dialect. Players come back to one by its number, so its words mustn't change.
"$PROGRAM" --seed 1 --dialect 7 > out <<'LINES'
Queen, viya niya panish
Dowager, vol Marshal kul sofund
Dowager, vol nul mirul
quit
LINES
expect_text "praise (irregular)    -oya   -ol      -iya   -il      -uya   -ul"
expect_text "Day 1 in dialect 7: 2 of 8 errands by 8:45, with 0 slips and 0 hints."

# Nor must the day's breakfast.
cat > breakfast <<'LINES'
  Dowager:  "King, vul nol panond."                (feed me)
  Queen:    "King, viya Baker kul dulund."         (pay the Baker)
  Dowager:  "King, vul nol mirol."                 (praise me)
  Queen:    "Dowager, vol Baker kul lirund."       (serenade the Baker)
  Dowager:  "Queen, vul King kul sofish."          (advise the King)
  Queen:    "Dowager, vol King kiya sofund."       (advise the King)
  Dowager:  "Queen, vul King kul panish."          (feed the King)
LINES
grep ')$' out | head -n 7 | diff breakfast -

# A great many lines, a huge line and bytes that aren't text all cost no time at court.
{
  yes look | head -n 100000
  head -c 5000000 /dev/zero | tr '\0' x
  printf ' vel nel paneri\n\377\376 a b c\nquit\n'
} | "$PROGRAM" --seed 1 > out
expect_text "0 of 8 errands by 8:00, with 0 slips"
