# Reviews

## 2027-01-09, at 4a41008

One small bug, in what courtiers believe. No crash, lost errand or slow input.

### Bug: a correct request about the Baker doesn't always put him back at the bottom

With `--seed 1`:

    go falconer
    Falconer, val nal panari
    Marshal, vosh Baker kosh duloth
    quit

The Falconer, the Marshal and the Scribe take 'val' as a clue. All three then hear the request about
the Baker, which is correct.

**Right answer:** all three have the Baker at the bottom again, so the closing scene lists no
mistaken ranks. NOTES.md says "A correct request about the Baker puts him back at the bottom, and
the hearer's doubt stays", with no exception. Those are the owner's words, from the ticket in
db529b4.

**What it did:** only "The Marshal stands corrected", and the closing scene has:

    The Falconer will go to bed believing:
      Dowager > King = Queen > Marshal > Abbot > Falconer = Jester = Baker > Scribe
    The Scribe will go to bed believing:
      Dowager > King = Queen > Marshal > Abbot > Falconer = Jester > Scribe = Baker

The line before it in NOTES.md restores people only for a hearer whom the request contradicts, and
this request doesn't contradict those two. If the owner meant that of the Baker too, then it's the
note that's wrong.

### Gaps for the owner to decide

- **A random day can be lost for good.** Its number is shown only in the closing scene. After Ctrl-D
  there's no closing scene and nothing is saved, so the player can't even start that day again.
- **Hints can't be reread for free** until all are taken. `hint` and then `hint 1` gives away the
  second hint, and the score has 2 hints.
- **A no-break space is part of a word,** as can happen in a pasted request. With one after the
  comma, `Queen, vel nel paneri` gets "Where you have ' vel', the pronoun should begin with v." It
  costs no time, but the player can't see what's wrong.

### What I tried

- Days 0 to 99,999, two thirds of them in a dialect, by a player who was given the table of endings
  and learned the court by ear. All were won with no slip, before 15:00. Every overheard ending was
  true, and no two of the dialect days had the same breakfast.
- About 54,000 random requests over 2,000 days, most of them faulty, reading the closing scene after
  each. The tutor named just the wrong words, absent courtiers kept their ranks, no officer or Queen
  passed the King, and "think better of" matched the ranks believed. Only the bug above turned up.
- One breakfast in three dialects, `notes` with names, two dialects' hints against their tables, a
  sulk's length, and options that are out of range, empty or repeated.
- CRLF, NUL, escapes, bytes that aren't text, pasted lines of talk, a closed input, and the game
  piped into itself.
- A 100 MB word, `notes` with 2,000,000 names, 20,000 `notes` late in a day and 20 MB of random
  bytes. Each took under a second.

## 2027-01-09, at 4dd05ba

One small bug, which may be only in the wording of a rule. The code is as it was at the review
above, so its bug and gaps are still open.

### Bug: a courtier who is only promoted can fall

With `--seed 1`:

    Dowager, vosh Queen kol paneth
    Dowager, vol Abbot kosh panath
    quit

After the first request, both ladies believe `King > Dowager = Queen > Marshal > ...`. They take the
second as two promotions and nothing else: 'vol' as "a promotion: the Dowager is your new favorite",
and 'panath' as one for the Abbot.

**Right answer:** the Dowager is still level with the Queen, whom the request doesn't name. Rule 10
in NOTES.md says "one whom I only promote doesn't fall", and NOTES.md counts making someone the
King's friend as a promotion. README.md lists as proved that "someone who was only promoted" ends up
no lower, short of the unmasking or a clue. There's neither here.

**What it did:** the Dowager drops below the Queen, and at once calls her 'vash'. The closing scene
has:

    The Dowager and the Queen will go to bed believing:
      King > Queen = Abbot > Dowager > Marshal > Falconer = Jester > Scribe > Baker

The rule on making room does ask for this move, so the two rules conflict. If rule 10 means only
promotions in rank, which is all that its claim covers, then it's rule 10 and README.md that are
wrong.

### Gap for the owner to decide

- **The sixth hint can be had for free.** With `--seed 1 --dialect 7`, `Queen, vx nx panx` lists the
  pronouns' endings, and `Queen, vol nol mirx` lists the same six, which shows that praise is the
  irregular verb. `Queen, vol nol panx` lists the regular ones. So a player can find it without
  reading breakfast, and still be at 8:00 with 0 slips and 0 hints.

### What I tried

- 3,000 days with seeds from the whole range, and about 118,000 requests. Most were chosen to give
  no clue, so that mistaken beliefs piled up until sundown. A model of NOTES.md, outside the
  project, agreed with the screen on readings, sulks, doubts, obeying, `fetch`, `dismiss`, `praise`,
  wandering, every overheard ending and its warning, `notes` with names, the score and the closing
  ranks. It took the first review's bug as intended. Only the bug above turned up.
- 20,000 days with seeds and dialects from the whole range, a tenth with the same number for both,
  by a player who was given no table. Just one dialect fitted each breakfast. Doing the errands in
  the list's order, the player won every day with no slip or hint, by 14:00.
- The same input to earlier builds. 600 standard days print just what they did before dialects
  (7e4fcd9). After breakfast, 4,000 dialect days with slips, `tutor` and hints print just what they
  did before the last ticket (231cc38).
- A real terminal: seven minutes idle, a stop and resume, a resize signal, an arrow key, Ctrl-C,
  Ctrl-D in the middle of a line, and a hangup.
- Input that's non-blocking, a folder or begins with a byte order mark, output to a full device,
  odd ways to write an option, and lines that mix a command with a request.
