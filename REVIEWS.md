# Reviews

## 2027-01-09, at 4a41008

One small bug, in what courtiers believe. No crash, lost errand or slow input.

### Bug: a correct request about the Baker doesn't always put him back at the bottom

With `--seed 1`:

    go falconer
    Falconer, val nal panari
    Marshal, vosh Baker kosh duloth
    quit

The Falconer, the Marshal and the Scribe take 'val' as a clue. All three then hear the request about
the Baker, which is correct.

**Right answer:** all three have the Baker at the bottom again, so the closing scene lists no
mistaken ranks. NOTES.md says "A correct request about the Baker puts him back at the bottom, and
the hearer's doubt stays", with no exception. Those are the owner's words, from the ticket in
db529b4.

**What it did:** only "The Marshal stands corrected", and the closing scene has:

    The Falconer will go to bed believing:
      Dowager > King = Queen > Marshal > Abbot > Falconer = Jester = Baker > Scribe
    The Scribe will go to bed believing:
      Dowager > King = Queen > Marshal > Abbot > Falconer = Jester > Scribe = Baker

The line before it in NOTES.md restores people only for a hearer whom the request contradicts, and
this request doesn't contradict those two. If the owner meant that of the Baker too, then it's the
note that's wrong.

### Gaps for the owner to decide

- **A random day can be lost for good.** Its number is shown only in the closing scene. After Ctrl-D
  there's no closing scene and nothing is saved, so the player can't even start that day again.
- **Hints can't be reread for free** until all are taken. `hint` and then `hint 1` gives away the
  second hint, and the score has 2 hints.
- **A no-break space is part of a word,** as can happen in a pasted request. With one after the
  comma, `Queen, vel nel paneri` gets "Where you have ' vel', the pronoun should begin with v." It
  costs no time, but the player can't see what's wrong.

### What I tried

- Days 0 to 99,999, two thirds of them in a dialect, by a player who was given the table of endings
  and learned the court by ear. All were won with no slip, before 15:00. Every overheard ending was
  true, and no two of the dialect days had the same breakfast.
- About 54,000 random requests over 2,000 days, most of them faulty, reading the closing scene after
  each. The tutor named just the wrong words, absent courtiers kept their ranks, no officer or Queen
  passed the King, and "think better of" matched the ranks believed. Only the bug above turned up.
- One breakfast in three dialects, `notes` with names, two dialects' hints against their tables, a
  sulk's length, and options that are out of range, empty or repeated.
- CRLF, NUL, escapes, bytes that aren't text, pasted lines of talk, a closed input, and the game
  piped into itself.
- A 100 MB word, `notes` with 2,000,000 names, 20,000 `notes` late in a day and 20 MB of random
  bytes. Each took under a second.
