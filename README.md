# Speaking Under the Crown

This is a terminal game for people who like to puzzle out a language. The king and his baker have
swapped hats for a day, and you're the baker. You have until sundown to get the king's eight errands
done, by asking courtiers in a language whose every pronoun and verb ending says who outranks whom,
and who is close to whom. You learn the endings, and the order of the court, by listening.

## A first day

Build the game, and start day 1:

    stet build
    tmp/main --seed 1

The king's old tutor tells you a little about the court. Then you overhear breakfast, and get your
errands:

      Queen:    "King, vel Dowager kash panath."       (feed the Dowager)
      Dowager:  "Queen, vosh King kosh soferi."        (advise the King)
      Queen:    "Dowager, vash Baker kosh duloth."     (pay the Baker)
      Queen:    "King, vel nel lireri."                (serenade me)
      Dowager:  "King, vosh nash mirath."              (praise me)

    The king's list, to finish by 20:00:
      [ ] Have the Queen feed you.
      [ ] Have the Scribe serenade you.
      [ ] Have the Jester pay the Baker.
      [ ] Have the Dowager advise the Marshal.
      [ ] Have the Falconer serenade the Queen.
      [ ] Have the Abbot feed the Falconer.
      [ ] Have the Marshal pay the Scribe.
      [ ] Have the Jester advise the Abbot.

The Queen is your equal, so you can speak to her as she speaks to you. Take her "serenade me", and
put in the stem for "feed" from her first line. Type `Queen, vel nel paneri`, and the errand is
done:

    You say "Queen, vel nel paneri." (feed me)
    The Queen sends for a loaf for you. Today's batch is oddly burnt.
      [x] Have the Queen feed you.

    [8:15, in the hall with the Dowager and the Queen]

A wrong ending is called a slip. Type `Queen, vol nel paneri` to make one:

    You say "Queen, vol nel paneri." (feed me)
    The Dowager and the Queen take 'vol' as an insult to the rank of the Queen.
    The Queen begins to sulk.

    At once, the talk changes:
      Queen:    "Dowager, vash King kal liroth."       (serenade the King)
                ^ Don't copy 'kal', which your slips put there.
      Dowager:  "Queen, vosh King kosh sofari."        (advise the King)
                ^ Don't copy 'sofari', which your slips put there.

    In the stir, the Queen forgets to do as you asked.

    The tutor whispers:
      The -ol of 'vol' implied that the Queen ranks below you.

    [8:30, in the hall with the Dowager and the Queen]

## Playing

Courtiers take each slip as an insult, a promotion or a clue to the swap. An insulted courtier
sulks, and won't obey you for a while. Any courtier who collects three clues unmasks you, which ends
the day. Only those in the room hear a slip, so mind your audience.

| Type | To |
|-|-|
| `listen` | overhear the room |
| `go garden`, `go abbot` | walk to a room or a courtier |
| `notes`, `notes abbot king` | reread what you've overheard, or just the lines about those people |
| `errands`, `look` | see the king's list, or who is where |
| `words`, `hint` | get the stems, or one more piece of the grammar |
| `hint 1` | reread a hint that you've taken, for free |
| `tutor` | go over your slips, with the right sentences |
| `help`, `quit` | list the commands, or give up the crown |

Walking, listening and speaking each take a quarter of an hour. Nothing else takes any time. The
score at the end counts your errands, slips and hints.

Without `--seed`, you get a new day, with new ranks, friendships and errands. Nothing is saved, but
the line below the title gives the options that start the same day again.

## Dialects

Once you've cracked the standard tongue, try `tmp/main --dialect 7`, or any other number from 0 to
4294967295. The number alone decides the dialect, so you can practise one over several days.

A dialect keeps the stems, the word order and the two people whom each word compares, but has its
own endings. Each is a vowel and then a tail, and either of those may show rank. "Me", "him or her"
and the verbs may each be turned round, so that above and below change places. One verb is
irregular, and takes the pronouns' tails.

In a dialect, the seed also draws the seven requests at breakfast, so mind who is speaking to whom.
Any day's breakfast is enough to work it all out. If you're stuck, there are six hints, and `tutor`
gives the right sentences only once you've taken them all. The closing scene has a table of the
endings.

## How sure it is

The game is written in Stet, whose compiler proves claims that are written beside the code. These
are the main things that `stet prove` shows, for every day and dialect. The claims in src/ have the
fine print.

- Each line in your notes has the endings that fit what its speaker believed, and just the untrue
  ones are marked.
- If you speak to someone who is there, every courtier in the room hears it. Nobody elsewhere
  changes their mind or their mood.
- A correct request is never a slip, and makes nobody more suspicious or sulky. If the courtier you
  ask is there and isn't sulking, any errand that it asks for gets done.
- Everyone who hears a correct request agrees with it afterwards. If it names the Baker, they
  believe that he ranks last.
- A courtier notices an ending just when it implies something untrue that they didn't already
  believe. They take it as an insult, a promotion or a clue by the rules in NOTES.md.
- A request that could be true, and gives no clue, never raises someone whose rank it insults.
- Until a courtier unmasks you, they never believe that anyone outranks the King but the Dowager or
  the Baker. Whoever unmasks you is in the room.
- The tutor finds fault with just the untrue endings, and finds something false that each implied.
- A line that the game can't read changes nothing, and only `hint` alone counts as a hint.
- Of all the sets of endings that a dialect can have, only one fits what's said at its breakfast.

The proof that an insult raises nobody, and the one about breakfast, assume that what the tutor says
of the royal family and the Baker is true. The second also assumes that the Queen and the Dowager
start the day with no mistaken beliefs. Both assumptions are only tested.

Most proofs also assume that the game doesn't crash. It would if a check that it makes as it runs
ever failed: that only your requests are heard, never by you or the Baker, and that nobody enters or
leaves the bakehouse.

The proofs start once your line has been read, and stop before the reply is put into words. The rest
is only tested, by `stet test --scripts`:

- Your lines are read correctly, and the screen says what happened, including the tutor's words and
  the hints.
- Courtiers end up with exactly the beliefs that a plain model of the rules gives them, and sulk,
  obey and unmask you when it does.
- A dialect changes only how things are said, and breakfast varies from day to day.
- A player who reads only the screen can win without a slip or a hint.
- The same options play the same day again, and the example above runs as shown.
- Walking, wandering, the choice of errands and the day's end work as they should.
