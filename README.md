# Speaking Under the Crown

A language game for the terminal. The king and his baker have swapped hats for a day, and you're the
baker. You have until sundown to get eight errands done, by asking courtiers in a language whose
every pronoun and verb ending says who outranks whom, and who is close to whom.

    stet build
    tmp/main              # a new day, with new ranks, friendships and errands
    tmp/main --seed 1     # the same day every time

## Playing

Work out the endings, and the order of the court, from what you overhear:

    Queen:    "King, vel Dowager kash panath."       (feed the Dowager)
    Queen:    "King, vel nel lireri."                (serenade me)
    Dowager:  "King, vosh nash mirath."              (praise me)

Then type a request of your own, such as `Queen, vel nel paneri`. If you type `Queen, vol nel paneri`
instead, the room takes it as an insult and starts speaking of her differently, and the tutor
whispers:

    The -ol of 'vol' implied that the Queen ranks below you.

Other slips are taken as promotions, or as clues to the swap. An insulted courtier sulks, and any
courtier who collects three clues unmasks you. Only those in the room hear a slip, so mind your
audience.

| Type | To |
|-|-|
| `listen` | overhear the room |
| `go garden`, `go abbot` | walk to a room or a courtier |
| `notes`, `notes abbot king` | reread what you've overheard, or just the lines about those people |
| `errands`, `look` | see the king's list, or who is where |
| `words`, `hint` | get the stems, or one more piece of the grammar |
| `tutor` | go over your slips, with the right sentences |
| `help`, `quit` | |

Walking, listening and speaking each take a quarter of an hour. Nothing else takes any time.

## How sure it is

Proved:
- The function that gives courtiers their words always picks the endings that the grammar demands of
  the speaker's own beliefs. Spelling them, and that every overheard line comes from there, are only
  tested.
- No line that you type changes the beliefs, doubts or mood of a courtier who is out of the room.
- The words that are found at fault are exactly those whose endings are untrue. Each has at least one
  false implication, and none that the ending didn't declare. The tutor's English is only tested.
- A courtier who hears a correct request takes no slip from it, grows no more suspicious or sulky,
  and afterward agrees with it.
- A courtier who still believes the truth notices any faulty request. No request gives a courtier
  more than one clue.
- Until a courtier unmasks you, they never believe that anyone outranks the King but the Dowager or
  the Baker, whatever you say.

Only tested:
- That everyone in the room does hear each request, and hears it once.
- Which slips are insults, promotions and clues, and that each changes its hearers' speech.
- That a day can be won without a slip, by a player who knows the grammar and reads only the screen.
- That a line that can't be read costs nothing, and everything else: walking, errands and endings.
