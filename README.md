# Speaking Under the Crown

A language game for the terminal. The king and his baker have swapped hats for a day, and you're the
baker. You have until sundown to get eight errands done, by asking courtiers in a language whose
every pronoun and verb ending says who outranks whom, and who is close to whom.

    stet build
    tmp/main              # a new day, with new ranks, friendships and errands
    tmp/main --seed 1     # the same day every time
    tmp/main --dialect 7  # a new day, in a dialect that you have yet to work out

Nothing is saved, but the line below the title gives the options that start the same day again.

## Playing

Work out the endings, and the order of the court, from what you overhear:

    Queen:    "King, vel Dowager kash panath."       (feed the Dowager)
    Queen:    "King, vel nel lireri."                (serenade me)
    Dowager:  "King, vosh nash mirath."              (praise me)

Then type a request of your own, such as `Queen, vel nel paneri`. If you type `Queen, vol nel paneri`
instead, the room takes it as an insult and starts speaking of her differently, and the tutor
whispers:

    The -ol of 'vol' implied that the Queen ranks below you.

Other slips are taken as promotions, or as clues to the swap. An insulted courtier sulks, and any
courtier who collects three clues unmasks you. Only those in the room hear a slip, so mind your
audience. If a later ending or a clue undoes an insult or a promotion, you're told who thinks better
of it.

| Type | To |
|-|-|
| `listen` | overhear the room |
| `go garden`, `go abbot` | walk to a room or a courtier |
| `notes`, `notes abbot king` | reread what you've overheard, or just the lines about those people |
| `errands`, `look` | see the king's list, or who is where |
| `words`, `hint` | get the stems, or one more piece of the grammar |
| `hint 1` | reread a hint that you've taken, for free |
| `tutor` | go over your slips, with the right sentences |
| `help`, `quit` | |

Walking, listening and speaking each take a quarter of an hour. Nothing else takes any time.

## Dialects

Once you've cracked the standard tongue, try `--dialect N`, with any number from 0 to 4294967295.
The number alone decides the dialect, so you can practise one over several days.

A dialect keeps the stems, the word order and the two people whom each word compares, but has its
own vowels and tails. Either of those may show rank. "Me", "him or her" and the verbs may each be
turned round, so that above and below change places. One verb is irregular, and takes the pronouns'
tails.

In a dialect, the seed also draws the seven requests at breakfast, so mind who is speaking to whom.
Any day's breakfast is enough to work it all out. If you're stuck, there are six hints, and `tutor`
gives the right sentences only once you've taken them all. The closing scene has a table of the
endings.

## How sure it is

Proved of a whole turn, in any dialect, whatever you type and whatever came before:
- If a request's listener is there, every courtier in the room hears it, and hears it once. Only a
  request changes anyone's beliefs, doubts or mood, and never if they're out of the room.
- Each line that goes into your notes has the endings that the grammar demands of its speaker's own
  beliefs, and just the untrue ones are marked. After breakfast, its speaker was in the room.
- A correct request counts as no slip, and makes nobody more suspicious or sulky. If its listener is
  there and isn't sulking, the errand that it asks for is ticked off.
- In a hearer's mind, a correct request can only put people back in their true places, and make
  friendships true. Others may stay misplaced, so the hearer can still have the order wrong.
- Until the day is over, everyone who hears a correct request then agrees with it. If it names the
  Baker, they believe that he ranks below everyone else.
- A line that can't be read leaves the game exactly as it was, and so does a request to someone who
  isn't there. Working out what a line says, or what's wrong with it, can't crash.
- No line takes more than a quarter of an hour, and a request that's heard takes just that. `look`,
  `notes`, `errands`, `tutor`, `words`, `hint` and `help` change nothing but the count of hints.
- The count of hints changes only if the line's one word is `hint`, and then by one.
- No request undoes an errand, or does one that it didn't ask for.
- The tutor keeps every faulty request that was heard, and neither the true court nor the dialect
  ever changes.
- You're unmasked just when a courtier gets their last clue. They're in the room, and in that turn
  nobody moves and no errand gets done.
- Until a courtier unmasks you, they never believe that anyone outranks the King but the Dowager or
  the Baker.

Proved of each hearer, whatever the day has led them to believe:
- They notice an ending just when it implies something untrue that they didn't already believe. They
  take it as an insult, a promotion or a clue by the rules in NOTES.md.
- A faulty request in which they notice nothing leaves them exactly as they were.
- A request with any clue in it adds one doubt, and no other adds any. They begin to sulk just when
  they take an insult to themselves.
- If a request's three endings could all be true, and it gives them no clue:
  - They end up believing every promotion and insult that they took from it.
  - It never talks them out of a rank that it declares. If they shift the people in it so that all
    three ranks hold, no smaller shift would do.
  - It never raises someone whose rank it insults.
- In any other request, a promotion or an insult can be undone only by a later word that gives the
  same person another rank, by a clue that moves the Baker, or by the unmasking.
- Someone whose rank was only insulted ends up no higher, and someone whose rank was only promoted
  no lower, short of the unmasking or a clue that moves the Baker. That takes a promotion in rank,
  so a new favorite may still move down to make room.
- Short of the unmasking, a slip changes the rank of nobody but those whom the request names, and a
  clue brings the Baker at least level with the hearer. Clues alone change nobody else's rank.
- A correct request that names the Baker leaves him in his true place. If a correct request doesn't
  contradict them, it changes nothing else.
- They stand corrected just when a correct request contradicts them, or names the Baker while they
  have him level with or above anyone.

Proved of the tutor: the words found at fault are just those whose endings are untrue. For each, the
tutor finds something false that the ending implied, and nothing that it didn't imply.

Proved of every dialect that a number can give:
- No vowel or tail is drawn twice, and one of feed, pay, advise, serenade and praise is picked to be
  irregular. A word's six endings are all different.
- On any day, breakfast is seven different requests of the sixty in NOTES.md, and both ladies speak.
  It compares the King with each of them. Every dialect has the same requests that day, in the same
  order.
- On any day, breakfast settles the dialect: any other that fits those seven lines has the same
  endings in every sentence.

The proofs that breakfast settles the dialect, and that a request never raises someone whom it
insults, assume that the tutor's account of the royal family and the Baker is true. The first also
assumes that both ladies start the day with no mistaken beliefs. Those assumptions are only tested.

The proofs start once a line has been read, and stop before anything is put into words. These are
only tested too:
- Which lines can be read, and as what, on examples and on typos of real requests.
- That the screen has just the hints that are due, on lines that mix `hint` with other words.
- That the screen shows what happened: who took which word as what, who thinks better of it, the
  spelling of each overheard line, the warnings not to copy, the accuser's last words and the
  closing scene. A plain model plays days full of slips, and compares all of these.
- That the tutor says what was found, and names both rank and closeness if both are wrong, by the
  same model.
- Exactly where a promotion or an insult leaves its subject, that nobody is shifted without need,
  that a slip leaves other friendships alone, that a correct request restores only those in it, what
  ends a sulk, whether a faulty request is obeyed, and that it takes three clues to unmask you, by
  the same model.
- That a dialect changes only how things are said. Each of those days is also played in a dialect,
  and has to print the same in translation, apart from breakfast, the table, the score and `tutor`.
  So breakfast changes nothing about the court, the errands or the later talk.
- That breakfast varies. Over seeds 0 to 999, each of the sixty requests turns up, and each way to
  choose the people comes first on some day and is missing on another.
- That the irregular verb and any turned words behave as described above. For dialects 0 to 999, the
  opening, the six hints and the closing table each give the whole dialect, and the same one.
- That a day can be won without a slip or a hint, by a player who reads only the screen, and who
  either knows the standard tongue or works out the dialect at breakfast.
- That the options in an opening play the same day again, word for word.
- Everything else: walking, wandering, the choice of errands and the other ways that the day ends.

Checked as the game runs: that only the King's requests are heard, never by the King or the Baker,
and that nobody goes into the bakehouse or comes out.
