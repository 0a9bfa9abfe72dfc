# Notes

## Rules that must always hold

### Speaking
1. Every courtier speaks the same grammar, applied to the ranks and friendships that they believe
   in.
2. The tutor names every ending that I got wrong, and no other, and says what it implied.
3. I'm never punished for speaking correctly.

### What a hearer believes
4. Everyone in the room hears my request, and my slip affects only them. They speak differently
   afterwards, but that changes nobody else's mind.
5. A courtier who notices my slip takes it as an insult, a promotion or a clue, and speaks
   accordingly. Short of unmasking me, they end up believing every promotion and insult that the
   screen reports of them, except just those that it says they think better of. If the request's
   endings could all be true, and it gives them no clue, they believe every one, and it never talks
   them out of a rank that it declares.
6. A courtier whose rank I only insult doesn't rise for it, and one whose rank I only promote
   doesn't fall. Being made my friend says nothing about rank, and excuses nobody from making room.
7. Everyone who hears a correct request that names the Baker puts him back in his true place, and
   then believes that he ranks below everyone else. If it doesn't contradict them, nobody else
   moves.
8. Until a courtier unmasks me, they never believe that anyone outranks the King but the Dowager or
   the Baker, whatever I say.
9. Whoever unmasks me is in the room.

### Days and dialects
10. In any dialect, I can win any day without a slip or a hint, just from what I overhear.
11. On any day, breakfast settles the dialect. Given what the tutor says of the King, the Queen, the
    Dowager and the Baker, every dialect that fits its lines spells every request the same way.
12. The seed alone decides the requests at a dialect's breakfast, and their order.
13. A dialect changes only how things are said. Whatever is said at breakfast, and whatever I type,
    the court, the errands and all the later talk are those of the same seed in the standard tongue,
    and the court takes each request just as it takes one that declares the same things there.
14. The options that an opening gives play that same day again, word for word.

### Typed lines
15. A line that the game can't read costs me nothing.
16. Only `hint` alone ever counts as a hint, or shows one that I haven't taken. With the number of
    one that I have, in the digits 0 to 9, it shows just that hint. With any other number or word,
    even "the" or "to", it's refused.

## Other rules

### How a slip is taken
- A slip is an ending that's untrue of the court as the real king left it, so there's always one
  right way to say a request, whoever is listening.
- A courtier doesn't notice a slip if they believed what it implies before the request began. It
  still counts as a slip.
- If an ending is wrong about both rank and closeness, a hearer takes up the rank. The tutor names
  both.
- A slip is a clue if believing it would put its subject above the King: that is, above someone who
  is at least level with him, or level with someone who is above him. Each hearer goes by their own
  beliefs, after taking in the earlier endings of the same request.
- A slip about whether two other people are friends is a clue too. Any other slip that raises
  someone, even to the King's level, or makes them his friend, is a promotion. One that lowers them,
  or denies their friendship with the King, is an insult.
- "Level" is a promotion if it leaves its subject higher than when the request began, and an insult
  if lower. If it leaves them where they were, it's a promotion if the other person came down to
  them, and an insult if the other came up.

### What a slip changes
- The subject of a promotion or an insult moves just above, level with or just below the person they
  were compared with, and so passes anyone in between. "Just" is always the same small step, so
  whoever is put just above a person who is just below the King ends up level with him. Nobody moves
  if an earlier ending of the request has already made it true.
- If the slips would undo one another, or cost a hearer a rank that the request declares and that
  they believed when it began, then the listener, the person mentioned or both make room. They move
  from where the slips left them, as little as will make all three ranks hold. That's neither an
  insult nor a promotion, and starts no sulk. It takes a request which gives the hearer no clue, and
  doesn't contradict itself. Otherwise the later ending stands.
- Hearers "think better of" a promotion or an insult that they don't believe once the request is
  over, whether a later ending or a clue undid it. Each such word has one line, in the order spoken,
  after how the words were taken and before any sulks or doubts. It leaves out everyone whose last
  clue this was.
- Hearers don't believe a clue. The first raises the Baker to their own rank, and the second to just
  above it, even if the same request gave him a lower one. Neither lowers him, and a later request
  can move him again. A request gives each hearer at most one, and doubts never fade, even when the
  Baker is put back.
- Only a courtier who hears an insult to themselves sulks, even if they think better of it. That
  lasts an hour and a half, or until you have someone praise them to their face.
- An overheard ending that shows a mistaken belief is marked, so that you don't copy it.

### Corrections
- A correct request that contradicts a hearer puts the people in it back in their true places, for
  that hearer. It restores only them, even if that leaves them misplaced against someone else.
- One line says who "stands corrected". It has those whom the request contradicts and, if it names
  the Baker, those who had him level with or above anyone.

### Obeying and moving
- A courtier obeys unless they noticed a slip in the request, or are sulking. Nobody obeys the
  request that unmasks you.
- `fetch` brings a courtier in, and `dismiss` sends one out. Neither moves the King or the Baker.
  Courtiers also wander while you listen or speak, except those whom you've just named.

### Dialects
- The standard tongue is the same every day, and its five hints in src/lessons.stet give all of it.
- A dialect's number draws its endings like this:
  - Either the vowel shows rank and the tail closeness, or the other way about, in every word.
  - All words share the vowels, which come from a, e, i, o and u.
  - The tails come from -l, -sh, -th, -nd, -st, -ri, -mo and -ya. The pronouns share one set and the
    verbs have another, with no tail in both.
  - "You" is never turned round, though each of the other words may be.
  - The irregular verb is feed, pay, advise, serenade or praise. Apart from its tails, it's like any
    verb.
- Apart from breakfast, the opening gives only a dialect's number, and that it's new and has one
  irregular verb. `words` and `help` give none of it away.
- A dialect's six hints give all of it. The second is about the vowel and the third about the tail,
  whichever shows rank. Only the sixth says which verb is irregular.
- Until all six are taken, `tutor` ends any slips that it goes over with "Take every hint, and I'll
  tell you what the king would say."

### Breakfast
- The standard tongue has the same five lines every day. A dialect has seven different requests,
  which go into the notes in the order spoken:
  - The Queen and the Dowager both speak, and nobody else does. Each asks the King or the other lady
    to feed, pay, advise, serenade or praise the King, the Queen, the Dowager or the Baker, but
    never the listener. That's twelve ways to choose the people, and sixty requests.
  - Any of the sixty can turn up, any of the twelve can come first, and none is there every day.
  - Not every set of seven is served, since few would keep rule 11. Two lines always have a verb
    that's level, and each of the five verbs comes once in the other lines.
  - Some line compares the King with the Queen, and some line compares him with the Dowager. The
    errands need both, and the later talk takes them as known.
- The later talk helps with the errands as if breakfast had been the standard five lines. So it may
  compare the Baker with the King, though a dialect's breakfast already has.

### Typed lines
- Case doesn't matter, and nor do "the", "to", hyphens, commas, full stops, colons, semicolons, `!`,
  `?` or quotes, whether straight or curly. So `hint -1` is `hint 1`. Any other mark is part of a
  word.
- Every character that Unicode counts as white space works as a plain space does.
- An ending that its word can't take, or a request to someone who isn't there, is never heard, and
  isn't a slip. The reply to such an ending lists the word's six, in alphabetical order.
- Only `quit` alone gives up the crown. With more words, even "the" or "to", it's refused and costs
  nothing. `listen` ignores extra words.

### The closing scene
- It shows mistaken ranks, but not mistaken friendships.
- A dialect's table of endings comes between the true friendships and the mistaken ranks. Every row
  is measured as in the standard tongue, even for a word that's turned.
- When the input ends, the game stops with no closing scene.
