# Notes

## Open questions
None.

## Rules that must always hold
1. Every courtier speaks the same grammar, applied to the ranks and friendships that they believe in.
2. My slip affects only those who heard it.
3. The tutor names every ending that I got wrong, and no other, and says what it implied.
4. A courtier who notices my slip takes it as an insult, a promotion or a clue, and speaks
   accordingly.
5. I'm never punished for speaking correctly.
6. In any dialect, I can win any day without a slip or a hint, just from what I overhear.
7. A line that the game can't read costs me nothing.
8. Until a courtier unmasks me, they never believe that anyone outranks the King but the Dowager or
   the Baker, whatever I say.
9. Everyone in the room hears my request. If its endings could all be true, and it gives a hearer no
   clue, they end up believing every promotion and insult that the screen reports of them.
10. A courtier whose rank I only insult doesn't rise for it, and one whose rank I only promote
    doesn't fall. Being made my friend says nothing about rank, and excuses nobody from making room.
11. Whoever unmasks me is in the room.
12. Short of unmasking me, a hearer ends up believing every promotion and insult that the screen
    reports of them, except just those that it says they think better of.
13. A request that could be true, and gives a hearer no clue, never talks them out of a rank that it
    declares.
14. On any day, breakfast settles the dialect. Given what the tutor says of the King, the Queen, the
    Dowager and the Baker, every dialect that fits its lines spells every request the same way.
15. A dialect changes only how things are said. The court takes each request just as it takes one
    that declares the same things in the standard tongue.
16. The seed alone decides the requests at a dialect's breakfast, and their order.
17. Whatever is said at breakfast, and whatever I type, the court, the errands and all the later
    talk are those of the same seed in the standard tongue.
18. Everyone who hears a correct request that names the Baker then believes that he ranks below
    everyone else.
19. Only `hint` alone ever counts as a hint, or shows one that I haven't taken.
20. The options that an opening gives play that same day again, word for word.

## Other rules
- Without `--dialect`, the court speaks the standard tongue, which is the same every day. Its five
  hints in src/lessons.stet give all of it.
- A dialect's number alone decides it. It keeps the stems, the word order and the two people whom
  each word compares, and an ending is still a vowel and then a tail. The number draws the rest:
  - Either the vowel shows rank and the tail closeness, or the other way about, in every word.
  - All words share the vowels, which come from a, e, i, o and u.
  - The tails come from -l, -sh, -th, -nd, -st, -ri, -mo and -ya. The pronouns share one set and the
    verbs have another, with no tail in both.
  - "Me", "him or her" and the verbs may each be turned round, so that above and below change
    places. "You" never is.
  - One of feed, pay, advise, serenade and praise is irregular. It takes the pronouns' tails, and is
    otherwise like any verb.
- The opening gives a dialect's number, and says that it's new and has one irregular verb, and no
  more. `words` and `help` are the same as in the standard tongue.
- The standard tongue has the same five lines of breakfast every day. A dialect has seven different
  requests, which go into the notes in the order spoken:
  - The Queen and the Dowager both speak, and nobody else does. Each asks the King or the other lady
    to feed, pay, advise, serenade or praise the King, the Queen, the Dowager or the Baker, but
    never the listener. That's twelve ways to choose the people, and sixty requests.
  - Any of the sixty can turn up, any of the twelve can come first, and none is there every day.
  - Not every set of seven is served, since few would keep rule 14. Two lines always have a verb
    that's level, and each of the five verbs comes once in the other lines.
  - Some line compares the King with the Queen, and some line compares him with the Dowager. The
    errands need both, and the later talk takes them as known.
- The later talk helps with the errands as if breakfast had been the standard five lines. So it may
  compare the Baker with the King, though a dialect's breakfast already has.
- A dialect has six hints, which give all of it. The second is about the vowel and the third about
  the tail, whichever shows rank. Only the sixth says which verb is irregular.
- In a dialect, `tutor` leaves out the king's sentences until all six hints are taken. If it has any
  slips to go over, it ends instead with "Take every hint, and I'll tell you what the king would
  say."
- A dialect's closing scene has a table of its endings, between the true friendships and the
  mistaken ranks. Every row is measured as in the standard tongue, even for a word that's turned.
- A slip is an ending that's untrue of the court as the real king left it, so there's always one
  right way to say a request, whoever is listening.
- A slip never spreads by gossip. A courtier who heard one speaks differently, but that changes
  nobody else's mind.
- A slip is a clue if believing it would put its subject above the King: that is, above someone who
  is at least level with him, or level with someone who is above him. Each hearer goes by their own
  beliefs, after taking in the earlier endings of the same request.
- A slip about whether two other people are friends is a clue too. Any other slip that raises
  someone, even to the King's level, or makes them his friend, is a promotion. One that lowers them,
  or denies their friendship with the King, is an insult.
- Whether a hearer notices an ending goes by what they believed before the request began.
- "Level" is a promotion if it leaves its subject higher than when the request began, and an insult
  if lower. If it leaves them where they were, it's a promotion if the other person came down to
  them, and an insult if the other came up.
- If an ending is wrong about both rank and closeness, a hearer takes up the rank. The tutor names
  both.
- Hearers believe a promotion or an insult. Its subject moves just above, level with or just below
  the person they were compared with, and so passes anyone in between. "Just" is always the same
  small step, so whoever is put just above a person who is just below the King ends up level with
  him. Nobody moves if an earlier ending of the request has already made it true.
- If the slips would undo one another, or cost a hearer a rank that the request declares and that
  they believed when it began, then the listener, the person mentioned or both make room. They move
  from where the slips left them, as little as will make all three ranks hold. That's neither an
  insult nor a promotion, and starts no sulk. It takes a request which gives the hearer no clue, and
  doesn't contradict itself. Otherwise the later ending stands.
- Hearers "think better of" a promotion or an insult that they don't believe once the request is
  over, whether a later ending or a clue undid it. Each such word has one line, in the order spoken,
  after how the words were taken and before any sulks or doubts. It leaves out everyone whose last
  clue this was. An insult stings even if it doesn't last.
- Hearers don't believe a clue. The first raises the Baker to their own rank, and the second to just
  above it, even if the same request gave him a lower one. Neither lowers him, and a later request
  can move him again. A request gives each hearer at most one, and doubts never fade.
- A courtier who already believes what a slip implies doesn't notice it. It still counts as a slip.
- A faultless request that contradicts a hearer puts the people in it back in their true places, for
  that hearer, at no cost. It restores only them, even if that leaves them misplaced against someone
  else.
- A correct request about the Baker puts him back in his true place for every hearer, and their
  doubts stay. If it doesn't contradict them, nobody else moves. Those who had him level with or
  above anyone "stand corrected", in the same line as those whom it contradicts.
- A courtier obeys unless they noticed a slip in the request, or are sulking. Nobody obeys the
  request that unmasks you.
- Only a courtier who hears an insult to themselves sulks. That lasts an hour and a half, or until
  you have someone praise them to their face.
- `fetch` brings a courtier in, and `dismiss` sends one out. Neither moves the King or the Baker.
  Courtiers also wander while you listen or speak, except those whom you've just named.
- An overheard ending that shows a mistaken belief is marked, so that you don't copy it.
- An ending that its word can't take, or a request to someone who isn't there, is never heard, and
  isn't a slip. The reply to such an ending lists the word's six, in alphabetical order.
- Case doesn't matter, and nor do "the", "to", hyphens, commas, full stops, colons, semicolons, `!`,
  `?` or quotes, whether straight or curly. Any other mark is part of a word.
- Every character that Unicode counts as white space works as a plain space does.
- Only `quit` alone gives up the crown. With more words, even "the" or "to", it's refused and costs
  nothing. `listen` ignores extra words.
- `hint` and the number of a hint that's been taken, in the digits 0 to 9, shows just that hint.
  With any other number or word, even "the" or "to", it's refused and costs nothing. Marks are
  ignored as in any line, so `hint -1` is `hint 1`.
- The closing scene shows mistaken ranks, but not mistaken friendships.
- When the input ends, the game stops with no closing scene. Nothing is saved.
