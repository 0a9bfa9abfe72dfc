# Notes

## Open questions
- The spec doesn't say what makes an ending a slip once courtiers disagree about rank. Here a slip
  is an ending that's untrue of the court as the real king left it, so there's always one right way
  to say a request, whoever is listening.
- Can a slip spread by gossip? Here it can't, since "a slip affects only those who heard it". A
  courtier who heard one speaks differently, but that changes nobody else's mind.

## Rules that must always hold
1. Every courtier speaks the same grammar, applied to the ranks and friendships that they believe in.
2. My slip affects only those who heard it.
3. The tutor names every ending that I got wrong, and no other, and says what it implied.
4. A courtier who notices my slip takes it as an insult, a promotion or a clue, and speaks
   accordingly.
5. I'm never punished for speaking correctly.
6. I can win any day without a slip, just from what I overhear.
7. A line that the game can't read costs me nothing.
