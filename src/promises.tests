// Tries a whole turn's promises on generated days.
import ./grammar { inflect }

test "the rules hold through a day of careless play" (seed: u32, moves: List<Move>) {
  var game = Game.new(seed)
  for move in moves {
    sentence = game.sentence_for(move)
    line = walk_for(edit game, move)
    if game.is_over() { break }

    before = copy game
    reply = reply_to(edit game, line)
    expect game.court.truth == before.court.truth

    // Whatever was overheard is what its speaker believes, and reached the screen.
    for note in game.notes[before.notes.size..] {
      request = note.sentence.request
      expect note.sentence == inflect(game.court.mind(request.speaker).view, request)
      expect reply.contains(words.spell(game.dialect, note.sentence))
    }

    is_slip = sentence is some(said)
      and said.request.listener != :baker
      and said != inflect(game.court.truth, said.request)
    expect reply.contains("The tutor whispers") == is_slip
    for person in Person.all {
      (was, now) = (before.court.mind(person), game.court.mind(person))
      if not before.court.is_in_earshot(person) { expect now == was }
      if not is_slip {
        expect now.doubts == was.doubts and now.sulks_until <= was.sulks_until
      }
    }

    if game.is_over() { break }
  }
}
