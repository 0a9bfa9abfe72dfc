// What a whole turn promises the player, for the claims on `Game.respond`.
part of game

// The notebook has only grown. Each new note is from a courtier who was there when the turn began,
// and shows the beliefs that they ended it with.
spec fn overhears_faithfully(before: Game, after: Game) -> Bool {
  after.breakfast == before.breakfast
    and before.notes.is_prefix_of(after.notes)
    and every at in before.notes.size..after.notes.size {
      is_present(before.court, after.notes[at].sentence.request.speaker)
        and is_faithful(after.notes[at], after.court)
    }
}

// No slip is counted, it takes a quarter of an hour at most, and no courtier is any the worse.
spec fn goes_unpunished(before: Game, after: Game) -> Bool {
  after.faulty_sentences == before.faulty_sentences
    and after.turn <= before.turn + 1
    and after.has_quit == before.has_quit
    and every person: Person {
      is_no_worse(before.court.mind(person), after.court.mind(person), before.court.truth)
    }
}

// The list has the same errands. Those that ask for this are now done, and the rest are as they
// were.
spec fn ticks_off(request: Request, before: [Errand], after: [Errand]) -> Bool {
  after.size == before.size and every at in 0..before.size {
    after[at].request == before[at].request
      and after[at].is_done == (before[at].is_done or before[at].request == request)
  }
}

// Whether the courtier is here, and isn't sulking.
spec fn is_willing(game: Game, person: Person) -> Bool {
  is_present(game.court, person) and game.court.mind(person).sulks_until <= game.turn
}

// If this turn gave a courtier their last clue, then they were in the room, everyone is still where
// they were, and no errand got done.
spec fn stops_at_unmasking(before: Game, after: Game) -> Bool {
  every accuser: Person {
    if before.court.mind(accuser).doubts < certainty <= after.court.mind(accuser).doubts {
      is_present(after.court, accuser)
        and after.errands == before.errands
        and every person: Person { after.court.room_of(person) == before.court.room_of(person) }
    }
  }
}

spec fn is_lookup(command: Command) -> Bool {
  command is :look | :notes(_) | :errands | :tutor | :vocabulary | :hint | :reread_hint(_) | :help
}
