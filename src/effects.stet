// What an insult or a promotion may do to its subject's rank, for the claims on `Mind.hear`.
part of minds

// Whether the courtier took any word as this kind of news about the person's rank.
spec fn reranks(reading: Reading, person: Person, reactions: [Reaction]) -> Bool {
  any reaction in reactions {
    reaction.reading == reading
      and reaction.implication.person == person
      and reaction.implication.relation is :rank(_)
  }
}

// Whoever was only insulted stands no higher than before, and whoever was only promoted no lower.
spec fn moves_as_taken(person: Person, reactions: [Reaction], was: Int, now: Int) -> Bool {
  match (reranks(:insult, person, reactions), reranks(:promotion, person, reactions)) {
    (true, false) => now <= was
    (false, true) => now >= was
    else => true
  }
}

// A request that could be true, and gives no clue, is never an insult to someone whom it raises.
pub proof fn insults_raise_nobody(
  mind: Mind,
  owner: Person,
  truth: View,
  sentence: Sentence,
  turn: Int,
) {
  require owner != :king and owner != :baker and sentence.request.speaker == :king
  require has_no_usurper(truth) and truth.rank(:baker) <= truth.rank(:king)
  require agrees_with_itself(sentence) and not mind.is_sure()

  claim if mind.after_hearing(owner, truth, sentence, turn) returns (after, :noticed(reactions))
      and after.doubts == mind.doubts {
    every person: Person {
      if reranks(:insult, person, reactions) { after.view.rank(person) <= mind.view.rank(person) }
    }
  }
}
