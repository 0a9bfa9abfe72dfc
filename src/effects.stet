// What an insult or a promotion may do to its subject's rank, for the claims on `Mind.hear`.
part of minds

// Whether the courtier took any word as this kind of news about the person's rank.
spec fn reranks(reading: Reading, person: Person, reactions: [Reaction]) -> Bool {
  any reaction in reactions {
    reaction.reading == reading
      and reaction.implication.person == person
      and reaction.implication.relation is :rank(_)
  }
}

// Whoever was only insulted stands no higher than before, and whoever was only promoted no lower.
// Only words about rank count as either.
spec fn moves_as_taken(person: Person, reactions: [Reaction], was: Int, now: Int) -> Bool {
  opaque
  match (reranks(:insult, person, reactions), reranks(:promotion, person, reactions)) {
    (true, false) => now <= was
    (false, true) => now >= was
    else => true
  }
}

// A request that could be true, and gives no clue, is never an insult to someone whom it raises.
pub proof fn insults_raise_nobody(
  mind: Mind,
  owner: Person,
  truth: View,
  sentence: Sentence,
  turn: Int,
) {
  require owner != :king and owner != :baker and sentence.request.speaker == :king
  require has_no_usurper(truth) and truth.rank(:baker) <= truth.rank(:king)
  require agrees_with_itself(sentence) and not mind.is_sure()

  claim if mind.after_hearing(owner, truth, sentence, turn) returns (after, :noticed(reactions))
      and after.doubts == mind.doubts {
    every person: Person {
      if reranks(:insult, person, reactions) { after.view.rank(person) <= mind.view.rank(person) }
    }
  }

  if mind.after_hearing(owner, truth, sentence, turn) returns (after, :noticed(reactions))
      and after.doubts == mind.doubts {
    believed_insults_raise_nobody(truth, mind.view, sentence, reactions, after.view)
  }
}

// The rest of this file is steps in the proofs of those rules.

spec fn word_reranks(reading: Reading, person: Person, word: Reaction?) -> Bool {
  word is some(reaction)
    and reaction.reading == reading
    and reaction.implication.person == person
    and reaction.implication.relation is :rank(_)
}

proof fn reranks_by_word(you: Reaction?, object: Reaction?, verb: Reaction?, person: Person) {
  claim every reading: Reading {
    reranks(reading, person, [you, object, verb].filter_map(reaction => reaction))
      == (word_reranks(reading, person, you)
        or word_reranks(reading, person, object)
        or word_reranks(reading, person, verb))
  }
}

// A word for "you" or "me" is about the listener, and any other is about the object.
spec fn has_right_subjects(sentence: Sentence, reactions: [Reaction]) -> Bool {
  request = sentence.request
  every reaction in reactions {
    reaction.implication.person
      == if reaction.slot == :you or request.object == :king {
        request.listener
      } else {
        request.object
      }
  }
}

// The reactions are the ones that the rules ask for.
spec fn are_due(truth: View, before: View, sentence: Sentence, reactions: [Reaction]) -> Bool {
  sentence.request.speaker == :king
    and notices_rightly(truth, before, sentence, reactions)
    and has_right_subjects(sentence, reactions)
    and every reaction in reactions {
      reaction.reading == due_reading(truth, before, sentence, reaction)
    }
}

// The ranks that slips can't cost a hearer, even before anyone makes room. In a request about the
// King, all three compare the same two people.
spec fn keeps_safe_ranks(before: View, after: View, sentence: Sentence) -> Bool {
  if sentence.request.object == :king {
    if ranks_agree(before, sentence) { ranks_agree(after, sentence) }
  } else {
    (if rank_agrees(before, sentence, :you) { rank_agrees(after, sentence, :you) })
      and if rank_agrees(before, sentence, :object) and verb_points_outward(sentence) {
        rank_agrees(after, sentence, :object)
      }
  }
}

// The verb puts the object beyond the listener, on the side of the King where the pronoun has them.
spec fn verb_points_outward(sentence: Sentence) -> Bool {
  sentence.verb.standing == sentence.object.standing and sentence.verb.standing != :level
}

// An object who was on the wrong side of the King has come just far enough.
spec fn moves_object_to_pronoun(before: View, after: View, sentence: Sentence) -> Bool {
  sentence.request.object != :king
    and (rank_agrees(before, sentence, :object)
      or verb_points_outward(sentence)
      or (after.rank(sentence.request.object) - after.rank(:king)).abs() <= 1)
}

// Whoever a pronoun moved ends up on the side of the King where it put them. An object whom only
// the verb moved goes back toward where they began, and no farther.
proof fn making_room_moves_as_taken(
  truth: View,
  before: View,
  sentence: Sentence,
  reactions: [Reaction],
  undone: View,
  after: View,
) {
  require are_due(truth, before, sentence, reactions)
  require every reaction in reactions { reaction.reading != :clue }
  require every reaction in reactions { is_settled(reaction, reactions, undone) }
  require keeps_safe_ranks(before, undone, sentence)
  require needs_room(before, undone, sentence, reactions)
  require sentence.request.object != :king
  require ranks_agree(after, sentence) and moves_object_to_pronoun(undone, after, sentence)
  require after.rank(:king) == before.rank(:king) and undone.rank(:king) == before.rank(:king)
  require is_all_level(sentence) or every person: Person {
    moves_as_taken(person, reactions, before.rank(person), undone.rank(person))
  }

  claim every person: Person {
    moves_as_taken(person, reactions, before.rank(person), after.rank(person))
  }
}

proof fn believed_insults_raise_nobody(
  truth: View,
  before: View,
  sentence: Sentence,
  reactions: [Reaction],
  after: View,
) {
  require are_due(truth, before, sentence, reactions)
  require agrees_with_itself(sentence)
    and has_no_usurper(truth)
    and truth.rank(:baker) <= truth.rank(:king)
  require every reaction in reactions {
    reaction.reading != :clue and reaction.implication.holds_in(after)
  }

  require after.rank(:king) == before.rank(:king)
  require every person: Person {
    moves_as_taken(person, reactions, before.rank(person), after.rank(person))
  }

  claim every person: Person {
    if reranks(:insult, person, reactions) { after.rank(person) <= before.rank(person) }
  }
}

spec fn is_all_level(sentence: Sentence) -> Bool {
  every slot: Slot { sentence.ending(slot).standing == :level }
}

// There was no clue, and yet a word was undone.
spec fn has_undone_word(reactions: [Reaction], view: View) -> Bool {
  opaque
  (every reaction in reactions { reaction.reading != :clue })
    and any reaction in reactions { not reaction.implication.holds_in(view) }
}
