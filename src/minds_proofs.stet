// Steps in the proofs of the rules in minds_rules.stet. Nothing here is a rule of the game.
part of minds

spec fn ranks_agree(view: View, sentence: Sentence) -> Bool {
  every slot: Slot { rank_agrees(view, sentence, slot) }
}

// Whether one of the King's pronouns looks up to anyone but the Dowager or the Baker.
spec fn names_a_usurper(sentence: Sentence) -> Bool {
  request = sentence.request
  (sentence.you.standing == :above and request.listener is not :dowager | :baker)
    or (sentence.object.standing == :above and request.object is not :king | :dowager | :baker)
}

spec fn is_all_level(sentence: Sentence) -> Bool {
  every slot: Slot { sentence.ending(slot).standing == :level }
}

// The verb puts the object beyond the listener, on the side of the King where the pronoun has them.
spec fn verb_points_outward(sentence: Sentence) -> Bool {
  sentence.verb.standing == sentence.object.standing and sentence.verb.standing != :level
}

// ---- Taking in the three words

// Whether the verb could move its object away from where the pronoun put them. A pronoun that looks
// up isn't believed, and a verb that looks down can only take its object further below the King.
spec fn can_collide(sentence: Sentence) -> Bool {
  sentence.object.standing == :level
    or (sentence.object.standing == :below and sentence.verb.standing != :below)
}

// The ranks that slips can't cost a hearer, even before anyone makes room. In a request about the
// King, all three compare the same two people.
spec fn keeps_safe_ranks(before: View, after: View, sentence: Sentence) -> Bool {
  if sentence.request.object == :king {
    if ranks_agree(before, sentence) { ranks_agree(after, sentence) }
  } else {
    (if rank_agrees(before, sentence, :you) { rank_agrees(after, sentence, :you) })
      and if rank_agrees(before, sentence, :object) and verb_points_outward(sentence) {
        rank_agrees(after, sentence, :object)
      }
  }
}

// There was no clue, and yet a word was undone.
spec fn has_undone_word(reactions: [Reaction], view: View) -> Bool {
  opaque
  (every reaction in reactions { reaction.reading != :clue })
    and any reaction in reactions { not reaction.implication.holds_in(view) }
}

spec fn word_reranks(reading: Reading, person: Person, word: Reaction?) -> Bool {
  word is some(reaction)
    and reaction.reading == reading
    and reaction.implication.person == person
    and reaction.implication.relation is :rank(_)
}

proof fn reranks_by_word(you: Reaction?, object: Reaction?, verb: Reaction?, person: Person) {
  claim every reading: Reading {
    reranks(reading, person, [you, object, verb].filter_map(reaction => reaction))
      == (word_reranks(reading, person, you)
        or word_reranks(reading, person, object)
        or word_reranks(reading, person, verb))
  }
}

// ---- Making room

// How far the listener and the object have moved, between them.
spec fn distance(before: View, after: View, sentence: Sentence) -> Int {
  request = sentence.request
  (after.rank(request.listener) - before.rank(request.listener)).abs()
    + (after.rank(request.object) - before.rank(request.object)).abs()
}

// An object who was on the wrong side of the King has come just far enough.
spec fn moves_object_to_pronoun(before: View, after: View, sentence: Sentence) -> Bool {
  sentence.request.object != :king
    and (rank_agrees(before, sentence, :object)
      or verb_points_outward(sentence)
      or (after.rank(sentence.request.object) - after.rank(:king)).abs() <= 1)
}

// Whoever a pronoun moved ends up on the side of the King where it put them. An object whom only
// the verb moved goes back toward where they began, and no farther.
proof fn making_room_moves_as_taken(
  truth: View,
  before: View,
  sentence: Sentence,
  reactions: [Reaction],
  undone: View,
  after: View,
) {
  require reacts_rightly(truth, before, sentence, reactions)
  require every reaction in reactions { reaction.reading != :clue }
  require every reaction in reactions { is_settled(reaction, reactions, undone) }
  require keeps_safe_ranks(before, undone, sentence)
  require needs_room(before, undone, sentence, reactions)
  require sentence.request.object != :king
  require ranks_agree(after, sentence) and moves_object_to_pronoun(undone, after, sentence)
  require after.rank(:king) == before.rank(:king) and undone.rank(:king) == before.rank(:king)
  require is_all_level(sentence) or every person: Person {
    moves_as_taken(person, reactions, before.rank(person), undone.rank(person))
  }

  claim every person: Person {
    moves_as_taken(person, reactions, before.rank(person), after.rank(person))
  }
}

// ---- The whole request

proof fn believed_insults_raise_nobody(
  truth: View,
  before: View,
  sentence: Sentence,
  reactions: [Reaction],
  after: View,
) {
  require reacts_rightly(truth, before, sentence, reactions)
  require agrees_with_itself(sentence)
    and has_no_usurper(truth)
    and truth.rank(:baker) <= truth.rank(:king)
  require every reaction in reactions {
    reaction.reading != :clue and reaction.implication.holds_in(after)
  }

  require after.rank(:king) == before.rank(:king)
  require every person: Person {
    moves_as_taken(person, reactions, before.rank(person), after.rank(person))
  }

  claim every person: Person {
    if reranks(:insult, person, reactions) { after.rank(person) <= before.rank(person) }
  }
}
