// Steps in the proofs of the rules in minds_rules.stet. Nothing here is a rule of the game.
part of minds

// The King and the bystanders keep their ranks, and the hearer has no new doubt or sulk.
spec fn moves_only_those_named(before: Mind, after: Mind, sentence: Sentence) -> Bool {
  after.doubts == before.doubts
    and after.sulks_until == before.sulks_until
    and after.view.rank(:king) == before.view.rank(:king)
    and every person: Person {
      is_named(person, sentence) or after.view.rank(person) == before.view.rank(person)
    }
}

// Whether one of the King's pronouns looks up to anyone but the Dowager or the Baker.
spec fn names_a_usurper(sentence: Sentence) -> Bool {
  request = sentence.request
  (sentence.you.standing == :above and request.listener is not :dowager | :baker)
    or (sentence.object.standing == :above and request.object is not :king | :dowager | :baker)
}

spec fn is_all_level(sentence: Sentence) -> Bool {
  every slot: Slot { sentence.ending(slot).standing == :level }
}

// The verb puts the object beyond the listener, on the side of the King where the pronoun has them.
spec fn verb_points_outward(sentence: Sentence) -> Bool {
  sentence.verb.standing == sentence.object.standing and sentence.verb.standing != :level
}

// ---- Taking in the three words

// Nobody is put above the King, and a pronoun that tries to is a clue.
spec fn takes_usurpers_as_clues(
  truth: View,
  before: View,
  after: View,
  sentence: Sentence,
  reactions: [Reaction],
) -> Bool {
  if has_no_usurper(before) {
    has_no_usurper(after)
      and if has_no_usurper(truth) and names_a_usurper(sentence) { has_clue(reactions) }
  }
}

spec fn believes_unless_words_collide(
  after: View,
  sentence: Sentence,
  reactions: [Reaction],
) -> Bool {
  if sentence.request.object != :king and not can_collide(sentence) {
    every reaction in reactions {
      reaction.reading == :clue or reaction.implication.holds_in(after)
    }
  }
}

// Whether the verb could move its object away from where the pronoun put them. A pronoun that looks
// up isn't believed, and a verb that looks down can only take its object further below the King.
spec fn can_collide(sentence: Sentence) -> Bool {
  sentence.object.standing == :level
    or (sentence.object.standing == :below and sentence.verb.standing != :below)
}

// The ranks that slips can't cost a hearer, even before anyone makes room. In a request about the
// King, all three compare the same two people.
spec fn keeps_safe_ranks(before: View, after: View, sentence: Sentence) -> Bool {
  if sentence.request.object == :king {
    if ranks_agree(before, sentence) { ranks_agree(after, sentence) }
  } else {
    (if rank_agrees(before, sentence, :you) { rank_agrees(after, sentence, :you) })
      and if rank_agrees(before, sentence, :object) and verb_points_outward(sentence) {
        rank_agrees(after, sentence, :object)
      }
  }
}

// Everyone has moved as the words were taken, unless `make_room` has to put the object back.
spec fn moves_as_taken_so_far(
  before: View,
  after: View,
  sentence: Sentence,
  reactions: [Reaction],
) -> Bool {
  every person: Person {
    moves_as_taken(person, reactions, before.rank(person), after.rank(person))
      or (person == sentence.request.object
        and is_all_level(sentence)
        and has_undone_word(reactions, after))
  }
}

// There was no clue, and yet a word was undone.
spec fn has_undone_word(reactions: [Reaction], view: View) -> Bool {
  opaque
  (every reaction in reactions { reaction.reading != :clue })
    and any reaction in reactions { not reaction.implication.holds_in(view) }
}

// `Mind.take_in` in a form that proofs can call.
fn Mind.after_word(
  self,
  before: Mind,
  truth: View,
  sentence: Sentence,
  slot: Slot,
) -> (Mind, Reaction?) {
  var mind = copy self
  reaction = mind.take_in(before, truth, sentence, slot)
  (mind, reaction)
}

// Follows a hearer through the three words, for the two claims on `Mind.react` that need help.
proof fn follow_the_words(
  before: Mind,
  after: Mind,
  truth: View,
  sentence: Sentence,
  you: Reaction?,
  object: Reaction?,
  verb: Reaction?,
) {
  spec first = before.after_word(before, truth, sentence, :you)
  spec second = first.0.after_word(before, truth, sentence, :object)
  spec third = second.0.after_word(before, truth, sentence, :verb)
  spec reactions = [you, object, verb].filter_map(reaction => reaction)

  require sentence.request.speaker == :king
  require you == first.1 and object == second.1 and verb == third.1 and after == third.0

  // The verb's reading rests on both earlier words, and is slow to prove along with theirs.
  claim if verb is some(reaction) {
    reaction.reading == due_reading(truth, before.view, sentence, reaction)
  } by {
    cases sentence.you.standing
    cases sentence.verb.standing
  }

  claim moves_as_taken_so_far(before.view, after.view, sentence, reactions)

  spec named = sentence.request
  spec listener_moves_rightly = moves_as_taken(
    named.listener,
    reactions,
    before.view.rank(named.listener),
    after.view.rank(named.listener),
  )
  spec object_moves_rightly = moves_as_taken(
    named.object,
    reactions,
    before.view.rank(named.object),
    after.view.rank(named.object),
  )
  prove every person: Person {
    is_named(person, sentence)
      or moves_as_taken(person, reactions, before.view.rank(person), after.view.rank(person))
  }

  prove listener_moves_rightly by {
    reranks_by_word(you, object, verb, named.listener)
    cases named.object == :king
    cases sentence.you.standing
  }

  prove object_moves_rightly
      or (is_all_level(sentence) and has_undone_word(reactions, after.view)) by {
    reranks_by_word(you, object, verb, named.object)
    prove if not is_all_level(sentence) { object_moves_rightly } by {
      cases sentence.object.standing
      cases sentence.verb.standing
    }

    prove if is_all_level(sentence) and not object_moves_rightly {
      (object is some(undone) and not undone.implication.holds_in(after.view))
        and [you, object, verb].all(word => word?.reading != :clue)
    }
  }
}

spec fn word_reranks(reading: Reading, person: Person, word: Reaction?) -> Bool {
  word is some(reaction)
    and reaction.reading == reading
    and reaction.implication.person == person
    and reaction.implication.relation is :rank(_)
}

proof fn reranks_by_word(you: Reaction?, object: Reaction?, verb: Reaction?, person: Person) {
  claim every reading: Reading {
    reranks(reading, person, [you, object, verb].filter_map(reaction => reaction))
      == (word_reranks(reading, person, you)
        or word_reranks(reading, person, object)
        or word_reranks(reading, person, verb))
  }
}

// ---- Making room

spec fn has_same_friends(before: View, after: View) -> Bool {
  every a: Person {
    every b: Person { after.are_close(a, b) == before.are_close(a, b) }
  }
}

spec fn can_make_room(sentence: Sentence) -> Bool {
  (agrees_with_itself(sentence) or is_all_level(sentence)) and sentence.request.object != :king
}

// An object who was on the wrong side of the King has come just far enough.
spec fn moves_object_to_pronoun(before: View, after: View, sentence: Sentence) -> Bool {
  sentence.request.object != :king
    and (rank_agrees(before, sentence, :object)
      or verb_points_outward(sentence)
      or (after.rank(sentence.request.object) - after.rank(:king)).abs() <= 1)
}

// Whoever a pronoun moved ends up on the side of the King where it put them. An object whom only
// the verb moved goes back toward where they began, and no farther.
proof fn making_room_moves_as_taken(
  truth: View,
  before: View,
  sentence: Sentence,
  reactions: [Reaction],
  undone: View,
  after: View,
) {
  require reacts_rightly(truth, before, sentence, reactions)
  require every reaction in reactions { reaction.reading != :clue }
  require every reaction in reactions { is_settled(reaction, reactions, undone) }
  require keeps_safe_ranks(before, undone, sentence)
  require needs_room(before, undone, sentence, reactions)
  require sentence.request.object != :king
  require ranks_agree(after, sentence) and moves_object_to_pronoun(undone, after, sentence)
  require after.rank(:king) == before.rank(:king) and undone.rank(:king) == before.rank(:king)
  require is_all_level(sentence) or every person: Person {
    moves_as_taken(person, reactions, before.rank(person), undone.rank(person))
  }

  claim every person: Person {
    moves_as_taken(person, reactions, before.rank(person), after.rank(person))
  }
}

// ---- The whole request

proof fn believed_insults_raise_nobody(
  truth: View,
  before: View,
  sentence: Sentence,
  reactions: [Reaction],
  after: View,
) {
  require reacts_rightly(truth, before, sentence, reactions)
  require agrees_with_itself(sentence)
    and has_no_usurper(truth)
    and truth.rank(:baker) <= truth.rank(:king)
  require every reaction in reactions {
    reaction.reading != :clue and reaction.implication.holds_in(after)
  }

  require after.rank(:king) == before.rank(:king)
  require every person: Person {
    moves_as_taken(person, reactions, before.rank(person), after.rank(person))
  }

  claim every person: Person {
    if reranks(:insult, person, reactions) { after.rank(person) <= before.rank(person) }
  }
}
