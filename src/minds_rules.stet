// The terms in which claims say what a request does to a hearer. They're written from NOTES.md, and
// repeat the code in minds.stet on purpose, so that one mistake can't change both.
part of minds

// ---- A correct request

spec fn takes_no_offense(before: Mind, after: Mind, truth: View, impression: Impression) -> Bool {
  impression is not :noticed(_)
    and after.sulks_until == before.sulks_until
    and is_no_worse(before, after, truth)
}

// The courtier has no new doubt or sulk. Anyone who has moved is in their true place, though that
// may be wrong against someone who is still misplaced. Any friendship that has changed is now true.
pub spec fn is_no_worse(before: Mind, after: Mind, truth: View) -> Bool {
  after.doubts == before.doubts
    and (after.sulks_until == before.sulks_until or after.sulks_until == 0)
    and every a: Person {
      (after.view.rank(a) == before.view.rank(a) or after.view.rank(a) == truth.rank(a))
        and every b: Person {
          after.view.are_close(a, b) == before.view.are_close(a, b)
            or after.view.are_close(a, b) == truth.are_close(a, b)
        }
    }
}

// The courtier has the same beliefs and doubts, and the same mood unless a sulk has been ended.
pub spec fn is_no_more_upset(before: Mind, after: Mind) -> Bool {
  after.view == before.view
    and after.doubts == before.doubts
    and (after.sulks_until == before.sulks_until or after.sulks_until == 0)
}

// The view agrees with the request, and has the Baker last if it's about him.
pub spec fn is_convinced(view: View, sentence: Sentence) -> Bool {
  is_grammatical(view, sentence) and (sentence.request.object != :baker or has_baker_last(view))
}

// The request contradicts the view, or names a Baker whom it doesn't have last.
spec fn needs_correcting(view: View, sentence: Sentence) -> Bool {
  not is_grammatical(view, sentence)
    or (sentence.request.object == :baker and not has_baker_last(view))
}

// No rank or friendship has changed, but for the Baker's rank if the request is about him.
spec fn moves_only_named_baker(before: View, after: View, sentence: Sentence) -> Bool {
  every a: Person {
    (after.rank(a) == before.rank(a) or (a == :baker and sentence.request.object == :baker))
      and every b: Person { after.are_close(a, b) == before.are_close(a, b) }
  }
}

// ---- Which slips are noticed

// The reactions are the ones that the rules ask for.
spec fn reacts_rightly(
  truth: View,
  before: View,
  sentence: Sentence,
  reactions: [Reaction],
) -> Bool {
  sentence.request.speaker == :king
    and notices_rightly(truth, before, sentence, reactions)
    and (every reaction in reactions { has_right_subject(sentence, reaction) })
    and every reaction in reactions {
      reaction.reading == due_reading(truth, before, sentence, reaction)
    }
}

// There's one reaction to each word that stands out, in the order that they were spoken.
spec fn notices_rightly(
  truth: View,
  before: View,
  sentence: Sentence,
  reactions: [Reaction],
) -> Bool {
  (every slot: Slot {
    (any reaction in reactions { reaction.slot == slot })
      == stands_out(truth, before, sentence, slot)
  })
    and (every at in 1..reactions.size { Int(reactions[at - 1].slot) < Int(reactions[at].slot) })
    and every reaction in reactions { is_due(truth, before, sentence, reaction) }
}

spec fn stands_out(truth: View, before: View, sentence: Sentence, slot: Slot) -> Bool {
  rank_stands_out(truth, before, sentence, slot) or bond_stands_out(truth, before, sentence, slot)
}

// Half of an ending stands out if it's untrue, and the hearer didn't already believe it.
spec fn rank_stands_out(truth: View, before: View, sentence: Sentence, slot: Slot) -> Bool {
  said = sentence.ending(slot).standing
  said != expected_ending(truth, sentence.request, slot).standing
    and said != expected_ending(before, sentence.request, slot).standing
}

spec fn bond_stands_out(truth: View, before: View, sentence: Sentence, slot: Slot) -> Bool {
  said = sentence.ending(slot).closeness
  said != expected_ending(truth, sentence.request, slot).closeness
    and said != expected_ending(before, sentence.request, slot).closeness
}

// A hearer takes up a word's rank if that stands out, and otherwise its closeness.
spec fn is_due(truth: View, before: View, sentence: Sentence, reaction: Reaction) -> Bool {
  is_implied_by(reaction.implication, sentence, reaction.slot)
    and (reaction.implication.relation is :rank(_))
      == rank_stands_out(truth, before, sentence, reaction.slot)
}

// A word for "you" or "me" is about the listener, and any other is about the object.
spec fn has_right_subject(sentence: Sentence, reaction: Reaction) -> Bool {
  request = sentence.request
  reaction.implication.person
    == if reaction.slot == :you or request.object == :king {
      request.listener
    } else {
      request.object
    }
}

// ---- How a slip is taken

// A slip about rank is a clue if it would lift its subject over the King. Otherwise it's a
// promotion or an insult, by whether it has them higher or lower against the other person than the
// hearer did. But if "level" moves them, what counts is which way.
spec fn due_reading(truth: View, before: View, sentence: Sentence, reaction: Reaction) -> Reading {
  person = reaction.implication.person
  other = reaction.implication.other
  match reaction.implication.relation {
    :bond(closeness) => {
      if other != :king { :clue } else if closeness == :close { :promotion } else { :insult }
    }
    :rank(said) => {
      base: Standing = if other == :king {
        :level
      } else {
        listener_standing(truth, before, sentence)
      }

      level = if other == :king { before.rank(:king) } else { shared_rank(truth, before, sentence) }
      if height(base) + height(said) > 0 {
        :clue
      } else if said == :level and level != before.rank(person) {
        if level > before.rank(person) { :promotion } else { :insult }
      } else if height(said) > height(before.tie(person, other).standing) {
        :promotion
      } else {
        :insult
      }
    }
  }
}

spec fn height(standing: Standing) -> Int {
  match standing {
    :above => 1
    :level => 0
    :below => -1
  }
}

// Where the hearer has the listener against the King, once they've taken in the word for "you".
spec fn listener_standing(truth: View, before: View, sentence: Sentence) -> Standing {
  if rank_stands_out(truth, before, sentence, :you) and sentence.you.standing != :above {
    sentence.you.standing
  } else {
    before.tie(sentence.request.listener, :king).standing
  }
}

// The rank at which the object ends up, if the verb makes them level with the listener.
spec fn shared_rank(truth: View, before: View, sentence: Sentence) -> Int {
  if rank_stands_out(truth, before, sentence, :you) and sentence.you.standing != :above {
    before.rank(:king) + height(sentence.you.standing)
  } else if rank_stands_out(truth, before, sentence, :object)
      and sentence.you.standing == :level
      and sentence.object.standing == :level {
    before.rank(:king)
  } else {
    before.rank(sentence.request.listener)
  }
}

spec fn insults(person: Person, reactions: [Reaction]) -> Bool {
  any reaction in reactions {
    reaction.reading == :insult and reaction.implication.person == person
  }
}

spec fn has_clue(reactions: [Reaction]) -> Bool { reactions.any(each => each.reading == :clue) }

// ---- What a slip changes

// A slip moves only those whom the request names. A clue isn't believed, and moves only the Baker.
spec fn moves_no_bystander(
  before: Mind,
  after: Mind,
  sentence: Sentence,
  reactions: [Reaction],
) -> Bool {
  every person: Person {
    after.view.rank(person) == before.view.rank(person)
      or (is_named(person, sentence) and reactions.any(each => each.reading != :clue))
      or (person == :baker and after.doubts > before.doubts)
  }
}

spec fn is_named(person: Person, sentence: Sentence) -> Bool {
  person == sentence.request.listener or person == sentence.request.object
}

// Only a later word can undo a promotion or an insult, or a clue that moves the Baker.
spec fn believes_unless_undone(before: Mind, after: Mind, reactions: [Reaction]) -> Bool {
  every reaction in reactions {
    is_settled(reaction, reactions, after.view)
      or (after.doubts > before.doubts and is_about_rank_of(reaction.implication, :baker))
  }
}

// A promotion or an insult is believed, unless a later word gave the same person another rank.
spec fn is_settled(reaction: Reaction, reactions: [Reaction], view: View) -> Bool {
  reaction.reading == :clue or reaction.implication.holds_in(view) or any later in reactions {
    Int(later.slot) > Int(reaction.slot)
      and later.reading != :clue
      and later.implication.person == reaction.implication.person
      and later.implication.relation is :rank(_)
      and reaction.implication.relation is :rank(_)
      and later.implication != reaction.implication
  }
}

spec fn is_about_rank_of(implication: Implication, person: Person) -> Bool {
  implication.relation is :rank(_) and (implication.person == person or implication.other == person)
}

// An insult to someone's rank doesn't raise them, and a promotion in rank doesn't lower them. Only
// a word that's taken the opposite way can outweigh one, or a clue that moves the Baker.
spec fn moves_everyone_as_taken(before: Mind, after: Mind, reactions: [Reaction]) -> Bool {
  every person: Person {
    moves_as_taken(person, reactions, before.view.rank(person), after.view.rank(person))
      or (person == :baker and after.doubts > before.doubts)
  }
}

// Whoever was only insulted stands no higher than before, and whoever was only promoted no lower.
// Only words about rank count as either.
spec fn moves_as_taken(person: Person, reactions: [Reaction], was: Int, now: Int) -> Bool {
  opaque
  match (reranks(:insult, person, reactions), reranks(:promotion, person, reactions)) {
    (true, false) => now <= was
    (false, true) => now >= was
    else => true
  }
}

// Whether the courtier took any word as this kind of news about the person's rank.
spec fn reranks(reading: Reading, person: Person, reactions: [Reaction]) -> Bool {
  any reaction in reactions {
    reaction.reading == reading
      and reaction.implication.person == person
      and reaction.implication.relation is :rank(_)
  }
}

// The first clue brings the Baker at least level with the hearer, and the second above them.
spec fn hedges_on_baker(mind: Mind, owner: Person) -> Bool {
  mind.view.rank(:baker) >= mind.view.rank(owner) + if mind.doubts == 1 { 0 } else { 1 }
}

// ---- A request that could be true, and gives no clue

spec fn believes_all(view: View, reactions: [Reaction]) -> Bool {
  every reaction in reactions { reaction.implication.holds_in(view) }
}

// The request hasn't cost the hearer a rank that it declares.
spec fn keeps_declared_ranks(before: View, after: View, sentence: Sentence) -> Bool {
  every slot: Slot {
    if rank_agrees(before, sentence, slot) { rank_agrees(after, sentence, slot) }
  }
}

spec fn rank_agrees(view: View, sentence: Sentence, slot: Slot) -> Bool {
  sentence.ending(slot).standing == expected_ending(view, sentence.request, slot).standing
}

spec fn ranks_agree(view: View, sentence: Sentence) -> Bool {
  every slot: Slot { rank_agrees(view, sentence, slot) }
}

// No other way to make all three ranks hold would move the listener and the object less.
spec fn is_smallest_shift(before: View, after: View, sentence: Sentence) -> Bool {
  every other: View {
    if ranks_agree(other, sentence) and other.rank(:king) == after.rank(:king) {
      distance(before, after, sentence) <= distance(before, other, sentence)
    }
  }
}

// How far the listener and the object have moved, between them.
spec fn distance(before: View, after: View, sentence: Sentence) -> Int {
  request = sentence.request
  (after.rank(request.listener) - before.rank(request.listener)).abs()
    + (after.rank(request.object) - before.rank(request.object)).abs()
}

// A request that could be true, and gives no clue, is never an insult to someone whom it raises.
pub proof fn insults_raise_nobody(
  mind: Mind,
  owner: Person,
  truth: View,
  sentence: Sentence,
  turn: Int,
) {
  require owner != :king and owner != :baker and sentence.request.speaker == :king
  require has_no_usurper(truth) and truth.rank(:baker) <= truth.rank(:king)
  require agrees_with_itself(sentence) and not mind.is_sure()

  claim if mind.after_hearing(owner, truth, sentence, turn) returns (after, :noticed(reactions))
      and after.doubts == mind.doubts {
    every person: Person {
      if reranks(:insult, person, reactions) { after.view.rank(person) <= mind.view.rank(person) }
    }
  }

  if mind.after_hearing(owner, truth, sentence, turn) returns (after, :noticed(reactions))
      and after.doubts == mind.doubts {
    believed_insults_raise_nobody(truth, mind.view, sentence, reactions, after.view)
  }
}

// ---- What no request changes

// Until they're sure of the swap, a courtier leaves the King in his true place, and unusurped.
pub spec fn is_loyal(mind: Mind, truth: View) -> Bool {
  mind.is_sure() or (has_no_usurper(mind.view) and mind.view.rank(:king) == truth.rank(:king))
}

// The Dowager outranks the King, and the Baker may if he's suspected. Nobody else does.
pub spec fn has_no_usurper(view: View) -> Bool {
  every person: Person {
    person is :dowager | :baker or view.rank(person) <= view.rank(:king)
  }
}
