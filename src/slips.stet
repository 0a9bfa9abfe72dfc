// Finds the endings of a sentence that aren't true, and works out what each one implies.
import ./grammar { Sentence, Slot, expected_ending, is_grammatical }
import ./people { Person }
import ./views { Closeness, Standing, Tie, View, opposite }

// Returns the words whose endings aren't true, in the order that they were spoken.
pub fn words_at_fault(truth: View, sentence: Sentence) -> List<Slot> {
  claim result.is_empty() == is_grammatical(truth, sentence)
  claim every slot: Slot {
    result.has(slot) == (sentence.ending(slot) != expected_ending(truth, sentence.request, slot))
  }

  slots: List<Slot> = [:you, :object, :verb]
  slots.filter(slot => sentence.ending(slot) != expected_ending(truth, sentence.request, slot))
}

pub type Relation = rank(Standing) | bond(Closeness)

// One half of what an ending declares, such as that `person` outranks `other`. If it's about the
// King, he's always `other`, so that no slip can move him.
pub data Implication { person: Person, relation: Relation, other: Person }
  where person != other and person != :king

pub fn Implication.holds_in(self, view: View) -> Bool {
  match @relation {
    :rank(standing) => view.tie(@person, @other).standing == standing
    :bond(closeness) => view.tie(@person, @other).closeness == closeness
  }
}

// Whether this is one half of the word's ending, whichever way round it puts the two people.
pub spec fn is_implied_by(implication: Implication, sentence: Sentence, slot: Slot) -> Bool {
  ending = sentence.ending(slot)
  pair = sentence.request.pair(slot)
  is_reversed = pair == (implication.other, implication.person)
  (is_reversed or pair == (implication.person, implication.other)) and match implication.relation {
    :rank(standing) => ending.standing == if is_reversed { opposite(standing) } else { standing }
    :bond(closeness) => ending.closeness == closeness
  }
}

// Returns what the word's ending declares about rank, and what it declares about closeness.
fn declarations(sentence: Sentence, slot: Slot) -> (Implication, Implication) {
  claim every view: View {
    (result.0.holds_in(view) and result.1.holds_in(view))
      == (sentence.ending(slot) == expected_ending(view, sentence.request, slot))
  }

  Tie { standing, closeness } = sentence.ending(slot)
  (placed, anchor) = sentence.request.pair(slot)
  (person, rank, other) = if placed == :king {
    (anchor, opposite(standing), placed)
  } else {
    (placed, standing, anchor)
  }

  (
    Implication { person, relation: :rank(rank), other },
    Implication { person, relation: :bond(closeness), other },
  )
}

pub fn declared_rank(sentence: Sentence, slot: Slot) -> Implication {
  claim every view: View {
    result.holds_in(view)
      == (sentence.ending(slot).standing == expected_ending(view, sentence.request, slot).standing)
  }

  declarations(sentence, slot).0
}

// Returns the untrue things that the word's ending implies, with rank before closeness.
pub fn falsehoods(truth: View, sentence: Sentence, slot: Slot) -> List<Implication> {
  claim result.is_empty()
    == (sentence.ending(slot) == expected_ending(truth, sentence.request, slot))
  claim every implication in result { not implication.holds_in(truth) }
  claim every implication in result { is_implied_by(implication, sentence, slot) }

  // Nothing is read into the ending: whoever would have used it believes all of these.
  claim every view: View {
    if sentence.ending(slot) == expected_ending(view, sentence.request, slot) {
      every implication in result { implication.holds_in(view) }
    }
  }

  (rank, bond) = declarations(sentence, slot)
  var untrue = List<Implication>()
  if not rank.holds_in(truth) { untrue.push(rank) }
  if not bond.holds_in(truth) { untrue.push(bond) }
  untrue
}
