// The rules for how a hearer takes a slip, for claims. They're written from NOTES.md, and share no
// code with the functions in minds.stet that they judge.
import ./grammar { Sentence, Slot, expected_ending }
import ./minds { Reaction, Reading }
import ./slips { is_implied_by }
import ./views { Standing, View }

// Half of an ending stands out if it's untrue, and the hearer didn't already believe it.
spec fn rank_stands_out(truth: View, before: View, sentence: Sentence, slot: Slot) -> Bool {
  said = sentence.ending(slot).standing
  said != expected_ending(truth, sentence.request, slot).standing
    and said != expected_ending(before, sentence.request, slot).standing
}

spec fn bond_stands_out(truth: View, before: View, sentence: Sentence, slot: Slot) -> Bool {
  said = sentence.ending(slot).closeness
  said != expected_ending(truth, sentence.request, slot).closeness
    and said != expected_ending(before, sentence.request, slot).closeness
}

pub spec fn stands_out(truth: View, before: View, sentence: Sentence, slot: Slot) -> Bool {
  rank_stands_out(truth, before, sentence, slot) or bond_stands_out(truth, before, sentence, slot)
}

// A hearer takes up a word's rank if that stands out, and otherwise its closeness.
pub spec fn is_due(truth: View, before: View, sentence: Sentence, reaction: Reaction) -> Bool {
  is_implied_by(reaction.implication, sentence, reaction.slot)
    and (reaction.implication.relation is :rank(_))
      == rank_stands_out(truth, before, sentence, reaction.slot)
}

// There's one reaction to each word that stands out, in the order that they were spoken.
pub spec fn notices_rightly(
  truth: View,
  before: View,
  sentence: Sentence,
  reactions: [Reaction],
) -> Bool {
  (every slot: Slot {
    (any reaction in reactions { reaction.slot == slot })
      == stands_out(truth, before, sentence, slot)
  })
    and (every at in 1..reactions.size { Int(reactions[at - 1].slot) < Int(reactions[at].slot) })
    and every reaction in reactions { is_due(truth, before, sentence, reaction) }
}

spec fn height(standing: Standing) -> Int {
  match standing {
    :above => 1
    :level => 0
    :below => -1
  }
}

// Where the hearer has the listener against the King, once they've taken in the word for "you".
spec fn listener_standing(truth: View, before: View, sentence: Sentence) -> Standing {
  if rank_stands_out(truth, before, sentence, :you) and sentence.you.standing != :above {
    sentence.you.standing
  } else {
    before.tie(sentence.request.listener, :king).standing
  }
}

// The rank at which the object ends up, if the verb makes them level with the listener.
spec fn shared_rank(truth: View, before: View, sentence: Sentence) -> Int {
  if rank_stands_out(truth, before, sentence, :you) and sentence.you.standing != :above {
    before.rank(:king) + height(sentence.you.standing)
  } else if rank_stands_out(truth, before, sentence, :object)
      and sentence.you.standing == :level
      and sentence.object.standing == :level {
    before.rank(:king)
  } else {
    before.rank(sentence.request.listener)
  }
}

// A slip about rank is a clue if it would lift its subject over the King. Otherwise it's a
// promotion or an insult, by whether it has them higher or lower against the other person than the
// hearer did. But if "level" moves them, what counts is which way.
pub spec fn due_reading(
  truth: View,
  before: View,
  sentence: Sentence,
  reaction: Reaction,
) -> Reading {
  person = reaction.implication.person
  other = reaction.implication.other
  match reaction.implication.relation {
    :bond(closeness) => {
      if other != :king { :clue } else if closeness == :close { :promotion } else { :insult }
    }
    :rank(said) => {
      base: Standing = if other == :king {
        :level
      } else {
        listener_standing(truth, before, sentence)
      }

      level = if other == :king { before.rank(:king) } else { shared_rank(truth, before, sentence) }
      if height(base) + height(said) > 0 {
        :clue
      } else if said == :level and level != before.rank(person) {
        if level > before.rank(person) { :promotion } else { :insult }
      } else if height(said) > height(before.tie(person, other).standing) {
        :promotion
      } else {
        :insult
      }
    }
  }
}
