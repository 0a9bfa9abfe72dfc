// Every slip that can be made.
import random
import ./chatter
import ./court { Court }
import ./grammar { Request, Sentence, Slot, inflect }
import ./people { Person }
import ./samples { full_hall }
import ./views { Tie }

test "any one wrong ending is taken one way by each hearer, who then speaks differently" {
  before = full_hall()
  listener = each(before.company())
  object = each(Person.all.filter(person => person != listener))
  right = inflect(before.truth, Request { speaker: :king, listener, verb: :pay, object })
  for tie in Tie.all() {
    for (slot, said) in [
      (Slot.you, Sentence { ..right, you: tie }),
      (Slot.object, Sentence { ..right, object: tie }),
      (Slot.verb, Sentence { ..right, verb: tie }),
    ] {
      if said == right { continue }
      var after = copy before
      hearings = after.proclaim(said, turn: 0)
      expect hearings.map(hearing => hearing.hearer) == before.company()
      for hearing in hearings {
        [reaction] = hearing.reactions() else panic("one slip has one reading")
        mind = after.mind(hearing.hearer)
        expect reaction.slot == slot
        expect mind.doubts == if reaction.reading == :clue { 1 } else { 0 }
        if reaction.reading == :clue {
          // A clue isn't believed. All that it does is raise the Baker to the hearer's own rank.
          var hedged = copy before.truth
          hedged.set_rank(:baker, before.truth.rank(hearing.hearer))
          expect mind.view == hedged
        } else {
          expect reaction.implication.holds_in(mind.view)
        }

        expect speaks_differently(hearing.hearer, before, after)
      }

      expect not speaks_differently(:scribe, before, after)
    }
  }
}

fn speaks_differently(speaker: Person, before: Court, after: Court) -> Bool {
  Person.all.any(listener => Person.all.any(object => {
    if listener == speaker or listener == object { return false }
    request = Request { speaker, listener, verb: :pay, object }
    before.voice(request) != after.voice(request)
  }))
}

test "any faulty request changes the talk of the room at once" (you: Tie, object: Tie, verb: Tie) {
  before = full_hall()
  request = Request { speaker: :king, listener: :abbot, verb: :pay, object: :jester }
  said = Sentence { request, you, object, verb }
  var after = copy before, rng = random.new(0)
  _ = after.proclaim(said, turn: 0)
  expect chatter.changed_talk(before, after, edit rng).is_empty()
    == (said == inflect(before.truth, request))
}
