// Why a correct request can always put the Baker last. This is all for proofs, and none of it runs.
//
// Such a request puts him back in his true place, and may move nobody else. So it leaves him last
// only if slips haven't sunk anyone else that far, and they never can:
// 1. The day starts with a whole rung, or 1000 steps, between him and everyone else (`deal_truth`).
// 2. One request takes at most 5 steps off that gap, in any hearer's mind (`Mind.hear`). That's 1
//    for each of its three words, and 2 for making room.
// 3. A request takes a turn (`Game.respond`), and a day has 48. So it loses at most 240 steps.
//
// This needs the Baker never to be the listener, or a verb could put someone next to him. He isn't,
// since he's shut in the bakehouse. It leaves out a hearer who has unmasked the player, and so has
// swapped the two men's places, since that ends the day.
import ./court { Court, rung }
import ./day
import ./grammar { Sentence }
import ./minds { Mind }
import ./people { Person }
import ./views { View }

spec fn has_all_but_baker_above(view: View, floor: Int) -> Bool {
  every person: Person { person == :baker or view.rank(person) > floor }
}

pub spec fn has_baker_last(view: View) -> Bool { has_all_but_baker_above(view, view.rank(:baker)) }

// Whether the Baker's true place is below everyone else, both in truth and in this view.
pub spec fn can_put_baker_last(truth: View, view: View) -> Bool {
  has_baker_last(truth) and has_all_but_baker_above(view, truth.rank(:baker))
}

// ---- 1. The day starts with a gap

const true_baker_rank = 0

pub spec fn starts_with_gap(truth: View) -> Bool {
  truth.rank(:baker) == true_baker_rank and has_all_but_baker_above(truth, floor_after(0))
}

// ---- 2. A request narrows it by a few steps at most

// A word can put someone one step below whoever was lowest.
const fall_per_word = 1
const fall_from_words = 3 * fall_per_word

// Making room can put one person a step below the King, and another a step below them.
const fall_from_making_room = 2

const fall_per_request = fall_from_words + fall_from_making_room

pub spec fn word_sinks_nobody_far(before: View, after: View, sentence: Sentence) -> Bool {
  every floor: Int {
    if sentence.request.listener != :baker and has_all_but_baker_above(before, floor) {
      has_all_but_baker_above(after, floor - fall_per_word)
    }
  }
}

// Making room can bring the listener down to the object, who may be the Baker. That's safe if the
// object is above the floor too, and can't happen if the verb puts them below the listener.
spec fn is_object_safe_to_join(view: View, sentence: Sentence, floor: Int) -> Bool {
  sentence.verb.standing == :below or view.rank(sentence.request.object) > floor
}

pub spec fn words_sink_nobody_far(
  truth: View,
  before: View,
  after: View,
  sentence: Sentence,
  gave_clue: Bool,
) -> Bool {
  every floor: Int {
    if sentence.request.listener != :baker and has_all_but_baker_above(before, floor) {
      has_all_but_baker_above(after, floor - fall_from_words)
        and if has_baker_last(truth) and not gave_clue {
          is_object_safe_to_join(after, sentence, floor - fall_from_words)
        }
    }
  }
}

pub spec fn making_room_sinks_nobody_far(before: View, after: View, sentence: Sentence) -> Bool {
  every floor: Int {
    if sentence.request.listener != :baker
        and has_all_but_baker_above(before, floor)
        and is_object_safe_to_join(before, sentence, floor) {
      has_all_but_baker_above(after, floor - fall_from_making_room)
    }
  }
}

// A correct request can move people to their true places, so those have to be above the floor too.
pub spec fn request_sinks_nobody_far(
  truth: View,
  before: View,
  after: View,
  sentence: Sentence,
) -> Bool {
  every floor: Int {
    if sentence.request.listener != :baker
        and has_baker_last(truth)
        and has_all_but_baker_above(truth, floor)
        and has_all_but_baker_above(before, floor) {
      has_all_but_baker_above(after, floor - fall_per_request)
    }
  }
}

// ---- 3. A day is too short to close it

// After this many turns, slips can't have sunk anyone as low as this.
spec fn floor_after(turns: Int) -> Int { true_baker_rank + rung - 1 - turns * fall_per_request }

pub spec fn keeps_gap(mind: Mind, turns: Int) -> Bool {
  mind.is_sure() or has_all_but_baker_above(mind.view, floor_after(turns))
}

// The gap is as wide as it has to be after this many turns, in every mind. `Game.new` claims this,
// and `Game.respond` keeps it.
pub spec fn has_gap_above_baker(court: Court, turns: Int) -> Bool {
  opaque
  turns >= 0
    and starts_with_gap(court.truth)
    and every person: Person { keeps_gap(court.mind(person), turns) }
}

pub spec fn is_gap_open(turns: Int) -> Bool { floor_after(turns) >= true_baker_rank }

claim every turns in 0..=day.sundown { is_gap_open(turns) }
