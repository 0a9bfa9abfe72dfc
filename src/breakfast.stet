// The requests that open the day. A dialect's are drawn so that they're enough to work it out.
part breakfast_rules

import random { Rng }
import ./dialects { Dialect, Paradigm, is_possible }
import ./dice
import ./grammar { Request, Sentence, Slot, Verb, inflect, small_talk }
import ./people { Person }
import ./views { Closeness, Standing, Tie, View }

// In the standard tongue, the day opens with these, among people whose ranks the player has been
// told.
pub const standard_requests: List<Request> = [
  Request { speaker: :queen, listener: :king, verb: :feed, object: :dowager },
  Request { speaker: :dowager, listener: :queen, verb: :advise, object: :king },
  Request { speaker: :queen, listener: :dowager, verb: :pay, object: :baker },
  Request { speaker: :queen, listener: :king, verb: :serenade, object: :queen },
  Request { speaker: :dowager, listener: :king, verb: :praise, object: :dowager },
]

pub fn requests(seed: u32, dialect: Dialect) -> List<Request> {
  claim never panics
  claim if dialect.kind is not :standard { is_fair_breakfast(result) }

  // The errands need these two pairs, and the later talk doesn't go out of its way to show them.
  claim any request in result { compares(request, :king, :queen) }
  claim any request in result { compares(request, :king, :dowager) }

  if dialect.kind is :standard { standard_requests } else { draw_breakfast(seed) }
}

fn draw_breakfast(seed: u32) -> List<Request> {
  claim any menu: List<Request> { is_full_menu(menu) and is_permutation(result, menu) }

  var rng = dice.for_breakfast(seed)
  var talk = draw_menu(edit rng)
  rng.shuffle(edit talk)
  talk
}

// A dialect's breakfast has one line of each of these kinds, so that it settles any dialect.
//
// The first five have a verb that looks up or down, and each has a different one. That shows which
// is irregular, and whether verbs are turned. Each rank comes on two verbs, so that at least one is
// regular. "You" comes at all three ranks, and shows whether "me" and "him or her" are turned.
type Course =
  | dowager_for_herself
  | for_the_dowager
  | to_the_dowager
  | looking_down
  | queen_to_king_for_another
  | between_the_couple
  | dowager_between_the_couple

fn Course.allows(self, request: Request) -> Bool {
  Request { speaker, listener, object, .. } = request
  is_between_the_couple = listener is :king | :queen and object is :king | :queen
  match self {
    :dowager_for_herself => speaker == :dowager and object == :dowager
    :for_the_dowager => object == :dowager
    :to_the_dowager => listener == :dowager
    :looking_down => listener == :dowager or object == :baker
    :queen_to_king_for_another => speaker == :queen and listener == :king and object != :queen
    :between_the_couple => is_between_the_couple
    :dowager_between_the_couple => speaker == :dowager and is_between_the_couple
  }
}

fn draw_menu(edit rng: Rng) -> List<Request> {
  claim is_full_menu(result)

  verbs = rng.sample(small_talk, 5) + rng.sample(small_talk, 2)
  var menu = List<Request>()
  for at, course in Course.all { menu.push(serve(course, verbs[at], edit rng)) }
  menu
}

// Picks the people for one line, from those of the twelve ways that its course allows.
fn serve(course: Course, verb: Verb, edit rng: Rng) -> Request {
  claim course.allows(result) and result.verb == verb
  claim if small_talk.has(verb) { is_breakfast_request(result) }

  var choices = List<Request>()
  for speaker in [Person.queen, :dowager] {
    for listener in [Person.king, :queen, :dowager] {
      for object in [Person.king, :queen, :dowager, :baker] {
        if listener == speaker or object == listener { continue }
        request = Request { speaker, listener, verb, object }
        if course.allows(request) { choices.push(request) }
      }
    }
  }

  choices[rng.below(choices.size)]
}
