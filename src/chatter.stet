// Chooses what the courtiers talk about. How they say it is up to `Court.voice`.
import random { Rng }
import ./court { Court, is_present }
import ./dialects { Dialect, is_possible }
import ./errands { Errand }
import ./grammar { Request, Sentence, Slot, Verb, inflect }
import ./notebook { Note, is_faithful, overhear }
import ./people { Person }
import ./views { View }

// Courtiers don't fetch or dismiss each other, since nobody would move.
const small_talk: List<Verb> = [:feed, :pay, :advise, :serenade, :praise]

// In the standard tongue, the day opens with these, among people whose ranks the player has been
// told.
const breakfast_talk: List<Request> = [
  Request { speaker: :queen, listener: :king, verb: :feed, object: :dowager },
  Request { speaker: :dowager, listener: :queen, verb: :advise, object: :king },
  Request { speaker: :queen, listener: :dowager, verb: :pay, object: :baker },
  Request { speaker: :queen, listener: :king, verb: :serenade, object: :queen },
  Request { speaker: :dowager, listener: :king, verb: :praise, object: :dowager },
]

// A dialect's breakfast has one line of each of these kinds, so that it settles any dialect.
//
// The first five have a verb that looks up or down, and each has a different one. That shows which
// is irregular, and whether verbs are turned. Each rank comes on two verbs, so that at least one is
// regular. "You" comes at all three ranks, and shows whether "me" and "him or her" are turned.
type Course =
  | dowager_for_herself
  | for_the_dowager
  | to_the_dowager
  | looking_down
  | queen_to_king_for_another
  | between_the_couple
  | dowager_between_the_couple

fn Course.allows(self, request: Request) -> Bool {
  Request { speaker, listener, object, .. } = request
  is_between_the_couple = listener is :king | :queen and object is :king | :queen
  match self {
    :dowager_for_herself => speaker == :dowager and object == :dowager
    :for_the_dowager => object == :dowager
    :to_the_dowager => listener == :dowager
    :looking_down => listener == :dowager or object == :baker
    :queen_to_king_for_another => speaker == :queen and listener == :king and object != :queen
    :between_the_couple => is_between_the_couple
    :dowager_between_the_couple => speaker == :dowager and is_between_the_couple
  }
}

// Whether this is one of the sixty requests that a dialect's breakfast can have.
spec fn is_breakfast_request(request: Request) -> Bool {
  request.speaker is :queen | :dowager
    and request.listener is :king | :queen | :dowager
    and request.object is :king | :queen | :dowager | :baker
    and request.verb is :feed | :pay | :advise | :serenade | :praise
}

// Picks the people for one line, from those of the twelve ways that its course allows.
fn serve(course: Course, verb: Verb, edit rng: Rng) -> Request {
  claim course.allows(result) and result.verb == verb
  claim if small_talk.has(verb) { is_breakfast_request(result) }

  var requests = List<Request>()
  for speaker in [Person.queen, :dowager] {
    for listener in [Person.king, :queen, :dowager] {
      for object in [Person.king, :queen, :dowager, :baker] {
        if listener == speaker or object == listener { continue }
        request = Request { speaker, listener, verb, object }
        if course.allows(request) { requests.push(request) }
      }
    }
  }

  requests[rng.below(requests.size)]
}

// The rest of the day counts its streams of random numbers up from 0.
const breakfast_stream = -1

// Whether the lines are one of each course, in order, with their verbs as they have to be.
spec fn is_full_menu(menu: [Request]) -> Bool {
  menu.size == 7
    and (every at in 0..7 {
      is_breakfast_request(menu[at]) and Course.all[at].allows(menu[at])
    })
    and (every a in 0..5 {
      every b in 0..a { menu[a].verb != menu[b].verb }
    })
    and menu[5].verb != menu[6].verb
}

fn draw_menu(edit rng: Rng) -> List<Request> {
  claim is_full_menu(result)

  verbs = rng.sample(small_talk, 5) + rng.sample(small_talk, 2)
  var menu = List<Request>()
  for at, course in Course.all { menu.push(serve(course, verbs[at], edit rng)) }
  menu
}

fn draw_breakfast(seed: u32) -> List<Request> {
  claim any menu: List<Request> { is_full_menu(menu) and is_permutation(result, menu) }

  var rng = random.stream(seed, breakfast_stream)
  var talk = draw_menu(edit rng)
  rng.shuffle(edit talk)
  talk
}

// A request's three endings compare every two of the people in it.
spec fn compares(request: Request, a: Person, b: Person) -> Bool {
  people = [request.speaker, request.listener, request.object]
  people.has(a) and people.has(b)
}

// Whether these are seven different requests of the sixty, in which both ladies speak.
spec fn is_fair_breakfast(talk: [Request]) -> Bool {
  talk.size == 7
    and (every request in talk { is_breakfast_request(request) })
    and (every a in 0..7 {
      every b in 0..a { talk[a] != talk[b] }
    })
    and (any request in talk { request.speaker == :queen })
    and (any request in talk { request.speaker == :dowager })
}

pub fn breakfast(seed: u32, dialect: Dialect) -> List<Request> {
  claim never panics
  claim if dialect.number is not none { is_fair_breakfast(result) }

  // The errands need these two pairs, and the later talk doesn't go out of its way to show them.
  claim any request in result { compares(request, :king, :queen) }
  claim any request in result { compares(request, :king, :dowager) }

  if dialect.is_standard() { breakfast_talk } else { draw_breakfast(seed) }
}

pub proof fn dialects_share_breakfast(seed: u32, a: Dialect, b: Dialect) {
  require is_possible(a) and is_possible(b)

  claim breakfast(seed, a) == breakfast(seed, b)
}

// What the tutor says of the four people who come into breakfast.
spec fn is_as_told(truth: View) -> Bool {
  truth.rank(:dowager) > truth.rank(:king)
    and truth.rank(:king) == truth.rank(:queen)
    and truth.rank(:queen) > truth.rank(:baker)
    and truth.are_close(:king, :queen)
    and not truth.are_close(:dowager, :king)
    and not truth.are_close(:dowager, :queen)
    and every person: Person { not truth.are_close(:baker, person) }
}

spec fn sound_alike(a: Dialect, b: Dialect, sentence: Sentence) -> Bool {
  every slot: Slot { a.suffix_in(sentence, slot) == b.suffix_in(sentence, slot) }
}

// Any guess at the dialect that fits breakfast has the right endings for every other sentence too.
pub proof fn breakfast_settles_the_dialect(
  seed: u32,
  truth: View,
  spoken: Dialect,
  guess: Dialect,
) {
  require is_as_told(truth) and is_possible(spoken) and is_possible(guess)
  require every request in breakfast(seed, spoken) {
    sound_alike(spoken, guess, inflect(truth, request))
  }

  claim every sentence: Sentence { sound_alike(spoken, guess, sentence) }

  prove every menu: List<Request> {
    if is_full_menu(menu) and is_permutation(breakfast(seed, spoken), menu) {
      every sentence: Sentence { sound_alike(spoken, guess, sentence) }
    }
  } by {
    menu_settles_the_dialect(menu, truth, spoken, guess)
  }
}

proof fn menu_settles_the_dialect(menu: [Request], truth: View, spoken: Dialect, guess: Dialect) {
  require is_full_menu(menu) and is_as_told(truth) and is_possible(spoken) and is_possible(guess)
  require every request in menu { sound_alike(spoken, guess, inflect(truth, request)) }

  claim every sentence: Sentence { sound_alike(spoken, guess, sentence) }

  prove every at in 0..7 { sound_alike(spoken, guess, inflect(truth, menu[at])) } by { cases at }
  prove spoken.irregular == guess.irregular
  prove spoken.turns_verbs == guess.turns_verbs
  prove spoken.turns_me == guess.turns_me and spoken.turns_third_person == guess.turns_third_person
  prove spoken.marks == guess.marks
}

// Returns a request for each speaker, listener and object that the player could now overhear.
fn possible_talk(court: Court, edit rng: Rng) -> List<Request> {
  claim every request in result { is_present(court, request.speaker) }

  var requests = List<Request>()
  company = court.company()
  listeners = company + [Person.king]
  for speaker in company {
    for listener in listeners {
      for object in Person.all {
        if listener == speaker or object == listener { continue }
        verb = small_talk[rng.below(small_talk.size)]
        requests.push(Request { speaker, listener, verb, object })
      }
    }
  }

  requests
}

// Picks one at random, and prefers talk among the courtiers to a petition to the King.
fn pick(requests: [Request], edit rng: Rng) -> Request? {
  claim if result is some(request) { requests.has(request) }

  rng.choice(requests.filter(request => request.listener != :king)) else rng.choice(requests)
}

// The later talk takes these pairs as known, whatever was said at breakfast, so that it's the same
// in every dialect.
const known_pairs: List<(Person, Person)> =
  breakfast_talk.flat_map(request => Slot.all.map(slot => request.pair(slot)))

// Returns the other pairs that the unfinished errands depend on, and that no note reveals.
fn open_questions(errands: [Errand], notes: [Note]) -> List<(Person, Person)> {
  errands
    .filter(errand => not errand.is_done)
    .flat_map(errand => Slot.all.map(slot => errand.request.pair(slot)))
    .filter(((a, b)) => not known_pairs.has((a, b)) and not known_pairs.has((b, a)))
    .filter(((a, b)) => not notes.any(note => note.reveals(a, b)))
}

const lines_per_turn = 3

// Returns a quarter of an hour's talk, or nothing if the player is alone. The first line shows off
// a mistaken belief, and the others help with the errands, as far as those present can. `notes`
// has what's been overheard since breakfast.
pub fn conversation(court: Court, errands: [Errand], notes: [Note], edit rng: Rng) -> List<Note> {
  claim every note in result {
    is_present(court, note.sentence.request.speaker) and is_faithful(note, court)
  }

  var heard = List<Note>(), unsaid = possible_talk(court, edit rng)
  var questions = open_questions(errands, notes)
  for line in 0..lines_per_turn {
    invariant every request in unsaid { is_present(court, request.speaker) }

    telling = unsaid.filter(request => {
      note = overhear(court, request)
      if line == 0 {
        not note.untrue.is_empty()
      } else {
        questions.any(((a, b)) => note.reveals(a, b))
      }
    })

    request = pick(if telling.is_empty() { unsaid } else { telling }, edit rng) else break
    note = overhear(court, request)
    questions.retain(((a, b)) => not note.reveals(a, b))
    heard.push(note)
    unsaid.retain(other => other != request)
  }

  heard
}

const lines_after_a_slip = 2

// Returns a line or two that the courtiers wouldn't have said that way before the King spoke.
pub fn changed_talk(before: Court, after: Court, edit rng: Rng) -> List<Note> {
  claim every note in result {
    is_present(after, note.sentence.request.speaker) and is_faithful(note, after)
  }

  var heard = List<Note>()
  var changed =
    possible_talk(after, edit rng).filter(each => before.voice(each) != after.voice(each))
  for _ in 0..lines_after_a_slip {
    request = pick(changed, edit rng) else break
    heard.push(overhear(after, request))
    changed.retain(other => other.speaker != request.speaker)
  }

  heard
}
