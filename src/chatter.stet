// Chooses what the courtiers talk about after breakfast. How they say it is up to `Court.voice`.
import random { Rng }
import ./breakfast
import ./court { Court, is_present }
import ./errands { Errand }
import ./grammar { Request, Slot, small_talk }
import ./notebook { Note, is_faithful, overhear }
import ./people { Person }

// Returns a request for each speaker, listener and object that the player could now overhear.
fn possible_talk(court: Court, edit rng: Rng) -> List<Request> {
  claim every request in result { is_present(court, request.speaker) }

  var requests = List<Request>()
  company = court.company()
  listeners = company + [Person.king]
  for speaker in company {
    for listener in listeners {
      for object in Person.all {
        if listener == speaker or object == listener { continue }
        verb = small_talk[rng.below(small_talk.size)]
        requests.push(Request { speaker, listener, verb, object })
      }
    }
  }

  requests
}

// Picks one at random, and prefers talk among the courtiers to a petition to the King.
fn pick(requests: [Request], edit rng: Rng) -> Request? {
  claim if result is some(request) { requests.has(request) }

  rng.choice(requests.filter(request => request.listener != :king)) else rng.choice(requests)
}

// The later talk takes these pairs as known, whatever was said at breakfast, so that it's the same
// in every dialect.
const known_pairs: List<(Person, Person)> =
  breakfast.standard_requests.flat_map(request => Slot.all.map(slot => request.pair(slot)))

// Returns the other pairs that the unfinished errands depend on, and that no note reveals.
fn open_questions(errands: [Errand], notes: [Note]) -> List<(Person, Person)> {
  errands
    .filter(errand => not errand.is_done)
    .flat_map(errand => Slot.all.map(slot => errand.request.pair(slot)))
    .filter(((a, b)) => not known_pairs.has((a, b)) and not known_pairs.has((b, a)))
    .filter(((a, b)) => not notes.any(note => note.reveals(a, b)))
}

const lines_per_turn = 3

// Returns a quarter of an hour's talk, or nothing if the player is alone. The first line shows off
// a mistaken belief, and the others help with the errands, as far as those present can. `notes`
// has what's been overheard since breakfast.
pub fn conversation(court: Court, errands: [Errand], notes: [Note], edit rng: Rng) -> List<Note> {
  claim every note in result {
    is_present(court, note.sentence.request.speaker) and is_faithful(note, court)
  }

  var heard = List<Note>(), unsaid = possible_talk(court, edit rng)
  var questions = open_questions(errands, notes)
  for line in 0..lines_per_turn {
    invariant every request in unsaid { is_present(court, request.speaker) }

    telling = unsaid.filter(request => {
      note = overhear(court, request)
      if line == 0 {
        not note.untrue.is_empty()
      } else {
        questions.any(((a, b)) => note.reveals(a, b))
      }
    })

    request = pick(if telling.is_empty() { unsaid } else { telling }, edit rng) else break
    note = overhear(court, request)
    questions.retain(((a, b)) => not note.reveals(a, b))
    heard.push(note)
    unsaid.retain(other => other != request)
  }

  heard
}

const lines_after_a_slip = 2

// Returns a line or two that the courtiers wouldn't have said that way before the King spoke.
pub fn changed_talk(before: Court, after: Court, edit rng: Rng) -> List<Note> {
  claim every note in result {
    is_present(after, note.sentence.request.speaker) and is_faithful(note, after)
  }

  var heard = List<Note>()
  var changed =
    possible_talk(after, edit rng).filter(each => before.voice(each) != after.voice(each))
  for _ in 0..lines_after_a_slip {
    request = pick(changed, edit rng) else break
    heard.push(overhear(after, request))
    changed.retain(other => other.speaker != request.speaker)
  }

  heard
}
