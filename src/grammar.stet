// The grammar of the court tongue, apart from its spelling.
//
// Every sentence asks the listener to do something to someone, who is its object. It has two
// pronouns and a verb, and the ending of each places one person against another.
import ./people { Person }
import ./views { Tie, View }

pub type Pronoun = you | me | third_person

pub table Pronoun.stem(self) -> Str {
  :you          => "v"
  :me           => "n"
  :third_person => "k"
}

pub table Verb | stem: Str {
  feed         | "pan"
  pay          | "dul"
  advise       | "sof"
  serenade     | "lir"
  praise       | "mir"
  fetch        | "tav"
  dismiss      | "zug"
}

// Courtiers don't fetch or dismiss each other, since nobody would move.
pub const small_talk: List<Verb> = [:feed, :pay, :advise, :serenade, :praise]

// What a sentence asks for. Its object may be the speaker, as in "Jester, serenade me".
pub data Request { speaker: Person, listener: Person, verb: Verb, object: Person }
  where speaker != listener and object != listener

// The object is "me" if it's the speaker, and otherwise "him or her".
pub fn Request.object_pronoun(self) -> Pronoun {
  if @object == @speaker { :me } else { :third_person }
}

// The three words that take an ending, in the order that they're spoken.
pub type Slot = you | object | verb

// A request as somebody said it, rightly or wrongly.
pub data Sentence { request: Request, you: Tie, object: Tie, verb: Tie }

pub fn Sentence.ending(self, slot: Slot) -> Tie {
  match slot {
    :you => @you
    :object => @object
    :verb => @verb
  }
}

// Returns the person whom this word's ending places, and the person they're placed against.
pub fn Request.pair(self, slot: Slot) -> (Person, Person) {
  claim result.0 != result.1

  match slot {
    :you => (@listener, @speaker)
    :object => if @object_pronoun() == :me { (@speaker, @listener) } else { (@object, @speaker) }
    :verb => (@object, @listener)
  }
}

// Returns the ending that someone with this view would expect on the word.
pub fn expected_ending(view: View, request: Request, slot: Slot) -> Tie {
  (person, other) = request.pair(slot)
  view.tie(person, other)
}

// The whole grammar, for claims. "You" and "him or her" are measured from the speaker, while "me"
// and the verb's object are measured from the listener.
pub spec fn is_grammatical(view: View, sentence: Sentence) -> Bool {
  request = sentence.request
  pronoun_anchor = if request.object == request.speaker {
    request.listener
  } else {
    request.speaker
  }

  sentence.you == view.tie(request.listener, request.speaker)
    and sentence.object == view.tie(request.object, pronoun_anchor)
    and sentence.verb == view.tie(request.object, request.listener)
}

// Whether there could be a court in which all three endings are true.
pub spec fn agrees_with_itself(sentence: Sentence) -> Bool {
  any view: View { is_grammatical(view, sentence) }
}

// Returns the request as someone with this view would say it.
pub fn inflect(view: View, request: Request) -> Sentence {
  claim result.request == request and is_grammatical(view, result)

  Sentence {
    request,
    you: expected_ending(view, request, :you),
    object: expected_ending(view, request, :object),
    verb: expected_ending(view, request, :verb),
  }
}
