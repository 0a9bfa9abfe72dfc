// The tutor's record of all that the player has overheard.
import ./court { Court }
import ./dialects { Dialect }
import ./grammar { Request, Sentence, Slot, expected_ending, is_grammatical }
import ./people { Person }
import ./slips { words_at_fault }
import ./words

// `untrue` has the words whose endings show a mistaken belief, which the player shouldn't copy.
pub type Note { pub readonly sentence: Sentence, pub readonly untrue: List<Slot> }

// The speaker chose each ending by their own beliefs, and just the untrue ones are marked.
pub spec fn is_faithful(note: Note, court: Court) -> Bool {
  request = note.sentence.request
  is_grammatical(court.mind(request.speaker).view, note.sentence) and every slot: Slot {
    note.untrue.has(slot)
      == (note.sentence.ending(slot) != expected_ending(court.truth, request, slot))
  }
}

// This is the only way to make a note, so nothing else can put words in a courtier's mouth.
pub fn overhear(court: Court, request: Request) -> Note {
  claim result.sentence.request == request and is_faithful(result, court)

  sentence = court.voice(request)
  Note { sentence, untrue: words_at_fault(court.truth, sentence) }
}

pub fn Note.involves(self, person: Person) -> Bool {
  request = @sentence.request
  person == request.speaker or person == request.listener or person == request.object
}

// Whether this note shows how these two really stand.
pub fn Note.reveals(self, a: Person, b: Person) -> Bool {
  Slot.all.any(slot => {
    pair = @sentence.request.pair(slot)
    (pair == (a, b) or pair == (b, a)) and not @untrue.has(slot)
  })
}

const speaker_width = 10
const speech_width = 39

pub fn Note.lines(self, dialect: Dialect) -> List<Text> {
  request = @sentence.request
  speaker = "{request.speaker.title}:".pad_end(speaker_width)
  speech = "\"{words.spell(dialect, @sentence)}\"".pad_end(speech_width)
  var lines: List<Text> = ["  {speaker}{speech}({words.translate(request)})"]
  if not @untrue.is_empty() {
    untrue = @untrue.map(slot => "'{words.spell_word(dialect, @sentence, slot)}'").join(" or ")
    lines.push("  {" ".repeat(speaker_width)}^ Don't copy {untrue}, which your slips put there.")
  }

  lines
}
