// The tutor's record of all that the player has overheard.
import ./grammar { Sentence, Slot }
import ./people { Person }
import ./slips { words_at_fault }
import ./views { View }
import ./words

// `untrue` has the words whose endings show a mistaken belief, which the player shouldn't copy.
pub data Note { sentence: Sentence, untrue: List<Slot> }

pub fn Note.new(truth: View, sentence: Sentence) -> Note {
  Note { sentence, untrue: words_at_fault(truth, sentence) }
}

pub fn Note.involves(self, person: Person) -> Bool {
  request = @sentence.request
  person == request.speaker or person == request.listener or person == request.object
}

// Whether this note shows how these two really stand.
pub fn Note.reveals(self, a: Person, b: Person) -> Bool {
  Slot.all.any(slot => {
    pair = @sentence.request.pair(slot)
    (pair == (a, b) or pair == (b, a)) and not @untrue.has(slot)
  })
}

const speaker_width = 10
const speech_width = 39

pub fn Note.lines(self) -> List<Text> {
  request = @sentence.request
  speaker = "{request.speaker.title}:".pad_end(speaker_width)
  speech = "\"{words.spell(@sentence)}\"".pad_end(speech_width)
  var lines: List<Text> = ["  {speaker}{speech}({words.translate(request)})"]
  if not @untrue.is_empty() {
    untrue = @untrue.map(slot => "'{words.spell_word(@sentence, slot)}'").join(" or ")
    lines.push("  {" ".repeat(speaker_width)}^ Don't copy {untrue}, which your slips put there.")
  }

  lines
}
