// What the tutor whispers.
import ./dialects { Dialect }
import ./grammar { Sentence, Verb, inflect }
import ./slips { Implication, falsehoods, words_at_fault }
import ./views { Standing, View }
import ./words { Misreading }

fn describe(implication: Implication) -> Text {
  person = implication.person.mention()
  other = implication.other.mention()
  match implication.relation {
    :rank(:above) => "{person} ranks above {other}"
    :rank(:level) => "{person} ranks level with {other}"
    :rank(:below) => "{person} ranks below {other}"
    :bond(:close) => "{person} is close to {other}"
    :bond(:distant) => "{person} is no friend to {other}"
  }
}

// Returns a line for each ending at fault, which names it and says what it implied.
fn name_faults(dialect: Dialect, truth: View, sentence: Sentence) -> List<Text> {
  claim result.size == words_at_fault(truth, sentence).size

  words_at_fault(truth, sentence).map(slot => {
    ending = words.spell_ending(dialect, sentence, slot)
    implied = falsehoods(truth, sentence, slot).map(each => describe(each)).join(", and that ")
    "The -{ending} of '{words.spell_word(dialect, sentence, slot)}' implied that {implied}."
  })
}

// What the tutor says as soon as a faulty sentence is spoken.
pub fn whisper(dialect: Dialect, truth: View, sentence: Sentence) -> List<Text> {
  ["", "The tutor whispers:"] + name_faults(dialect, truth, sentence).map(fault => "  {fault}")
}

// Goes over a faulty sentence in full.
pub fn review(dialect: Dialect, truth: View, sentence: Sentence) -> List<Text> {
  ["You said \"{words.spell(dialect, sentence)}\""]
    + name_faults(dialect, truth, sentence).map(fault => "  {fault}")
}

pub fn correction(dialect: Dialect, truth: View, sentence: Sentence) -> Text {
  "  The king would say \"{words.spell(dialect, inflect(truth, sentence.request))}\""
}

pub const hints_first = "Take every hint, and I'll tell you what the king would say."

const shapes = "'Abbot, v... Jester k... pan...' or 'Abbot, v... n... pan...'"

// Says why a line can't be spoken.
pub fn explain(dialect: Dialect, misreading: Misreading) -> Text {
  claim never panics

  match misreading {
    :wrong_shape => "A request goes {shapes}, with an ending for each row of dots."
    :unknown_person(word) => "Nobody at court is called '{word}'."
    :names_the_king => "Today you are the King. Leave out the name, and say n... for 'me'."
    :names_the_listener_twice => "Courtiers do things for others, and never for themselves."
    :wrong_pronoun(word, stem) => "Where you have '{word}', the pronoun should begin with {stem}."
    :unknown_verb(word) => {
      "'{word}' is no verb. They are {Verb.all.map(verb => "{verb.stem}-").join(", ")}."
    }
    :no_ending(word) => "'{word}' needs an ending."
    :unknown_ending(word, ending, paradigm) => {
      kind = match paradigm {
        _ if dialect.kind is not :standard => "That word"
        :pronoun(_) => "A pronoun"
        :regular_verb | :irregular_verb => "A verb"
      }

      endings = dialect.endings(paradigm).sorted().join(", ")
      "The -{ending} of '{word}' means nothing. {kind} ends in one of {endings}."
    }
  }
}
