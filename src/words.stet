// How sentences are spelled, and how a typed one is read.
//
// In the standard tongue, a sentence is "Abbot, vosh Jester kol panoth", or "Abbot, vosh nash
// panath" if its object is the speaker. A dialect has the same stems, with other endings.
import unicode
import ./dialects { Dialect, Paradigm }
import ./grammar { Pronoun, Request, Sentence, Slot, Verb }
import ./people { Person }
import ./views { Tie }

pub fn spell_ending(dialect: Dialect, sentence: Sentence, slot: Slot) -> Text {
  dialect.suffix_in(sentence, slot).spelling()
}

pub fn stem(request: Request, slot: Slot) -> Str {
  match slot {
    :you => Pronoun.you.stem()
    :object => request.object_pronoun().stem()
    :verb => request.verb.stem
  }
}

pub fn spell_word(dialect: Dialect, sentence: Sentence, slot: Slot) -> Text {
  "{stem(sentence.request, slot)}{spell_ending(dialect, sentence, slot)}"
}

pub fn spell(dialect: Dialect, sentence: Sentence) -> Text {
  request = sentence.request
  name = if request.object_pronoun() == :me { "" } else { "{request.object.title} " }
  you = spell_word(dialect, sentence, :you)
  object = spell_word(dialect, sentence, :object)
  "{request.listener.title}, {you} {name}{object} {spell_word(dialect, sentence, :verb)}."
}

// The request in English, which has no way to show the endings.
pub fn translate(request: Request) -> Text {
  object = if request.object_pronoun() == :me { "me" } else { "the {request.object.title}" }
  "{request.verb.name} {object}"
}

// Why a typed line isn't a sentence at all. A sentence whose endings are untrue is a slip instead.
pub type Misreading =
  | wrong_shape
  | unknown_person(Text)
  | names_the_king
  | names_the_listener_twice
  | wrong_pronoun(word: Text, expected_stem: Text)
  | unknown_verb(Text)
  | no_ending(word: Text)
  | unknown_ending(word: Text, ending: Text, paradigm: Paradigm)

// Splits a line into lower-case words. The commonest punctuation is ignored, and so is the hyphen
// that a linguist might put before an ending.
pub fn split(line: Str) -> List<Text> {
  var plain = line.lower_ascii().replace("-", "")
  for mark in [",", ".", "!", "?", ":", ";", "\"", "'", "“", "”", "‘", "’"] {
    plain = plain.replace(mark, " ")
  }

  unicode.words(plain).map(word => "{word}")
}

fn read_name(word: Str) -> Person {
  person = Person.from_name(word) else fail Misreading.unknown_person(word)
  if person == :king { fail Misreading.names_the_king }
  person
}

fn read_ending(dialect: Dialect, word: Str, word_stem: Str, paradigm: Paradigm) -> Tie {
  ending = word.strip_prefix(word_stem) else fail Misreading.wrong_pronoun(word, word_stem)
  if ending.is_empty() { fail Misreading.no_ending(word) }
  Tie.all().first_where(tie => dialect.suffix(paradigm, tie).is_spelled(ending))
    else fail Misreading.unknown_ending(word, ending, paradigm)
}

fn read_pronoun(dialect: Dialect, word: Str, pronoun: Pronoun) -> Tie {
  read_ending(dialect, word, pronoun.stem(), :pronoun(pronoun))
}

// Reads the words of a sentence that the player typed.
pub fn read_sentence(dialect: Dialect, words: [Text]) -> Sentence {
  claim if succeeds { result.request.speaker == :king }

  has_name = words.size == 5
  if not has_name and words.size != 4 { fail Misreading.wrong_shape }
  listener = read_name(words[0])
  you = read_pronoun(dialect, words[1], :you)

  // Someone who leaves out a name or its pronoun needs to see the shape, and not the stem for "me".
  if not has_name
      and (Person.from_name(words[2]) is not none
        or words[2].starts_with(Pronoun.third_person.stem())) {
    fail Misreading.wrong_shape
  }

  object = if has_name { read_name(words[2]) } else { Person.king }
  if object == listener { fail Misreading.names_the_listener_twice }
  object_ending =
    read_pronoun(dialect, words[words.size - 2], if has_name { :third_person } else { :me })

  verb_word = words[words.size - 1]
  verb = Verb.all.first_where(known => verb_word.starts_with(known.stem))
    else fail Misreading.unknown_verb(verb_word)
  Sentence {
    request: Request { speaker: :king, listener, verb, object },
    you,
    object: object_ending,
    verb: read_ending(dialect, verb_word, verb.stem, dialect.verb_paradigm(verb)),
  }
}
