import ./dialects { standard }
import ./grammar { Request }
import ./people { Person }
import ./samples { sample_view, sentence_of }
import ./views { Tie }

fn faults(line: Str) -> List<Text> { name_faults(standard, sample_view(), sentence_of(line)) }

test "the tutor names each ending at fault, and what it implied" {
  expect faults("Abbot, vosh Marshal kosh panari") == []
  expect faults("Abbot, vash Marshal kosh panari")
    == ["The -ash of 'vash' implied that the Abbot ranks above you."]
  expect faults("Abbot, vosh Marshal kol paneth") == [
    "The -ol of 'kol' implied that the Marshal is close to you.",
    "The -eth of 'paneth' implied that the Marshal ranks level with the Abbot, and that the "
      + "Marshal is no friend to the Abbot.",
  ]
  expect faults("Queen, vel nal paneri")
    == ["The -al of 'nal' implied that the Queen ranks below you."]
}

test "for every request, the tutor blames just the words that differ from the king's" {
  truth = sample_view()
  listener = each(Person.all.filter(person => person != :king))
  for object in Person.all.filter(person => person != listener) {
    right = inflect(truth, Request { speaker: :king, listener, verb: :pay, object })
    for you in Tie.all() {
      for pronoun in Tie.all() {
        for verb in Tie.all() {
          said = Sentence { request: right.request, you, object: pronoun, verb }
          right_words = words.split(words.spell(standard, right))
          wrong_words =
            words.split(words.spell(standard, said)).filter(word => not right_words.has(word))
          blamed = name_faults(standard, truth, said).map(fault => "{fault.split('\'').list()[1]}")
          expect blamed == wrong_words
        }
      }
    }
  }
}

test "a review gives the right sentence" {
  (truth, said) = (sample_view(), sentence_of("Jester, vosh nal lirari"))
  expect review(standard, truth, said) + [correction(standard, truth, said)] == [
    `You said "Jester, vosh nal lirari."`,
    "  The -osh of 'vosh' implied that the Jester is no friend to you.",
    `  The king would say "Jester, vol nal lirari."`,
  ]
}

test "an ending that doesn't exist is named too" {
  expect explain(standard, :unknown_ending("panel", "el", :regular_verb))
    == "The -el of 'panel' means nothing. A verb ends in one of -ari, -ath, -eri, -eth, -ori, -oth."
}
