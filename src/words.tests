import ./grammar { inflect }
import ./samples { feed, sample_view }

fn said(speaker: Person, listener: Person, object: Person) -> Text {
  spell(inflect(sample_view(), feed(speaker, listener, object)))
}

test said {
  :king, :queen, :king      => "Queen, vel nel paneri."
  :king, :dowager, :king    => "Dowager, vash nosh panoth."
  :king, :jester, :king     => "Jester, vol nal panari."
  :king, :abbot, :marshal   => "Abbot, vosh Marshal kosh panari."
  :abbot, :scribe, :marshal => "Scribe, vesh Marshal kal panath."
  :marshal, :scribe, :abbot => "Scribe, vosh Abbot kol paneth."
  :abbot, :marshal, :scribe => "Marshal, val Scribe kesh panoth."
  :queen, :king, :jester    => "King, vel Jester kosh panori."
}

fn read_line(line: Str) -> Sentence { read_sentence(split(line)) }

test "every sentence that the King could say reads back as it was spelled" {
  ties = Standing.all.flat_map(standing => {
    Closeness.all.map(closeness => Tie { standing, closeness })
  })

  listener = each(Person.all.filter(person => person != :king))
  for object in Person.all.filter(person => person != listener) {
    for verb in Verb.all {
      request = Request { speaker: :king, listener, verb, object }
      for at, tie in ties {
        sentence = Sentence { request, you: tie, object: ties[(at + 1) % 6], verb: ties[5 - at] }
        expect read_line(spell(sentence)) == sentence
      }
    }
  }
}

test "case, punctuation and hyphens don't matter" {
  expect read_line(" \"QUEEN,v-el  n-el pan-eri!\" ") == read_line("queen vel nel paneri")
}

test "a line that isn't a sentence says what's wrong with it" {
  expect read_line("") fails :wrong_shape
  expect read_line("Queen, vel paneri") fails :wrong_shape
  expect read_line("Queen, vel Abbot paneri") fails :wrong_shape
  expect read_line("Queen, vel kosh paneri") fails :wrong_shape
  expect read_line("Queen, vel Cook kosh panoth") fails :unknown_person("cook")
  expect read_line("King, vel nel paneri") fails :names_the_king
  expect read_line("Queen, vel King kel paneri") fails :names_the_king
  expect read_line("Queen, vel Queen kel paneri") fails :names_the_listener_twice
  expect read_line("Queen, kel nel paneri") fails :wrong_pronoun("kel", "v")
  expect read_line("Queen, vel Abbot nosh panoth") fails :wrong_pronoun("nosh", "k")
  expect read_line("Queen, vel nel bakeri") fails :unknown_verb("bakeri")
  expect read_line("Queen, vel nel pan") fails :no_ending("pan")
  expect read_line("Queen, veri nel paneri") fails :unknown_ending("veri", "eri", :you)
  expect read_line("Queen, vel nel panel") fails :unknown_ending("panel", "el", :verb)
}
