import ./dialects { standard }
import ./grammar { inflect }
import ./samples { feed, sample_dialect, sample_view, sentence_of }

fn said(speaker: Person, listener: Person, object: Person) -> Text {
  spell(standard, inflect(sample_view(), feed(speaker, listener, object)))
}

test said {
  :king, :queen, :king      => "Queen, vel nel paneri."
  :king, :dowager, :king    => "Dowager, vash nosh panoth."
  :king, :jester, :king     => "Jester, vol nal panari."
  :king, :abbot, :marshal   => "Abbot, vosh Marshal kosh panari."
  :abbot, :scribe, :marshal => "Scribe, vesh Marshal kal panath."
  :marshal, :scribe, :abbot => "Scribe, vosh Abbot kol paneth."
  :abbot, :marshal, :scribe => "Marshal, val Scribe kesh panoth."
  :queen, :king, :jester    => "King, vel Jester kosh panori."
}

test "every sentence that the King could say reads back as it was spelled" {
  dialect = each(standard, sample_dialect)
  ties = Tie.all()
  listener = each(Person.all.filter(person => person != :king))
  for object in Person.all.filter(person => person != listener) {
    for verb in Verb.all {
      request = Request { speaker: :king, listener, verb, object }
      for at, tie in ties {
        sentence = Sentence { request, you: tie, object: ties[(at + 1) % 6], verb: ties[5 - at] }
        expect sentence_of(spell(dialect, sentence), dialect) == sentence
      }
    }
  }
}

test "case, punctuation and hyphens don't matter" {
  expect sentence_of(" \"QUEEN,v-el  n-el pan-eri!\" ") == sentence_of("queen vel nel paneri")
}

test "a line that isn't a sentence says what's wrong with it" {
  expect sentence_of("") fails :wrong_shape
  expect sentence_of("Queen, vel paneri") fails :wrong_shape
  expect sentence_of("Queen, vel Abbot paneri") fails :wrong_shape
  expect sentence_of("Queen, vel kosh paneri") fails :wrong_shape
  expect sentence_of("Queen, vel Cook kosh panoth") fails :unknown_person("cook")
  expect sentence_of("King, vel nel paneri") fails :names_the_king
  expect sentence_of("Queen, vel King kel paneri") fails :names_the_king
  expect sentence_of("Queen, vel Queen kel paneri") fails :names_the_listener_twice
  expect sentence_of("Queen, kel nel paneri") fails :wrong_pronoun("kel", "v")
  expect sentence_of("Queen, vel Abbot nosh panoth") fails :wrong_pronoun("nosh", "k")
  expect sentence_of("Queen, vel nel bakeri") fails :unknown_verb("bakeri")
  expect sentence_of("Queen, vel nel pan") fails :no_ending("pan")
  expect sentence_of("Queen, veri nel paneri") fails :unknown_ending("veri", "eri", :pronoun(:you))
  expect sentence_of("Queen, vel nel panel") fails :unknown_ending("panel", "el", :regular_verb)
}

fn in_sample_dialect(line: Str) -> Text { spell(sample_dialect, sentence_of(line)) }

// The King can't address himself, so the Dowager's line at breakfast is said to her here.
test in_sample_dialect {
  "Queen, vel nel paneri"           => "Queen, vil nil paniri."
  "Dowager, vosh nash mirath"       => "Dowager, vust nust mirumo."
  "Dowager, vash Baker kosh duloth" => "Dowager, vund Baker kust dulust."
}

expect sample_dialect.endings(:pronoun(:me)) == ["-ist", "-ust", "-il", "-ul", "-ind", "-und"]
expect standard.endings(:pronoun(:you)) == ["-al", "-ash", "-el", "-esh", "-ol", "-osh"]
