import ./grammar { inflect }
import ./samples { feed, sample_view, sentence_of }
import ./words

fn Mind.hear_line(edit self, owner: Person, line: Str) -> Impression {
  @hear(owner, sample_view(), sentence_of(line), turn: 10)
}

fn Mind.say(self, speaker: Person, listener: Person, object: Person) -> Text {
  words.spell(inflect(@view, feed(speaker, listener, object)))
}

fn readings(line: Str) -> List<Reading> {
  var mind = Mind.new(sample_view())
  :noticed(reactions) = mind.hear_line(:scribe, line) else return []
  reactions.map(reaction => reaction.reading)
}

test readings {
  "Abbot, vosh Marshal kosh panari" => []
  "Abbot, vash Marshal kosh panari" => [:clue]
  "Abbot, vesh Marshal kosh panari" => [:promotion]
  "Abbot, vol Marshal kosh panari"  => [:promotion]
  "Abbot, vosh Marshal kosh paneri" => [:insult]
  "Abbot, vosh Marshal kosh panath" => [:clue]
  "Abbot, vosh Jester kosh panath"  => [:insult, :promotion]
  "Abbot, vosh Jester kol panori"   => [:clue]
  "Abbot, vosh nosh paneth"         => [:clue, :promotion]
  "Queen, vosh nel paneri"          => [:insult]
  "Dowager, vesh nosh panoth"       => [:insult]
}

test "a promotion changes how a hearer speaks of everyone who was passed" {
  var scribe = Mind.new(sample_view())
  expect scribe.say(:scribe, :falconer, :jester) == "Falconer, vosh Jester kosh panoth."
  _ = scribe.hear_line(:scribe, "Abbot, vosh Jester kol panath")
  expect scribe.say(:scribe, :falconer, :jester) == "Falconer, vosh Jester kash panath."

  expect scribe.hear_line(:scribe, "Abbot, vosh Jester kol panath") == :unremarkable
  expect scribe.hear_line(:scribe, "Abbot, vosh Jester kol panoth") == :corrected
  expect scribe.view == sample_view()
}

test "everyone believes an insult, but only its victim sulks" {
  var jester = Mind.new(sample_view()), abbot = Mind.new(sample_view())
  _ = jester.hear_line(:jester, "Jester, vosh nal panari")
  _ = abbot.hear_line(:abbot, "Jester, vosh nal panari")
  expect jester.say(:jester, :king, :jester) == "King, vash nosh panoth."
  expect abbot.view == jester.view
  expect jester.is_sulking(15) and not jester.is_sulking(16)
  expect not abbot.is_sulking(10)
}

test "with each clue the Baker rises, until the hats are seen through" {
  var jester = Mind.new(sample_view()), speech = List<Text>()
  for _ in 0..certainty {
    expect not jester.is_sure()
    _ = jester.hear_line(:jester, "Abbot, vash Marshal kash panath")
    speech.push(jester.say(:jester, :king, :baker))
  }

  expect jester.is_sure()
  expect speech == [
    "King, val Baker kesh panoth.",
    "King, val Baker kash panoth.",
    "King, vosh Baker kal panath.",
  ]
}
