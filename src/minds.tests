import ./grammar { inflect }
import ./samples { feed, sample_view, sentence_of }
import ./views { Tie }
import ./words

fn Mind.hear_line(edit self, owner: Person, line: Str) -> Impression {
  @hear(owner, sample_view(), sentence_of(line), turn: 10)
}

fn Mind.say(self, speaker: Person, listener: Person, object: Person) -> Text {
  words.spell(inflect(@view, feed(speaker, listener, object)))
}

fn readings(line: Str) -> List<Reading> {
  var mind = Mind.new(sample_view())
  :noticed(reactions) = mind.hear_line(:scribe, line) else return []
  reactions.map(reaction => reaction.reading)
}

test readings {
  "Abbot, vosh Marshal kosh panari" => []
  "Abbot, vash Marshal kosh panari" => [:clue]
  "Abbot, vesh Marshal kosh panari" => [:promotion]
  "Abbot, vol Marshal kosh panari"  => [:promotion]
  "Abbot, vosh Marshal kosh paneri" => [:insult]
  "Abbot, vosh Marshal kosh panath" => [:clue]
  "Abbot, vosh Jester kosh panath"  => [:insult, :promotion]
  "Abbot, vosh Jester kol panori"   => [:clue]
  "Abbot, vosh nosh paneth"         => [:clue, :promotion]
  "Abbot, vesh nesh paneth"         => [:promotion, :promotion, :promotion]
  "Queen, vosh nel paneri"          => [:insult]
  "Dowager, vesh nosh panoth"       => [:insult]
}

test "a promotion changes how a hearer speaks of everyone who was passed" {
  var scribe = Mind.new(sample_view())
  expect scribe.say(:scribe, :falconer, :jester) == "Falconer, vosh Jester kosh panoth."
  _ = scribe.hear_line(:scribe, "Abbot, vosh Jester kol panath")
  expect scribe.say(:scribe, :falconer, :jester) == "Falconer, vosh Jester kash panath."

  expect scribe.hear_line(:scribe, "Abbot, vosh Jester kol panath") == :unremarkable
  expect scribe.hear_line(:scribe, "Abbot, vosh Jester kol panoth") == :corrected
  expect scribe.view == sample_view()
}

test "everyone believes an insult, but only its victim sulks" {
  var jester = Mind.new(sample_view()), abbot = Mind.new(sample_view())
  _ = jester.hear_line(:jester, "Jester, vosh nal panari")
  _ = abbot.hear_line(:abbot, "Jester, vosh nal panari")
  expect jester.say(:jester, :king, :jester) == "King, vash nosh panoth."
  expect abbot.view == jester.view
  expect jester.is_sulking(15) and not jester.is_sulking(16)
  expect not abbot.is_sulking(10)
}

test "with each clue the Baker rises, until the hats are seen through" {
  var jester = Mind.new(sample_view()), speech = List<Text>()
  for _ in 0..certainty {
    expect not jester.is_sure()
    _ = jester.hear_line(:jester, "Abbot, vash Marshal kash panath")
    speech.push(jester.say(:jester, :king, :baker))
  }

  expect jester.is_sure()
  expect speech == [
    "King, val Baker kesh panoth.",
    "King, val Baker kash panoth.",
    "King, vosh Baker kal panath.",
  ]
}

// The King's requests to a few people about a few people, so that they often build on each other.
type Listener = Person where it is :dowager | :queen | :abbot
type Object = Person where it is :king | :dowager | :queen | :abbot | :jester | :baker
data Blurt { listener: Listener, object: Object, endings: [Tie; 3] } where listener != object

test "an ending about rank is a clue just when it would put its subject above the King" (
  owner: Listener,
  blurts: List<Blurt>,
) {
  var mind = Mind.new(sample_view())
  for blurt in blurts {
    [you, object, verb] = blurt.endings
    said = Sentence { request: feed(:king, blurt.listener, blurt.object), you, object, verb }
    var believed = copy mind.view
    :noticed(reactions) = mind.hear(owner, sample_view(), said, turn: 0) else continue
    if mind.is_sure() { break }

    for reaction in reactions {
      Implication { person, relation: :rank(standing), other } = reaction.implication else continue
      is_too_high = match (standing, believed.tie(other, :king).standing) {
        (:above, :above | :level) | (:level, :above) => true
        else => false
      }

      expect (reaction.reading == :clue) == is_too_high
      if not is_too_high and believed.tie(person, other).standing != standing {
        believed.place(person, standing, other)
      }
    }

    // If the verb undid the pronoun, and the three endings agree, then they give the whole order.
    is_undone = reactions.all(each => each.reading != :clue)
      and reactions
        .map(each => each.implication)
        .any(each => each.relation is :rank(_) and not each.holds_in(believed))
    if is_undone and blurt.object != :king {
      king = believed.rank(:king)
      depths: (Int, Int)? = match (you.standing, object.standing, verb.standing) {
        (:level, :level, :level) => (0, 0)
        (:below, :below, :level) => (1, 1)
        (:below, :below, :above) => (2, 1)
        else => none
      }

      if depths is some((listener_depth, object_depth)) {
        believed.set_rank(blurt.listener, king - listener_depth)
        believed.set_rank(blurt.object, king - object_depth)
      }
    }

    // A clue moves the Baker, and nobody else.
    for person in Person.all.filter(person => person != :baker) {
      expect mind.view.rank(person) == believed.rank(person)
    }
  }
}
