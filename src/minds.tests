import ./dialects { standard }
import ./grammar { inflect }
import ./model { Belief }
import ./samples { feed, sample_view, sentence_of }
import ./views { Tie }
import ./words

fn Mind.hear_line(edit self, owner: Person, line: Str) -> Impression {
  @hear(owner, sample_view(), sentence_of(line), turn: 10)
}

fn Mind.say(self, speaker: Person, listener: Person, object: Person) -> Text {
  words.spell(standard, inflect(@view, feed(speaker, listener, object)))
}

fn readings(line: Str) -> List<Reading> {
  var mind = Mind.new(sample_view())
  :noticed(reactions) = mind.hear_line(:scribe, line) else return []
  reactions.map(reaction => reaction.reading)
}

test readings {
  "Abbot, vosh Marshal kosh panari" => []
  "Abbot, vash Marshal kosh panari" => [:clue]
  "Abbot, vesh Marshal kosh panari" => [:promotion]
  "Abbot, vol Marshal kosh panari"  => [:promotion]
  "Abbot, vosh Marshal kosh paneri" => [:insult]
  "Abbot, vosh Marshal kosh panath" => [:clue]
  "Abbot, vosh Jester kosh panath"  => [:insult, :promotion]
  "Abbot, vosh Jester kol panori"   => [:clue]
  "Abbot, vosh nosh paneth"         => [:clue, :promotion]
  "Abbot, vesh nesh paneth"         => [:promotion, :promotion, :promotion]
  "Queen, vosh nel paneri"          => [:insult]
  "Dowager, vesh nosh panoth"       => [:insult]
}

test "a promotion changes how a hearer speaks of everyone who was passed" {
  var scribe = Mind.new(sample_view())
  expect scribe.say(:scribe, :falconer, :jester) == "Falconer, vosh Jester kosh panoth."
  _ = scribe.hear_line(:scribe, "Abbot, vosh Jester kol panath")
  expect scribe.say(:scribe, :falconer, :jester) == "Falconer, vosh Jester kash panath."

  expect scribe.hear_line(:scribe, "Abbot, vosh Jester kol panath") == :unremarkable
  expect scribe.hear_line(:scribe, "Abbot, vosh Jester kol panoth") == :corrected
  expect scribe.view == sample_view()
}

test "everyone believes an insult, but only its victim sulks" {
  var jester = Mind.new(sample_view()), abbot = Mind.new(sample_view())
  _ = jester.hear_line(:jester, "Jester, vosh nal panari")
  _ = abbot.hear_line(:abbot, "Jester, vosh nal panari")
  expect jester.say(:jester, :king, :jester) == "King, vash nosh panoth."
  expect abbot.view == jester.view
  expect jester.is_sulking(15) and not jester.is_sulking(16)
  expect not abbot.is_sulking(10)
}

test "with each clue the Baker rises, until the hats are seen through" {
  var jester = Mind.new(sample_view()), speech = List<Text>()
  for _ in 0..certainty {
    expect not jester.is_sure()
    _ = jester.hear_line(:jester, "Abbot, vash Marshal kash panath")
    speech.push(jester.say(:jester, :king, :baker))
  }

  expect jester.is_sure()
  expect speech == [
    "King, val Baker kesh panoth.",
    "King, val Baker kash panoth.",
    "King, vosh Baker kal panath.",
  ]
}

// The King's requests to a few people about a few people, so that they often build on each other.
type Listener = Person where it is :dowager | :queen | :abbot
type Object = Person where it is :king | :dowager | :queen | :abbot | :jester | :baker
data Blurt { listener: Listener, object: Object, endings: [Tie; 3] } where listener != object

test "an ending about rank is a clue just when it would put its subject above the King" (
  owner: Listener,
  blurts: List<Blurt>,
) {
  var mind = Mind.new(sample_view())
  for blurt in blurts {
    [you, object, verb] = blurt.endings
    said = Sentence { request: feed(:king, blurt.listener, blurt.object), you, object, verb }
    before = copy mind.view
    var believed = copy before
    :noticed(reactions) = mind.hear(owner, sample_view(), said, turn: 0) else continue
    if mind.is_sure() { break }

    for reaction in reactions {
      Implication { person, relation: :rank(standing), other } = reaction.implication else continue
      is_too_high = match (standing, believed.tie(other, :king).standing) {
        (:above, :above | :level) | (:level, :above) => true
        else => false
      }

      expect (reaction.reading == :clue) == is_too_high
      if not is_too_high and believed.tie(person, other).standing != standing {
        believed.place(person, standing, other)
      }
    }

    // If the slips undid one of themselves, or a rank that the hearer and the request shared, and
    // the three endings agree, then they give the whole order.
    is_undone = reactions
      .map(each => each.implication)
      .any(each => each.relation is :rank(_) and not each.holds_in(believed))
    is_lost = Slot.all.any(slot => {
      (person, other) = said.request.pair(slot)
      standing = said.ending(slot).standing
      before.tie(person, other).standing == standing
        and believed.tie(person, other).standing != standing
    })

    is_clue = reactions.any(each => each.reading == :clue)
    if (is_undone or is_lost) and not is_clue and blurt.object != :king {
      king = believed.rank(:king)
      depths: (Int, Int)? = match (you.standing, object.standing, verb.standing) {
        (:above, :above, :level) => (-1, -1)
        (:above, :level, :below) => (-1, 0)
        (:level, :above, :above) => (0, -1)
        (:level, :level, :level) => (0, 0)
        (:level, :below, :below) => (0, 1)
        (:below, :level, :above) => (1, 0)
        (:below, :below, :level) => (1, 1)
        (:below, :below, :below) => (1, 2)
        (:below, :below, :above) => (2, 1)
        else => none
      }

      if depths is some((listener_depth, object_depth)) {
        believed.set_rank(blurt.listener, king - listener_depth)
        believed.set_rank(blurt.object, king - object_depth)
      }
    }

    // A clue moves the Baker, and nobody else.
    for person in Person.all.filter(person => person != :baker) {
      expect mind.view.rank(person) == believed.rank(person)
    }
  }
}

fn belief_of(view: View) -> Belief {
  var belief = Belief {
    ranks: Map.of(Person.all, person => (person, view.rank(person))),
    friends: Set(),
  }

  for a in Person.all {
    for b in Person.all { belief.bind(a, b, view.are_close(a, b)) }
  }

  belief
}

// Places around the King's rank of 500, where there's the least room.
fn places_for(person: Person) -> List<Int> {
  if person is :dowager | :baker { [300, 498, 499, 500, 501, 600] } else { [300, 498, 499, 500] }
}

test "wherever earlier slips left two people, a request moves them just as the model does" {
  listener = each(Person.dowager, :queen, :abbot)
  object = each(Person.dowager, :queen, :jester, :baker)
  if object == listener { return }
  (truth, true_belief) = (sample_view(), belief_of(sample_view()))
  var view = copy truth
  view.set_rank(listener, each(places_for(listener)))
  view.set_rank(object, each(places_for(object)))
  before = belief_of(view)
  for signs in 0..27 {
    var said = true_belief.words(:king, listener, "pan", object)
    for at in 0..3 { said[at].sign = signs / 3.pow(at) % 3 - 1 }

    var mind = Mind.new(view), belief = copy before
    _ = mind.hear_line(:scribe, model.speech(listener, said))
    _ = belief.hear(:scribe, true_belief, said, turn: 10)
    expect Person.all.all(person => mind.view.rank(person) == belief.rank(person))
  }
}
