// Tells the player how the room took a request.
import ./court { Court, Hearing }
import ./dialects { Dialect }
import ./grammar { Sentence, Slot }
import ./layout { capitalize }
import ./minds { Reaction }
import ./people { Person, mention_all }
import ./words

// Returns what the player said, and then what those in the room made of it.
pub fn report(
  dialect: Dialect,
  sentence: Sentence,
  hearings: [Hearing],
  before: Court,
  after: Court,
) -> List<Text> {
  ["You say \"{words.spell(dialect, sentence)}\" ({words.translate(sentence.request)})"]
    + reactions(dialect, sentence, hearings)
    + second_thoughts(dialect, sentence, hearings, after)
    + moods(before, after)
}

// Begins a sentence about some courtiers, as in "The Abbot takes" or "The Abbot and the Jester
// take".
fn they(people: [Person], verb: Str) -> Text {
  "{capitalize(mention_all(people))} {verb}{if people.size == 1 { "s" } else { "" }}"
}

fn taken_as(reaction: Reaction) -> Text {
  person = reaction.implication.person.mention()
  match (reaction.reading, reaction.implication.relation) {
    (:insult, :rank(_)) => "an insult to the rank of {person}."
    (:insult, :bond(_)) => "an insult: {person} is out of favor."
    (:promotion, :rank(_)) => "a promotion for {person}."
    (:promotion, :bond(_)) => "a promotion: {person} is your new favorite."
    (:clue, :rank(_)) => "a clue. What king looks up to {person}?"
    (:clue, :bond(_)) => "a clue. Surely the king knows who the friends of {person} are?"
  }
}

// Returns a line for each way that the words were taken, with all who took them that way.
fn reactions(dialect: Dialect, sentence: Sentence, hearings: [Hearing]) -> List<Text> {
  var hearers_of = Map<Reaction, List<Person>>()
  for hearing in hearings {
    for reaction in hearing.reactions() {
      hearers_of.get_or_insert(reaction, []).push(hearing.hearer)
    }
  }

  // The words of a request about "me" all compare the same two people, so they can share a line.
  var words_taken = Map<(List<Person>, Text), List<Text>>()
  for reaction, hearers in hearers_of {
    word = words.spell_word(dialect, sentence, reaction.slot)
    words_taken.get_or_insert((hearers, taken_as(reaction)), []).push("'{word}'")
  }

  var lines = words_taken.map(((hearers, meaning), quoted) => {
    "{they(hearers, "take")} {quoted.join(" and ")} as {meaning}"
  })

  corrected = hearings.filter(each => each.impression == :corrected).map(each => each.hearer)
  if not corrected.is_empty() { lines.push("{they(corrected, "stand")} corrected.") }
  lines
}

// Returns a line for each word that was taken as a promotion or an insult, and isn't believed now
// that the request is over. Those who have just seen through the swap are left out.
fn second_thoughts(
  dialect: Dialect,
  sentence: Sentence,
  hearings: [Hearing],
  after: Court,
) -> List<Text> {
  var lines = List<Text>()
  for slot in Slot.all {
    hearers = hearings.filter(each => thinks_better(each, slot, after)).map(each => each.hearer)
    if hearers.is_empty() { continue }
    lines.push("{they(hearers, "think")} better of '{words.spell_word(dialect, sentence, slot)}'.")
  }

  lines
}

fn thinks_better(hearing: Hearing, slot: Slot, after: Court) -> Bool {
  mind = after.mind(hearing.hearer)
  reaction = hearing.reactions().first_where(each => each.slot == slot) else return false
  reaction.reading != :clue and not reaction.implication.holds_in(mind.view) and not mind.is_sure()
}

// Returns a line for each change of mood among those in the room.
fn moods(before: Court, after: Court) -> List<Text> {
  company = after.company()
  var lines = List<Text>()
  hurt = company.filter(each => after.mind(each).sulks_until > before.mind(each).sulks_until)
  if not hurt.is_empty() { lines.push("{they(hurt, "begin")} to sulk.") }

  doubters = company.filter(each => after.mind(each).doubts > before.mind(each).doubts)
  curious = doubters.filter(each => after.mind(each).doubts == 1)
  if not curious.is_empty() {
    lines.push("{they(curious, "notice")} the flour on your cuffs.")
  }

  wary = doubters.filter(each => after.mind(each).doubts == 2)
  if not wary.is_empty() {
    lines.push("{they(wary, "stare")} at your oven burns. One more clue would do it.")
  }

  lines
}
