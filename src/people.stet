// Who is at court. People go by their hats, so `king` is the player, and `baker` is the real king.

pub table Person | title: Str {
  king           | "King"
  dowager        | "Dowager"
  queen          | "Queen"
  abbot          | "Abbot"
  falconer       | "Falconer"
  jester         | "Jester"
  marshal        | "Marshal"
  scribe         | "Scribe"
  baker          | "Baker"
}

pub const head_count = 9

// The courtiers whose ranks and friendships are different each day.
pub const officers: List<Person> = [:abbot, :falconer, :jester, :marshal, :scribe]

// How the narrator refers to this person in the middle of a sentence.
pub fn Person.mention(self) -> Text {
  if self == :king { "you" } else { "the {@title}" }
}

expect Person.all.size == head_count
expect Person.king.mention() == "you"
expect Person.abbot.mention() == "the Abbot"

// Joins names as a sentence would, as in "the Abbot, the Jester and the Scribe".
pub fn mention_all(people: [Person]) -> Text {
  last = people.last() else return "nobody"
  if people.size == 1 { return last.mention() }
  "{people[..people.size - 1].map(person => person.mention()).join(", ")} and {last.mention()}"
}

expect mention_all([]) == "nobody"
expect mention_all([:abbot]) == "the Abbot"
expect mention_all([:abbot, :jester, :scribe]) == "the Abbot, the Jester and the Scribe"
