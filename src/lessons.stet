// What the tutor will teach. The stems are free, but each hint gives away some of the puzzle.
import ./dialects { Dialect, Marks, Paradigm, Tail, Vowel }
import ./grammar { Pronoun, Verb }
import ./views { Closeness, Standing, Tie }

pub fn vocabulary() -> List<Text> {
  (you, me, them) = (Pronoun.you.stem(), Pronoun.me.stem(), Pronoun.third_person.stem())
  verbs = Verb.all.map(verb => "{verb.stem}- {verb.name}")
  [
    "Pronouns: {you}- you, {me}- me, {them}- him or her",
    "Verbs:    {verbs[..4].join(", ")},",
    "          {verbs[4..].join(", ")}",
    "A request names the listener, and each row of dots is an ending:",
    "  Abbot, {you}... Jester {them}... pan...    (Abbot, feed the Jester)",
    "  Abbot, {you}... {me}... pan...           (Abbot, feed me)",
    "Fetch and dismiss change who is listening. Praise ends a sulk, if it's heard.",
  ]
}

const halves_hint = "Every ending compares two people, and has two halves: a vowel, and then a "
  + "tail. One half is for rank, and the other is for closeness."

const errand_advice = "For each errand, look up its pairs of people in your notes."

const standard_hints: List<Text> = [
  halves_hint,
  "The vowel is for rank: a is above, e is level and o is below. But above whom?",
  "The tail is for closeness. A pronoun has -l between friends and -sh otherwise. A verb has -ri "
    + "between friends and -th otherwise.",
  "'You' and 'him or her' are measured from the speaker, so va- means 'you, who outrank me'. But "
    + "'me' is measured from the listener, so na- means 'me, who outranks you'.",
  "The verb measures its object from the listener, so pana- means 'feed one who outranks you'. "
    + errand_advice,
]

fn vowel_names(vowels: [Vowel]) -> List<Text> { vowels.map(vowel => "{vowel.name}") }

fn tail_names(tails: [Tail]) -> List<Text> { tails.map(tail => "-{tail.name}") }

fn for_rank(names: [Text]) -> Text {
  "{names[0]} is above, {names[1]} is level and {names[2]} is below"
}

fn for_closeness(names: [Text]) -> Text { "{names[0]} between friends and {names[1]} otherwise" }

fn vowel_and_tail_hints(marks: Marks) -> List<Text> {
  match marks {
    :vowel_for_rank(vowels, pronoun_tails, verb_tails) => [
      "The vowel is for rank: {for_rank(vowel_names(vowels))}. But above whom?",
      "The tail is for closeness. A pronoun has {for_closeness(tail_names(pronoun_tails))}. "
        + "A regular verb has {for_closeness(tail_names(verb_tails))}.",
    ]
    :tail_for_rank(vowels, pronoun_tails, verb_tails) => [
      "The vowel is for closeness: {for_closeness(vowel_names(vowels))}.",
      "The tail is for rank. On a pronoun, {for_rank(tail_names(pronoun_tails))}. "
        + "On a regular verb, {for_rank(tail_names(verb_tails))}. But above whom?",
    ]
  }
}

// Spells the two forms of a word that have the mark for "above", as in "val and vash".
fn forms_marked_above(dialect: Dialect, stem: Str, paradigm: Paradigm) -> Text {
  standing: Standing = if dialect.is_turned(paradigm) { :below } else { :above }
  Closeness.all
    .map(closeness => "{stem}{dialect.suffix(paradigm, Tie { standing, closeness }).spelling()}")
    .join(" and ")
}

fn pronoun_forms(dialect: Dialect, pronoun: Pronoun) -> Text {
  forms_marked_above(dialect, pronoun.stem(), :pronoun(pronoun))
}

fn pronoun_hint(dialect: Dialect) -> Text {
  you = pronoun_forms(dialect, :you)
  them = pronoun_forms(dialect, :third_person)
  me = pronoun_forms(dialect, :me)
  of_them = if dialect.turns_third_person {
    "is turned round, and measures the speaker from that person, so {them} mean "
      + "'one whom I outrank'"
  } else {
    "is measured from the speaker, so {them} mean 'one who outranks me'"
  }

  of_me = if dialect.turns_me {
    "is turned round, and measures the listener from the speaker, so {me} mean "
      + "'me, whom you outrank'"
  } else {
    "is measured from the listener, so {me} mean 'me, who outranks you'"
  }

  "'You' is measured from the speaker, so {you} mean 'you, who outrank me'. "
    + "'Him or her' {of_them}. 'Me' {of_me}."
}

fn verb_example(dialect: Dialect, verb: Verb) -> Text {
  forms = forms_marked_above(dialect, verb.stem, dialect.verb_paradigm(verb))
  object = if dialect.turns_verbs { "one whom you outrank" } else { "one who outranks you" }
  "{forms} mean '{verb.name} {object}'"
}

fn verb_hint(dialect: Dialect) -> Text {
  rule = if dialect.turns_verbs {
    "is turned round, and measures the listener from its object"
  } else {
    "measures its object from the listener"
  }

  // Fetch is regular in every dialect, so this example doesn't give away the next hint.
  "The verb {rule}, so {verb_example(dialect, :fetch)}. {errand_advice}"
}

pub fn hints(dialect: Dialect) -> List<Text> {
  :numbered(_, irregular) = dialect.kind else return standard_hints
  irregular_hint = "The irregular verb is {irregular.name}. It takes the pronouns' tails, and is "
    + "otherwise like any verb, so {verb_example(dialect, irregular)}."
  ["{halves_hint}"]
    + vowel_and_tail_hints(dialect.marks)
    + [pronoun_hint(dialect), verb_hint(dialect), irregular_hint]
}
