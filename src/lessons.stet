// What the tutor will teach. The stems are free, but each hint gives away some of the puzzle.
import ./grammar { Verb }
import ./words { me_stem, third_person_stem, you_stem }

pub fn vocabulary() -> List<Text> {
  verbs = Verb.all.map(verb => "{verb.stem}- {verb.name}")
  [
    "Pronouns: {you_stem}- you, {me_stem}- me, {third_person_stem}- him or her",
    "Verbs:    {verbs[..4].join(", ")},",
    "          {verbs[4..].join(", ")}",
    "A request names the listener, and each row of dots is an ending:",
    "  Abbot, {you_stem}... Jester {third_person_stem}... pan...    (Abbot, feed the Jester)",
    "  Abbot, {you_stem}... {me_stem}... pan...           (Abbot, feed me)",
    "Fetch and dismiss change who is listening. Praise ends a sulk, if it's heard.",
  ]
}

pub const hints: List<Text> = [
  "Every ending compares two people, and has two halves: a vowel, and then a tail. One half is "
    + "for rank, and the other is for closeness.",
  "The vowel is for rank: a is above, e is level and o is below. But above whom?",
  "The tail is for closeness. A pronoun has -l between friends and -sh otherwise. A verb has -ri "
    + "between friends and -th otherwise.",
  "'You' and 'him or her' are measured from the speaker, so va- means 'you, who outrank me'. But "
    + "'me' is measured from the listener, so na- means 'me, who outranks you'.",
  "The verb measures its object from the listener, so pana- means 'feed one who outranks you'. "
    + "For each errand, look up its pairs of people in your notes.",
]
