import ./dialects
import ./game { Game }
import ./phrasebook { Phrasebook, look_up, stem_of }
import ./samples { sample_dialect }

test "the hints of a dialect whose tail shows rank" {
  expect hints(sample_dialect) == [
    "Every ending compares two people, and has two halves: a vowel, and then a tail. One half is "
      + "for rank, and the other is for closeness.",
    "The vowel is for closeness: i between friends and u otherwise.",
    "The tail is for rank. On a pronoun, -nd is above, -l is level and -st is below. On a regular "
      + "verb, -mo is above, -ri is level and -ya is below. But above whom?",
    "'You' is measured from the speaker, so vind and vund mean 'you, who outrank me'. 'Him or "
      + "her' is measured from the speaker, so kind and kund mean 'one who outranks me'. 'Me' is "
      + "turned round, and measures the listener from the speaker, so nind and nund mean 'me, whom "
      + "you outrank'.",
    "The verb measures its object from the listener, so tavimo and tavumo mean 'fetch one who "
      + "outranks you'. For each errand, look up its pairs of people in your notes.",
    "The irregular verb is pay. It takes the pronouns' tails, and is otherwise like any verb, so "
      + "dulind and dulund mean 'pay one who outranks you'.",
  ]
}

// Returns the word before each of these phrases, wherever it comes in the hint.
fn words_before(hint: Str, phrase: Str) -> List<Text> {
  parts = hint.split_text(phrase).list()
  parts[..parts.size - 1].map(
    part => "{(part.words().last() else panic("a word")).trim_prefix("-")}"
  )
}

// Returns a hint's marks, for above, level and below or for close and distant, set by set.
fn read_marks(hint: Str) -> List<List<Text>> {
  phrases: List<Text> = if hint.contains("is for rank") {
    [" is above", " is level", " is below"]
  } else {
    [" between friends", " otherwise"]
  }

  columns = phrases.map(phrase => words_before(hint, phrase))
  List.filled_by(columns[0].size, set => columns.map(column => column[set]))
}

// Writes out the table from the hints alone, and checks each of their examples against it.
fn read_hints(told: [Text]) -> Phrasebook {
  [vowels] = read_marks(told[1]) else panic("all words share the vowels")
  [pronoun_tails, verb_tails] = read_marks(told[2]) else panic("there are two sets of tails")
  irregular = words_before(told[5], ". It takes the pronouns' tails")[0]
  irregular_stem = stem_of.get(irregular) else panic("a known verb")
  var rows = List<List<Text>>()
  for (hint, stem, upward, downward) in [
    (3, "v", "you, who outrank me", "you, whom I outrank"),
    (3, "n", "me, who outranks you", "me, whom you outrank"),
    (3, "k", "one who outranks me", "one whom I outrank"),
    (4, "tav", "fetch one who outranks you", "fetch one whom you outrank"),
    (5, irregular_stem, "{irregular} one who outranks you", "{irregular} one whom you outrank"),
  ] {
    tails = if stem == "tav" { verb_tails } else { pronoun_tails }
    is_turned = told[hint].contains(downward)
    row = List.filled_by(6, place => {
      rank = if is_turned { 2 - place / 2 } else { place / 2 }
      if vowels.size == 3 {
        vowels[rank] + tails[place % 2]
      } else {
        vowels[place % 2] + tails[rank]
      }
    })

    (at, meaning) = if is_turned { (4, downward) } else { (0, upward) }
    expect told[hint].contains("so {stem}{row[at]} and {stem}{row[at + 1]} mean '{meaning}'")
    rows.push(row)
  }

  Phrasebook { rows, irregular_stem }
}

test "six hints give the whole dialect, and only the last says which verb is irregular" {
  for number in 0..1000 {
    dialect = dialects.draw(u32(number))
    var game = Game.new(1, dialect)
    for _ in 0..6 { _ = game.respond("hint") }

    told = game.respond("hint").filter(row => row.starts_with("Hint "))
    expect told.size == 6 and told[5].starts_with("Hint 6 of 6: ")
    expect read_hints(told) == look_up(dialect)

    expect told[3].contains("'Me' is turned") == told[3].contains("me, whom you outrank")
    expect told[3].contains("'Him or her' is turned") == told[3].contains("one whom I outrank")
    expect told[4].contains("The verb is turned") == told[4].contains("one whom you outrank")
    expect hints(dialect)[..5] == hints(Dialect { ..dialect, irregular: :feed })[..5]
  }
}
