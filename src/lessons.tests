// The hints: what they say, and how they're taken.
import ./dialects { standard }
import ./game { Game, first_status, reply_to }
import ./phrasebook { Phrasebook, look_up, stem_of }
import ./samples { Token, sample_dialect }

// Returns the word before each of these phrases, wherever it comes in the hint.
fn words_before(hint: Str, phrase: Str) -> List<Text> {
  parts = hint.split_text(phrase).list()
  parts[..parts.size - 1].map(
    part => "{(part.words().last() else panic("a word")).trim_prefix("-")}"
  )
}

// Returns a hint's marks, for above, level and below or for close and distant, set by set.
fn read_marks(hint: Str) -> List<List<Text>> {
  phrases: List<Text> = if hint.contains("is for rank") {
    [" is above", " is level", " is below"]
  } else {
    [" between friends", " otherwise"]
  }

  columns = phrases.map(phrase => words_before(hint, phrase))
  List.filled_by(columns[0].size, set => columns.map(column => column[set]))
}

// Writes out the table from the hints alone, and checks each of their examples against it.
fn read_hints(told: [Text]) -> Phrasebook {
  [vowels] = read_marks(told[1]) else panic("all words share the vowels")
  [pronoun_tails, verb_tails] = read_marks(told[2]) else panic("there are two sets of tails")
  irregular = words_before(told[5], ". It takes the pronouns' tails")[0]
  irregular_stem = stem_of.get(irregular) else panic("a known verb")
  var rows = List<List<Text>>()
  for (hint, stem, upward, downward) in [
    (3, "v", "you, who outrank me", "you, whom I outrank"),
    (3, "n", "me, who outranks you", "me, whom you outrank"),
    (3, "k", "one who outranks me", "one whom I outrank"),
    (4, "tav", "fetch one who outranks you", "fetch one whom you outrank"),
    (5, irregular_stem, "{irregular} one who outranks you", "{irregular} one whom you outrank"),
  ] {
    tails = if stem == "tav" { verb_tails } else { pronoun_tails }
    is_turned = told[hint].contains(downward)
    row = List.filled_by(6, place => {
      rank = if is_turned { 2 - place / 2 } else { place / 2 }
      if vowels.size == 3 {
        vowels[rank] + tails[place % 2]
      } else {
        vowels[place % 2] + tails[rank]
      }
    })

    (at, meaning) = if is_turned { (4, downward) } else { (0, upward) }
    expect told[hint].contains("so {stem}{row[at]} and {stem}{row[at + 1]} mean '{meaning}'")
    rows.push(row)
  }

  Phrasebook { rows, irregular_stem }
}

const hint_refusal =
  "For the next hint, type 'hint' alone. " + "To reread one that you've taken, add its number."

type Digit = Int where 0 <= it <= 9

type Extra = word(Token) | number(Digit) | hint

fn Extra.spelling(self) -> Text {
  match self {
    :word(token) => token.name
    :number(digit) => "{digit}"
    :hint => "hint"
  }
}

// ---- What the hints say

test "the hints of a dialect whose tail shows rank" {
  expect hints(sample_dialect) == [
    "Every ending compares two people, and has two halves: a vowel, and then a tail. One half is "
      + "for rank, and the other is for closeness.",
    "The vowel is for closeness: i between friends and u otherwise.",
    "The tail is for rank. On a pronoun, -nd is above, -l is level and -st is below. On a regular "
      + "verb, -mo is above, -ri is level and -ya is below. But above whom?",
    "'You' is measured from the speaker, so vind and vund mean 'you, who outrank me'. 'Him or "
      + "her' is measured from the speaker, so kind and kund mean 'one who outranks me'. 'Me' is "
      + "turned round, and measures the listener from the speaker, so nind and nund mean 'me, whom "
      + "you outrank'.",
    "The verb measures its object from the listener, so tavimo and tavumo mean 'fetch one who "
      + "outranks you'. For each errand, look up its pairs of people in your notes.",
    "The irregular verb is pay. It takes the pronouns' tails, and is otherwise like any verb, so "
      + "dulind and dulund mean 'pay one who outranks you'.",
  ]
}

test "six hints give the whole dialect, and only the last says which verb is irregular" {
  for number in 0..1000 {
    dialect = dialects.draw(u32(number))
    var game = Game.new(1, dialect)
    for _ in 0..6 { _ = game.respond("hint") }

    told = game.respond("hint").filter(row => row.starts_with("Hint "))
    expect told.size == 6 and told[5].starts_with("Hint 6 of 6: ")
    expect read_hints(told) == look_up(dialect)

    expect told[3].contains("'Me' is turned") == told[3].contains("me, whom you outrank")
    expect told[3].contains("'Him or her' is turned") == told[3].contains("one whom I outrank")
    expect told[4].contains("The verb is turned") == told[4].contains("one whom you outrank")
    expect hints(dialect)[..5]
      == hints(Dialect { ..dialect, kind: :numbered(u32(number), :feed) })[..5]
  }
}

// ---- Taking and rereading them

test "hints come one at a time, and neither they nor the words take time" {
  var game = Game.new(1)
  expect reply_to(edit game, "words").contains("pan- feed, dul- pay")
  first = reply_to(edit game, "hint")
  expect first.contains("Hint 1 of 5") and not first.contains("Hint 2")
  expect reply_to(edit game, "hint").contains("a is above, e is level and o is below")
  for _ in 0..9 { _ = game.respond("hint") }

  expect reply_to(edit game, "quit").ends_with("by 8:00, with 0 slips and 5 hints.")
}

test "a hint can be reread by its number, and anything else after hint is refused" {
  var game = Game.new(1)
  first = game.respond("hint")
  _ = game.respond("hint")
  expect game.respond("hint 1") == first
  for rest in ["3", "0", "99999999999999999999", "1 2", "please", "the", "to 1", "+1", "one"] {
    expect reply_to(edit game, "hint {rest}") == hint_refusal
  }

  expect reply_to(edit game, "quit").ends_with("by 8:00, with 0 slips and 2 hints.")
}

test "marks and leading zeros don't stop a hint from being reread, but a word before hint does" {
  var game = Game.new(1)
  first = game.respond("hint")
  expect first[0].starts_with("Hint 1 of 5: ") and first[1..] == ["", first_status]
  for line in ["hint -1", "hint 01", "Hint 1."] { expect game.respond(line) == first }

  expect reply_to(edit game, "the hint") == hint_refusal
  expect reply_to(edit game, "quit").ends_with("with 0 slips and 1 hint.")
}

test "asking for a dialect's sixth hint by number gives nothing away" {
  var game = Game.new(1, dialects.draw(7))
  for _ in 0..5 { _ = game.respond("hint") }

  expect reply_to(edit game, "hint 6") == hint_refusal
  _ = game.respond("Queen, vul niya panish")
  review = reply_to(edit game, "tutor")
  expect review.contains("Take every hint") and not review.contains("The king would say")
}

test "help offers to reread a hint, and promises no sentences from the tutor" {
  var game = Game.new(1, each(standard, sample_dialect))
  help = game.respond("help")
  expect help.has("  hint 1           reread a hint that you've taken")
  expect help.has("  tutor            go over your slips")
}

test "no line counts a hint or shows a new one but hint alone" (
  before: List<Extra>,
  after: List<Extra>,
  digit: Digit,
) {
  dialect = each(standard, dialects.draw(7))
  all_hints = hints(dialect)
  typed = each(before, []) + [Extra.hint] + each(after, [Extra.number(digit)], [])
  line = typed.map(extra => extra.spelling()).join(" ")
  var start = Game.new(1, dialect)
  for taken in 0..=all_hints.size {
    counted = if line == "hint" { min(taken + 1, all_hints.size) } else { taken }
    due: List<Text> = match typed {
      [:hint] => copy all_hints[..counted]
      [:hint, :number(number)] if 1 <= number <= taken => [all_hints[number - 1]]
      else => []
    }

    var game = copy start
    reply = game.respond(line).join("\n")
    expect all_hints.filter(hint => reply.contains(hint)) == due
    is_listening = typed.first_where(extra => extra is not :word(:the | :to)) == :word(:listen)
    expect (game == start) == (counted == taken and not is_listening)
    expect game.respond("quit").last() is some(score) and score.contains(" and {counted} hint")
    _ = start.respond("hint")
  }
}

// ---- What the tutor holds back until they're taken

test "the tutor names a slip at once, but gives the king's sentence only after six hints" {
  book = look_up(dialects.draw(7))
  var game = Game.new(1, dialects.draw(7))
  slip = reply_to(edit game, book.translate("Queen, vol nel paneri"))
  fault = book.translate("  The -ol of 'vol' implied that the Queen ranks below you.")
  expect slip.contains(
    book.translate("The Dowager and the Queen take 'vol' as an insult to the rank of the Queen.")
  )
  expect slip.contains("The Queen begins to sulk.") and slip.contains("whispers:\n{fault}\n")

  said = book.translate(`You said "Queen, vol nel paneri."`)
  status = "[8:15, in the hall with the Dowager and the Queen]"
  for _ in 0..6 {
    expect game.respond("tutor")
      == [said, fault, "Take every hint, and I'll tell you what the king would say.", "", status]
    _ = game.respond("hint")
  }

  right = book.translate(`  The king would say "Queen, vel nel paneri."`)
  expect game.respond("tutor") == [said, fault, right, "", status]
  _ = game.respond("hint")
  expect game.respond("tutor") == [said, fault, right, "", status]
  expect reply_to(edit game, "quit").ends_with("with 1 slip and 6 hints.")
}

test "the standard tongue has five hints, and the tutor waits for none of them" {
  var game = Game.new(1)
  _ = game.respond("Queen, vol nel paneri")
  expect reply_to(edit game, "tutor").contains("The king would say \"Queen, vel nel paneri.\"\n\n[")
  for _ in 0..6 { _ = game.respond("hint") }

  expect reply_to(edit game, "quit").ends_with("with 1 slip and 5 hints.")
}
