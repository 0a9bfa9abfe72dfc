// Plays days in dialects, and checks the screen against the closing table.
import ./game { Game, Move, is_same_but_for_speech, make, reply_to, with_dialect }
import ./phrasebook { look_up, read_table }
import ./samples { sample_dialect }

fn list_of(row: [Text]) -> Text {
  "That word ends in one of {row.sorted().map(ending => "-{ending}").join(", ")}."
}

test "the table follows the true friendships, and says who is compared with whom" {
  var game = Game.new(1, sample_dialect)
  _ = game.respond("Queen, vist nil paniri")
  closing = game.respond("quit")
  expect closing[4].starts_with("  King+Queen, ")
  expect closing[5..17] == [
    "The endings of the dialect, by where each word places one person:",
    "                        above           level           below",
    "                        close  distant  close  distant  close  distant",
    "  you                   -ind   -und     -il    -ul      -ist   -ust",
    "  me                    -ist   -ust     -il    -ul      -ind   -und",
    "  him or her            -ind   -und     -il    -ul      -ist   -ust",
    "  regular verbs         -imo   -umo     -iri   -uri     -iya   -uya",
    "  pay (irregular)       -ind   -und     -il    -ul      -ist   -ust",
    "  'You' places the listener against the speaker.",
    "  'Me' places the speaker against the listener.",
    "  'Him or her' places the person named against the speaker.",
    "  A verb places its object against the listener.",
  ]
  expect closing[17] == "The Dowager and the Queen will go to bed believing:"
}

test "the table translates the standard tongue" {
  book = look_up(sample_dialect)
  expect book.translate("Queen, vel nel paneri") == "Queen, vil nil paniri"
  expect book.translate("King, vosh nash mirath") == "King, vust nust mirumo"
  expect book.translate("Dowager, vash Baker kosh duloth") == "Dowager, vund Baker kust dulust"
}

test "the seed decides the court and the errands, and the dialect's number decides the table" {
  var game = Game.new(1, draw(7)), plain = Game.new(1), next_day = Game.new(2, draw(7))
  expect game.respond("errands") == plain.respond("errands")
  book = look_up(draw(7))

  (closing, plain_closing) = (game.respond("quit"), plain.respond("quit"))
  expect closing[..5] == plain_closing[..5]
  expect closing.last() == "Day 1 in dialect 7: 0 of 8 errands by 8:00, with 0 slips and 0 hints."
  expect read_table(next_day.respond("quit")) == book

  // The standard tongue has no table.
  expect plain_closing[5..] == ["", "Day 1: 0 of 8 errands by 8:00, with 0 slips and 0 hints."]
}

test "a translated request does its errand, and a translated clue unmasks the player" {
  dialect = draw(u32(each(1..=100)))
  book = look_up(dialect)
  var game = Game.new(1, dialect), careless = Game.new(1, dialect), last = ""
  expect reply_to(edit game, book.translate("Queen, vel nel paneri"))
    .contains("[x] Have the Queen feed you.")
  expect reply_to(edit game, "quit").ends_with("1 of 8 errands by 8:15, with 0 slips and 0 hints.")

  for _ in 0..3 {
    last = reply_to(edit careless, book.translate("Queen, val nol panori"))
  }

  expect careless.outcome() == :unmasked(:dowager)
  expect last.contains(book.translate(`"King, vosh Baker kosh tavath."`))
}

test "a regular ending on the irregular verb isn't heard, and costs nothing" {
  dialect = draw(u32(each(1..=100)))
  book = look_up(dialect)
  var game = Game.new(1, dialect)
  for ending in book.rows[3] {
    line = book.translate("Queen, vel nel ") + book.irregular_stem + ending
    expect reply_to(edit game, line).ends_with(list_of(book.rows[4]))
  }

  expect reply_to(edit game, "Queen, vex nex panex").ends_with(list_of(book.rows[0]))
  expect game == Game.new(1, dialect)
  expect reply_to(edit game, "tutor").contains("Not a slip so far,\" says the tutor.\n\n[8:00,")
}

test "an ending that the word can't take gets a list of those that it can" {
  var game = Game.new(1, sample_dialect)
  expect reply_to(edit game, "Queen, vil nil duliri")
    == "The tutor coughs over your words. The -iri of "
      + "'duliri' means nothing. That word ends in one of -il, -ind, -ist, -ul, -und, -ust."
  expect reply_to(edit game, "Queen, vil nil panil")
    .ends_with("That word ends in one of -imo, -iri, -iya, -umo, -uri, -uya.")
  expect game == Game.new(1, sample_dialect)
}

test "the court speaks its dialect, and hears only that" {
  var game = with_dialect(Game.new(1), sample_dialect)  // This has the standard breakfast.
  opening = game.opening().join("\n")
  expect opening.contains(`"King, vust nust mirumo."`)
  expect opening.contains(`"Dowager, vund Baker kust dulust."`)
  expect reply_to(edit game, "Queen, vel nel paneri").contains("The -el of 'vel' means nothing.")
  expect reply_to(edit game, "Queen, vil nil paniri").contains("[x] Have the Queen feed you.")
}

test "only breakfast gives the dialect away, and not the rest of the opening, words or help" (
  number: u32,
) {
  var game = Game.new(1, draw(number)), plain = Game.new(1)
  expect game.respond("words") == plain.respond("words")
  expect game.respond("help") == plain.respond("help")

  (talk, plain_talk) = (game.respond("notes")[..7], plain.respond("notes")[..5])
  var rest = game.opening().filter(row => not talk.has(row) and row != "")
  news = rest.find("The court has a new dialect, with one irregular verb.") else panic("no news")
  _ = rest.remove(news)
  rest[1] = rest[1].replace(" --dialect {number}.", ".")
  expect rest == plain.opening().filter(row => not plain_talk.has(row) and row != "")
}

test "a dialect changes nothing about a day but its words and its breakfast" (
  seed: u32,
  number: u32,
  moves: List<Move>,
) {
  var plain = Game.new(seed), game = Game.new(seed, draw(number))
  for move in moves {
    make(edit plain, move)
    make(edit game, move)
    expect is_same_but_for_speech(plain, game)
    if plain.is_over() { break }
  }
}
