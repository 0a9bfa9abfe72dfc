// Plays days in dialects, and checks the screen against the closing table.
import ./game { Game, reply_to }
import ./phrasebook { look_up, read_table }
import ./samples { sample_dialect }

test "the table follows the true friendships, and says who is compared with whom" {
  var game = Game.new(1, sample_dialect)
  _ = game.respond("Queen, vist nil paniri")
  closing = game.respond("quit")
  expect closing[4].starts_with("  King+Queen, ")
  expect closing[5..17] == [
    "The endings of the dialect, by where each word places one person:",
    "                        above           level           below",
    "                        close  distant  close  distant  close  distant",
    "  you                   -ind   -und     -il    -ul      -ist   -ust",
    "  me                    -ist   -ust     -il    -ul      -ind   -und",
    "  him or her            -ind   -und     -il    -ul      -ist   -ust",
    "  regular verbs         -imo   -umo     -iri   -uri     -iya   -uya",
    "  pay (irregular)       -ind   -und     -il    -ul      -ist   -ust",
    "  'You' places the listener against the speaker.",
    "  'Me' places the speaker against the listener.",
    "  'Him or her' places the person named against the speaker.",
    "  A verb places its object against the listener.",
  ]
  expect closing[17] == "The Dowager and the Queen will go to bed believing:"
}

test "the table translates the standard tongue" {
  book = look_up(sample_dialect)
  expect book.translate("Queen, vel nel paneri") == "Queen, vil nil paniri"
  expect book.translate("King, vosh nash mirath") == "King, vust nust mirumo"
  expect book.translate("Dowager, vash Baker kosh duloth") == "Dowager, vund Baker kust dulust"
}

test "the seed decides the court and the errands, and the dialect's number decides the table" {
  var game = Game.new(1, draw(7)), plain = Game.new(1), next_day = Game.new(2, draw(7))
  expect game.respond("errands") == plain.respond("errands")
  book = look_up(draw(7))

  (closing, plain_closing) = (game.respond("quit"), plain.respond("quit"))
  expect closing[..5] == plain_closing[..5]
  expect closing.last() == "Day 1 in dialect 7: 0 of 8 errands by 8:00, with 0 slips and 0 hints."
  expect read_table(next_day.respond("quit")) == book

  // The standard tongue has no table.
  expect plain_closing[5..] == ["", "Day 1: 0 of 8 errands by 8:00, with 0 slips and 0 hints."]
}

test "a translated request does its errand, and a translated clue unmasks the player" {
  dialect = draw(u32(each(1..=100)))
  book = look_up(dialect)
  var game = Game.new(1, dialect), careless = Game.new(1, dialect), last = ""
  expect reply_to(edit game, book.translate("Queen, vel nel paneri"))
    .contains("[x] Have the Queen feed you.")
  expect reply_to(edit game, "quit").ends_with("1 of 8 errands by 8:15, with 0 slips and 0 hints.")

  for _ in 0..3 {
    last = reply_to(edit careless, book.translate("Queen, val nol panori"))
  }

  expect careless.ending() == :unmasked(:dowager)
  expect last.contains(book.translate(`"King, vosh Baker kosh tavath."`))
}

fn list_of(row: [Text]) -> Text {
  "That word ends in one of {row.sorted().map(ending => "-{ending}").join(", ")}."
}

test "a regular ending on the irregular verb isn't heard, and costs nothing" {
  dialect = draw(u32(each(1..=100)))
  book = look_up(dialect)
  var game = Game.new(1, dialect)
  for ending in book.rows[3] {
    line = book.translate("Queen, vel nel ") + book.irregular_stem + ending
    expect reply_to(edit game, line).ends_with(list_of(book.rows[4]))
  }

  expect reply_to(edit game, "Queen, vex nex panex").ends_with(list_of(book.rows[0]))
  expect game == Game.new(1, dialect)
  expect reply_to(edit game, "tutor").contains("Not a slip so far,\" says the tutor.\n\n[8:00,")
}

test "the tutor names a slip at once, but gives the king's sentence only after six hints" {
  book = look_up(draw(7))
  var game = Game.new(1, draw(7))
  slip = reply_to(edit game, book.translate("Queen, vol nel paneri"))
  fault = book.translate("  The -ol of 'vol' implied that the Queen ranks below you.")
  expect slip.contains(
    book.translate("The Dowager and the Queen take 'vol' as an insult to the rank of the Queen.")
  )
  expect slip.contains("The Queen begins to sulk.") and slip.contains("whispers:\n{fault}\n")

  said = book.translate(`You said "Queen, vol nel paneri."`)
  status = "[8:15, in the hall with the Dowager and the Queen]"
  for _ in 0..6 {
    expect game.respond("tutor")
      == [said, fault, "Take every hint, and I'll tell you what the king would say.", "", status]
    _ = game.respond("hint")
  }

  right = book.translate(`  The king would say "Queen, vel nel paneri."`)
  expect game.respond("tutor") == [said, fault, right, "", status]
  _ = game.respond("hint")
  expect game.respond("tutor") == [said, fault, right, "", status]
  expect reply_to(edit game, "quit").ends_with("with 1 slip and 6 hints.")
}

test "the standard tongue has five hints, and the tutor waits for none of them" {
  var game = Game.new(1)
  _ = game.respond("Queen, vol nel paneri")
  expect reply_to(edit game, "tutor").contains("The king would say \"Queen, vel nel paneri.\"\n\n[")
  for _ in 0..6 { _ = game.respond("hint") }

  expect reply_to(edit game, "quit").ends_with("with 1 slip and 5 hints.")
}

test "a dialect's breakfast changes nothing that's overheard later" (seed: u32, number: u32) {
  book = look_up(draw(number))
  var game = Game.new(seed, draw(number)), plain = Game.new(seed)
  for room in ["hall", "garden", "library"] {
    for line in ["go {room}", "listen", "listen", "listen"] {
      expect book.is_translation(game.respond(line), of: plain.respond(line))
    }
  }
}
