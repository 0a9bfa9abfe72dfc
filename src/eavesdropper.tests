// A player who has a table of the endings, and learns the court only from what the game prints. It
// shares no code with the game, so it also checks that the table is of the language that's spoken.
import ./codebreaker { decipher }
import ./dialects
import ./game { Game }
import ./phrasebook { Phrasebook, standard_book, stem_of, words_overheard }

// `known` has where one person stands against another, as a place in a row of the table.
type Eavesdropper { book: Phrasebook, known: Map<(Text, Text), Int> = Map() }

fn Eavesdropper.study(edit self, lines: [Text]) {
  for word in lines.flat_map(line => words_overheard(line)) {
    place = @book.row(word.stem).find(word.ending) else panic("the ending is in the table")
    reverse_place = [4, 5, 2, 3, 0, 1][place]
    for (pair, heard) in [
      ((word.person, word.other), place),
      ((word.other, word.person), reverse_place),
    ] {
      // Without a slip, the whole court has to agree.
      expect (@known.get(pair) else heard) == heard
      @known[pair] = heard
    }
  }
}

fn Eavesdropper.word(self, stem: Str, person: Str, other: Str) -> Text? {
  place = try @known.get(("{person}", "{other}"))
  "{stem}{@book.row(stem)[place]}"
}

// Returns none if it hasn't yet heard enough.
fn Eavesdropper.compose(self, listener: Str, verb: Str, object: Str) -> Text? {
  stem = stem_of.get(verb) else panic("a known verb")
  you = try @word("v", listener, "King")
  pronoun = if object == "King" {
    try @word("n", "King", listener)
  } else {
    "{object} {try @word("k", object, "King")}"
  }

  "{listener}, {you} {pronoun} {try @word(stem, object, listener)}"
}

// Does the errands in order, and returns the last line of the game.
fn play(take game: Game, book: Phrasebook) -> Text {
  var player = Eavesdropper { book }
  opening = game.opening()
  player.study(opening)
  var reply = copy opening
  for line in opening {
    errand = line.strip_prefix("  [ ] Have the ") else continue
    [listener, verb, object] = errand
        .replace("the ", "")
        .replace("you", "King")
        .replace(".", "")
        .words()
        .map(word => "{word}")
      else panic("an errand has a listener, a verb and an object")
    while not game.is_over() {
      _ = game.respond("go {listener}")
      request = player.compose(listener, verb, object)
      reply = game.respond(request else "listen")
      if request is not none { break }
      player.study(reply)
    }
  }

  reply.last() else panic("the game always replies")
}

fn expect_easy_win(score: Str) {
  (_, some(result)) = score.cut_text(": 8 of 8 errands by ") else panic("the day was lost")
  expect result.ends_with("with 0 slips and 0 hints.")
  expect result.cut(':').0.to_int() is some(hour) and hour < 17
}

test "a day can be won without a slip, and with hours to spare, by ear alone" (seed: u32) {
  expect_easy_win(play(Game.new(seed), standard_book))
}

test "so can a day in any dialect, by a player who works it out at breakfast" (
  seed: u32,
  number: u32,
) {
  game = Game.new(seed, dialects.draw(number))
  expect_easy_win(play(game, decipher(game.opening())))
}
