import ./grammar { inflect }
import ./samples { sample_dialect }
import ./views { Tie }

pub fn court_of(game: Game) -> Court { game.court }

pub fn errands_of(game: Game) -> List<Errand> { game.errands }

pub fn reply_to(edit game: Game, line: Str) -> Text { game.respond(line).join("\n") }

// Makes the request without a slip.
pub fn ask(edit game: Game, listener: Person, verb: Verb, object: Person) -> Text {
  request = Request { speaker: :king, listener, verb, object }
  reply_to(edit game, words.spell(game.dialect, inflect(game.court.truth, request)))
}

// Returns the lines that tell how the room took the request.
pub fn report(edit game: Game, request: Str) -> List<Text> {
  reply = game.respond(request)
  copy reply[1..reply.find("") else panic("a gap follows the report")]
}

// Quits, and returns whether the closing scene gives these courtiers this order of the court.
pub fn ends_with_belief(take game: Game, believers: Str, order: Str) -> Bool {
  reply_to(edit game, "quit").contains("{believers} will go to bed believing:\n  {order}\n")
}

pub fn breakfast_in(opening: [Text]) -> List<Text> { opening.filter(row => row.ends_with(")")) }

const hint_refusal =
  "For the next hint, type 'hint' alone. " + "To reread one that you've taken, add its number."

// One step of a generated day.
pub type Move =
  | listen
  | visit(Person)
  | ask(listener: Person, Verb, object: Person)
  | blurt(listener: Person, Verb, object: Person, Tie, Tie, Tie)

// Returns none if the move isn't a request.
fn Game.sentence_for(self, move: Move) -> Sentence? {
  match move {
    :ask(listener, verb, object) if listener != :king and listener != object => {
      inflect(@court.truth, Request { speaker: :king, listener, verb, object })
    }
    :blurt(listener, verb, object, a, b, c) if listener != :king and listener != object => {
      Sentence {
        request: Request { speaker: :king, listener, verb, object },
        you: a,
        object: b,
        verb: c,
      }
    }
    else => none
  }
}

// Walks to where the move is made, and returns the line to type there.
fn walk_for(edit game: Game, move: Move) -> Text {
  if move is :visit(person) { _ = game.respond("go {person}") }
  said = game.sentence_for(move) else return "listen"
  _ = game.respond("go {said.request.listener}")
  words.spell(game.dialect, said)
}

pub fn make(edit game: Game, move: Move) {
  line = walk_for(edit game, move)
  _ = game.respond(line)
}

test "walking takes a quarter of an hour, and looking takes none" {
  var game = Game.new(1)
  expect reply_to(edit game, "look").contains("In the hall: you, the Dowager and the Queen.")
  expect reply_to(edit game, "go hall").contains("[8:00, in the hall")
  expect reply_to(edit game, "go baker").contains("[8:00, in the hall")
  expect reply_to(edit game, "go garden").contains("[8:15, in the garden")
  expect reply_to(edit game, "go queen").contains("[8:30, in the hall")
}

test "the day ends at sundown" {
  var game = Game.new(1)
  for turn in 0..day.sundown {
    expect not game.is_over()
    _ = game.respond(if turn % 2 == 0 { "go garden" } else { "go hall" })
  }

  expect game.ending() == :sundown
}

test "listening fills the notebook, which can be searched by person" {
  var game = Game.new(1)
  expect reply_to(edit game, "notes baker").lines()[0]
    == `  Queen:    "Dowager, vash Baker kosh duloth."     (pay the Baker)`
  expect reply_to(edit game, "notes baker abbot").starts_with("You've overheard nothing")

  heard = game.respond("listen")[..3].join("\n")
  expect reply_to(edit game, "notes").contains(heard)
  expect game.breakfast.size == 5 and game.notes.size == 3
  expect game.turn == 1
}

test "only those in the room are overheard, and an empty room costs no time" (seed: u32) {
  var game = Game.new(seed)
  _ = game.respond("go garden")
  company = game.court.company()
  _ = game.respond("listen")
  for note in game.notes {
    request = note.sentence.request
    expect company.has(request.speaker)
    expect company.has(request.listener) or request.listener == :king
  }

  for person in game.court.company() { game.court.move(person, :hall) }
  expect reply_to(edit game, "listen").starts_with("There's nobody here")
  expect game.turn == 2
}

test "a line that can't be read or said changes nothing" {
  var game = Game.new(1)
  _ = game.respond(
    each("xyzzy", "go", "notes cook", "say", "Queen, vel nel panel", "Abbot, vash nosh panoth")
  )
  expect game == Game.new(1)
}

test "a look shows who is suspicious" {
  var game = Game.new(1)
  _ = game.respond("Queen, val nel paneri")
  expect reply_to(edit game, "look").contains("The Dowager has 1 of the 3 clues")
}

test "the third clue unmasks the player, who is then addressed as a baker" {
  var game = Game.new(1)
  for _ in 0..2 { _ = game.respond("Queen, val nol panori") }

  expect not game.is_over()
  reply = reply_to(edit game, "Queen, val nel paneri")
  expect game.ending() == :unmasked(:dowager)
  expect reply.contains(`"King, vosh Baker kosh tavath." (fetch the Baker)`)
  expect reply.contains("The -al of 'val' implied that the Queen ranks above you.")
  expect reply.contains("Dowager > Queen = Baker > ")
  expect reply.ends_with("Day 1: 0 of 8 errands by 8:45, with 7 slips and 0 hints.")
}

test "the day is won when the list is done" (seed: u32) {
  var game = Game.new(seed), reply = ""
  for errand in copy game.errands {
    expect not game.is_over()
    _ = game.respond("go {errand.request.listener}")
    reply = ask(edit game, errand.request.listener, errand.request.verb, errand.request.object)
  }

  expect game.ending() == :finished
  expect reply.contains("Not one slip!") and not reply.contains("go to bed believing")
}

test "the last errand can be done in the last quarter of an hour" {
  var game = Game.new(1)
  for edit errand in game.errands[1..] { errand.is_done = true }
  game.turn = day.sundown - 1
  expect reply_to(edit game, "Queen, vel nel paneri")
    .ends_with("8 of 8 errands by 20:00, with 0 slips and 0 hints.")
  expect game.ending() == :finished
}

test "hints come one at a time, and neither they nor the words take time" {
  var game = Game.new(1)
  expect reply_to(edit game, "words").contains("pan- feed, dul- pay")
  first = reply_to(edit game, "hint")
  expect first.contains("Hint 1 of 5") and not first.contains("Hint 2")
  expect reply_to(edit game, "hint").contains("a is above, e is level and o is below")
  for _ in 0..9 { _ = game.respond("hint") }

  expect reply_to(edit game, "quit").ends_with("by 8:00, with 0 slips and 5 hints.")
}

test "a hint can be reread by its number, and anything else after hint is refused" {
  var game = Game.new(1)
  first = game.respond("hint")
  _ = game.respond("hint")
  expect game.respond("hint 1") == first
  for rest in ["3", "0", "99999999999999999999", "1 2", "please", "the", "to 1", "+1", "one"] {
    expect reply_to(edit game, "hint {rest}") == hint_refusal
  }

  expect reply_to(edit game, "quit").ends_with("by 8:00, with 0 slips and 2 hints.")
}

test "asking for a dialect's sixth hint by number gives nothing away" {
  var game = Game.new(1, dialects.draw(7))
  for _ in 0..5 { _ = game.respond("hint") }

  expect reply_to(edit game, "hint 6") == hint_refusal
  _ = game.respond("Queen, vul niya panish")
  review = reply_to(edit game, "tutor")
  expect review.contains("Take every hint") and not review.contains("The king would say")
}

test "help offers to reread a hint, and promises no sentences from the tutor" {
  var game = Game.new(1, each(standard, sample_dialect))
  help = game.respond("help")
  expect help.has("  hint 1           reread a hint that you've taken")
  expect help.has("  tutor            go over your slips")
}

test "the tutor says what's wrong with a line that isn't a sentence" {
  var game = Game.new(1)
  expect reply_to(edit game, "Queen, vel Cook kosh panoth")
    .ends_with("Nobody at court is called 'cook'.")
  expect reply_to(edit game, "Queen, vel King kel paneri").contains("Today you are the King.")
  expect reply_to(edit game, "Queen, vel Queen kel paneri").contains("never for themselves")
  expect reply_to(edit game, "Queen, kel nel paneri")
    .ends_with("'kel', the pronoun should begin with v.")
  expect reply_to(edit game, "Queen, vel nel bakeri").contains("'bakeri' is no verb.")
  expect reply_to(edit game, "Queen, vel nel pan").ends_with("'pan' needs an ending.")
  expect reply_to(edit game, "Queen, vex nel paneri")
    .contains("The -ex of 'vex' means nothing. A pronoun")
}

test "quit with more words costs nothing, and quit alone ends the day" {
  var game = Game.new(1)
  expect game.respond("quit sulking") == ["To give up the crown, type 'quit' alone."]
  expect reply_to(edit game, "look").contains("[8:00, in the hall")
  _ = game.respond("Quit!")
  expect game.ending() == :quit
}

test "a request with a colon, a semicolon or curly quotes is read like any other" {
  var game = Game.new(1), plain = Game.new(1)
  reply = reply_to(
    edit game,
    each("Queen: vel nel paneri", "“Queen, vel nel paneri.”", "‘Queen; vel nel paneri’"),
  )
  expect reply == reply_to(edit plain, "Queen, vel nel paneri")
  expect reply.contains("[x] Have the Queen feed you.")
}

test "a pasted line with no-break or wide spaces is read like any other" {
  var game = Game.new(1)
  expect reply_to(edit game, "Queen,\u{a0}vel\u{202f}nel\u{3000}paneri")
    .contains("[x] Have the Queen feed you.")
  expect reply_to(edit game, "go\u{2003}garden").contains("[8:30, in the garden")
  look = game.respond("")
  expect game.respond("\u{a0}") == look
  _ = game.respond("quit\u{a0}")
  expect game.ending() == :quit
}

test "the court speaks its dialect, and hears only that" {
  var game = Game { ..Game.new(1), dialect: sample_dialect }  // This has the standard breakfast.
  opening = game.opening().join("\n")
  expect opening.contains(`"King, vust nust mirumo."`)
  expect opening.contains(`"Dowager, vund Baker kust dulust."`)
  expect reply_to(edit game, "Queen, vel nel paneri").contains("The -el of 'vel' means nothing.")
  expect reply_to(edit game, "Queen, vil nil paniri").contains("[x] Have the Queen feed you.")
}

test "only breakfast gives the dialect away, and not the rest of the opening, words or help" (
  number: u32,
) {
  var game = Game.new(1, dialects.draw(number)), plain = Game.new(1)
  expect game.respond("words") == plain.respond("words")
  expect game.respond("help") == plain.respond("help")

  (talk, plain_talk) = (game.reread([]), plain.reread([]))
  var rest = game.opening().filter(row => not talk.has(row) and row != "")
  news = rest.find("The court has a new dialect, with one irregular verb.") else panic("no news")
  _ = rest.remove(news)
  rest[1] = rest[1].replace(" --dialect {number}.", ".")
  expect rest == plain.opening().filter(row => not plain_talk.has(row) and row != "")
}

test "an ending that the word can't take gets a list of those that it can" {
  var game = Game.new(1, sample_dialect)
  expect reply_to(edit game, "Queen, vil nil duliri")
    == "The tutor coughs over your words. The -iri of "
      + "'duliri' means nothing. That word ends in one of -il, -ind, -ist, -ul, -und, -ust."
  expect reply_to(edit game, "Queen, vil nil panil")
    .ends_with("That word ends in one of -imo, -iri, -iya, -umo, -uri, -uya.")
  expect game == Game.new(1, sample_dialect)
}

test "the later talk doesn't depend on who was compared at breakfast" (seed: u32) {
  // An errand needs the Baker's place against the King, which the standard breakfast doesn't show.
  request = Request { speaker: :queen, listener: :king, verb: :praise, object: :baker }
  var plain = Game.new(seed)
  var game = Game { ..plain, breakfast: [overhear(plain.court, request)] }
  for line in ["listen", "go garden", "listen", "go library", "listen"] {
    expect game.respond(line) == plain.respond(line)
  }
}

test "a dialect changes nothing about a day but its words and its breakfast" (
  seed: u32,
  number: u32,
  moves: List<Move>,
) {
  var plain = Game.new(seed), game = Game.new(seed, dialects.draw(number))
  for move in moves {
    make(edit plain, move)
    make(edit game, move)
    expect plain == Game { ..game, dialect: standard, breakfast: plain.breakfast }
    if plain.is_over() { break }
  }
}
