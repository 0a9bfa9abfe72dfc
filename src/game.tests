// The course of a day, after the helpers that every test of a whole game shares.
import ./grammar { inflect }
import ./views { Tie }

// ---- Helpers for a game's private fields, which other test files can't reach

pub fn court_of(game: Game) -> Court { game.court }

pub fn errands_of(game: Game) -> List<Errand> { game.errands }

pub fn with_dialect(game: Game, dialect: Dialect) -> Game { Game { ..game, dialect } }

pub fn with_breakfast(game: Game, requests: [Request]) -> Game {
  Game { ..game, breakfast: requests.map(request => overhear(game.court, request)) }
}

// Whether the two days differ only in their dialects and their breakfasts.
pub fn is_same_but_for_speech(a: Game, b: Game) -> Bool {
  a == Game { ..b, dialect: a.dialect, breakfast: a.breakfast }
}

// ---- Helpers that play a game

pub const first_status = "[8:00, in the hall with the Dowager and the Queen]"

pub fn reply_to(edit game: Game, line: Str) -> Text { game.respond(line).join("\n") }

// Makes the request without a slip.
pub fn ask(edit game: Game, listener: Person, verb: Verb, object: Person) -> Text {
  request = Request { speaker: :king, listener, verb, object }
  reply_to(edit game, words.spell(game.dialect, inflect(game.court.truth, request)))
}

// Returns the lines that tell how the room took the request.
pub fn report(edit game: Game, request: Str) -> List<Text> {
  reply = game.respond(request)
  copy reply[1..reply.find("") else panic("a gap follows the report")]
}

// Quits, and returns whether the closing scene gives these courtiers this order of the court.
pub fn ends_with_belief(take game: Game, believers: Str, order: Str) -> Bool {
  reply_to(edit game, "quit").contains("{believers} will go to bed believing:\n  {order}\n")
}

pub fn breakfast_in(opening: [Text]) -> List<Text> { opening.filter(row => row.ends_with(")")) }

// Goes to each listener in turn and asks correctly. Returns the last reply.
fn do_errands(edit game: Game) -> Text {
  var reply = ""
  for errand in copy game.errands {
    expect not game.is_over()
    _ = game.respond("go {errand.request.listener}")
    reply = ask(edit game, errand.request.listener, errand.request.verb, errand.request.object)
  }

  reply
}

// One step of a generated day.
pub type Move =
  | listen
  | visit(Person)
  | ask(listener: Person, Verb, object: Person)
  | blurt(listener: Person, Verb, object: Person, Tie, Tie, Tie)

// Returns none if the move isn't a request.
fn Game.sentence_for(self, move: Move) -> Sentence? {
  match move {
    :ask(listener, verb, object) if listener != :king and listener != object => {
      inflect(@court.truth, Request { speaker: :king, listener, verb, object })
    }
    :blurt(listener, verb, object, a, b, c) if listener != :king and listener != object => {
      Sentence {
        request: Request { speaker: :king, listener, verb, object },
        you: a,
        object: b,
        verb: c,
      }
    }
    else => none
  }
}

// Walks to where the move is made, and returns the line to type there.
fn walk_for(edit game: Game, move: Move) -> Text {
  if move is :visit(person) { _ = game.respond("go {person}") }
  said = game.sentence_for(move) else return "listen"
  _ = game.respond("go {said.request.listener}")
  words.spell(game.dialect, said)
}

pub fn make(edit game: Game, move: Move) {
  line = walk_for(edit game, move)
  _ = game.respond(line)
}

// ---- Walking, looking and listening

test "walking takes a quarter of an hour, and looking takes none" {
  var game = Game.new(1)
  expect reply_to(edit game, "look").contains("In the hall: you, the Dowager and the Queen.")
  expect reply_to(edit game, "go hall").contains("[8:00, in the hall")
  expect reply_to(edit game, "go baker").contains("[8:00, in the hall")
  expect reply_to(edit game, "go garden").contains("[8:15, in the garden")
  expect reply_to(edit game, "go queen").contains("[8:30, in the hall")
}

test "a walk to where the player is, or to the bakehouse, takes no time" {
  var game = Game.new(1)
  for (line, answer) in [
    ("go hall", "You're there already."),
    ("go king", "You're there already."),
    ("go bakehouse", "The bakehouse is barred from inside. Smoke curls under the door."),
  ] {
    expect game.respond(line) == [answer, "", first_status]
  }
}

test "a look shows who is suspicious" {
  var game = Game.new(1)
  _ = game.respond("Queen, val nel paneri")
  expect reply_to(edit game, "look").contains("The Dowager has 1 of the 3 clues")
}

test "listening fills the notebook, which can be searched by person" {
  var game = Game.new(1)
  expect reply_to(edit game, "notes baker").lines()[0]
    == `  Queen:    "Dowager, vash Baker kosh duloth."     (pay the Baker)`
  expect reply_to(edit game, "notes baker abbot").starts_with("You've overheard nothing")

  heard = game.respond("listen")[..3].join("\n")
  expect reply_to(edit game, "notes").contains(heard)
  expect game.breakfast.size == 5 and game.notes.size == 3
  expect game.turn == 1
}

test "only those in the room are overheard, and an empty room costs no time" (seed: u32) {
  var game = Game.new(seed)
  _ = game.respond("go garden")
  company = game.court.company()
  _ = game.respond("listen")
  for note in game.notes {
    request = note.sentence.request
    expect company.has(request.speaker)
    expect company.has(request.listener) or request.listener == :king
  }

  for person in game.court.company() { game.court.move(person, :hall) }
  expect reply_to(edit game, "listen").starts_with("There's nobody here")
  expect game.turn == 2
}

// ---- How the day ends

test "the day is won when the list is done" (seed: u32) {
  var game = Game.new(seed)
  reply = do_errands(edit game)
  expect game.outcome() == :finished
  expect reply.contains("Not one slip!") and not reply.contains("go to bed believing")
}

test "the king's thanks go by the number of slips" {
  (slips, thanks) = each(
    (2, "He makes you Baker to the Crown, with a small hat of your own."),
    (3, "He lets you keep the day's wages, and the tutor lies down."),
    (5, "He lets you keep the day's wages, and the tutor lies down."),
    (6, "He'll be sorting out who outranks whom until spring."),
  )
  var game = Game.new(1)
  for _ in 0..slips { _ = game.respond("Queen, vel Baker kol duloth") }

  expect do_errands(edit game).contains("\n{thanks}\n")
}

test "the last errand can be done in the last quarter of an hour" {
  var game = Game.new(1)
  for edit errand in game.errands[1..] { errand.is_done = true }
  game.turn = day.sundown - 1
  expect reply_to(edit game, "Queen, vel nel paneri")
    .ends_with("8 of 8 errands by 20:00, with 0 slips and 0 hints.")
  expect game.outcome() == :finished
}

test "the day ends at sundown" {
  var game = Game.new(1), reply = ""
  for turn in 0..48 {
    expect not game.is_over()
    reply = reply_to(edit game, if turn % 2 == 0 { "go garden" } else { "go hall" })
  }

  expect game.outcome() == :sundown
  expect reply.contains("\n\nThe sun sets with errands still undone.")
  expect reply.ends_with("\nDay 1: 0 of 8 errands by 20:00, with 0 slips and 0 hints.")
}

test "the third clue unmasks the player, who is then addressed as a baker" {
  var game = Game.new(1)
  for _ in 0..2 { _ = game.respond("Queen, val nol panori") }

  expect not game.is_over()
  reply = reply_to(edit game, "Queen, val nel paneri")
  expect game.outcome() == :unmasked(:dowager)
  expect reply.contains(`"King, vosh Baker kosh tavath." (fetch the Baker)`)
  expect reply.contains("The -al of 'val' implied that the Queen ranks above you.")
  expect reply.contains("Dowager > Queen = Baker > ")
  expect reply.ends_with("Day 1: 0 of 8 errands by 8:45, with 7 slips and 0 hints.")
}
