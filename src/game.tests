import ./grammar { inflect }
import ./samples { sample_dialect }
import ./views { Tie }

pub fn reply_to(edit game: Game, line: Str) -> Text { game.respond(line).join("\n") }

// Makes the request without a slip.
pub fn ask(edit game: Game, listener: Person, verb: Verb, object: Person) -> Text {
  request = Request { speaker: :king, listener, verb, object }
  reply_to(edit game, words.spell(game.dialect, inflect(game.court.truth, request)))
}

// Returns the lines that tell how the room took the request.
pub fn report(edit game: Game, request: Str) -> List<Text> {
  reply = game.respond(request)
  copy reply[1..reply.find("") else panic("a gap follows the report")]
}

// Quits, and returns whether the closing scene gives these courtiers this order of the court.
pub fn ends_with_belief(take game: Game, believers: Str, order: Str) -> Bool {
  reply_to(edit game, "quit").contains("{believers} will go to bed believing:\n  {order}\n")
}

pub fn breakfast_in(opening: [Text]) -> List<Text> { opening.filter(row => row.ends_with(")")) }

fn has_no_clues(game: Game) -> Bool {
  Person.all.all(person => game.court.mind(person).doubts == 0)
}

const hint_refusal =
  "For the next hint, type 'hint' alone. " + "To reread one that you've taken, add its number."

// One step of a generated day.
pub type Move =
  | listen
  | visit(Person)
  | ask(listener: Person, Verb, object: Person)
  | blurt(listener: Person, Verb, object: Person, Tie, Tie, Tie)

// Returns none if the move isn't a request.
fn Game.sentence_for(self, move: Move) -> Sentence? {
  match move {
    :ask(listener, verb, object) if listener != :king and listener != object => {
      inflect(@court.truth, Request { speaker: :king, listener, verb, object })
    }
    :blurt(listener, verb, object, a, b, c) if listener != :king and listener != object => {
      Sentence {
        request: Request { speaker: :king, listener, verb, object },
        you: a,
        object: b,
        verb: c,
      }
    }
    else => none
  }
}

// Walks to where the move is made, and returns the line to type there.
fn walk_for(edit game: Game, move: Move) -> Text {
  if move is :visit(person) { _ = game.respond("go {person}") }
  said = game.sentence_for(move) else return "listen"
  _ = game.respond("go {said.request.listener}")
  words.spell(game.dialect, said)
}

pub fn make(edit game: Game, move: Move) {
  line = walk_for(edit game, move)
  _ = game.respond(line)
}

test "walking takes a quarter of an hour, and looking takes none" {
  var game = Game.new(1)
  expect reply_to(edit game, "look").contains("In the hall: you, the Dowager and the Queen.")
  expect reply_to(edit game, "go hall").contains("[8:00, in the hall")
  expect reply_to(edit game, "go baker").contains("[8:00, in the hall")
  expect reply_to(edit game, "go garden").contains("[8:15, in the garden")
  expect reply_to(edit game, "go queen").contains("[8:30, in the hall")
}

test "the day ends at sundown" {
  var game = Game.new(1)
  for turn in 0..day.sundown {
    expect not game.is_over()
    _ = game.respond(if turn % 2 == 0 { "go garden" } else { "go hall" })
  }

  expect game.ending() == :sundown
}

test "listening fills the notebook, which can be searched by person" {
  var game = Game.new(1)
  expect reply_to(edit game, "notes baker").lines()[0]
    == `  Queen:    "Dowager, vash Baker kosh duloth."     (pay the Baker)`
  expect reply_to(edit game, "notes baker abbot").starts_with("You've overheard nothing")

  heard = game.respond("listen")[..3].join("\n")
  expect reply_to(edit game, "notes").contains(heard)
  expect game.breakfast.size == 5 and game.notes.size == 3
  expect game.turn == 1
}

test "only those in the room are overheard, and an empty room costs no time" (seed: u32) {
  var game = Game.new(seed)
  _ = game.respond("go garden")
  company = game.court.company()
  _ = game.respond("listen")
  for note in game.notes {
    request = note.sentence.request
    expect company.has(request.speaker)
    expect company.has(request.listener) or request.listener == :king
  }

  for person in game.court.company() { game.court.move(person, :hall) }
  expect reply_to(edit game, "listen").starts_with("There's nobody here")
  expect game.turn == 2
}

test "a faultless request is obeyed, and its errand is ticked off" {
  var game = Game.new(1)
  expect reply_to(edit game, "queen vel nel paneri").contains("[x] Have the Queen feed you.")
  expect game.errands.count(errand => errand.is_done) == 1
  expect not reply_to(edit game, "queen vel nel paneri").contains("[x]")
  expect reply_to(edit game, "tutor").contains("Not a slip")
}

test "a slip is taken up by the room, and named by the tutor" {
  var game = Game.new(1)
  reply = reply_to(edit game, "Queen, vol nel paneri")
  expect reply.contains(
    "The Dowager and the Queen take 'vol' as an insult to the rank of the Queen."
  )
  expect reply.contains("The Queen begins to sulk.")
  expect reply.contains("The -ol of 'vol' implied that the Queen ranks below you.")
  expect game.errands.all(errand => not errand.is_done)
  expect game.notes.last() is some(note) and not note.untrue.is_empty()
  expect reply_to(edit game, "notes").contains("Don't copy")
  expect reply_to(edit game, "tutor").contains(`The king would say "Queen, vel nel paneri."`)

  retry = reply_to(edit game, "Queen, vel nel paneri")
  expect retry.contains("corrected.") and retry.contains("The Queen is sulking")
  expect game.errands.all(errand => not errand.is_done)
}

test "a slip that the listener already believes is obeyed, but the tutor still names it" {
  var game = Game.new(1)
  expect reply_to(edit game, "Queen, vel Baker kol duloth").contains("your new favorite")
  again = reply_to(edit game, "Queen, vel Baker kol duloth")
  expect again.contains("counts out") and not again.contains("promotion")
  expect again.contains("The -ol of 'kol' implied that the Baker is close to you.")
}

test "a line that can't be read or said changes nothing" {
  var game = Game.new(1)
  _ = game.respond(
    each("xyzzy", "go", "notes cook", "say", "Queen, vel nel panel", "Abbot, vash nosh panoth")
  )
  expect game == Game.new(1)
}

test "fetching and dismissing change who is in earshot" {
  var game = Game.new(1)
  expect ask(edit game, :queen, :fetch, :abbot).contains("The Abbot comes in.")
  expect game.court.is_in_earshot(:abbot)
  expect ask(edit game, :queen, :dismiss, :abbot).contains("The Abbot leaves for the garden.")
  expect not game.court.is_in_earshot(:abbot)
}

test "nobody can move the King or the Baker" {
  var game = Game.new(1)
  _ = ask(edit game, :queen, each(Verb.fetch, :dismiss), each(Person.king, :baker))
  expect game.court.room_of(:king) == :hall and game.court.room_of(:baker) == :bakehouse
}

test "praise ends a sulk, but only if it's heard" {
  var game = Game.new(1)
  _ = game.respond("Queen, vol nel paneri")
  expect reply_to(edit game, "look").contains("The Queen will sulk until 9:30")
  _ = ask(edit game, :dowager, :dismiss, :queen)
  expect ask(edit game, :dowager, :praise, :queen).contains("isn't here to hear it")
  _ = ask(edit game, :dowager, :fetch, :queen)
  expect ask(edit game, :dowager, :praise, :queen).contains("stops sulking")
  expect ask(edit game, :queen, :feed, :king).contains("[x]")
}

test "a look shows who is suspicious" {
  var game = Game.new(1)
  _ = game.respond("Queen, val nel paneri")
  expect reply_to(edit game, "look").contains("The Dowager has 1 of the 3 clues")
}

test "the third clue unmasks the player, who is then addressed as a baker" {
  var game = Game.new(1)
  for _ in 0..2 { _ = game.respond("Queen, val nol panori") }

  expect not game.is_over()
  reply = reply_to(edit game, "Queen, val nel paneri")
  expect game.ending() == :unmasked(:dowager)
  expect reply.contains(`"King, vosh Baker kosh tavath." (fetch the Baker)`)
  expect reply.contains("The -al of 'val' implied that the Queen ranks above you.")
  expect reply.contains("Dowager > Queen = Baker > ")
  expect reply.ends_with("Day 1: 0 of 8 errands by 8:45, with 7 slips and 0 hints.")
}

test "the day is won when the list is done" (seed: u32) {
  var game = Game.new(seed), reply = ""
  for errand in copy game.errands {
    expect not game.is_over()
    _ = game.respond("go {errand.request.listener}")
    reply = ask(edit game, errand.request.listener, errand.request.verb, errand.request.object)
  }

  expect game.ending() == :finished
  expect reply.contains("Not one slip!") and not reply.contains("go to bed believing")
}

test "the last errand can be done in the last quarter of an hour" {
  var game = Game.new(1)
  for edit errand in game.errands[1..] { errand.is_done = true }
  game.turn = day.sundown - 1
  expect reply_to(edit game, "Queen, vel nel paneri")
    .ends_with("8 of 8 errands by 20:00, with 0 slips and 0 hints.")
  expect game.ending() == :finished
}

test "those whom a request names don't wander" (seed: u32) {
  var game = Game.new(seed)
  for _ in 0..20 {
    _ = ask(edit game, :queen, :pay, :dowager)
    expect game.court.is_in_earshot(:queen) and game.court.is_in_earshot(:dowager)
  }
}

test "hints come one at a time, and neither they nor the words take time" {
  var game = Game.new(1)
  expect reply_to(edit game, "words").contains("pan- feed, dul- pay")
  first = reply_to(edit game, "hint")
  expect first.contains("Hint 1 of 5") and not first.contains("Hint 2")
  expect reply_to(edit game, "hint").contains("a is above, e is level and o is below")
  for _ in 0..9 { _ = game.respond("hint") }

  expect reply_to(edit game, "quit").ends_with("by 8:00, with 0 slips and 5 hints.")
}

test "a hint can be reread by its number, and anything else after hint is refused" {
  var game = Game.new(1)
  first = game.respond("hint")
  _ = game.respond("hint")
  expect game.respond("hint 1") == first
  for rest in ["3", "0", "99999999999999999999", "1 2", "please", "the", "to 1", "+1", "one"] {
    expect reply_to(edit game, "hint {rest}") == hint_refusal
  }

  expect reply_to(edit game, "quit").ends_with("by 8:00, with 0 slips and 2 hints.")
}

test "asking for a dialect's sixth hint by number gives nothing away" {
  var game = Game.new(1, dialects.draw(7))
  for _ in 0..5 { _ = game.respond("hint") }

  expect reply_to(edit game, "hint 6") == hint_refusal
  _ = game.respond("Queen, vul niya panish")
  review = reply_to(edit game, "tutor")
  expect review.contains("Take every hint") and not review.contains("The king would say")
}

test "help offers to reread a hint, and promises no sentences from the tutor" {
  var game = Game.new(1, each(standard, sample_dialect))
  help = game.respond("help")
  expect help.has("  hint 1           reread a hint that you've taken")
  expect help.has("  tutor            go over your slips")
}

test "words that are taken the same way share a line" {
  var game = Game.new(1)
  expect game.respond("Queen, val nol paneri")[1]
    == "The Dowager and the Queen take 'val' and 'nol' as a clue. What king looks up to the Queen?"
}

test "the rules hold through a day of careless play" (seed: u32, moves: List<Move>) {
  var game = Game.new(seed)
  for move in moves {
    sentence = game.sentence_for(move)
    line = walk_for(edit game, move)
    if game.is_over() { break }

    before = copy game
    reply = reply_to(edit game, line)
    expect game.court.truth == before.court.truth

    // Whatever was overheard is what its speaker believes, and reached the screen.
    for note in game.notes[before.notes.size..] {
      request = note.sentence.request
      expect note.sentence == inflect(game.court.mind(request.speaker).view, request)
      expect reply.contains(words.spell(game.dialect, note.sentence))
    }

    is_slip = sentence is some(said)
      and said.request.listener != :baker
      and said != inflect(game.court.truth, said.request)
    expect reply.contains("The tutor whispers") == is_slip
    for person in Person.all {
      (was, now) = (before.court.mind(person), game.court.mind(person))
      if not before.court.is_in_earshot(person) { expect now == was }
      if not is_slip {
        expect now.doubts == was.doubts and now.sulks_until <= was.sulks_until
      }
    }

    if game.is_over() { break }
  }
}

test "the tutor says what's wrong with a line that isn't a sentence" {
  var game = Game.new(1)
  expect reply_to(edit game, "Queen, vel Cook kosh panoth")
    .ends_with("Nobody at court is called 'cook'.")
  expect reply_to(edit game, "Queen, vel King kel paneri").contains("Today you are the King.")
  expect reply_to(edit game, "Queen, vel Queen kel paneri").contains("never for themselves")
  expect reply_to(edit game, "Queen, kel nel paneri")
    .ends_with("'kel', the pronoun should begin with v.")
  expect reply_to(edit game, "Queen, vel nel bakeri").contains("'bakeri' is no verb.")
  expect reply_to(edit game, "Queen, vel nel pan").ends_with("'pan' needs an ending.")
  expect reply_to(edit game, "Queen, vex nel paneri")
    .contains("The -ex of 'vex' means nothing. A pronoun")
}

test "a slip that would put someone above the King is a clue, whoever they're compared with" {
  (line, quoted, subject) = each(
    ("Dowager, vash Marshal kosh sofath", "'sofath'", "Marshal"),
    ("Dowager, vash Marshal kosh sofeth", "'sofeth'", "Marshal"),
    ("Queen, vel Abbot kosh panath", "'panath'", "Abbot"),
    ("Dowager, vash Marshal kash sofath", "'kash' and 'sofath'", "Marshal"),
  )
  var game = Game.new(1)
  expect game.respond(line)[1..3] == [
    "The Dowager and the Queen take {quoted} as a clue. What king looks up to the {subject}?",
    "The Dowager and the Queen notice the flour on your cuffs.",
  ]
  expect game.errands.all(errand => not errand.is_done)

  look = reply_to(edit game, "look")
  expect look.contains("The Dowager has 1 of the 3 clues")
  expect look.contains("The Queen has 1 of the 3 clues")
  expect ends_with_belief(
    game,
    "The Dowager",
    "Dowager = Baker > King = Queen > Marshal > Abbot > Falconer = Jester > Scribe",
  )
  expect ends_with_belief(
    game,
    "The Queen",
    "Dowager > King = Queen = Baker > Marshal > Abbot > Falconer = Jester > Scribe",
  )
}

test "the tutor says what an ending implied, even if nobody believed it" {
  var game = Game.new(1)
  expect reply_to(edit game, "Dowager, vash Marshal kosh sofath")
    .contains("The -ath of 'sofath' implied that the Marshal ranks above the Dowager.")
}

test "raising someone to the King's level is a promotion" {
  var game = Game.new(1)
  expect game.respond("Queen, vel Abbot kosh paneth")[1]
    == "The Dowager and the Queen take 'paneth' as a promotion for the Abbot."
  expect has_no_clues(game)
  expect ends_with_belief(
    game,
    "The Dowager and the Queen",
    "Dowager > King = Queen = Abbot > Marshal > Falconer = Jester > Scribe > Baker",
  )
}

test "an earlier insult in the request can make an ending a mere promotion" {
  var game = Game.new(1)
  expect game.respond("Dowager, vesh Marshal kosh sofeth")[1..3] == [
    "The Dowager and the Queen take 'vesh' as an insult to the rank of the Dowager.",
    "The Dowager and the Queen take 'sofeth' as a promotion for the Marshal.",
  ]
  expect has_no_clues(game)
  expect ends_with_belief(
    game,
    "The Dowager and the Queen",
    "King = Dowager = Queen = Marshal > Abbot > Falconer = Jester > Scribe > Baker",
  )
}

test "an earlier promotion in the request can make an ending a clue" {
  var game = Game.new(1)
  _ = game.respond("go falconer")
  hearers = "The Falconer, the Marshal and the Scribe"
  expect game.respond("Falconer, vel Scribe kol panath")[1..3] == [
    "{hearers} take 'vel' as a promotion for the Falconer.",
    "{hearers} take 'panath' as a clue. What king looks up to the Scribe?",
  ]
  expect ends_with_belief(
    game,
    "The Marshal",
    "Dowager > King = Queen = Falconer > Marshal = Baker > Abbot > Jester > Scribe",
  )
}

test "one ending can be a clue to some hearers and a promotion to others" {
  var game = Game.new(1)
  _ = game.respond("go falconer")
  expect reply_to(edit game, "Falconer, vel nal panari").contains("The Queen comes in.")
  expect game.respond("Falconer, vol Scribe kol panath")[1..3] == [
    "The Queen takes 'panath' as a promotion for the Scribe.",
    "The Falconer, the Marshal and the Scribe take 'panath' as a clue. "
      + "What king looks up to the Scribe?",
  ]
  expect game.court.mind(:queen).doubts == 0
  expect ends_with_belief(
    game,
    "The Marshal",
    "Dowager > King = Queen = Falconer > Marshal = Baker > Abbot > Jester > Scribe",
  )
  expect ends_with_belief(
    game,
    "The Queen",
    "Dowager > King = Queen > Marshal > Abbot > Scribe > Falconer = Jester > Baker",
  )
}

test "a verb leaves its object where the pronoun put them, if it's true of them there" {
  var game = Game.new(1)
  _ = game.respond("go falconer")
  hearers = "The Falconer, the Marshal and the Scribe"
  expect game.respond("Falconer, vol Scribe kel panath")[1]
    == "{hearers} take 'kel' and 'panath' as a promotion for the Scribe."
  expect ends_with_belief(
    game,
    hearers,
    "Dowager > King = Queen = Scribe > Marshal > Abbot > Falconer = Jester > Baker",
  )
}

test "to be put below someone who has just been promoted doesn't raise anyone" {
  var game = Game.new(1)
  _ = game.respond("go scribe")
  hearers = "The Falconer, the Marshal and the Scribe"
  expect game.respond("Scribe, vel Falconer kol panoth")[1..3] == [
    "{hearers} take 'vel' as a promotion for the Scribe.",
    "{hearers} take 'panoth' as an insult to the rank of the Falconer.",
  ]
  expect ends_with_belief(
    game,
    hearers,
    "Dowager > King = Queen = Scribe > Marshal > Abbot > Falconer = Jester > Baker",
  )
}

test "the listener makes room for someone who is put between them and the King" {
  var game = Game.new(1)
  expect game.respond("Dowager, vosh Queen kol panath")[1..4] == [
    "The Dowager and the Queen take 'vosh' as an insult to the rank of the Dowager.",
    "The Dowager and the Queen take 'kol' as an insult to the rank of the Queen.",
    "The Dowager and the Queen take 'panath' as a promotion for the Queen.",
  ]
  expect ends_with_belief(
    game,
    "The Dowager and the Queen",
    "King > Queen > Dowager > Marshal > Abbot > Falconer = Jester > Scribe > Baker",
  )
}

test "a listener whom an earlier slip misplaced moves back, if two endings need it" {
  var game = Game.new(1)
  _ = game.respond("Queen, vol nal panari")
  expect game.respond("Queen, vel Abbot kesh paneth")[1]
    == "The Dowager and the Queen take 'kesh' and 'paneth' as a promotion for the Abbot."
  expect ends_with_belief(
    game,
    "The Dowager and the Queen",
    "Dowager > King = Queen = Abbot > Marshal > Falconer = Jester > Scribe > Baker",
  )
}

test "if a request contradicts itself, the later ending stands" {
  var game = Game.new(1)
  _ = game.respond("go falconer")
  _ = game.respond("Falconer, vol Scribe kel paneth")
  expect ends_with_belief(
    game,
    "The Falconer, the Marshal and the Scribe",
    "Dowager > King = Queen > Marshal > Abbot > Falconer = Jester = Scribe > Baker",
  )
}

test "to be made the equal of someone who has just passed you is a promotion" {
  var game = Game.new(1)
  _ = game.respond("go falconer")
  reply = reply_to(edit game, "Falconer, vel Marshal {each("kosh", "kesh")} paneri")
  expect reply.contains("'paneri' as a promotion for the Marshal.")
  expect not reply.contains("insult") and not reply.contains("sulk")
  expect ends_with_belief(
    game,
    "The Falconer, the Marshal and the Scribe",
    "Dowager > King = Queen = Falconer = Marshal > Abbot > Jester > Scribe > Baker",
  )
}

test "to be made the equal of someone who has just fallen past you is an insult" {
  var game = Game.new(1)
  expect game.respond("Dowager, vosh Queen kel paneth")[1..4] == [
    "The Dowager and the Queen take 'vosh' as an insult to the rank of the Dowager.",
    "The Dowager and the Queen take 'paneth' as an insult to the rank of the Queen.",
    "The Dowager and the Queen begin to sulk.",
  ]
  expect ends_with_belief(
    game,
    "The Dowager and the Queen",
    "King > Dowager = Queen > Marshal > Abbot > Falconer = Jester > Scribe > Baker",
  )
}

test "to be made the equal of a listener who moves back up is a promotion" {
  var game = Game.new(1)
  _ = game.respond("go scribe")
  _ = game.respond("Scribe, vol Queen kol paneth")
  expect reply_to(edit game, "Scribe, vol Queen kol taveth").contains("The Queen comes in.")
  hearers = "The Queen, the Falconer, the Marshal and the Scribe"
  reply = reply_to(edit game, "Queen, vel Marshal kesh paneth")
  expect reply.contains("{hearers} take 'kesh' and 'paneth' as a promotion for the Marshal.")
  expect not reply.contains("insult") and not reply.contains("sulk")
  expect ends_with_belief(
    game,
    hearers,
    "Dowager > King = Queen = Marshal > Abbot > Falconer = Jester > Scribe > Baker",
  )
}

test "a courtier who unmasks the player can't be sent away by the same request" {
  var game = Game.new(1)
  for line in [
    // The Falconer comes to believe that the Scribe outranks him.
    "go falconer",
    "Falconer, vol Scribe kol panath",
    "Falconer, vol Scribe kol zugath",

    // Out of his hearing, the Scribe gets two clues, and is told that he's the King's equal.
    "go scribe",
    "Scribe, val Falconer kel panoth",
    "Scribe, val nal panari",
    "go falconer",
    "Falconer, vol Scribe kol tavath",
  ] {
    _ = game.respond(line)
  }

  reply = reply_to(edit game, "Falconer, vol Scribe kol zugath")
  expect game.ending() == :unmasked(:scribe)
  expect not reply.contains("The Scribe leaves")
  expect reply.contains("In the stir, the Falconer forgets to do as you asked.")
}

test "hearers think better of a promotion that a later ending undoes" {
  var game = Game.new(1)
  _ = game.respond("go falconer")
  hearers = "The Falconer, the Marshal and the Scribe"
  expect report(edit game, "Falconer, vol Scribe kel paneth") == [
    "{hearers} take 'kel' and 'paneth' as a promotion for the Scribe.",
    "{hearers} think better of 'kel'.",
  ]
}

test "nobody thinks better of promotions that last" {
  var game = Game.new(1)
  _ = game.respond("go falconer")
  expect not reply_to(edit game, "Falconer, vol Scribe kel panath").contains("better of")
}

test "hearers don't think better of a word that's undone and then said again" {
  var game = Game.new(1)
  hearers = "The Dowager and the Queen"
  expect report(edit game, "Dowager, vosh nesh panath") == [
    "{hearers} take 'vosh' and 'nesh' and 'panath' as an insult to the rank of the Dowager.",
    "{hearers} think better of 'nesh'.",
    "The Dowager begins to sulk.",
  ]
  expect ends_with_belief(
    game,
    hearers,
    "King = Queen > Dowager > Marshal > Abbot > Falconer = Jester > Scribe > Baker",
  )
}

test "each word that doesn't last has its own line, and an insult stings all the same" {
  var game = Game.new(1)
  expect report(edit game, "Dowager, vosh nash paneth")[1..] == [
    "The Dowager and the Queen think better of 'vosh'.",
    "The Dowager and the Queen think better of 'nash'.",
    "The Dowager begins to sulk.",
  ]
}

test "a hearer thinks better of a promotion that their own suspicion undoes" {
  var game = Game.new(1)
  expect report(edit game, "Queen, vel Baker kesh panath") == [
    "The Dowager and the Queen take 'kesh' as a promotion for the Baker.",
    "The Dowager and the Queen take 'panath' as a clue. What king looks up to the Baker?",
    "The Dowager thinks better of 'kesh'.",
    "The Dowager and the Queen notice the flour on your cuffs.",
  ]
  expect ends_with_belief(
    game,
    "The Dowager",
    "Dowager = Baker > King = Queen > Marshal > Abbot > Falconer = Jester > Scribe",
  )
  expect ends_with_belief(
    game,
    "The Queen",
    "Dowager > King = Queen = Baker > Marshal > Abbot > Falconer = Jester > Scribe",
  )
}

test "those who unmask the player aren't said to think better of anything, but the rest are" {
  var game = Game.new(1)
  for _ in 0..2 { _ = game.respond("Queen, val nel paneri") }

  _ = ask(edit game, :queen, :fetch, :abbot)
  reply = game.respond("Abbot, vash Scribe kel paneri")
  expect game.court.mind(:dowager).is_sure() and game.court.mind(:queen).is_sure()
  expect reply.filter(row => row.contains("better of")) == ["The Abbot thinks better of 'kel'."]
}

test "a slip in the verb doesn't talk hearers out of a correct pronoun" {
  var game = Game.new(1)
  hearers = "The Dowager and the Queen"
  expect report(edit game, "Queen, vol Abbot kosh panath") == [
    "{hearers} take 'vol' as an insult to the rank of the Queen.",
    "{hearers} take 'panath' as a promotion for the Abbot.",
    "The Queen begins to sulk.",
  ]
  expect ends_with_belief(
    game,
    hearers,
    "Dowager > King > Abbot > Queen > Marshal > Falconer = Jester > Scribe > Baker",
  )
}

test "slips in the pronouns don't talk hearers out of a correct verb" {
  var game = Game.new(1)
  hearers = "The Dowager and the Queen"
  expect report(edit game, "Dowager, vosh Queen kol panoth") == [
    "{hearers} take 'vosh' as an insult to the rank of the Dowager.",
    "{hearers} take 'kol' as an insult to the rank of the Queen.",
    "{hearers} begin to sulk.",
  ]
  expect ends_with_belief(
    game,
    hearers,
    "King > Dowager > Queen > Marshal > Abbot > Falconer = Jester > Scribe > Baker",
  )
}

test "to move down and make room is no insult, and starts no sulk" {
  var game = Game.new(1)
  _ = game.respond("go falconer")
  expect reply_to(edit game, "Falconer, vel Scribe kol panoth").contains("The Queen comes in.")
  expect report(edit game, "Falconer, vol Scribe kol paneth") == [
    "The Queen, the Falconer, the Marshal and the Scribe take 'paneth' "
      + "as a promotion for the Scribe.",
  ]
  expect ends_with_belief(
    game,
    "The Falconer, the Marshal and the Scribe",
    "Dowager > King = Queen > Falconer = Scribe > Marshal > Abbot > Jester > Baker",
  )
}

test "a new favorite moves down to make room, like anyone else" {
  var game = Game.new(1)
  _ = game.respond("Dowager, vosh Queen kol paneth")
  expect reply_to(edit game, "Dowager, vol Abbot kosh panath")
    .contains("the Dowager is your new favorite")
  expect ends_with_belief(
    game,
    "The Dowager and the Queen",
    "King > Queen = Abbot > Dowager > Marshal > Falconer = Jester > Scribe > Baker",
  )
}

test "a new favorite can drop from the King's level to make room" {
  var game = Game.new(1)
  for line in ["go garden", "Marshal, vesh nesh paneth"] { _ = game.respond(line) }

  expect reply_to(edit game, "Marshal, vol Abbot kosh paneri")
    .contains("the Marshal is your new favorite")
  expect ends_with_belief(
    game,
    "The Queen, the Falconer, the Marshal and the Scribe",
    "Dowager > King = Queen > Abbot = Marshal > Falconer = Jester > Scribe > Baker",
  )
}

test "the Dowager can move back above the King to make room" {
  var game = Game.new(1)
  hearers = "The Dowager and the Abbot"
  _ = ask(edit game, :queen, :fetch, :abbot)
  _ = game.respond("Abbot, vosh Dowager kesh panath")
  expect report(edit game, "Abbot, vesh Dowager kash panath")
    == ["{hearers} take 'vesh' as a promotion for the Abbot."]
  expect ends_with_belief(
    game,
    hearers,
    "Dowager > King = Queen = Abbot > Marshal > Falconer = Jester > Scribe > Baker",
  )
}

test "hearers keep a rank that they believed, even if it was a slip that put it there" {
  var game = Game.new(1)
  hearers = "The Dowager and the Queen"
  _ = game.respond("Queen, vol Abbot kesh panath")
  expect report(edit game, "Queen, vel Abbot kesh paneth")
    == ["{hearers} take 'paneth' as an insult to the rank of the Abbot."]
  expect ends_with_belief(
    game,
    hearers,
    "Dowager > King = Queen = Abbot > Marshal > Falconer = Jester > Scribe > Baker",
  )
}

test "nobody makes room in a request that contradicts itself" {
  var game = Game.new(1)
  _ = game.respond("Dowager, vosh Queen kel panoth")
  expect ends_with_belief(
    game,
    "The Dowager and the Queen",
    "King = Queen > Dowager > Marshal > Abbot > Falconer = Jester > Scribe > Baker",
  )
}

test "nobody makes room in a request that gives a clue" {
  var game = Game.new(1)
  _ = game.respond("Dowager, vosh Queen kol panori")
  expect ends_with_belief(
    game,
    "The Dowager and the Queen",
    "King > Dowager = Queen = Baker > Marshal > Abbot > Falconer = Jester > Scribe",
  )
}

test "quit with more words costs nothing, and quit alone ends the day" {
  var game = Game.new(1)
  expect game.respond("quit sulking") == ["To give up the crown, type 'quit' alone."]
  expect reply_to(edit game, "look").contains("[8:00, in the hall")
  _ = game.respond("Quit!")
  expect game.ending() == :quit
}

test "a request with a colon, a semicolon or curly quotes is read like any other" {
  var game = Game.new(1), plain = Game.new(1)
  reply = reply_to(
    edit game,
    each("Queen: vel nel paneri", "“Queen, vel nel paneri.”", "‘Queen; vel nel paneri’"),
  )
  expect reply == reply_to(edit plain, "Queen, vel nel paneri")
  expect reply.contains("[x] Have the Queen feed you.")
}

test "a pasted line with no-break or wide spaces is read like any other" {
  var game = Game.new(1)
  expect reply_to(edit game, "Queen,\u{a0}vel\u{202f}nel\u{3000}paneri")
    .contains("[x] Have the Queen feed you.")
  expect reply_to(edit game, "go\u{2003}garden").contains("[8:30, in the garden")
  look = game.respond("")
  expect game.respond("\u{a0}") == look
  _ = game.respond("quit\u{a0}")
  expect game.ending() == :quit
}

test "a correct request restores only those in it, even if that leaves them misplaced" {
  var game = Game.new(1)
  _ = game.respond("Dowager, vosh Queen kol panoth")
  expect reply_to(edit game, "Queen, vel nel paneri")
    .contains("The Dowager and the Queen stand corrected.")
  expect ends_with_belief(
    game,
    "The Dowager and the Queen",
    "King = Queen > Dowager > Marshal > Abbot > Falconer = Jester > Scribe > Baker",
  )
}

test "a correct request about the Baker puts him back at the bottom, and the doubt stays" {
  var game = Game.new(1)
  _ = game.respond("Queen, val nel paneri")
  expect ask(edit game, :queen, :pay, :baker).contains("The Dowager and the Queen stand corrected.")
  for person in [Person.dowager, :queen] {
    mind = game.court.mind(person)
    expect mind.view == game.court.truth and mind.doubts == 1
  }
}

test "the Baker goes back to the bottom even for hearers whom the request doesn't contradict" {
  var game = Game.new(1)
  for line in ["go falconer", "Falconer, val nal panari"] { _ = game.respond(line) }

  expect game.respond("Marshal, vosh Baker kosh duloth")[1..3] == [
    "The Falconer, the Marshal and the Scribe stand corrected.",
    "The Marshal counts out ten gold pieces for the Baker, sighing at each.",
  ]
  look = reply_to(edit game, "look")
  for name in ["Falconer", "Marshal", "Scribe"] {
    expect look.contains("The {name} has 1 of the 3 clues")
  }

  expect not reply_to(edit game, "quit").contains("go to bed believing")
}

test "a correct request that doesn't name the Baker leaves him up" {
  var game = Game.new(1)
  for line in ["go falconer", "Falconer, val nal panari"] { _ = game.respond(line) }

  expect not reply_to(edit game, "Marshal, vosh nash panath").contains("corrected")
  for person in [Person.falconer, :marshal, :scribe] {
    expect game.court.mind(person).view.tie(:baker, person).standing == :level
  }
}

test "only the Baker moves for a hearer whom the request doesn't contradict" {
  var game = Game.new(1)
  for line in ["go garden", "Marshal, vosh Falconer kol paneri", "Scribe, vol Baker kosh duleth"] {
    _ = game.respond(line)
  }

  expect game.respond("Falconer, vol Baker kosh duloth")[1..3] == [
    "The Queen, the Falconer, the Marshal and the Scribe stand corrected.",
    "The Falconer counts out ten gold pieces for the Baker, sighing at each.",
  ]
  expect game.court.mind(:queen).view == game.court.truth
  expect ends_with_belief(
    game,
    "The Falconer, the Marshal and the Scribe",
    "Dowager > King = Queen > Falconer = Marshal > Abbot > Jester > Scribe > Baker",
  )
}

test "nobody stands corrected about a Baker who never rose" {
  var game = Game.new(1)
  _ = game.respond("go garden")
  reply = reply_to(edit game, "Marshal, vosh Baker kosh duloth")
  expect reply.contains("The Marshal counts out") and not reply.contains("corrected")
}

test "a Baker who rose, but is last again, goes back to his true place without a word" {
  var game = Game.new(1)
  for line in ["go garden", "Scribe, vol Baker kosh duleth", "Scribe, vel nel paneri"] {
    _ = game.respond(line)
  }

  reply = reply_to(edit game, "Marshal, vosh Baker kosh duloth")
  expect reply.contains("The Marshal counts out") and not reply.contains("corrected")

  // So the Scribe doesn't find him there on coming back down.
  _ = ask(edit game, :scribe, :feed, :king)
  expect not reply_to(edit game, "quit").contains("go to bed believing")
}

test "the court speaks its dialect, and hears only that" {
  var game = Game { ..Game.new(1), dialect: sample_dialect }  // This has the standard breakfast.
  opening = game.opening().join("\n")
  expect opening.contains(`"King, vust nust mirumo."`)
  expect opening.contains(`"Dowager, vund Baker kust dulust."`)
  expect reply_to(edit game, "Queen, vel nel paneri").contains("The -el of 'vel' means nothing.")
  expect reply_to(edit game, "Queen, vil nil paniri").contains("[x] Have the Queen feed you.")
}

test "only breakfast gives the dialect away, and not the rest of the opening, words or help" (
  number: u32,
) {
  var game = Game.new(1, dialects.draw(number)), plain = Game.new(1)
  expect game.respond("words") == plain.respond("words")
  expect game.respond("help") == plain.respond("help")

  (talk, plain_talk) = (game.reread([]), plain.reread([]))
  var rest = game.opening().filter(row => not talk.has(row) and row != "")
  news = rest.find("The court has a new dialect, with one irregular verb.") else panic("no news")
  _ = rest.remove(news)
  rest[1] = rest[1].replace(" --dialect {number}.", ".")
  expect rest == plain.opening().filter(row => not plain_talk.has(row) and row != "")
}

test "an ending that the word can't take gets a list of those that it can" {
  var game = Game.new(1, sample_dialect)
  expect reply_to(edit game, "Queen, vil nil duliri")
    == "The tutor coughs over your words. The -iri of "
      + "'duliri' means nothing. That word ends in one of -il, -ind, -ist, -ul, -und, -ust."
  expect reply_to(edit game, "Queen, vil nil panil")
    .ends_with("That word ends in one of -imo, -iri, -iya, -umo, -uri, -uya.")
  expect game == Game.new(1, sample_dialect)
}

test "after any slips, all who hear a correct request about the Baker have him last" (
  seed: u32,
  moves: List<Move>,
) {
  var game = Game.new(seed)
  for move in moves {
    make(edit game, move)
    if game.is_over() { break }
    hearers = game.court.company()
    var told = copy game
    _ = ask(edit told, hearers.first() else continue, :pay, :baker)
    for hearer in hearers {
      view = told.court.mind(hearer).view
      expect Person.all.filter(person => view.rank(person) <= view.rank(:baker)) == [:baker]
    }
  }
}

test "the later talk doesn't depend on who was compared at breakfast" (seed: u32) {
  // An errand needs the Baker's place against the King, which the standard breakfast doesn't show.
  request = Request { speaker: :queen, listener: :king, verb: :praise, object: :baker }
  var plain = Game.new(seed)
  var game = Game { ..plain, breakfast: [overhear(plain.court, request)] }
  for line in ["listen", "go garden", "listen", "go library", "listen"] {
    expect game.respond(line) == plain.respond(line)
  }
}

test "a dialect changes nothing about a day but its words and its breakfast" (
  seed: u32,
  number: u32,
  moves: List<Move>,
) {
  var plain = Game.new(seed), game = Game.new(seed, dialects.draw(number))
  for move in moves {
    make(edit plain, move)
    make(edit game, move)
    expect plain == Game { ..game, dialect: standard, breakfast: plain.breakfast }
    if plain.is_over() { break }
  }
}
