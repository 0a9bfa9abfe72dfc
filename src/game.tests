import ./grammar { inflect }
import ./samples { sample_dialect }
import ./views { Tie }

fn Game.reply(edit self, line: Str) -> Text { @respond(line).join("\n") }

test "walking takes a quarter of an hour, and looking takes none" {
  var game = Game.new(1)
  expect game.reply("look").contains("In the hall: you, the Dowager and the Queen.")
  expect game.reply("go hall").contains("[8:00, in the hall")
  expect game.reply("go baker").contains("[8:00, in the hall")
  expect game.reply("go garden").contains("[8:15, in the garden")
  expect game.reply("go queen").contains("[8:30, in the hall")
}

test "the day ends at sundown" {
  var game = Game.new(1)
  for turn in 0..day.sundown {
    expect not game.is_over()
    _ = game.respond(if turn % 2 == 0 { "go garden" } else { "go hall" })
  }

  expect game.ending() == :sundown
}

test "listening fills the notebook, which can be searched by person" {
  var game = Game.new(1)
  expect game.reply("notes baker").lines()[0]
    == `  Queen:    "Dowager, vash Baker kosh duloth."     (pay the Baker)`
  expect game.reply("notes baker abbot").starts_with("You've overheard nothing")

  heard = game.respond("listen")[..3].join("\n")
  expect game.reply("notes").contains(heard)
  expect game.breakfast.size == 5 and game.notes.size == 3
  expect game.turn == 1
}

test "only those in the room are overheard, and an empty room costs no time" (seed: u32) {
  var game = Game.new(seed)
  _ = game.respond("go garden")
  company = game.court.company()
  _ = game.respond("listen")
  for note in game.notes {
    request = note.sentence.request
    expect company.has(request.speaker)
    expect company.has(request.listener) or request.listener == :king
  }

  for person in game.court.company() { game.court.move(person, :hall) }
  expect game.reply("listen").starts_with("There's nobody here")
  expect game.turn == 2
}

test "a faultless request is obeyed, and its errand is ticked off" {
  var game = Game.new(1)
  expect game.reply("queen vel nel paneri").contains("[x] Have the Queen feed you.")
  expect game.errands.count(errand => errand.is_done) == 1
  expect not game.reply("queen vel nel paneri").contains("[x]")
  expect game.reply("tutor").contains("Not a slip")
}

test "a slip is taken up by the room, and named by the tutor" {
  var game = Game.new(1)
  reply = game.reply("Queen, vol nel paneri")
  expect reply.contains(
    "The Dowager and the Queen take 'vol' as an insult to the rank of the Queen."
  )
  expect reply.contains("The Queen begins to sulk.")
  expect reply.contains("The -ol of 'vol' implied that the Queen ranks below you.")
  expect game.errands.all(errand => not errand.is_done)
  expect game.notes.last() is some(note) and not note.untrue.is_empty()
  expect game.reply("notes").contains("Don't copy")
  expect game.reply("tutor").contains(`The king would say "Queen, vel nel paneri."`)

  retry = game.reply("Queen, vel nel paneri")
  expect retry.contains("corrected.") and retry.contains("The Queen is sulking")
  expect game.errands.all(errand => not errand.is_done)
}

test "a slip that the listener already believes is obeyed, but the tutor still names it" {
  var game = Game.new(1)
  expect game.reply("Queen, vel Baker kol duloth").contains("your new favorite")
  again = game.reply("Queen, vel Baker kol duloth")
  expect again.contains("counts out") and not again.contains("promotion")
  expect again.contains("The -ol of 'kol' implied that the Baker is close to you.")
}

test "a line that can't be read or said changes nothing" {
  var game = Game.new(1)
  _ = game.respond(
    each("xyzzy", "go", "notes cook", "say", "Queen, vel nel panel", "Abbot, vash nosh panoth")
  )
  expect game == Game.new(1)
}

// Makes the request without a slip.
fn Game.ask(edit self, listener: Person, verb: Verb, object: Person) -> Text {
  request = Request { speaker: :king, listener, verb, object }
  @reply(words.spell(@dialect, inflect(@court.truth, request)))
}

test "fetching and dismissing change who is in earshot" {
  var game = Game.new(1)
  expect game.ask(:queen, :fetch, :abbot).contains("The Abbot comes in.")
  expect game.court.is_in_earshot(:abbot)
  expect game.ask(:queen, :dismiss, :abbot).contains("The Abbot leaves for the garden.")
  expect not game.court.is_in_earshot(:abbot)
}

test "nobody can move the King or the Baker" {
  var game = Game.new(1)
  _ = game.ask(:queen, each(Verb.fetch, :dismiss), each(Person.king, :baker))
  expect game.court.room_of(:king) == :hall and game.court.room_of(:baker) == :bakehouse
}

test "praise ends a sulk, but only if it's heard" {
  var game = Game.new(1)
  _ = game.respond("Queen, vol nel paneri")
  expect game.reply("look").contains("The Queen will sulk until 9:30")
  _ = game.ask(:dowager, :dismiss, :queen)
  expect game.ask(:dowager, :praise, :queen).contains("isn't here to hear it")
  _ = game.ask(:dowager, :fetch, :queen)
  expect game.ask(:dowager, :praise, :queen).contains("stops sulking")
  expect game.ask(:queen, :feed, :king).contains("[x]")
}

test "a look shows who is suspicious" {
  var game = Game.new(1)
  _ = game.respond("Queen, val nel paneri")
  expect game.reply("look").contains("The Dowager has 1 of the 3 clues")
}

test "the third clue unmasks the player, who is then addressed as a baker" {
  var game = Game.new(1)
  for _ in 0..2 { _ = game.respond("Queen, val nol panori") }

  expect not game.is_over()
  reply = game.reply("Queen, val nel paneri")
  expect game.ending() == :unmasked(:dowager)
  expect reply.contains(`"King, vosh Baker kosh tavath." (fetch the Baker)`)
  expect reply.contains("The -al of 'val' implied that the Queen ranks above you.")
  expect reply.contains("Dowager > Queen = Baker > ")
  expect reply.ends_with("Day 1: 0 of 8 errands by 8:45, with 7 slips and 0 hints.")
}

test "the day is won when the list is done" (seed: u32) {
  var game = Game.new(seed), reply = ""
  for errand in copy game.errands {
    expect not game.is_over()
    _ = game.respond("go {errand.request.listener}")
    reply = game.ask(errand.request.listener, errand.request.verb, errand.request.object)
  }

  expect game.ending() == :finished
  expect reply.contains("Not one slip!") and not reply.contains("go to bed believing")
}

test "the last errand can be done in the last quarter of an hour" {
  var game = Game.new(1)
  for edit errand in game.errands[1..] { errand.is_done = true }
  game.turn = day.sundown - 1
  expect game.reply("Queen, vel nel paneri")
    .ends_with("8 of 8 errands by 20:00, with 0 slips and 0 hints.")
  expect game.ending() == :finished
}

test "those whom a request names don't wander" (seed: u32) {
  var game = Game.new(seed)
  for _ in 0..20 {
    _ = game.ask(:queen, :pay, :dowager)
    expect game.court.is_in_earshot(:queen) and game.court.is_in_earshot(:dowager)
  }
}

test "hints come one at a time, and neither they nor the words take time" {
  var game = Game.new(1)
  expect game.reply("words").contains("pan- feed, dul- pay")
  first = game.reply("hint")
  expect first.contains("Hint 1 of 5") and not first.contains("Hint 2")
  expect game.reply("hint").contains("a is above, e is level and o is below")
  for _ in 0..9 { _ = game.respond("hint") }

  expect game.reply("quit").ends_with("by 8:00, with 0 slips and 5 hints.")
}

const hint_refusal =
  "For the next hint, type 'hint' alone. " + "To reread one that you've taken, add its number."

test "a hint can be reread by its number, and anything else after hint is refused" {
  var game = Game.new(1)
  first = game.respond("hint")
  _ = game.respond("hint")
  expect game.respond("hint 1") == first
  for rest in ["3", "0", "99999999999999999999", "1 2", "please", "the", "to 1", "+1", "one"] {
    expect game.reply("hint {rest}") == hint_refusal
  }

  expect game.reply("quit").ends_with("by 8:00, with 0 slips and 2 hints.")
}

test "asking for a dialect's sixth hint by number gives nothing away" {
  var game = Game.new(1, dialects.draw(7))
  for _ in 0..5 { _ = game.respond("hint") }

  expect game.reply("hint 6") == hint_refusal
  _ = game.respond("Queen, vul niya panish")
  review = game.reply("tutor")
  expect review.contains("Take every hint") and not review.contains("The king would say")
}

test "help offers to reread a hint, and promises no sentences from the tutor" {
  var game = Game.new(1, each(standard, sample_dialect))
  help = game.respond("help")
  expect help.has("  hint 1           reread a hint that you've taken")
  expect help.has("  tutor            go over your slips")
}

test "words that are taken the same way share a line" {
  var game = Game.new(1)
  expect game.respond("Queen, val nol paneri")[1]
    == "The Dowager and the Queen take 'val' and 'nol' as a clue. What king looks up to the Queen?"
}

type Move =
  | listen
  | visit(Person)
  | ask(listener: Person, Verb, object: Person)
  | blurt(listener: Person, Verb, object: Person, Tie, Tie, Tie)

// Returns none if the move isn't a request.
fn Game.sentence_for(self, move: Move) -> Sentence? {
  match move {
    :ask(listener, verb, object) if listener != :king and listener != object => {
      inflect(@court.truth, Request { speaker: :king, listener, verb, object })
    }
    :blurt(listener, verb, object, a, b, c) if listener != :king and listener != object => {
      Sentence {
        request: Request { speaker: :king, listener, verb, object },
        you: a,
        object: b,
        verb: c,
      }
    }
    else => none
  }
}

test "the rules hold through a day of careless play" (seed: u32, moves: List<Move>) {
  var game = Game.new(seed)
  for move in moves {
    sentence = game.sentence_for(move)
    if move is :visit(person) { _ = game.respond("go {person}") }
    if sentence is some(said) { _ = game.respond("go {said.request.listener}") }
    if game.is_over() { break }

    before = copy game
    reply =
      game.reply(if sentence is some(said) { words.spell(game.dialect, said) } else { "listen" })
    expect game.court.truth == before.court.truth

    // Whatever was overheard is what its speaker believes, and reached the screen.
    for note in game.notes[before.notes.size..] {
      request = note.sentence.request
      expect note.sentence == inflect(game.court.mind(request.speaker).view, request)
      expect reply.contains(words.spell(game.dialect, note.sentence))
    }

    is_slip = sentence is some(said)
      and said.request.listener != :baker
      and said != inflect(game.court.truth, said.request)
    expect reply.contains("The tutor whispers") == is_slip
    for person in Person.all {
      (was, now) = (before.court.mind(person), game.court.mind(person))
      if not before.court.is_in_earshot(person) { expect now == was }
      if not is_slip {
        expect now.doubts == was.doubts and now.sulks_until <= was.sulks_until
      }
    }

    if game.is_over() { break }
  }
}

test "the tutor says what's wrong with a line that isn't a sentence" {
  var game = Game.new(1)
  expect game.reply("Queen, vel Cook kosh panoth").ends_with("Nobody at court is called 'cook'.")
  expect game.reply("Queen, vel King kel paneri").contains("Today you are the King.")
  expect game.reply("Queen, vel Queen kel paneri").contains("never for themselves")
  expect game.reply("Queen, kel nel paneri").ends_with("'kel', the pronoun should begin with v.")
  expect game.reply("Queen, vel nel bakeri").contains("'bakeri' is no verb.")
  expect game.reply("Queen, vel nel pan").ends_with("'pan' needs an ending.")
  expect game.reply("Queen, vex nel paneri").contains("The -ex of 'vex' means nothing. A pronoun")
}

// Quits, and returns whether the closing scene gives these courtiers this order of the court.
fn Game.ends_with_belief(take self, believers: Str, order: Str) -> Bool {
  @reply("quit").contains("{believers} will go to bed believing:\n  {order}\n")
}

fn Game.has_no_clues(self) -> Bool { Person.all.all(person => @court.mind(person).doubts == 0) }

test "a slip that would put someone above the King is a clue, whoever they're compared with" {
  (line, quoted, subject) = each(
    ("Dowager, vash Marshal kosh sofath", "'sofath'", "Marshal"),
    ("Dowager, vash Marshal kosh sofeth", "'sofeth'", "Marshal"),
    ("Queen, vel Abbot kosh panath", "'panath'", "Abbot"),
    ("Dowager, vash Marshal kash sofath", "'kash' and 'sofath'", "Marshal"),
  )
  var game = Game.new(1)
  expect game.respond(line)[1..3] == [
    "The Dowager and the Queen take {quoted} as a clue. What king looks up to the {subject}?",
    "The Dowager and the Queen notice the flour on your cuffs.",
  ]
  expect game.errands.all(errand => not errand.is_done)

  look = game.reply("look")
  expect look.contains("The Dowager has 1 of the 3 clues")
  expect look.contains("The Queen has 1 of the 3 clues")
  expect game.ends_with_belief(
    "The Dowager",
    "Dowager = Baker > King = Queen > Marshal > Abbot > Falconer = Jester > Scribe",
  )
  expect game.ends_with_belief(
    "The Queen",
    "Dowager > King = Queen = Baker > Marshal > Abbot > Falconer = Jester > Scribe",
  )
}

test "the tutor says what an ending implied, even if nobody believed it" {
  var game = Game.new(1)
  expect game.reply("Dowager, vash Marshal kosh sofath")
    .contains("The -ath of 'sofath' implied that the Marshal ranks above the Dowager.")
}

test "raising someone to the King's level is a promotion" {
  var game = Game.new(1)
  expect game.respond("Queen, vel Abbot kosh paneth")[1]
    == "The Dowager and the Queen take 'paneth' as a promotion for the Abbot."
  expect game.has_no_clues()
  expect game.ends_with_belief(
    "The Dowager and the Queen",
    "Dowager > King = Queen = Abbot > Marshal > Falconer = Jester > Scribe > Baker",
  )
}

test "an earlier insult in the request can make an ending a mere promotion" {
  var game = Game.new(1)
  expect game.respond("Dowager, vesh Marshal kosh sofeth")[1..3] == [
    "The Dowager and the Queen take 'vesh' as an insult to the rank of the Dowager.",
    "The Dowager and the Queen take 'sofeth' as a promotion for the Marshal.",
  ]
  expect game.has_no_clues()
  expect game.ends_with_belief(
    "The Dowager and the Queen",
    "King = Dowager = Queen = Marshal > Abbot > Falconer = Jester > Scribe > Baker",
  )
}

test "an earlier promotion in the request can make an ending a clue" {
  var game = Game.new(1)
  _ = game.respond("go falconer")
  hearers = "The Falconer, the Marshal and the Scribe"
  expect game.respond("Falconer, vel Scribe kol panath")[1..3] == [
    "{hearers} take 'vel' as a promotion for the Falconer.",
    "{hearers} take 'panath' as a clue. What king looks up to the Scribe?",
  ]
  expect game.ends_with_belief(
    "The Marshal",
    "Dowager > King = Queen = Falconer > Marshal = Baker > Abbot > Jester > Scribe",
  )
}

test "one ending can be a clue to some hearers and a promotion to others" {
  var game = Game.new(1)
  _ = game.respond("go falconer")
  expect game.reply("Falconer, vel nal panari").contains("The Queen comes in.")
  expect game.respond("Falconer, vol Scribe kol panath")[1..3] == [
    "The Queen takes 'panath' as a promotion for the Scribe.",
    "The Falconer, the Marshal and the Scribe take 'panath' as a clue. "
      + "What king looks up to the Scribe?",
  ]
  expect game.court.mind(:queen).doubts == 0
  expect game.ends_with_belief(
    "The Marshal",
    "Dowager > King = Queen = Falconer > Marshal = Baker > Abbot > Jester > Scribe",
  )
  expect game.ends_with_belief(
    "The Queen",
    "Dowager > King = Queen > Marshal > Abbot > Scribe > Falconer = Jester > Baker",
  )
}

test "a verb leaves its object where the pronoun put them, if it's true of them there" {
  var game = Game.new(1)
  _ = game.respond("go falconer")
  hearers = "The Falconer, the Marshal and the Scribe"
  expect game.respond("Falconer, vol Scribe kel panath")[1]
    == "{hearers} take 'kel' and 'panath' as a promotion for the Scribe."
  expect game.ends_with_belief(
    hearers,
    "Dowager > King = Queen = Scribe > Marshal > Abbot > Falconer = Jester > Baker",
  )
}

test "to be put below someone who has just been promoted doesn't raise anyone" {
  var game = Game.new(1)
  _ = game.respond("go scribe")
  hearers = "The Falconer, the Marshal and the Scribe"
  expect game.respond("Scribe, vel Falconer kol panoth")[1..3] == [
    "{hearers} take 'vel' as a promotion for the Scribe.",
    "{hearers} take 'panoth' as an insult to the rank of the Falconer.",
  ]
  expect game.ends_with_belief(
    hearers,
    "Dowager > King = Queen = Scribe > Marshal > Abbot > Falconer = Jester > Baker",
  )
}

test "the listener makes room for someone who is put between them and the King" {
  var game = Game.new(1)
  expect game.respond("Dowager, vosh Queen kol panath")[1..4] == [
    "The Dowager and the Queen take 'vosh' as an insult to the rank of the Dowager.",
    "The Dowager and the Queen take 'kol' as an insult to the rank of the Queen.",
    "The Dowager and the Queen take 'panath' as a promotion for the Queen.",
  ]
  expect game.ends_with_belief(
    "The Dowager and the Queen",
    "King > Queen > Dowager > Marshal > Abbot > Falconer = Jester > Scribe > Baker",
  )
}

test "a listener whom an earlier slip misplaced moves back, if two endings need it" {
  var game = Game.new(1)
  _ = game.respond("Queen, vol nal panari")
  expect game.respond("Queen, vel Abbot kesh paneth")[1]
    == "The Dowager and the Queen take 'kesh' and 'paneth' as a promotion for the Abbot."
  expect game.ends_with_belief(
    "The Dowager and the Queen",
    "Dowager > King = Queen = Abbot > Marshal > Falconer = Jester > Scribe > Baker",
  )
}

test "if a request contradicts itself, the later ending stands" {
  var game = Game.new(1)
  _ = game.respond("go falconer")
  _ = game.respond("Falconer, vol Scribe kel paneth")
  expect game.ends_with_belief(
    "The Falconer, the Marshal and the Scribe",
    "Dowager > King = Queen > Marshal > Abbot > Falconer = Jester = Scribe > Baker",
  )
}

test "to be made the equal of someone who has just passed you is a promotion" {
  var game = Game.new(1)
  _ = game.respond("go falconer")
  reply = game.reply("Falconer, vel Marshal {each("kosh", "kesh")} paneri")
  expect reply.contains("'paneri' as a promotion for the Marshal.")
  expect not reply.contains("insult") and not reply.contains("sulk")
  expect game.ends_with_belief(
    "The Falconer, the Marshal and the Scribe",
    "Dowager > King = Queen = Falconer = Marshal > Abbot > Jester > Scribe > Baker",
  )
}

test "to be made the equal of someone who has just fallen past you is an insult" {
  var game = Game.new(1)
  expect game.respond("Dowager, vosh Queen kel paneth")[1..4] == [
    "The Dowager and the Queen take 'vosh' as an insult to the rank of the Dowager.",
    "The Dowager and the Queen take 'paneth' as an insult to the rank of the Queen.",
    "The Dowager and the Queen begin to sulk.",
  ]
  expect game.ends_with_belief(
    "The Dowager and the Queen",
    "King > Dowager = Queen > Marshal > Abbot > Falconer = Jester > Scribe > Baker",
  )
}

test "to be made the equal of a listener who moves back up is a promotion" {
  var game = Game.new(1)
  _ = game.respond("go scribe")
  _ = game.respond("Scribe, vol Queen kol paneth")
  expect game.reply("Scribe, vol Queen kol taveth").contains("The Queen comes in.")
  hearers = "The Queen, the Falconer, the Marshal and the Scribe"
  reply = game.reply("Queen, vel Marshal kesh paneth")
  expect reply.contains("{hearers} take 'kesh' and 'paneth' as a promotion for the Marshal.")
  expect not reply.contains("insult") and not reply.contains("sulk")
  expect game.ends_with_belief(
    hearers,
    "Dowager > King = Queen = Marshal > Abbot > Falconer = Jester > Scribe > Baker",
  )
}

test "a courtier who unmasks the player can't be sent away by the same request" {
  var game = Game.new(1)
  for line in [
    // The Falconer comes to believe that the Scribe outranks him.
    "go falconer",
    "Falconer, vol Scribe kol panath",
    "Falconer, vol Scribe kol zugath",

    // Out of his hearing, the Scribe gets two clues, and is told that he's the King's equal.
    "go scribe",
    "Scribe, val Falconer kel panoth",
    "Scribe, val nal panari",
    "go falconer",
    "Falconer, vol Scribe kol tavath",
  ] {
    _ = game.respond(line)
  }

  reply = game.reply("Falconer, vol Scribe kol zugath")
  expect game.ending() == :unmasked(:scribe)
  expect not reply.contains("The Scribe leaves")
  expect reply.contains("In the stir, the Falconer forgets to do as you asked.")
}

// Returns the lines that tell how the room took the request.
fn Game.report(edit self, request: Str) -> List<Text> {
  reply = @respond(request)
  copy reply[1..reply.find("") else panic("a gap follows the report")]
}

test "hearers think better of a promotion that a later ending undoes" {
  var game = Game.new(1)
  _ = game.respond("go falconer")
  hearers = "The Falconer, the Marshal and the Scribe"
  expect game.report("Falconer, vol Scribe kel paneth") == [
    "{hearers} take 'kel' and 'paneth' as a promotion for the Scribe.",
    "{hearers} think better of 'kel'.",
  ]
}

test "nobody thinks better of promotions that last" {
  var game = Game.new(1)
  _ = game.respond("go falconer")
  expect not game.reply("Falconer, vol Scribe kel panath").contains("better of")
}

test "hearers don't think better of a word that's undone and then said again" {
  var game = Game.new(1)
  hearers = "The Dowager and the Queen"
  expect game.report("Dowager, vosh nesh panath") == [
    "{hearers} take 'vosh' and 'nesh' and 'panath' as an insult to the rank of the Dowager.",
    "{hearers} think better of 'nesh'.",
    "The Dowager begins to sulk.",
  ]
  expect game.ends_with_belief(
    hearers,
    "King = Queen > Dowager > Marshal > Abbot > Falconer = Jester > Scribe > Baker",
  )
}

test "each word that doesn't last has its own line, and an insult stings all the same" {
  var game = Game.new(1)
  expect game.report("Dowager, vosh nash paneth")[1..] == [
    "The Dowager and the Queen think better of 'vosh'.",
    "The Dowager and the Queen think better of 'nash'.",
    "The Dowager begins to sulk.",
  ]
}

test "a hearer thinks better of a promotion that their own suspicion undoes" {
  var game = Game.new(1)
  expect game.report("Queen, vel Baker kesh panath") == [
    "The Dowager and the Queen take 'kesh' as a promotion for the Baker.",
    "The Dowager and the Queen take 'panath' as a clue. What king looks up to the Baker?",
    "The Dowager thinks better of 'kesh'.",
    "The Dowager and the Queen notice the flour on your cuffs.",
  ]
  expect game.ends_with_belief(
    "The Dowager",
    "Dowager = Baker > King = Queen > Marshal > Abbot > Falconer = Jester > Scribe",
  )
  expect game.ends_with_belief(
    "The Queen",
    "Dowager > King = Queen = Baker > Marshal > Abbot > Falconer = Jester > Scribe",
  )
}

test "those who unmask the player aren't said to think better of anything, but the rest are" {
  var game = Game.new(1)
  for _ in 0..2 { _ = game.respond("Queen, val nel paneri") }

  _ = game.ask(:queen, :fetch, :abbot)
  reply = game.respond("Abbot, vash Scribe kel paneri")
  expect game.court.mind(:dowager).is_sure() and game.court.mind(:queen).is_sure()
  expect reply.filter(row => row.contains("better of")) == ["The Abbot thinks better of 'kel'."]
}

test "a slip in the verb doesn't talk hearers out of a correct pronoun" {
  var game = Game.new(1)
  hearers = "The Dowager and the Queen"
  expect game.report("Queen, vol Abbot kosh panath") == [
    "{hearers} take 'vol' as an insult to the rank of the Queen.",
    "{hearers} take 'panath' as a promotion for the Abbot.",
    "The Queen begins to sulk.",
  ]
  expect game.ends_with_belief(
    hearers,
    "Dowager > King > Abbot > Queen > Marshal > Falconer = Jester > Scribe > Baker",
  )
}

test "slips in the pronouns don't talk hearers out of a correct verb" {
  var game = Game.new(1)
  hearers = "The Dowager and the Queen"
  expect game.report("Dowager, vosh Queen kol panoth") == [
    "{hearers} take 'vosh' as an insult to the rank of the Dowager.",
    "{hearers} take 'kol' as an insult to the rank of the Queen.",
    "{hearers} begin to sulk.",
  ]
  expect game.ends_with_belief(
    hearers,
    "King > Dowager > Queen > Marshal > Abbot > Falconer = Jester > Scribe > Baker",
  )
}

test "to move down and make room is no insult, and starts no sulk" {
  var game = Game.new(1)
  _ = game.respond("go falconer")
  expect game.reply("Falconer, vel Scribe kol panoth").contains("The Queen comes in.")
  expect game.report("Falconer, vol Scribe kol paneth") == [
    "The Queen, the Falconer, the Marshal and the Scribe take 'paneth' "
      + "as a promotion for the Scribe.",
  ]
  expect game.ends_with_belief(
    "The Falconer, the Marshal and the Scribe",
    "Dowager > King = Queen > Falconer = Scribe > Marshal > Abbot > Jester > Baker",
  )
}

test "a new favorite moves down to make room, like anyone else" {
  var game = Game.new(1)
  _ = game.respond("Dowager, vosh Queen kol paneth")
  expect game.reply("Dowager, vol Abbot kosh panath").contains("the Dowager is your new favorite")
  expect game.ends_with_belief(
    "The Dowager and the Queen",
    "King > Queen = Abbot > Dowager > Marshal > Falconer = Jester > Scribe > Baker",
  )
}

test "a new favorite can drop from the King's level to make room" {
  var game = Game.new(1)
  for line in ["go garden", "Marshal, vesh nesh paneth"] { _ = game.respond(line) }

  expect game.reply("Marshal, vol Abbot kosh paneri").contains("the Marshal is your new favorite")
  expect game.ends_with_belief(
    "The Queen, the Falconer, the Marshal and the Scribe",
    "Dowager > King = Queen > Abbot = Marshal > Falconer = Jester > Scribe > Baker",
  )
}

test "the Dowager can move back above the King to make room" {
  var game = Game.new(1)
  hearers = "The Dowager and the Abbot"
  _ = game.ask(:queen, :fetch, :abbot)
  _ = game.respond("Abbot, vosh Dowager kesh panath")
  expect game.report("Abbot, vesh Dowager kash panath")
    == ["{hearers} take 'vesh' as a promotion for the Abbot."]
  expect game.ends_with_belief(
    hearers,
    "Dowager > King = Queen = Abbot > Marshal > Falconer = Jester > Scribe > Baker",
  )
}

test "hearers keep a rank that they believed, even if it was a slip that put it there" {
  var game = Game.new(1)
  hearers = "The Dowager and the Queen"
  _ = game.respond("Queen, vol Abbot kesh panath")
  expect game.report("Queen, vel Abbot kesh paneth")
    == ["{hearers} take 'paneth' as an insult to the rank of the Abbot."]
  expect game.ends_with_belief(
    hearers,
    "Dowager > King = Queen = Abbot > Marshal > Falconer = Jester > Scribe > Baker",
  )
}

test "nobody makes room in a request that contradicts itself" {
  var game = Game.new(1)
  _ = game.respond("Dowager, vosh Queen kel panoth")
  expect game.ends_with_belief(
    "The Dowager and the Queen",
    "King = Queen > Dowager > Marshal > Abbot > Falconer = Jester > Scribe > Baker",
  )
}

test "nobody makes room in a request that gives a clue" {
  var game = Game.new(1)
  _ = game.respond("Dowager, vosh Queen kol panori")
  expect game.ends_with_belief(
    "The Dowager and the Queen",
    "King > Dowager = Queen = Baker > Marshal > Abbot > Falconer = Jester > Scribe",
  )
}

test "quit with more words costs nothing, and quit alone ends the day" {
  var game = Game.new(1)
  expect game.respond("quit sulking") == ["To give up the crown, type 'quit' alone."]
  expect game.reply("look").contains("[8:00, in the hall")
  _ = game.respond("Quit!")
  expect game.ending() == :quit
}

test "a request with a colon, a semicolon or curly quotes is read like any other" {
  var game = Game.new(1), plain = Game.new(1)
  reply =
    game.reply(each("Queen: vel nel paneri", "“Queen, vel nel paneri.”", "‘Queen; vel nel paneri’"))
  expect reply == plain.reply("Queen, vel nel paneri")
  expect reply.contains("[x] Have the Queen feed you.")
}

test "a pasted line with no-break or wide spaces is read like any other" {
  var game = Game.new(1)
  expect game.reply("Queen,\u{a0}vel\u{202f}nel\u{3000}paneri")
    .contains("[x] Have the Queen feed you.")
  expect game.reply("go\u{2003}garden").contains("[8:30, in the garden")
  look = game.respond("")
  expect game.respond("\u{a0}") == look
  _ = game.respond("quit\u{a0}")
  expect game.ending() == :quit
}

test "a correct request restores only those in it, even if that leaves them misplaced" {
  var game = Game.new(1)
  _ = game.respond("Dowager, vosh Queen kol panoth")
  expect game.reply("Queen, vel nel paneri").contains("The Dowager and the Queen stand corrected.")
  expect game.ends_with_belief(
    "The Dowager and the Queen",
    "King = Queen > Dowager > Marshal > Abbot > Falconer = Jester > Scribe > Baker",
  )
}

test "a correct request about the Baker puts him back at the bottom, and the doubt stays" {
  var game = Game.new(1)
  _ = game.respond("Queen, val nel paneri")
  expect game.ask(:queen, :pay, :baker).contains("The Dowager and the Queen stand corrected.")
  for person in [Person.dowager, :queen] {
    mind = game.court.mind(person)
    expect mind.view == game.court.truth and mind.doubts == 1
  }
}

test "the Baker goes back to the bottom even for hearers whom the request doesn't contradict" {
  var game = Game.new(1)
  for line in ["go falconer", "Falconer, val nal panari"] { _ = game.respond(line) }

  expect game.respond("Marshal, vosh Baker kosh duloth")[1..3] == [
    "The Falconer, the Marshal and the Scribe stand corrected.",
    "The Marshal counts out ten gold pieces for the Baker, sighing at each.",
  ]
  look = game.reply("look")
  for name in ["Falconer", "Marshal", "Scribe"] {
    expect look.contains("The {name} has 1 of the 3 clues")
  }

  expect not game.reply("quit").contains("go to bed believing")
}

test "a correct request that doesn't name the Baker leaves him up" {
  var game = Game.new(1)
  for line in ["go falconer", "Falconer, val nal panari"] { _ = game.respond(line) }

  expect not game.reply("Marshal, vosh nash panath").contains("corrected")
  for person in [Person.falconer, :marshal, :scribe] {
    expect game.court.mind(person).view.tie(:baker, person).standing == :level
  }
}

test "only the Baker moves for a hearer whom the request doesn't contradict" {
  var game = Game.new(1)
  for line in ["go garden", "Marshal, vosh Falconer kol paneri", "Scribe, vol Baker kosh duleth"] {
    _ = game.respond(line)
  }

  expect game.respond("Falconer, vol Baker kosh duloth")[1..3] == [
    "The Queen, the Falconer, the Marshal and the Scribe stand corrected.",
    "The Falconer counts out ten gold pieces for the Baker, sighing at each.",
  ]
  expect game.court.mind(:queen).view == game.court.truth
  expect game.ends_with_belief(
    "The Falconer, the Marshal and the Scribe",
    "Dowager > King = Queen > Falconer = Marshal > Abbot > Jester > Scribe > Baker",
  )
}

test "nobody stands corrected about a Baker who never rose" {
  var game = Game.new(1)
  _ = game.respond("go garden")
  reply = game.reply("Marshal, vosh Baker kosh duloth")
  expect reply.contains("The Marshal counts out") and not reply.contains("corrected")
}

test "a Baker who rose, but is last again, goes back to his true place without a word" {
  var game = Game.new(1)
  for line in ["go garden", "Scribe, vol Baker kosh duleth", "Scribe, vel nel paneri"] {
    _ = game.respond(line)
  }

  reply = game.reply("Marshal, vosh Baker kosh duloth")
  expect reply.contains("The Marshal counts out") and not reply.contains("corrected")

  // So the Scribe doesn't find him there on coming back down.
  _ = game.ask(:scribe, :feed, :king)
  expect not game.reply("quit").contains("go to bed believing")
}

test "the court speaks its dialect, and hears only that" {
  var game = Game { ..Game.new(1), dialect: sample_dialect }  // This has the standard breakfast.
  opening = game.opening().join("\n")
  expect opening.contains(`"King, vust nust mirumo."`)
  expect opening.contains(`"Dowager, vund Baker kust dulust."`)
  expect game.reply("Queen, vel nel paneri").contains("The -el of 'vel' means nothing.")
  expect game.reply("Queen, vil nil paniri").contains("[x] Have the Queen feed you.")
}

test "only breakfast gives the dialect away, and not the rest of the opening, words or help" (
  number: u32,
) {
  var game = Game.new(1, dialects.draw(number)), plain = Game.new(1)
  expect game.respond("words") == plain.respond("words")
  expect game.respond("help") == plain.respond("help")

  (talk, plain_talk) = (game.reread([]), plain.reread([]))
  var rest = game.opening().filter(row => not talk.has(row) and row != "")
  news = rest.find("The court has a new dialect, with one irregular verb.") else panic("no news")
  _ = rest.remove(news)
  rest[1] = rest[1].replace(" --dialect {number}.", ".")
  expect rest == plain.opening().filter(row => not plain_talk.has(row) and row != "")
}

test "an ending that the word can't take gets a list of those that it can" {
  var game = Game.new(1, sample_dialect)
  expect game.reply("Queen, vil nil duliri")
    == "The tutor coughs over your words. The -iri of "
      + "'duliri' means nothing. That word ends in one of -il, -ind, -ist, -ul, -und, -ust."
  expect game.reply("Queen, vil nil panil")
    .ends_with("That word ends in one of -imo, -iri, -iya, -umo, -uri, -uya.")
  expect game == Game.new(1, sample_dialect)
}

fn Game.make(edit self, move: Move) {
  if @sentence_for(move) is some(said) {
    _ = @respond("go {said.request.listener}")
    _ = @respond(words.spell(@dialect, said))
  } else {
    _ = @respond(if move is :visit(person) { "go {person}" } else { "listen" })
  }
}

test "after any slips, all who hear a correct request about the Baker have him last" (
  seed: u32,
  moves: List<Move>,
) {
  var game = Game.new(seed)
  for move in moves {
    game.make(move)
    if game.is_over() { break }
    hearers = game.court.company()
    var told = copy game
    _ = told.ask(hearers.first() else continue, :pay, :baker)
    for hearer in hearers {
      view = told.court.mind(hearer).view
      expect Person.all.filter(person => view.rank(person) <= view.rank(:baker)) == [:baker]
    }
  }
}

test "the later talk doesn't depend on who was compared at breakfast" (seed: u32) {
  // An errand needs the Baker's place against the King, which the standard breakfast doesn't show.
  request = Request { speaker: :queen, listener: :king, verb: :praise, object: :baker }
  var plain = Game.new(seed)
  var game = Game { ..plain, breakfast: [overhear(plain.court, request)] }
  for line in ["listen", "go garden", "listen", "go library", "listen"] {
    expect game.respond(line) == plain.respond(line)
  }
}

test "a dialect changes nothing about a day but its words and its breakfast" (
  seed: u32,
  number: u32,
  moves: List<Move>,
) {
  var plain = Game.new(seed), game = Game.new(seed, dialects.draw(number))
  for move in moves {
    plain.make(move)
    game.make(move)
    expect plain == Game { ..game, dialect: standard, breakfast: plain.breakfast }
    if plain.is_over() { break }
  }
}
