// How the room takes a slip: as an insult, a promotion or a clue, and whether that lasts.
import ./game { Game, ask, court_of, ends_with_belief, errands_of, reply_to, report }
import ./people { Person }

fn has_no_clues(game: Game) -> Bool {
  Person.all.all(person => court_of(game).mind(person).doubts == 0)
}

// ---- Clues and promotions

test "words that are taken the same way share a line" {
  var game = Game.new(1)
  expect game.respond("Queen, val nol paneri")[1]
    == "The Dowager and the Queen take 'val' and 'nol' as a clue. What king looks up to the Queen?"
}

test "a slip that would put someone above the King is a clue, whoever they're compared with" {
  (line, quoted, subject) = each(
    ("Dowager, vash Marshal kosh sofath", "'sofath'", "Marshal"),
    ("Dowager, vash Marshal kosh sofeth", "'sofeth'", "Marshal"),
    ("Queen, vel Abbot kosh panath", "'panath'", "Abbot"),
    ("Dowager, vash Marshal kash sofath", "'kash' and 'sofath'", "Marshal"),
  )
  var game = Game.new(1)
  expect game.respond(line)[1..3] == [
    "The Dowager and the Queen take {quoted} as a clue. What king looks up to the {subject}?",
    "The Dowager and the Queen notice the flour on your cuffs.",
  ]
  expect errands_of(game).all(errand => not errand.is_done)

  look = reply_to(edit game, "look")
  expect look.contains("The Dowager has 1 of the 3 clues")
  expect look.contains("The Queen has 1 of the 3 clues")
  expect ends_with_belief(
    game,
    "The Dowager",
    "Dowager = Baker > King = Queen > Marshal > Abbot > Falconer = Jester > Scribe",
  )
  expect ends_with_belief(
    game,
    "The Queen",
    "Dowager > King = Queen = Baker > Marshal > Abbot > Falconer = Jester > Scribe",
  )
}

test "the tutor says what an ending implied, even if nobody believed it" {
  var game = Game.new(1)
  expect reply_to(edit game, "Dowager, vash Marshal kosh sofath")
    .contains("The -ath of 'sofath' implied that the Marshal ranks above the Dowager.")
}

test "raising someone to the King's level is a promotion" {
  var game = Game.new(1)
  expect game.respond("Queen, vel Abbot kosh paneth")[1]
    == "The Dowager and the Queen take 'paneth' as a promotion for the Abbot."
  expect has_no_clues(game)
  expect ends_with_belief(
    game,
    "The Dowager and the Queen",
    "Dowager > King = Queen = Abbot > Marshal > Falconer = Jester > Scribe > Baker",
  )
}

test "an earlier insult in the request can make an ending a mere promotion" {
  var game = Game.new(1)
  expect game.respond("Dowager, vesh Marshal kosh sofeth")[1..3] == [
    "The Dowager and the Queen take 'vesh' as an insult to the rank of the Dowager.",
    "The Dowager and the Queen take 'sofeth' as a promotion for the Marshal.",
  ]
  expect has_no_clues(game)
  expect ends_with_belief(
    game,
    "The Dowager and the Queen",
    "King = Dowager = Queen = Marshal > Abbot > Falconer = Jester > Scribe > Baker",
  )
}

test "an earlier promotion in the request can make an ending a clue" {
  var game = Game.new(1)
  _ = game.respond("go falconer")
  hearers = "The Falconer, the Marshal and the Scribe"
  expect game.respond("Falconer, vel Scribe kol panath")[1..3] == [
    "{hearers} take 'vel' as a promotion for the Falconer.",
    "{hearers} take 'panath' as a clue. What king looks up to the Scribe?",
  ]
  expect ends_with_belief(
    game,
    "The Marshal",
    "Dowager > King = Queen = Falconer > Marshal = Baker > Abbot > Jester > Scribe",
  )
}

test "one ending can be a clue to some hearers and a promotion to others" {
  var game = Game.new(1)
  _ = game.respond("go falconer")
  expect reply_to(edit game, "Falconer, vel nal panari").contains("The Queen comes in.")
  expect game.respond("Falconer, vol Scribe kol panath")[1..3] == [
    "The Queen takes 'panath' as a promotion for the Scribe.",
    "The Falconer, the Marshal and the Scribe take 'panath' as a clue. "
      + "What king looks up to the Scribe?",
  ]
  expect court_of(game).mind(:queen).doubts == 0
  expect ends_with_belief(
    game,
    "The Marshal",
    "Dowager > King = Queen = Falconer > Marshal = Baker > Abbot > Jester > Scribe",
  )
  expect ends_with_belief(
    game,
    "The Queen",
    "Dowager > King = Queen > Marshal > Abbot > Scribe > Falconer = Jester > Baker",
  )
}

// ---- Being made level with someone

test "to be made the equal of someone who has just passed you is a promotion" {
  var game = Game.new(1)
  _ = game.respond("go falconer")
  reply = reply_to(edit game, "Falconer, vel Marshal {each("kosh", "kesh")} paneri")
  expect reply.contains("'paneri' as a promotion for the Marshal.")
  expect not reply.contains("insult") and not reply.contains("sulk")
  expect ends_with_belief(
    game,
    "The Falconer, the Marshal and the Scribe",
    "Dowager > King = Queen = Falconer = Marshal > Abbot > Jester > Scribe > Baker",
  )
}

test "to be made the equal of someone who has just fallen past you is an insult" {
  var game = Game.new(1)
  expect game.respond("Dowager, vosh Queen kel paneth")[1..4] == [
    "The Dowager and the Queen take 'vosh' as an insult to the rank of the Dowager.",
    "The Dowager and the Queen take 'paneth' as an insult to the rank of the Queen.",
    "The Dowager and the Queen begin to sulk.",
  ]
  expect ends_with_belief(
    game,
    "The Dowager and the Queen",
    "King > Dowager = Queen > Marshal > Abbot > Falconer = Jester > Scribe > Baker",
  )
}

test "to be made the equal of a listener who moves back up is a promotion" {
  var game = Game.new(1)
  _ = game.respond("go scribe")
  _ = game.respond("Scribe, vol Queen kol paneth")
  expect reply_to(edit game, "Scribe, vol Queen kol taveth").contains("The Queen comes in.")
  hearers = "The Queen, the Falconer, the Marshal and the Scribe"
  reply = reply_to(edit game, "Queen, vel Marshal kesh paneth")
  expect reply.contains("{hearers} take 'kesh' and 'paneth' as a promotion for the Marshal.")
  expect not reply.contains("insult") and not reply.contains("sulk")
  expect ends_with_belief(
    game,
    hearers,
    "Dowager > King = Queen = Marshal > Abbot > Falconer = Jester > Scribe > Baker",
  )
}

// ---- Second thoughts

test "hearers think better of a promotion that a later ending undoes" {
  var game = Game.new(1)
  _ = game.respond("go falconer")
  hearers = "The Falconer, the Marshal and the Scribe"
  expect report(edit game, "Falconer, vol Scribe kel paneth") == [
    "{hearers} take 'kel' and 'paneth' as a promotion for the Scribe.",
    "{hearers} think better of 'kel'.",
  ]
}

test "nobody thinks better of promotions that last" {
  var game = Game.new(1)
  _ = game.respond("go falconer")
  expect not reply_to(edit game, "Falconer, vol Scribe kel panath").contains("better of")
}

test "hearers don't think better of a word that's undone and then said again" {
  var game = Game.new(1)
  hearers = "The Dowager and the Queen"
  expect report(edit game, "Dowager, vosh nesh panath") == [
    "{hearers} take 'vosh' and 'nesh' and 'panath' as an insult to the rank of the Dowager.",
    "{hearers} think better of 'nesh'.",
    "The Dowager begins to sulk.",
  ]
  expect ends_with_belief(
    game,
    hearers,
    "King = Queen > Dowager > Marshal > Abbot > Falconer = Jester > Scribe > Baker",
  )
}

test "each word that doesn't last has its own line, and an insult stings all the same" {
  var game = Game.new(1)
  expect report(edit game, "Dowager, vosh nash paneth")[1..] == [
    "The Dowager and the Queen think better of 'vosh'.",
    "The Dowager and the Queen think better of 'nash'.",
    "The Dowager begins to sulk.",
  ]
}

test "a hearer thinks better of a promotion that their own suspicion undoes" {
  var game = Game.new(1)
  expect report(edit game, "Queen, vel Baker kesh panath") == [
    "The Dowager and the Queen take 'kesh' as a promotion for the Baker.",
    "The Dowager and the Queen take 'panath' as a clue. What king looks up to the Baker?",
    "The Dowager thinks better of 'kesh'.",
    "The Dowager and the Queen notice the flour on your cuffs.",
  ]
  expect ends_with_belief(
    game,
    "The Dowager",
    "Dowager = Baker > King = Queen > Marshal > Abbot > Falconer = Jester > Scribe",
  )
  expect ends_with_belief(
    game,
    "The Queen",
    "Dowager > King = Queen = Baker > Marshal > Abbot > Falconer = Jester > Scribe",
  )
}

test "those who unmask the player aren't said to think better of anything, but the rest are" {
  var game = Game.new(1)
  for _ in 0..2 { _ = game.respond("Queen, val nel paneri") }

  _ = ask(edit game, :queen, :fetch, :abbot)
  reply = game.respond("Abbot, vash Scribe kel paneri")
  expect court_of(game).mind(:dowager).is_sure() and court_of(game).mind(:queen).is_sure()
  expect reply.filter(row => row.contains("better of")) == ["The Abbot thinks better of 'kel'."]
}
