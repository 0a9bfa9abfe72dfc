// What comes of a request: whether it's obeyed, and what that does.

test "a faultless request is obeyed, and its errand is ticked off" {
  var game = Game.new(1)
  expect reply_to(edit game, "queen vel nel paneri").contains("[x] Have the Queen feed you.")
  expect game.errands.count(errand => errand.is_done) == 1
  expect not reply_to(edit game, "queen vel nel paneri").contains("[x]")
  expect reply_to(edit game, "tutor").contains("Not a slip")
}

test "a request to someone who is elsewhere takes no time, and the tutor says where they are" {
  var game = Game.new(1)
  for (listener, room) in [("Abbot", "library"), ("Baker", "bakehouse")] {
    expect game.respond("{listener}, vosh nash panath")
      == ["The tutor coughs over your words. The {listener} is in the {room}.", "", first_status]
  }
}

test "a slip is taken up by the room, and named by the tutor" {
  var game = Game.new(1)
  reply = reply_to(edit game, "Queen, vol nel paneri")
  expect reply.contains(
    "The Dowager and the Queen take 'vol' as an insult to the rank of the Queen."
  )
  expect reply.contains("The Queen begins to sulk.")
  expect reply.contains("The -ol of 'vol' implied that the Queen ranks below you.")
  expect game.errands.all(errand => not errand.is_done)
  expect game.notes.last() is some(note) and not note.untrue.is_empty()
  expect reply_to(edit game, "notes").contains("Don't copy")
  expect reply_to(edit game, "tutor").contains(`The king would say "Queen, vel nel paneri."`)

  retry = reply_to(edit game, "Queen, vel nel paneri")
  expect retry.contains("corrected.") and retry.contains("The Queen is sulking")
  expect game.errands.all(errand => not errand.is_done)
}

test "a slip that the listener already believes is obeyed, but the tutor still names it" {
  var game = Game.new(1)
  expect reply_to(edit game, "Queen, vel Baker kol duloth").contains("your new favorite")
  again = reply_to(edit game, "Queen, vel Baker kol duloth")
  expect again.contains("counts out") and not again.contains("promotion")
  expect again.contains("The -ol of 'kol' implied that the Baker is close to you.")
}

test "fetching and dismissing change who is in earshot" {
  var game = Game.new(1)
  expect ask(edit game, :queen, :fetch, :abbot).contains("The Abbot comes in.")
  expect game.court.is_in_earshot(:abbot)
  expect ask(edit game, :queen, :dismiss, :abbot).contains("The Abbot leaves for the garden.")
  expect not game.court.is_in_earshot(:abbot)
}

test "a courtier who is dismissed from the garden goes to the library" {
  var game = Game.new(1)
  _ = game.respond("go garden")
  expect game.respond("Marshal, vosh Scribe kol zugori").has("The Scribe leaves for the library.")
  expect game.respond("look").has("In the library: the Abbot, the Jester and the Scribe.")
}

test "a fetch or a dismissal that can move nobody is still obeyed, and takes its turn" {
  var game = Game.new(1)
  rooms = game.look()
  for (line, remark) in [
    ("Queen, vel Dowager kash tavath", "The page doesn't have far to go."),
    (
      "Queen, vel Baker kosh tavoth",
      "The bakehouse is barred from inside. Smoke curls under the door.",
    ),
    ("Queen, vel nel zugeri", "You stay where you are. It's your palace."),
    ("Queen, vel Abbot kosh zugoth", "The Abbot is elsewhere already."),
  ] {
    expect game.respond(line)[2] == remark
    expect game.look() == rooms
  }

  expect game.status().starts_with("[9:00, ")
}

test "nobody can move the King or the Baker" {
  var game = Game.new(1)
  _ = ask(edit game, :queen, each(Verb.fetch, :dismiss), each(Person.king, :baker))
  expect game.court.room_of(:king) == :hall and game.court.room_of(:baker) == :bakehouse
}

test "praise ends a sulk, but only if it's heard" {
  var game = Game.new(1)
  _ = game.respond("Queen, vol nel paneri")
  expect reply_to(edit game, "look").contains("The Queen will sulk until 9:30")
  _ = ask(edit game, :dowager, :dismiss, :queen)
  expect ask(edit game, :dowager, :praise, :queen).contains("isn't here to hear it")
  _ = ask(edit game, :dowager, :fetch, :queen)
  expect ask(edit game, :dowager, :praise, :queen).contains("stops sulking")
  expect ask(edit game, :queen, :feed, :king).contains("[x]")
}

test "those whom a request names don't wander" (seed: u32) {
  var game = Game.new(seed)
  for _ in 0..20 {
    _ = ask(edit game, :queen, :pay, :dowager)
    expect game.court.is_in_earshot(:queen) and game.court.is_in_earshot(:dowager)
  }
}

test "a courtier who unmasks the player can't be sent away by the same request" {
  var game = Game.new(1)
  for line in [
    // The Falconer comes to believe that the Scribe outranks him.
    "go falconer",
    "Falconer, vol Scribe kol panath",
    "Falconer, vol Scribe kol zugath",

    // Out of his hearing, the Scribe gets two clues, and is told that he's the King's equal.
    "go scribe",
    "Scribe, val Falconer kel panoth",
    "Scribe, val nal panari",
    "go falconer",
    "Falconer, vol Scribe kol tavath",
  ] {
    _ = game.respond(line)
  }

  reply = reply_to(edit game, "Falconer, vol Scribe kol zugath")
  expect game.outcome() == :unmasked(:scribe)
  expect not reply.contains("The Scribe leaves")
  expect reply.contains("In the stir, the Falconer forgets to do as you asked.")
}
