// What a correct request sets right in those who hear it.
import ./game { Game, Move, ask, court_of, ends_with_belief, make, reply_to }
import ./people { Person }

test "a correct request restores only those in it, even if that leaves them misplaced" {
  var game = Game.new(1)
  _ = game.respond("Dowager, vosh Queen kol panoth")
  expect reply_to(edit game, "Queen, vel nel paneri")
    .contains("The Dowager and the Queen stand corrected.")
  expect ends_with_belief(
    game,
    "The Dowager and the Queen",
    "King = Queen > Dowager > Marshal > Abbot > Falconer = Jester > Scribe > Baker",
  )
}

test "a correct request about the Baker puts him back at the bottom, and the doubt stays" {
  var game = Game.new(1)
  _ = game.respond("Queen, val nel paneri")
  expect ask(edit game, :queen, :pay, :baker).contains("The Dowager and the Queen stand corrected.")
  for person in [Person.dowager, :queen] {
    mind = court_of(game).mind(person)
    expect mind.view == court_of(game).truth and mind.doubts == 1
  }
}

test "the Baker goes back to the bottom even for hearers whom the request doesn't contradict" {
  var game = Game.new(1)
  for line in ["go falconer", "Falconer, val nal panari"] { _ = game.respond(line) }

  expect game.respond("Marshal, vosh Baker kosh duloth")[1..3] == [
    "The Falconer, the Marshal and the Scribe stand corrected.",
    "The Marshal counts out ten gold pieces for the Baker, sighing at each.",
  ]
  look = reply_to(edit game, "look")
  for name in ["Falconer", "Marshal", "Scribe"] {
    expect look.contains("The {name} has 1 of the 3 clues")
  }

  expect not reply_to(edit game, "quit").contains("go to bed believing")
}

test "a correct request that doesn't name the Baker leaves him up" {
  var game = Game.new(1)
  for line in ["go falconer", "Falconer, val nal panari"] { _ = game.respond(line) }

  expect not reply_to(edit game, "Marshal, vosh nash panath").contains("corrected")
  for person in [Person.falconer, :marshal, :scribe] {
    expect court_of(game).mind(person).view.tie(:baker, person).standing == :level
  }
}

test "only the Baker moves for a hearer whom the request doesn't contradict" {
  var game = Game.new(1)
  for line in ["go garden", "Marshal, vosh Falconer kol paneri", "Scribe, vol Baker kosh duleth"] {
    _ = game.respond(line)
  }

  expect game.respond("Falconer, vol Baker kosh duloth")[1..3] == [
    "The Queen, the Falconer, the Marshal and the Scribe stand corrected.",
    "The Falconer counts out ten gold pieces for the Baker, sighing at each.",
  ]
  expect court_of(game).mind(:queen).view == court_of(game).truth
  expect ends_with_belief(
    game,
    "The Falconer, the Marshal and the Scribe",
    "Dowager > King = Queen > Falconer = Marshal > Abbot > Jester > Scribe > Baker",
  )
}

test "nobody stands corrected about a Baker who never rose" {
  var game = Game.new(1)
  _ = game.respond("go garden")
  reply = reply_to(edit game, "Marshal, vosh Baker kosh duloth")
  expect reply.contains("The Marshal counts out") and not reply.contains("corrected")
}

test "a Baker who rose, but is last again, goes back to his true place without a word" {
  var game = Game.new(1)
  for line in ["go garden", "Scribe, vol Baker kosh duleth", "Scribe, vel nel paneri"] {
    _ = game.respond(line)
  }

  reply = reply_to(edit game, "Marshal, vosh Baker kosh duloth")
  expect reply.contains("The Marshal counts out") and not reply.contains("corrected")

  // So the Scribe doesn't find him there on coming back down.
  _ = ask(edit game, :scribe, :feed, :king)
  expect not reply_to(edit game, "quit").contains("go to bed believing")
}

test "after any slips, all who hear a correct request about the Baker have him last" (
  seed: u32,
  moves: List<Move>,
) {
  var game = Game.new(seed)
  for move in moves {
    make(edit game, move)
    if game.is_over() { break }
    hearers = court_of(game).company()
    var told = copy game
    _ = ask(edit told, hearers.first() else continue, :pay, :baker)
    for hearer in hearers {
      view = court_of(told).mind(hearer).view
      expect Person.all.filter(person => view.rank(person) <= view.rank(:baker)) == [:baker]
    }
  }
}
