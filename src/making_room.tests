// Where hearers leave the people in a request, when one ending could undo another.
import ./game { Game, ask, ends_with_belief, reply_to, report }

// ---- Nobody has to move

test "a verb leaves its object where the pronoun put them, if it's true of them there" {
  var game = Game.new(1)
  _ = game.respond("go falconer")
  hearers = "The Falconer, the Marshal and the Scribe"
  expect game.respond("Falconer, vol Scribe kel panath")[1]
    == "{hearers} take 'kel' and 'panath' as a promotion for the Scribe."
  expect ends_with_belief(
    game,
    hearers,
    "Dowager > King = Queen = Scribe > Marshal > Abbot > Falconer = Jester > Baker",
  )
}

test "to be put below someone who has just been promoted doesn't raise anyone" {
  var game = Game.new(1)
  _ = game.respond("go scribe")
  hearers = "The Falconer, the Marshal and the Scribe"
  expect game.respond("Scribe, vel Falconer kol panoth")[1..3] == [
    "{hearers} take 'vel' as a promotion for the Scribe.",
    "{hearers} take 'panoth' as an insult to the rank of the Falconer.",
  ]
  expect ends_with_belief(
    game,
    hearers,
    "Dowager > King = Queen = Scribe > Marshal > Abbot > Falconer = Jester > Baker",
  )
}

// ---- Someone makes room

test "the listener makes room for someone who is put between them and the King" {
  var game = Game.new(1)
  expect game.respond("Dowager, vosh Queen kol panath")[1..4] == [
    "The Dowager and the Queen take 'vosh' as an insult to the rank of the Dowager.",
    "The Dowager and the Queen take 'kol' as an insult to the rank of the Queen.",
    "The Dowager and the Queen take 'panath' as a promotion for the Queen.",
  ]
  expect ends_with_belief(
    game,
    "The Dowager and the Queen",
    "King > Queen > Dowager > Marshal > Abbot > Falconer = Jester > Scribe > Baker",
  )
}

test "a listener whom an earlier slip misplaced moves back, if two endings need it" {
  var game = Game.new(1)
  _ = game.respond("Queen, vol nal panari")
  expect game.respond("Queen, vel Abbot kesh paneth")[1]
    == "The Dowager and the Queen take 'kesh' and 'paneth' as a promotion for the Abbot."
  expect ends_with_belief(
    game,
    "The Dowager and the Queen",
    "Dowager > King = Queen = Abbot > Marshal > Falconer = Jester > Scribe > Baker",
  )
}

test "a slip in the verb doesn't talk hearers out of a correct pronoun" {
  var game = Game.new(1)
  hearers = "The Dowager and the Queen"
  expect report(edit game, "Queen, vol Abbot kosh panath") == [
    "{hearers} take 'vol' as an insult to the rank of the Queen.",
    "{hearers} take 'panath' as a promotion for the Abbot.",
    "The Queen begins to sulk.",
  ]
  expect ends_with_belief(
    game,
    hearers,
    "Dowager > King > Abbot > Queen > Marshal > Falconer = Jester > Scribe > Baker",
  )
}

test "slips in the pronouns don't talk hearers out of a correct verb" {
  var game = Game.new(1)
  hearers = "The Dowager and the Queen"
  expect report(edit game, "Dowager, vosh Queen kol panoth") == [
    "{hearers} take 'vosh' as an insult to the rank of the Dowager.",
    "{hearers} take 'kol' as an insult to the rank of the Queen.",
    "{hearers} begin to sulk.",
  ]
  expect ends_with_belief(
    game,
    hearers,
    "King > Dowager > Queen > Marshal > Abbot > Falconer = Jester > Scribe > Baker",
  )
}

test "to move down and make room is no insult, and starts no sulk" {
  var game = Game.new(1)
  _ = game.respond("go falconer")
  expect reply_to(edit game, "Falconer, vel Scribe kol panoth").contains("The Queen comes in.")
  expect report(edit game, "Falconer, vol Scribe kol paneth") == [
    "The Queen, the Falconer, the Marshal and the Scribe take 'paneth' "
      + "as a promotion for the Scribe.",
  ]
  expect ends_with_belief(
    game,
    "The Falconer, the Marshal and the Scribe",
    "Dowager > King = Queen > Falconer = Scribe > Marshal > Abbot > Jester > Baker",
  )
}

test "a new favorite moves down to make room, like anyone else" {
  var game = Game.new(1)
  _ = game.respond("Dowager, vosh Queen kol paneth")
  expect reply_to(edit game, "Dowager, vol Abbot kosh panath")
    .contains("the Dowager is your new favorite")
  expect ends_with_belief(
    game,
    "The Dowager and the Queen",
    "King > Queen = Abbot > Dowager > Marshal > Falconer = Jester > Scribe > Baker",
  )
}

test "a new favorite can drop from the King's level to make room" {
  var game = Game.new(1)
  for line in ["go garden", "Marshal, vesh nesh paneth"] { _ = game.respond(line) }

  expect reply_to(edit game, "Marshal, vol Abbot kosh paneri")
    .contains("the Marshal is your new favorite")
  expect ends_with_belief(
    game,
    "The Queen, the Falconer, the Marshal and the Scribe",
    "Dowager > King = Queen > Abbot = Marshal > Falconer = Jester > Scribe > Baker",
  )
}

test "the Dowager can move back above the King to make room" {
  var game = Game.new(1)
  hearers = "The Dowager and the Abbot"
  _ = ask(edit game, :queen, :fetch, :abbot)
  _ = game.respond("Abbot, vosh Dowager kesh panath")
  expect report(edit game, "Abbot, vesh Dowager kash panath")
    == ["{hearers} take 'vesh' as a promotion for the Abbot."]
  expect ends_with_belief(
    game,
    hearers,
    "Dowager > King = Queen = Abbot > Marshal > Falconer = Jester > Scribe > Baker",
  )
}

test "hearers keep a rank that they believed, even if it was a slip that put it there" {
  var game = Game.new(1)
  hearers = "The Dowager and the Queen"
  _ = game.respond("Queen, vol Abbot kesh panath")
  expect report(edit game, "Queen, vel Abbot kesh paneth")
    == ["{hearers} take 'paneth' as an insult to the rank of the Abbot."]
  expect ends_with_belief(
    game,
    hearers,
    "Dowager > King = Queen = Abbot > Marshal > Falconer = Jester > Scribe > Baker",
  )
}

// ---- The later ending stands

test "if a request contradicts itself, the later ending stands" {
  var game = Game.new(1)
  _ = game.respond("go falconer")
  _ = game.respond("Falconer, vol Scribe kel paneth")
  expect ends_with_belief(
    game,
    "The Falconer, the Marshal and the Scribe",
    "Dowager > King = Queen > Marshal > Abbot > Falconer = Jester = Scribe > Baker",
  )
}

test "nobody makes room in a request that contradicts itself" {
  var game = Game.new(1)
  _ = game.respond("Dowager, vosh Queen kel panoth")
  expect ends_with_belief(
    game,
    "The Dowager and the Queen",
    "King = Queen > Dowager > Marshal > Abbot > Falconer = Jester > Scribe > Baker",
  )
}

test "nobody makes room in a request that gives a clue" {
  var game = Game.new(1)
  _ = game.respond("Dowager, vosh Queen kol panori")
  expect ends_with_belief(
    game,
    "The Dowager and the Queen",
    "King > Dowager = Queen = Baker > Marshal > Abbot > Falconer = Jester > Scribe",
  )
}
