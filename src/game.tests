fn Game.reply(edit self, line: Str) -> Text { @respond(line).join("\n") }

test "walking takes a quarter of an hour, and looking takes none" {
  var game = Game.new(1)
  expect game.reply("look").contains("In the hall: you, the Dowager and the Queen.")
  expect game.reply("go hall").contains("[8:00, in the hall")
  expect game.reply("go baker").contains("[8:00, in the hall")
  expect game.reply("go garden").contains("[8:15, in the garden")
  expect game.reply("go queen").contains("[8:30, in the hall")
}

test "the day ends at sundown" {
  var game = Game.new(1)
  for turn in 0..day.sundown {
    expect not game.is_over()
    _ = game.respond(if turn % 2 == 0 { "go garden" } else { "go hall" })
  }

  expect game.is_over()
}

test "listening fills the notebook, which can be searched by person" {
  var game = Game.new(1)
  expect game.reply("notes baker").lines()[0]
    == `  Queen:    "Dowager, vash Baker kosh duloth."     (pay the Baker)`
  expect game.reply("notes baker abbot").starts_with("You've overheard nothing")

  heard = game.respond("listen")[..3].join("\n")
  expect game.reply("notes").contains(heard)
  expect game.notes.size == chatter.breakfast_talk.size + 3
  expect game.turn == 1
}

test "only those in the room are overheard, and an empty room costs no time" (seed: u32) {
  var game = Game.new(seed)
  _ = game.respond("go garden")
  company = game.court.company()
  _ = game.respond("listen")
  for note in game.notes[chatter.breakfast_talk.size..] {
    request = note.sentence.request
    expect company.has(request.speaker)
    expect company.has(request.listener) or request.listener == :king
  }

  for person in game.court.company() { game.court.move(person, :hall) }
  expect game.reply("listen").starts_with("There's nobody here")
  expect game.turn == 2
}
