fn Game.reply(edit self, line: Str) -> Text { @respond(line).join("\n") }

test "walking takes a quarter of an hour, and looking takes none" {
  var game = Game.new(1)
  expect game.reply("look").contains("In the hall: you, the Dowager and the Queen.")
  expect game.reply("go hall").contains("[8:00, in the hall")
  expect game.reply("go baker").contains("[8:00, in the hall")
  expect game.reply("go garden").contains("[8:15, in the garden")
  expect game.reply("go queen").contains("[8:30, in the hall")
}

test "the day ends at sundown" {
  var game = Game.new(1)
  for turn in 0..day.sundown {
    expect not game.is_over()
    _ = game.respond(if turn % 2 == 0 { "go garden" } else { "go hall" })
  }

  expect game.is_over()
}
