// Plays days that are full of slips, and compares what the game prints with the model. A twin
// of each day is played in a dialect, and has to print the same in translation.
import random { Rng }
import ./dialects
import ./game { Game }
import ./model { Belief, Word, speech }
import ./people { Person }
import ./phrasebook { Phrasebook, look_up }

fn named(title: Str) -> Person {
  Person.from_name(title.lower_ascii()) else panic("a known title")
}

fn people_in(text: Str) -> List<Person> { Person.all.filter(person => text.contains(person.title)) }

// Reads a line such as "Dowager > King = Queen > Abbot".
fn read_ladder(line: Str) -> Map<Person, Int> {
  var ranks = Map<Person, Int>(), rank = 0
  for word in line.words() {
    if word == ">" { rank -= 1000 } else if word != "=" { ranks[named(word)] = rank }
  }

  ranks
}

// Quits a new day, to be told its answer.
fn read_truth(seed: u32) -> Belief {
  var game = Game.new(seed)
  [_, _, _, ladder, friendships, ..] = game.respond("quit") else panic("the answer is given")
  var truth = Belief { ranks: read_ladder(ladder), friends: Set() }
  for pair in friendships.replace(",", "").words() {
    (a, some(b)) = pair.cut('+') else panic("a friendship has two people")
    truth.bind(named(a), named(b), true)
  }

  truth
}

type Day {
  game: Game,
  twin: Game,
  book: Phrasebook,
  truth: Belief,
  beliefs: List<Belief>,
  company: List<Person> = [],
  turn: Int = 0,
  review: List<Text> = [],  // What the `tutor` command should print.
  slip_count: Int = 0,
}

// Leaves out what only a dialect's closing scene has: its table, and its number in the score.
fn without_table(reply: [Text]) -> List<Text> {
  start = reply.find_where(row => row.starts_with("The endings of the dialect")) else return reply
  end = reply.find_where(row => row.starts_with("  A verb places")) else panic("the table ends")
  (day, some(rest)) = reply[reply.size - 1].cut_text(" in dialect ") else panic("a score")
  (_, some(score)) = rest.cut(':') else panic("a score")
  reply[..start] + reply[end + 1..reply.size - 1] + ["{day}:{score}"]
}

// Types the line, and checks what's overheard against the beliefs that the model has now.
fn Day.enter(edit self, line: Str) -> List<Text> {
  reply = @game.respond(line)
  expect @book.is_translation(without_table(@twin.respond(@book.translate(line))), of: reply)
  for at, row in reply {
    [label, said, _] = row.split('"').list() else continue
    speaker = named(label.trim().strip_suffix(":") else continue)
    expect @company.has(speaker)
    words = @expect_speech(speaker, said)
    untrue = words.filter(word => not @truth.agrees(word)).map(word => "'{word.text()}'")
    warning = reply[at + 1].trim().strip_prefix("^ Don't copy ")
    expect (warning else "")
      == if untrue.is_empty() { "" } else { "{untrue.join(" or ")}, which your slips put there." }
  }

  // This is a line such as "[8:15, in the garden with the Abbot]", unless the day is over.
  if reply.last()?.strip_prefix("[") is some(status) {
    [hour, minute] =
      status.cut(',').0.split(':').filter_map(part => part.to_int()) else panic("a time")
    @turn = (hour - 8) * 4 + minute / 15
    @company = people_in(status)
  }

  reply
}

fn Day.expect_speech(self, speaker: Person, said: Str) -> List<Word> {
  parts = said.replace(",", "").words().map(part => "{part}")
  listener = named(parts[0])
  object = if parts.size == 5 { named(parts[2]) } else { speaker }
  words = @beliefs[Int(speaker)].words(speaker, listener, parts[parts.size - 1][..3], object)
  expect said == speech(listener, words)
  words
}

// Splits a line such as "The Abbot and the Jester take 'vol' and 'nal' as…" by hearer and by word.
fn read_report(row: Str) -> List<Text> {
  for verb in ["take", "think", "stand", "begin", "notice", "stare"] {
    (hearers, some(rest)) = row.replace(" {verb}s ", " {verb} ").cut_text(" {verb} ") else continue
    (quoted, meaning) = rest.cut_text(" as ")
    facts = quoted.split_text(" and ")
      .map(word => if meaning is some(text) { "{word} as {text}" } else { "{word}" })
    return people_in(hearers).flat_map(hearer => facts.map(fact => "{hearer}: {fact}"))
  }

  []
}

// How the words were taken comes first, then one line for each that didn't last, in the order that
// they were spoken, and then the moods.
fn expect_report_in_order(reply: [Text], words: [Word]) {
  var reached = 0
  for row in reply.filter(row => not read_report(row).is_empty()) {
    if words.find_where(word => row.ends_with("better of '{word.text()}'.")) is some(at) {
      expect reached <= at
      reached = at + 1
    } else if row.contains("' as ") {
      expect reached == 0
    } else {
      reached = words.size
    }
  }
}

fn whisper(truth: Belief, said: Word) -> Text {
  word = said.turned()
  person = "the {word.person.title}"
  other = if word.other == :king { "you" } else { "the {word.other.title}" }
  var implied = List<Text>()
  if not truth.has_rank(word) {
    implied.push("{person} ranks {["below", "level with", "above"][word.sign + 1]} {other}")
  }

  if not truth.has_bond(word) {
    implied.push("{person} is {if word.is_close { "close" } else { "no friend" }} to {other}")
  }

  "  The -{said.ending()} of '{said.text()}' implied that {implied.join(", and that ")}."
}

// Makes a request with some endings changed. Most that would be clues are left unsaid, so that the
// day lasts and the slips pile up.
fn Day.blurt(edit self, edit rng: Rng) {
  listener = rng.choice(@company) else return
  others = (Person.all + @company + [Person.king, :queen]).filter(person => person != listener)
  object = others[rng.below(others.size)]
  verb = ["pan", "dul", "sof", "lir", "mir", "tav", "zug"][rng.below(7)]
  var words = @truth.words(:king, listener, verb, object)
  for edit word in words {
    if rng.chance(0.6) { word.sign = rng.below(3) - 1 }
    if rng.chance(0.2) { word.is_close = not word.is_close }
  }

  var beliefs = copy @beliefs, report = List<Text>()
  for hearer in @company {
    facts = beliefs[Int(hearer)].hear(hearer, @truth, words, @turn)
    report += facts.map(fact => "{hearer}: {fact}")
  }

  is_clue = report.any(fact => fact.contains("a clue"))
  if is_clue and not rng.chance(0.06) { return }

  is_stirred = report.any(fact => fact.starts_with("{listener}: '"))
    or beliefs.any(belief => belief.doubts == 3)
  is_snubbed = not is_stirred and beliefs[Int(listener)].sulks_until > @turn
  if verb == "mir" and not is_stirred and not is_snubbed and @company.has(object) {
    beliefs[Int(object)].sulks_until = 0
  }

  @beliefs = beliefs
  reply = @enter(speech(listener, words))
  expect reply.flat_map(row => read_report(row)).sorted() == report.sorted()
  expect_report_in_order(reply, words)
  expect reply.any(row => row.starts_with("In the stir")) == is_stirred
  expect reply.any(row => row.ends_with("pretends not to hear.")) == is_snubbed

  whispers = words.filter(word => not @truth.agrees(word)).map(word => whisper(@truth, word))
  expect reply.filter(row => row.starts_with("  The -")) == whispers
  if not whispers.is_empty() {
    right = speech(listener, @truth.words(:king, listener, verb, object))
    @review += ["You said \"{speech(listener, words)}\""]
      + whispers
      + ["  The king would say \"{right}\""]
    @slip_count += whispers.size
  }

  expect reply.any(row => row.starts_with("You are unmasked."))
    == @beliefs.any(belief => belief.doubts == 3)
  if reply.find_where(row => row.contains("looks below the hat at last")) is some(at) {
    accuser = people_in(reply[at])[0]
    expect @beliefs[Int(accuser)].doubts == 3
    _ = @expect_speech(accuser, reply[at + 1].split('"').list()[1])
  }
}

test "the screen agrees with the model through a day of slips" (seed: u32, number: u32) {
  truth = read_truth(seed)
  dialect = dialects.draw(number)
  var day = Day {
    game: Game.new(seed),
    twin: Game.new(seed, dialect),
    book: look_up(dialect),
    truth,
    beliefs: List.filled(Person.all.size, truth),
  }

  var rng = random.new(seed)
  _ = day.enter("look")
  while not day.game.is_over() and day.turn < 40 {
    match rng.below(20) {
      0 => _ = day.enter("go {["hall", "garden", "library"][rng.below(3)]}")
      1 => _ = day.enter("listen")
      else => day.blurt(edit rng)
    }
  }

  if not day.review.is_empty() {
    expect day.game.respond("tutor").first_items(day.review.size + 1) == day.review + [""]

    // In a dialect, the king's sentences wait for the sixth hint.
    guarded = day.review.filter(row => not row.starts_with("  The king would say"))
      + ["Take every hint, and I'll tell you what the king would say."]
    var student = copy day.twin
    for hints in 0..=6 {
      review = (if hints < 6 { guarded } else { day.review }) + [""]
      expect day.book.is_translation(student.respond("tutor").first_items(review.size), of: review)
      _ = student.respond("hint")
    }
  }

  // The closing scene gives each courtier's order of the court, unless it's the true one.
  reply = day.enter("quit")
  expect reply.last() is some(score) and score.contains("with {day.slip_count} slip")
  for person in Person.all {
    line = reply.find_where(row => row.ends_with("believing:") and row.contains(person.title))
    shown = if line is some(at) {
      Belief { ..truth, ranks: read_ladder(reply[at + 1]) }
    } else {
      truth
    }

    expect Person.all.all(
      a => Person.all.all(b => shown.sign(a, b) == day.beliefs[Int(person)].sign(a, b))
    )
  }
}
