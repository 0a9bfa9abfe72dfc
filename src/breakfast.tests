// Reads breakfast off the screen, on many days.
import ./dialects { draw }
import ./game { Game, breakfast_in, first_status, with_breakfast }
import ./grammar { Request }
import ./phrasebook { look_up }

// Who speaks to whom, and about whom.
type Way = (Text, Text, Text)

// A line of breakfast, without its endings.
data Line { way: Way, verb: Text }

fn read_line(row: Str) -> Line {
  [label, speech, english] = row.split('"').list() else panic("a line has one speech")
  speaker = "{label.trim().trim_suffix(":")}"
  (verb, some(rest)) = english.trim_chars(ascii_set(" ()")).cut(' ') else panic("no object")
  object = if rest == "me" { speaker } else { "{rest.trim_prefix("the ")}" }
  Line { way: (speaker, "{speech.cut(',').0}", object), verb }
}

fn lines_on(seed: u32, number: u32 = 7) -> List<Line> {
  breakfast_in(Game.new(seed, draw(number)).opening()).map(row => read_line(row))
}

const twelve_ways: List<Way> = [
  ("Queen", "King", "Queen"),
  ("Queen", "King", "Dowager"),
  ("Queen", "King", "Baker"),
  ("Queen", "Dowager", "King"),
  ("Queen", "Dowager", "Queen"),
  ("Queen", "Dowager", "Baker"),
  ("Dowager", "King", "Queen"),
  ("Dowager", "King", "Dowager"),
  ("Dowager", "King", "Baker"),
  ("Dowager", "Queen", "King"),
  ("Dowager", "Queen", "Dowager"),
  ("Dowager", "Queen", "Baker"),
]

const five_verbs: List<Text> = ["feed", "pay", "advise", "serenade", "praise"]

fn expect_fair_breakfast(lines: [Line]) {
  expect lines.size == 7 and Set.of(lines).size == 7
  expect lines.all(line => twelve_ways.has(line.way) and five_verbs.has(line.verb))
  expect Set.of(lines.map(line => line.way.0)).size == 2
}

test "the seed alone decides the requests and their order" (seed: u32, number: u32) {
  expect breakfast_in(Game.new(seed, draw(number)).opening())
    == breakfast_in(Game.new(seed, draw(number)).opening())
  expect_fair_breakfast(lines_on(seed, number))
  for other in [u32(0), 7, 4294967295] { expect lines_on(seed, other) == lines_on(seed, number) }
}

test "a hundred days have at least ninety breakfasts" {
  days = List.filled_by(100, at => lines_on(u32(at + 1)))
  for lines in days { expect_fair_breakfast(lines) }
  expect Set.of(days).size >= 90
}

test "every request turns up, and every way comes first on some day and is missing on another" {
  days = List.filled_by(1000, seed => lines_on(u32(seed)))
  for way in twelve_ways {
    for verb in five_verbs { expect days.any(lines => lines.has(Line { way, verb })) }
    expect days.any(lines => lines[0].way == way)
    expect days.any(lines => lines.all(line => line.way != way))
  }
}

test "a request is spelled the same on any day, and none is marked as not to be copied" {
  openings = List.filled_by(1000, seed => Game.new(u32(seed), draw(7)).opening())
  rows = Set.of(openings.flat_map(opening => breakfast_in(opening)))
  expect rows.size == 60
  expect rows.has(`  Dowager:  "King, vul Queen kul panish."          (feed the Queen)`)
  expect rows.has(`  Dowager:  "Queen, vul nol dulond."               (pay me)`)
  expect rows.has(`  Queen:    "King, viya Baker kul mirul."          (praise the Baker)`)
  expect not openings.any(opening => opening.any(row => row.contains("Don't copy")))
}

test "breakfast goes into the notes in the order spoken, ahead of the later talk" {
  var game = Game.new(u32(each(1..=20)), draw(7))
  rows = breakfast_in(game.opening())
  status: List<Text> = ["", first_status]
  expect game.respond("notes") == rows + status
  expect game.respond("notes queen dowager")
    == rows.filter(row => row.contains("Queen") and row.contains("Dowager")) + status

  heard = game.respond("listen")[..3]
  expect game.respond("notes")[..10] == rows + heard
}

test "day 1 in dialect 7 goes on as it always has" {
  var game = Game.new(1, draw(7))
  _ = game.respond("go garden")
  expect game.respond("listen")[..4] == [
    `  Scribe:   "Marshal, voya nuya sofush."           (advise me)`,
    `  Scribe:   "Falconer, vol King koya miroya."      (praise the King)`,
    `  Falconer: "Scribe, vul Queen kol panond."        (feed the Queen)`,
    "The Queen comes in.",
  ]
  expect game.respond("Queen, viya niya panish").has("  [x] Have the Queen feed you.")

  book = phrasebook.read_table(game.respond("quit"))
  expect book.row("v") == ["oya", "ol", "iya", "il", "uya", "ul"]
  expect book.irregular_stem == "mir"
}

test "the standard tongue has the same five lines every day" (seed: u32) {
  for day in [1, 2, seed] {
    expect breakfast_in(Game.new(day).opening()) == [
      `  Queen:    "King, vel Dowager kash panath."       (feed the Dowager)`,
      `  Dowager:  "Queen, vosh King kosh soferi."        (advise the King)`,
      `  Queen:    "Dowager, vash Baker kosh duloth."     (pay the Baker)`,
      `  Queen:    "King, vel nel lireri."                (serenade me)`,
      `  Dowager:  "King, vosh nash mirath."              (praise me)`,
    ]
  }
}

test "the later talk doesn't depend on who was compared at breakfast" (seed: u32) {
  // An errand needs the Baker's place against the King, which the standard breakfast doesn't show.
  request = Request { speaker: :queen, listener: :king, verb: :praise, object: :baker }
  var plain = Game.new(seed)
  var game = with_breakfast(plain, [request])
  for line in ["listen", "go garden", "listen", "go library", "listen"] {
    expect game.respond(line) == plain.respond(line)
  }
}

test "a dialect's breakfast changes nothing that's overheard later" (seed: u32, number: u32) {
  book = look_up(draw(number))
  var game = Game.new(seed, draw(number)), plain = Game.new(seed)
  for room in ["hall", "garden", "library"] {
    for line in ["go {room}", "listen", "listen", "listen"] {
      expect book.is_translation(game.respond(line), of: plain.respond(line))
    }
  }
}
