// A player who knows what a dialect can be, and works out its table from the opening alone. It
// shares no code with the game's spelling.
import ./dialects
import ./game { Game, breakfast_in }
import ./phrasebook { Phrasebook, look_up }
import ./samples { sample_dialect }

// A word at breakfast, and the place in its row that its ending has to have.
data Clue { stem: Text, place: Int, ending: Text }

// This is what the tutor says of the four who may come into breakfast.
fn place_of(person: Str, other: Str) -> Int {
  heights = Map.of_pairs([("Dowager", 2), ("King", 1), ("Queen", 1), ("Baker", 0)])
  [a, b] = [person, other].map(name => heights.get(name) else panic("{name} isn't one of the four"))
    else panic("two people have two heights")
  is_close = a == 1 and b == 1
  2 * (1 - (a - b).sign()) + if is_close { 0 } else { 1 }
}

fn read_clues(opening: [Text]) -> List<Clue> {
  var clues = List<Clue>()
  for line in opening {
    for word in phrasebook.words_overheard(line) {
      clues.push(Clue {
        stem: word.stem,
        place: place_of(word.person, word.other),
        ending: word.ending,
      })
    }
  }

  clues
}

// All that a dialect's number draws, apart from the vowels and the tails.
data Shape { vowel_shows_rank: Bool, turned: [Bool; 3], irregular_stem: Text }

fn all_shapes() -> List<Shape> {
  ["pan", "dul", "sof", "lir", "mir"].flat_map(stem => List.filled_by(16, bits => Shape {
    vowel_shows_rank: bits % 2 == 1,
    turned: [bits / 2 % 2 == 1, bits / 4 % 2 == 1, bits / 8 == 1],
    irregular_stem: stem,
  }))
}

// Names the vowel and the tail that go in this place, as in "vowel 2" and "verb tail 0".
fn Shape.marks(self, stem: Str, place: Int) -> (Text, Text) {
  is_turned = match stem {
    "v" => false
    "n" => @turned[0]
    "k" => @turned[1]
    else => @turned[2]
  }

  rank = if is_turned { 2 - place / 2 } else { place / 2 }
  (vowel, tail) = if @vowel_shows_rank { (rank, place % 2) } else { (place % 2, rank) }
  set = if stem.size == 1 or stem == @irregular_stem { "pronoun" } else { "verb" }
  ("vowel {vowel}", "{set} tail {tail}")
}

// Returns none if no dialect of this shape fits. A vowel or a tail that's left open is a "?".
fn Shape.fit(self, clues: [Clue]) -> Phrasebook? {
  var sounds = Map<Text, Text>()
  for clue in clues {
    (vowel, tail) = @marks(clue.stem, clue.place)
    expect "aeiou".contains(clue.ending[..1])
    expect clue.ending[1..] is "l" | "sh" | "th" | "nd" | "st" | "ri" | "mo" | "ya"
    for (mark, sound) in [(vowel, "{clue.ending[..1]}"), (tail, "{clue.ending[1..]}")] {
      if sounds.get_or_insert(mark, sound) != sound { return none }
    }
  }

  if Set.of(sounds.values()).size < sounds.size { return none }
  rows = ["v", "n", "k", "tav", "{@irregular_stem}"].map(stem => List.filled_by(6, place => {
    (vowel, tail) = @marks(stem, place)
    "{sounds.get(vowel) else "?"}{sounds.get(tail) else "?"}"
  }))

  Phrasebook { rows, irregular_stem: @irregular_stem }
}

fn fits(opening: [Text]) -> List<(Shape, Phrasebook)> {
  clues = read_clues(opening)
  all_shapes().filter_map(shape => shape.fit(clues).map(book => (shape, book)))
}

pub fn decipher(opening: [Text]) -> Phrasebook {
  [(_, book)] = fits(opening) else panic("just one table should fit breakfast")
  book
}

test "the opening alone gives the closing table, and the dialects are of every kind" {
  var shapes = Set<Shape>()
  for number in 0..1000 {
    dialect = dialects.draw(u32(number))
    found = fits(Game.new(1, dialect).opening())
    expect found.map(((_, book)) => book) == [look_up(dialect)]
    _ = shapes.add(found[0].0)
  }

  expect shapes == Set.of(all_shapes())
}

test "any day's breakfast gives the closing table" (seed: u32, number: u32) {
  dialect = dialects.draw(number)
  expect decipher(Game.new(seed, dialect).opening()) == look_up(dialect)
}

test "the standard breakfast can leave a dialect open, where a dialect's own doesn't" {
  book = look_up(sample_dialect)
  talk = breakfast_in(Game.new(1, sample_dialect).opening())
  expect talk.size == 7
  expect decipher(talk) == book

  five = Game.new(1).opening().map(row => book.translate(row))
  expect decipher(five).rows[3] == ["imo", "umo", "iri", "uri", "i?", "u?"]
}
