// A dialect's table of endings, as a player would copy it out of the closing scene. It shares no
// code with the game's spelling.
import ./dialects { Dialect }
import ./game { Game }

// The rows are "you", "me", "him or her", the regular verbs and the irregular one. Each has six
// endings: close and then distant, for above, level and below.
pub data Phrasebook { rows: List<List<Text>>, irregular_stem: Text }

const pronoun_endings: List<Text> = ["al", "ash", "el", "esh", "ol", "osh"]
const verb_endings: List<Text> = ["ari", "ath", "eri", "eth", "ori", "oth"]

pub const standard_book = Phrasebook {
  rows: [pronoun_endings, pronoun_endings, pronoun_endings, verb_endings, verb_endings],
  irregular_stem: "",
}

pub const stem_of: Map<Text, Text> = Map.of_pairs([
  ("feed", "pan"),
  ("pay", "dul"),
  ("advise", "sof"),
  ("serenade", "lir"),
  ("praise", "mir"),
  ("fetch", "tav"),
  ("dismiss", "zug"),
])

pub const stems: List<Text> = ["v", "n", "k", "pan", "dul", "sof", "lir", "mir", "tav", "zug"]

pub fn read_table(closing: [Text]) -> Phrasebook {
  lines = closing.filter(line => line.count(" -") == 6)
  labels = lines.map(line => "{line.cut('-').0.trim()}")
  ["you", "me", "him or her", "regular verbs", last] = labels else panic("a table has five rows")
  verb = last.strip_suffix(" (irregular)") else panic("the last row is the irregular verb's")
  Phrasebook {
    rows: lines.map(
      line => line.words().filter_map(word => word.strip_prefix("-").map(it => "{it}"))
    ),
    irregular_stem: stem_of.get(verb) else panic("a known verb"),
  }
}

// Quits a new day, to be shown the table.
pub fn look_up(dialect: Dialect) -> Phrasebook {
  var game = Game.new(1, dialect)
  read_table(game.respond("quit"))
}

pub fn Phrasebook.row(self, stem: Str) -> List<Text> {
  match stem {
    "v" => @rows[0]
    "n" => @rows[1]
    "k" => @rows[2]
    else => @rows[if stem == @irregular_stem { 4 } else { 3 }]
  }
}

// Returns the stem and the new ending, if this is a word of the standard tongue.
fn Phrasebook.translate_word(self, word: Str) -> (Text, Text)? {
  stem = try stems.first_where(each => word.starts_with(each))
  place = try standard_book.row(stem).find(word[stem.size..])
  (stem, @row(stem)[place])
}

// Gives each word of the standard tongue the ending that's in the same place in this table.
pub fn Phrasebook.translate(self, line: Str) -> Text {
  var parts = line.split(' ').map(part => "{part}")
  for at in 0..parts.size {
    word = "{parts[at].trim_chars(ascii_set("\"'.,"))}"
    (stem, ending) = @translate_word(word) else continue
    parts[at] = parts[at].replace(word, stem + ending)

    // The tutor also names an ending by itself, as in "The -ol of 'vol'".
    if at >= 2 and parts[at - 2] == "-{word[stem.size..]}" { parts[at - 2] = "-{ending}" }
  }

  parts.join(" ")
}

// An overheard line is padded so that its English lines up, which a translation would upset.
fn unpadded(lines: [Text]) -> List<Text> {
  lines.map(line => line.words().map(word => "{word}").join(" "))
}

// Whether the reply is the standard one, word for word, apart from its endings.
pub fn Phrasebook.is_translation(self, reply: [Text], of: [Text]) -> Bool {
  unpadded(reply) == unpadded(of.map(line => @translate(line)))
}

// An overheard word, which places `person` against `other`.
pub data Overheard { stem: Text, ending: Text, person: Text, other: Text }

// Reads a line such as `  Queen:  "King, vel Dowager kash panath."  (feed the Dowager)`. Any other
// line has no such words.
pub fn words_overheard(line: Str) -> List<Overheard> {
  [label, speech, _] = line.split('"').list() else return []
  speaker = label.trim().strip_suffix(":") else return []
  parts = speech.replace(",", "").replace(".", "")
  placings = match parts.words().list() {
    [listener, you, me, verb] => [
      (you, 1, listener, speaker),
      (me, 1, speaker, listener),
      (verb, 3, speaker, listener),
    ]
    [listener, you, object, pronoun, verb] => [
      (you, 1, listener, speaker),
      (pronoun, 1, object, speaker),
      (verb, 3, object, listener),
    ]
    else => panic("a sentence has four or five words")
  }

  placings.map(((word, stem_size, person, other)) => {
    Overheard { stem: word[..stem_size], ending: word[stem_size..], person, other }
  })
}
