// Which typed lines can be read, and as what.
import ./game { Game, first_status, reply_to }
import ./layout
import ./samples { Token }

type Key = Int where 0 <= it < 12
type Place = Int where 0 <= it < 40
type Typo = drop(Place) | double(Place) | strike(Place, Key) | cut(Place)

fn mistype(line: Str, typos: [Typo]) -> Text {
  keys = "aeolshkn é\t\u{1b}".char_list()
  var chars = line.char_list()
  for typo in typos {
    if chars.is_empty() { break }
    match typo {
      :drop(place) => _ = chars.remove(place % chars.size)
      :double(place) => chars.insert(place % chars.size, chars[place % chars.size])
      :strike(place, key) => chars[place % chars.size] = keys[key]
      :cut(place) => chars.truncate(place)
    }
  }

  chars.map(char => "{char}").join("")
}

// The two shapes of a request, spelled out apart from the game's own reader.
fn is_well_formed(line: Str) -> Bool {
  names = ["dowager", "queen", "abbot", "falconer", "jester", "marshal", "scribe", "baker"]
  pronoun_endings = ["al", "el", "ol", "ash", "esh", "osh"]
  typed = line.lower_ascii()
    .replace(",", " ")
    .words()
    .map(word => "{word}")
    .filter(word => word != "the" and word != "to")
  (listener, you, pronoun, stem, verb) = match typed {
    [listener, you, me, verb] => (listener, you, me, "n", verb)
    [listener, you, name, them, verb] if names.any(each => each == name) and name != listener =>
      (listener, you, them, "k", verb)
    else => return false
  }

  names.any(each => each == listener)
    and pronoun_endings.any(ending => you == "v{ending}")
    and pronoun_endings.any(ending => pronoun == "{stem}{ending}")
    and ["ari", "eri", "ori", "ath", "eth", "oth"].any(ending => verb == "pan{ending}")
}

// Returns whether the line was heard.
fn try_line(line: Str) -> Bool {
  // By now there are slips, doubts, a sulk and a finished errand to lose.
  var game = Game.new(1)
  for earlier in ["Queen, vel nel paneri", "Queen, val nel paneri", "Queen, vol nel paneri"] {
    _ = game.respond(earlier)
  }

  before = copy game
  reply = game.respond(line).flat_map(each => layout.wrap(each))
  is_heard = reply.any(row => row.starts_with("You say"))
  expect not reply.is_empty()
  expect (game == before) == not is_heard
  is_heard
}

const requests: List<Text> = ["Queen, vel nel paneri", "Dowager, vash Abbot kosh panoth"]

type Mark = Int where 0 <= it < 12

type Gap = Int where 0 <= it < 6

// All that have Unicode's White_Space property.
const white_space = "\t\n\u{b}\u{c}\r \u{85}\u{a0}\u{1680}\u{2028}\u{2029}\u{202f}\u{205f}\u{3000}"
  + "\u{2000}\u{2001}\u{2002}\u{2003}\u{2004}\u{2005}\u{2006}\u{2007}\u{2008}\u{2009}\u{200a}"

// ---- Lines that can't be read

test "a line that can't be read or said changes nothing" {
  var game = Game.new(1)
  _ = game.respond(
    each("xyzzy", "go", "notes cook", "say", "Queen, vel nel panel", "Abbot, vash nosh panoth")
  )
  expect game == Game.new(1)
}

test "an unknown place, person or command gets advice, and takes no time" {
  var game = Game.new(1)
  expect game.respond("go cellar")
    == ["You can go to the hall, the garden, the library or a courtier."]
  expect game.respond("notes cook") == ["Nobody at court goes by that name. Try 'look'."]
  expect game.respond("xyzzy") == ["The tutor doesn't follow. Try 'help'."]
  expect game.respond("look").last() == first_status
}

test "the tutor says what's wrong with a line that isn't a sentence" {
  var game = Game.new(1)
  expect reply_to(edit game, "Queen, vel Cook kosh panoth")
    .ends_with("Nobody at court is called 'cook'.")
  expect reply_to(edit game, "Queen, vel King kel paneri").contains("Today you are the King.")
  expect reply_to(edit game, "Queen, vel Queen kel paneri").contains("never for themselves")
  expect reply_to(edit game, "Queen, kel nel paneri")
    .ends_with("'kel', the pronoun should begin with v.")
  expect reply_to(edit game, "Queen, vel nel bakeri").contains("'bakeri' is no verb.")
  expect reply_to(edit game, "Queen, vel nel pan").ends_with("'pan' needs an ending.")
  expect reply_to(edit game, "Queen, vex nel paneri")
    .contains("The -ex of 'vex' means nothing. A pronoun")
}

// ---- Lines a few keystrokes from a request, which random text never is

test "one typo costs nothing, unless it leaves a request" {
  request = each(requests)
  for at in 0..request.size {
    place = Place(at)
    typos = List.filled_by(12, key => Typo.strike(place, Key(key)))
    for typo in typos + [Typo.drop(place), :double(place), :cut(place)] {
      line = mistype(request, [typo])
      expect try_line(line) == is_well_formed(line)
    }
  }
}

test "several typos cost nothing, unless they leave a request" (typos: List<Typo>) {
  line = mistype(each(requests), typos)
  expect try_line(line) == is_well_formed(line)
}

test "any text in place of a word costs nothing, and the reply can be printed" (word: Text) {
  expect not try_line(
    each("Queen, vel nel x{word}x", "Queen, vx{word} nel paneri", "x{word}x vel nel paneri")
  )
}

// ---- Extra words

test "say before a request, and words after listen, change nothing" {
  var game = Game.new(1), plain = Game.new(1)
  expect game.respond("say Queen, vel nel paneri") == plain.respond("Queen, vel nel paneri")
  expect game.respond("listen to the Abbot") == plain.respond("listen")
  closing = game.respond("quit")
  expect closing == plain.respond("quit")
  expect closing.last() == "Day 1: 1 of 8 errands by 8:30, with 0 slips and 0 hints."
}

test "quit with more words costs nothing, and quit alone ends the day" {
  var game = Game.new(1)
  expect game.respond("quit sulking") == ["To give up the crown, type 'quit' alone."]
  expect reply_to(edit game, "look").contains("[8:00, in the hall")
  _ = game.respond("Quit!")
  expect game.outcome() == :quit
}

test "no line gives up the crown but quit alone" (before: List<Token>, after: List<Token>) {
  typed = each(before, []) + [Token.quit] + each(after, [])
  var game = Game.new(1)
  reply = game.respond(typed.map(token => token.name).join(" "))
  expect game.is_over() == (typed.size == 1)
  if typed[0] == :quit and typed.size > 1 {
    expect reply == ["To give up the crown, type 'quit' alone."] and game == Game.new(1)
  }
}

// ---- Punctuation and white space

test "a request with a colon, a semicolon or curly quotes is read like any other" {
  var game = Game.new(1), plain = Game.new(1)
  reply = reply_to(
    edit game,
    each("Queen: vel nel paneri", "“Queen, vel nel paneri.”", "‘Queen; vel nel paneri’"),
  )
  expect reply == reply_to(edit plain, "Queen, vel nel paneri")
  expect reply.contains("[x] Have the Queen feed you.")
}

test "punctuation around the words of any line changes nothing" (marks: List<(Gap, Mark)>) {
  line = each("Queen vel nel paneri", "Queen vol Abbot kosh panath", "go garden", "quit", "quit it")
  typed = line.words().list()
  var gaps: List<Text> = List.filled(typed.size + 1, "")
  for (gap, mark) in marks {
    gaps[gap % gaps.size].push_char(",.!?:;\"'“”‘’".char_list()[mark])
  }

  // A mark parts two words even without a space.
  var marked = copy gaps[0]
  for at, word in typed {
    marked += word + if gaps[at + 1].is_empty() { " " } else { gaps[at + 1] }
  }

  var game = Game.new(1), plain = Game.new(1)
  expect game.respond(marked) == plain.respond(line)
  expect game == plain
}

test "a pasted line with no-break or wide spaces is read like any other" {
  var game = Game.new(1)
  expect reply_to(edit game, "Queen,\u{a0}vel\u{202f}nel\u{3000}paneri")
    .contains("[x] Have the Queen feed you.")
  expect reply_to(edit game, "go\u{2003}garden").contains("[8:30, in the garden")
  look = game.respond("")
  expect game.respond("\u{a0}") == look
  _ = game.respond("quit\u{a0}")
  expect game.outcome() == :quit
}

test "every kind of white space works as a plain space does" {
  line = each(
    "Queen, vel nel paneri",
    "Queen, vx nel paneri",
    "go to  the garden",
    " hint ",
    "hint 1",
    "quit ",
    "quit it",
    " ",
  )
  var game = Game.new(1)
  _ = game.respond("hint")
  var plain = copy game
  expect game.respond(line.replace(" ", "{each(white_space.char_list())}")) == plain.respond(line)
  expect game == plain
}
