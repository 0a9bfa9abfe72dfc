// Lines that are a few keystrokes from a request, which random text never is.
import ./dialects
import ./game { Game }
import ./layout
import ./lessons

type Key = Int where 0 <= it < 12
type Place = Int where 0 <= it < 40
type Typo = drop(Place) | double(Place) | strike(Place, Key) | cut(Place)

fn mistype(line: Str, typos: [Typo]) -> Text {
  keys = "aeolshkn é\t\u{1b}".char_list()
  var chars = line.char_list()
  for typo in typos {
    if chars.is_empty() { break }
    match typo {
      :drop(place) => _ = chars.remove(place % chars.size)
      :double(place) => chars.insert(place % chars.size, chars[place % chars.size])
      :strike(place, key) => chars[place % chars.size] = keys[key]
      :cut(place) => chars.truncate(place)
    }
  }

  chars.map(char => "{char}").join("")
}

// The two shapes of a request, spelled out apart from the game's own reader.
fn is_well_formed(line: Str) -> Bool {
  names = ["dowager", "queen", "abbot", "falconer", "jester", "marshal", "scribe", "baker"]
  pronoun_endings = ["al", "el", "ol", "ash", "esh", "osh"]
  typed = line.lower_ascii()
    .replace(",", " ")
    .words()
    .map(word => "{word}")
    .filter(word => word != "the" and word != "to")
  (listener, you, pronoun, stem, verb) = match typed {
    [listener, you, me, verb] => (listener, you, me, "n", verb)
    [listener, you, name, them, verb] if names.any(each => each == name) and name != listener =>
      (listener, you, them, "k", verb)
    else => return false
  }

  names.any(each => each == listener)
    and pronoun_endings.any(ending => you == "v{ending}")
    and pronoun_endings.any(ending => pronoun == "{stem}{ending}")
    and ["ari", "eri", "ori", "ath", "eth", "oth"].any(ending => verb == "pan{ending}")
}

// Returns whether the line was heard.
fn try_line(line: Str) -> Bool {
  // By now there are slips, doubts, a sulk and a finished errand to lose.
  var game = Game.new(1)
  for earlier in ["Queen, vel nel paneri", "Queen, val nel paneri", "Queen, vol nel paneri"] {
    _ = game.respond(earlier)
  }

  before = copy game
  reply = game.respond(line).flat_map(each => layout.wrap(each))
  is_heard = reply.any(row => row.starts_with("You say"))
  expect not reply.is_empty()
  expect (game == before) == not is_heard
  is_heard
}

const requests: List<Text> = ["Queen, vel nel paneri", "Dowager, vash Abbot kosh panoth"]

test "one typo costs nothing, unless it leaves a request" {
  request = each(requests)
  for at in 0..request.size {
    place = Place(at)
    typos = List.filled_by(12, key => Typo.strike(place, Key(key)))
    for typo in typos + [Typo.drop(place), :double(place), :cut(place)] {
      line = mistype(request, [typo])
      expect try_line(line) == is_well_formed(line)
    }
  }
}

test "several typos cost nothing, unless they leave a request" (typos: List<Typo>) {
  line = mistype(each(requests), typos)
  expect try_line(line) == is_well_formed(line)
}

test "any text in place of a word costs nothing, and the reply can be printed" (word: Text) {
  expect not try_line(
    each("Queen, vel nel x{word}x", "Queen, vx{word} nel paneri", "x{word}x vel nel paneri")
  )
}

// Words that the game knows, skips or has never heard of.
type Token = quit | listen | go | say | notes | queen | vel | nel | paneri | the | to | sulking

test "no line gives up the crown but quit alone" (before: List<Token>, after: List<Token>) {
  typed = each(before, []) + [Token.quit] + each(after, [])
  var game = Game.new(1)
  reply = game.respond(typed.map(token => token.name).join(" "))
  expect game.is_over() == (typed.size == 1)
  if typed[0] == :quit and typed.size > 1 {
    expect reply == ["To give up the crown, type 'quit' alone."] and game == Game.new(1)
  }
}

type Digit = Int where 0 <= it <= 9
type Extra = word(Token) | number(Digit) | hint

fn Extra.spelling(self) -> Text {
  match self {
    :word(token) => token.name
    :number(digit) => "{digit}"
    :hint => "hint"
  }
}

test "no line counts a hint or shows a new one but hint alone" (
  before: List<Extra>,
  after: List<Extra>,
  digit: Digit,
) {
  dialect = each(dialects.standard, dialects.draw(7))
  hints = lessons.hints(dialect)
  typed = each(before, []) + [Extra.hint] + each(after, [Extra.number(digit)], [])
  line = typed.map(extra => extra.spelling()).join(" ")
  var start = Game.new(1, dialect)
  for taken in 0..=hints.size {
    counted = if line == "hint" { min(taken + 1, hints.size) } else { taken }
    due: List<Text> = match typed {
      [:hint] => copy hints[..counted]
      [:hint, :number(number)] if 1 <= number <= taken => [hints[number - 1]]
      else => []
    }

    var game = copy start
    reply = game.respond(line).join("\n")
    expect hints.filter(hint => reply.contains(hint)) == due
    is_listening = typed.first_where(extra => extra is not :word(:the | :to)) == :word(:listen)
    expect (game == start) == (counted == taken and not is_listening)
    expect game.respond("quit").last() is some(score) and score.contains(" and {counted} hint")
    _ = start.respond("hint")
  }
}

type Mark = Int where 0 <= it < 12
type Gap = Int where 0 <= it < 6

test "punctuation around the words of any line changes nothing" (marks: List<(Gap, Mark)>) {
  line = each("Queen vel nel paneri", "Queen vol Abbot kosh panath", "go garden", "quit", "quit it")
  typed = line.words().list()
  var gaps: List<Text> = List.filled(typed.size + 1, "")
  for (gap, mark) in marks {
    gaps[gap % gaps.size].push_char(",.!?:;\"'“”‘’".char_list()[mark])
  }

  // A mark parts two words even without a space.
  var marked = copy gaps[0]
  for at, word in typed {
    marked += word + if gaps[at + 1].is_empty() { " " } else { gaps[at + 1] }
  }

  var game = Game.new(1), plain = Game.new(1)
  expect game.respond(marked) == plain.respond(line)
  expect game == plain
}

// All that have Unicode's White_Space property.
const white_space = "\t\n\u{b}\u{c}\r \u{85}\u{a0}\u{1680}\u{2028}\u{2029}\u{202f}\u{205f}\u{3000}"
  + "\u{2000}\u{2001}\u{2002}\u{2003}\u{2004}\u{2005}\u{2006}\u{2007}\u{2008}\u{2009}\u{200a}"

test "every kind of white space works as a plain space does" {
  line = each(
    "Queen, vel nel paneri",
    "Queen, vx nel paneri",
    "go to  the garden",
    " hint ",
    "hint 1",
    "quit ",
    "quit it",
    " ",
  )
  var game = Game.new(1)
  _ = game.respond("hint")
  var plain = copy game
  expect game.respond(line.replace(" ", "{each(white_space.char_list())}")) == plain.respond(line)
  expect game == plain
}
