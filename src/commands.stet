// Reads what the player typed.
import ./court { Room }
import ./dialects { Dialect, standard }
import ./grammar { Sentence }
import ./people { Person }
import ./words

pub type Command =
  | look
  | go(Room)
  | visit(Person)
  | listen
  | say(Sentence)
  | notes(List<Person>)
  | errands
  | tutor
  | vocabulary
  | hint
  | reread_hint(number: Int)
  | help
  | quit

pub type Confusion = unknown_command | unknown_place | unknown_person | unknown_hint | wordy_quit

pub table Confusion.advice(self) -> Text {
  :unknown_command => "The tutor doesn't follow. Try 'help'."
  :unknown_place   => "You can go to the hall, the garden, the library or a courtier."
  :unknown_person  => "Nobody at court goes by that name. Try 'look'."
  :unknown_hint    =>
    "For the next hint, type 'hint' alone. " + "To reread one that you've taken, add its number."
  :wordy_quit      => "To give up the crown, type 'quit' alone."
}

fn read_person(name: Str) -> Person { Person.from_name(name) else fail Confusion.unknown_person }

fn read_destination(operands: [Text]) -> Command {
  [name] = operands else fail Confusion.unknown_place
  if Room.from_name(name) is some(room) { return :go(room) }
  :visit(Person.from_name(name) else fail Confusion.unknown_place)
}

// A hint can't be unseen, so here even "the" and "to" count as more words.
fn read_hint(all_words: [Text]) -> Command {
  match all_words {
    ["hint"] => :hint
    ["hint", digits] => :reread_hint(digits.parse_digits(10) else fail Confusion.unknown_hint)
    else => fail Confusion.unknown_hint
  }
}

pub fn read_command(line: Str, dialect: Dialect) -> Command {
  // A crash would cost the player the whole day.
  claim never panics
  claim if succeeds and result == :hint { words.split(line) == ["hint"] }

  all_words = words.split(line)
  typed = all_words.filter(word => word != "the" and word != "to")
  first = typed.first() else return :look
  operands = typed[1..]
  match first {
    "look" => :look
    "go" => read_destination(operands)
    "listen" => :listen
    "notes" => :notes(operands.map(name => read_person(name)))
    "errands" => :errands
    "say" => :say(words.read_sentence(dialect, operands))
    "tutor" => :tutor
    "words" => :vocabulary
    "hint" => read_hint(all_words)
    "help" => :help
    // Nothing is saved, so here even "the" and "to" count as more words.
    "quit" => if all_words.size == 1 { :quit } else { fail Confusion.wordy_quit }
    // A request begins with a name, but a long line may be one whose name is misspelled.
    _ if Person.from_name(first) is not none or typed.size >= 4 =>
      :say(words.read_sentence(dialect, typed))
    else => fail Confusion.unknown_command
  }
}

test read_command {
  "", standard                 => :look
  "Go to the garden", standard => :go(:garden)
  "notes king abbot", standard => :notes([:king, :abbot])
  "go abbot", standard         => :visit(:abbot)
}

expect read_command("go", standard) fails :unknown_place
expect read_command("go cellar", standard) fails :unknown_place

expect read_command("say Queen, vel nel paneri", standard)
  == read_command("Queen, vel nel paneri", standard)

expect read_command("Quean, vel nel paneri", standard) fails words.Misreading.unknown_person(
  "quean"
)

expect read_command("xyzzy", standard) fails :unknown_command
