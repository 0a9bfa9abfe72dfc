// Reads what the player typed.
import ./court { Room }
import ./people { Person }
import ./words

pub type Command =
  | look
  | go(Room)
  | visit(Person)
  | listen
  | notes(List<Person>)
  | errands
  | help
  | quit

pub type Confusion = unknown_command | unknown_place | unknown_person(Text)

fn read_person(name: Str) -> Person {
  Person.from_name(name) else fail Confusion.unknown_person(name)
}

fn read_destination(operands: [Text]) -> Command {
  [name] = operands else fail Confusion.unknown_place
  if Room.from_name(name) is some(room) { return :go(room) }
  :visit(Person.from_name(name) else fail Confusion.unknown_place)
}

pub fn read_command(line: Str) -> Command {
  typed = words.split(line).filter(word => word != "the" and word != "to")
  first = typed.first() else return :look
  operands = typed[1..]
  match first {
    "look" => :look
    "go" => read_destination(operands)
    "listen" => :listen
    "notes" => :notes(operands.map(name => read_person(name)))
    "errands" => :errands
    "help" => :help
    "quit" => :quit
    else => fail Confusion.unknown_command
  }
}

test read_command {
  ""                 => :look
  "Go to the garden" => :go(:garden)
  "notes king abbot" => :notes([:king, :abbot])
  "go abbot"         => :visit(:abbot)
}

expect read_command("go") fails :unknown_place
expect read_command("xyzzy") fails :unknown_command
