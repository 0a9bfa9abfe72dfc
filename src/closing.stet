// How the day ends, and what the player is told then.
import ./court { Court }
import ./dialects { Dialect, Paradigm }
import ./grammar { Request, Verb }
import ./layout { capitalize, lines_of }
import ./people { Person, mention_all }
import ./story
import ./views { View }
import ./words

pub type Outcome = unmasked(by: Person) | finished | sundown | quit

table honor(slip_count: Int) -> Str {
  0     => "Not one slip! He makes you Royal Grammarian, and asks for lessons."
  1..=2 => "He makes you Baker to the Crown, with a small hat of your own."
  3..=5 => "He lets you keep the day's wages, and the tutor lies down."
  else  => "He'll be sorting out who outranks whom until spring."
}

pub fn scene(dialect: Dialect, outcome: Outcome, court: Court, slip_count: Int) -> List<Text> {
  match outcome {
    :unmasked(accuser) => {
      request = Request { speaker: accuser, listener: :king, verb: :fetch, object: :baker }
      [
        "The {accuser.title} looks below the hat at last, and speaks to you as to a baker:",
        "  \"{words.spell(dialect, court.voice(request))}\" ({words.translate(request)})",
        "You are unmasked. The guards are very nice about it, and ask after the rolls.",
      ]
    }
    :finished => lines_of(story.homecoming) + [honor(slip_count)]
    :sundown => lines_of(story.nightfall)
    :quit => [story.farewell]
  }
}

// Lists everyone from the top down, as in "Dowager > King = Queen > Abbot".
fn ladder(view: View) -> Text {
  ranked = Person.all.sorted_by(person => -view.rank(person))
  ranked
    .chunks_by(person => view.rank(person))
    .map(equals => equals.map(person => person.title).join(" = "))
    .join(" > ")
}

fn friendships(view: View) -> Text {
  var pairs = List<Text>()
  for at, a in Person.all {
    for b in Person.all[at + 1..] {
      if view.are_close(a, b) { pairs.push("{a.title}+{b.title}") }
    }
  }

  pairs.join(", ")
}

const label_width = 22

// Lays out a label and six cells, which go close and distant in turn.
fn table_row(label: Str, cells: [Text]) -> Text {
  pairs = cells.chunks(2).map(pair => pair[0].pad_end(7) + pair[1].pad_end(9))
  "  {label.pad_end(label_width)}{pairs.join("").trim_end()}"
}

fn table_of_endings(dialect: Dialect, irregular: Verb) -> List<Text> {
  rows: List<(Text, Paradigm)> = [
    ("you", :pronoun(:you)),
    ("me", :pronoun(:me)),
    ("him or her", :pronoun(:third_person)),
    ("regular verbs", :regular_verb),
    ("{irregular.name} (irregular)", :irregular_verb),
  ]
  [
    "The endings of the dialect, by where each word places one person:",
    table_row("", ["above", "", "level", "", "below", ""]),
    table_row("", ["close", "distant", "close", "distant", "close", "distant"]),
  ]
    + rows.map(((label, paradigm)) => table_row(label, dialect.endings(paradigm)))
    + [
      "  'You' places the listener against the speaker.",
      "  'Me' places the speaker against the listener.",
      "  'Him or her' places the person named against the speaker.",
      "  A verb places its object against the listener.",
    ]
}

// Gives away the puzzle's answer, and shows what the player's slips have made of it.
pub fn solution(dialect: Dialect, court: Court) -> List<Text> {
  var lines: List<Text> = [
    "The true order of the court, and its friendships:",
    "  {ladder(court.truth)}",
    "  {friendships(court.truth)}",
  ]
  if dialect.kind is :numbered(_, irregular) { lines += table_of_endings(dialect, irregular) }
  for order, believers in Person.all.group_by(person => ladder(court.mind(person).view)) {
    if order == ladder(court.truth) { continue }
    lines += ["{capitalize(mention_all(believers))} will go to bed believing:", "  {order}"]
  }

  lines
}
