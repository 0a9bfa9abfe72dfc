// Values that several modules' tests share.
import ./court { Court, Room }
import ./dialects { Dialect, standard }
import ./grammar { Request, Sentence }
import ./people { Person, head_count }
import ./views { View }
import ./words

// Dowager > King = Queen > Marshal > Abbot = Scribe > Falconer > Jester > Baker. The King is close
// to the Queen and the Jester, and the Abbot is close to the Marshal.
pub fn sample_view() -> View {
  var view = View.new()
  ranks: List<(Person, Int)> = [
    (:dowager, 600),
    (:king, 500),
    (:queen, 500),
    (:marshal, 400),
    (:abbot, 300),
    (:scribe, 300),
    (:falconer, 200),
    (:jester, 100),
  ]
  for (person, rank) in ranks { view.set_rank(person, rank) }
  view.set_closeness(:king, :queen, :close)
  view.set_closeness(:king, :jester, :close)
  view.set_closeness(:abbot, :marshal, :close)
  view
}

// The Scribe is in the garden, and all the other courtiers are with the King.
pub fn full_hall() -> Court {
  var rooms = [Room.hall; head_count]
  rooms[Int(Person.baker)] = :bakehouse
  rooms[Int(Person.scribe)] = :garden
  Court.new(sample_view(), rooms)
}

pub fn feed(speaker: Person, listener: Person, object: Person) -> Request {
  Request { speaker, listener, verb: :feed, object }
}

// The vowel is i for close and u for distant. Only "me" is turned round, and pay is irregular.
// Its number is made up.
pub const sample_dialect = Dialect {
  kind: :numbered(0, :pay),
  marks: :tail_for_rank([:i, :u], [:nd, :l, :st], [:mo, :ri, :ya]),
  turns_me: true,
}

pub fn sentence_of(line: Str, dialect: Dialect = standard) -> Sentence {
  words.read_sentence(dialect, words.split(line))
}

// Words that the game knows, skips or has never heard of.
pub type Token = quit | listen | go | say | notes | queen | vel | nel | paneri | the | to | sulking
