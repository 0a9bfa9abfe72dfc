// The passages that are the same every day.
import ./court { Room }
import ./grammar { Verb }

pub const title = "SPEAKING UNDER THE CROWN"

pub const introduction = """
  "One day," says the king, pulling your floury cap over his ears. "Nobody here
  looks below the hat." He leaves you his crown and his old tutor, and goes off
  to ruin your dough.

  "They won't look, but they will listen," whispers the tutor. "In the court
  tongue, every ending says who outranks whom, and who is close to whom.
  The Dowager outranks you, and is close to neither you nor the Queen. The
  Queen is your equal and your dearest friend. The five officers are below you
  both, and the Baker is below everyone, and friendless. For the rest, use your
  ears. Start now, for here is breakfast."
  """

pub const new_dialect = "The court has a new dialect, with one irregular verb."

pub const first_steps = """
  Type a request as the Queen does, with the endings that a king would use. To
  hear more first, type 'listen'. There are also 'words', 'hint' and 'help'.
  """

pub const farewell = "You hang the crown on a doorknob, and go to see about your bread."

pub const help = """
  These each take a quarter of an hour:
    go garden        walk to the hall, the garden, the library or a courtier
    listen           overhear the courtiers in this room
    Queen, ...       make a request in the court tongue
  These take no time:
    errands          see the king's list
    notes            reread what you've overheard
    notes Abbot King reread just the lines that involve both of these
    look             see who is where, and who is sulking or suspicious
    tutor            go over your slips
    words            see the stems, and the shape of a request
    hint             have the tutor give away one more piece of the grammar
    hint 1           reread a hint that you've taken
    quit             give up the crown
  """

pub const barred_door = "The bakehouse is barred from inside. Smoke curls under the door."

pub table arrival(room: Room) -> Text {
  :hall      => "You sweep into the hall, trailing only a little flour."
  :garden    => "You stroll into the garden, and try not to look at the rosemary."
  :library   => "You enter the library, where nothing has risen in years."
  :bakehouse => barred_door
}

// What a courtier does on being asked. `doer` starts the sentence.
pub table deed(verb: Verb, doer: Str, object: Str) -> Text {
  :feed     | _ | _ => "{doer} sends for a loaf for {object}. Today's batch is oddly burnt."
  :pay      | _ | _ => "{doer} counts out ten gold pieces for {object}, sighing at each."
  :advise   | _ | _ => "{doer} dictates eleven pages of advice for {object}."
  :serenade | _ | _ => "{doer} sings in honor of {object}, loudly enough to lift the pigeons."
  :praise   | _ | _ => "{doer} praises {object} until the adjectives run out."
  :fetch    | _ | _ => "{doer} sends a page running for {object}."
  :dismiss  | _ | _ => "{doer} finds urgent business elsewhere for {object}."
}

pub const homecoming = """
  The list is done, and nobody has called the guards. The king comes back with
  singed eyebrows, and you trade hats behind the door.
  """

pub const nightfall = """
  The sun sets with errands still undone. The king comes back for his crown,
  reads the list, and says that he didn't finish your loaves either.
  """
