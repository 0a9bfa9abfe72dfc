// The king's list of things that he'd have asked for today.
import random { Rng }
import ./grammar { Request, Verb }
import ./people { Person, officers }

pub data Errand { request: Request, is_done: Bool = false }

fn errand(listener: Person, verb: Verb, object: Person) -> Errand {
  Errand { request: Request { speaker: :king, listener, verb, object } }
}

// The first errand needs only what the tutor has said, and the later ones need more eavesdropping.
pub fn deal_errands(edit rng: Rng) -> List<Errand> {
  [a, b, c, d, e] = rng.sample(officers, officers.size) else panic("there are five officers")
  [
    errand(:queen, :feed, :king),
    errand(a, :serenade, :king),
    errand(b, :pay, :baker),
    errand(:dowager, :advise, c),
    errand(e, :serenade, :queen),
    errand(d, :feed, e),
    errand(c, :pay, a),
    errand(b, :advise, d),
  ]
}

pub fn Errand.describe(self) -> Text {
  box = if @is_done { "[x]" } else { "[ ]" }
  "  {box} Have {@request.listener.mention()} {@request.verb.name} {@request.object.mention()}."
}

expect errand(:queen, :feed, :king).describe() == "  [ ] Have the Queen feed you."
