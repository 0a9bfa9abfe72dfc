// A player who knows the grammar, and learns the court only from what the game prints. It shares no
// code with the game, so it also checks that the hints describe the language that's spoken.
import ./game { Game }

// The rank vowel of one person against another, and whether they're close.
data Heard { vowel: Text, is_close: Bool }

type Eavesdropper { known: Map<(Text, Text), Heard> = Map() }

fn Eavesdropper.learn(edit self, person: Str, other: Str, ending: Str) {
  vowel = ending[..1]
  reverse_vowel = match vowel {
    "a" => "o"
    "o" => "a"
    else => "e"
  }

  is_close = ending[1..] == "l" or ending[1..] == "ri"
  for (pair, heard) in [
    (("{person}", "{other}"), Heard { vowel, is_close }),
    (("{other}", "{person}"), Heard { vowel: reverse_vowel, is_close }),
  ] {
    // Without a slip, the whole court has to agree.
    expect (@known.get(pair) else heard) == heard
    @known[pair] = heard
  }
}

// Studies each line such as `  Queen:  "King, vel Dowager kash panath."  (feed the Dowager)`.
fn Eavesdropper.study(edit self, lines: [Text]) {
  for line in lines {
    [label, speech, _] = line.split('"').list() else continue
    speaker = label.trim().strip_suffix(":") else continue
    match speech.replace(",", "").replace(".", "").words().list() {
      [listener, you, me, verb] => {
        @learn(listener, speaker, you[1..])
        @learn(speaker, listener, me[1..])
        @learn(speaker, listener, verb[3..])
      }
      [listener, you, object, pronoun, verb] => {
        @learn(listener, speaker, you[1..])
        @learn(object, speaker, pronoun[1..])
        @learn(object, listener, verb[3..])
      }
      else => panic("a sentence has four or five words")
    }
  }
}

fn Eavesdropper.word(self, stem: Str, person: Str, other: Str) -> Text? {
  heard = try @known.get(("{person}", "{other}"))
  (close, distant) = if stem.size == 1 { ("l", "sh") } else { ("ri", "th") }
  "{stem}{heard.vowel}{if heard.is_close { close } else { distant }}"
}

// Returns none if it hasn't yet heard enough.
fn Eavesdropper.compose(self, listener: Str, verb: Str, object: Str) -> Text? {
  stems = Map.of_pairs([("feed", "pan"), ("pay", "dul"), ("advise", "sof"), ("serenade", "lir")])
  stem = stems.get(verb) else panic("the errands use four verbs")
  you = try @word("v", listener, "King")
  pronoun = if object == "King" {
    try @word("n", "King", listener)
  } else {
    "{object} {try @word("k", object, "King")}"
  }

  "{listener}, {you} {pronoun} {try @word(stem, object, listener)}"
}

// Does the errands in order, and returns the last line of the game.
fn play(seed: u32) -> Text {
  var game = Game.new(seed), player = Eavesdropper {}
  opening = game.opening()
  player.study(opening)
  var reply = copy opening
  for line in opening {
    errand = line.strip_prefix("  [ ] Have the ") else continue
    [listener, verb, object] = errand
        .replace("the ", "")
        .replace("you", "King")
        .replace(".", "")
        .words()
        .map(word => "{word}")
      else panic("an errand has a listener, a verb and an object")
    while not game.is_over() {
      _ = game.respond("go {listener}")
      request = player.compose(listener, verb, object)
      reply = game.respond(request else "listen")
      if request is not none { break }
      player.study(reply)
    }
  }

  reply.last() else panic("the game always replies")
}

test "a day can be won without a slip, and with hours to spare, by ear alone" (seed: u32) {
  (_, some(result)) = play(seed).cut_text(": 8 of 8 errands by ") else panic("the day was lost")
  expect result.ends_with("with 0 slips and 0 hints.")
  expect result.cut(':').0.to_int() is some(hour) and hour < 17
}
