// A plain model of what the courtiers believe, written from NOTES.md and the hints. It shares only
// the list of people with the game.
import ./people { Person }

pub data Belief {
  ranks: Map<Person, Int>,
  friends: Set<(Person, Person)>,
  doubts: Int = 0,
  sulks_until: Int = 0,
}

// `sign` is 1 for above, 0 for level and -1 for below.
pub data Word { stem: Text, person: Person, other: Person, sign: Int, is_close: Bool }

pub fn Word.ending(self) -> Text {
  (close, distant) = if @stem.size == 1 { ("l", "sh") } else { ("ri", "th") }
  "{["o", "e", "a"][@sign + 1]}{if @is_close { close } else { distant }}"
}

pub fn Word.text(self) -> Text { "{@stem}{@ending()}" }

// Puts the King second, as the narrator does.
pub fn Word.turned(self) -> Word {
  if @person != :king { return self }
  Word { ..self, person: @other, other: @person, sign: -@sign }
}

pub fn speech(listener: Person, words: [Word]) -> Text {
  name = if words[1].stem == "k" { "{words[1].person.title} " } else { "" }
  "{listener.title}, {words[0].text()} {name}{words[1].text()} {words[2].text()}."
}

pub fn Belief.rank(self, person: Person) -> Int { @ranks.get(person) else panic("all are ranked") }

pub fn Belief.sign(self, a: Person, b: Person) -> Int { (@rank(a) - @rank(b)).sign() }

pub fn Belief.has_rank(self, word: Word) -> Bool { @sign(word.person, word.other) == word.sign }

pub fn Belief.has_bond(self, word: Word) -> Bool {
  @friends.has((word.person, word.other)) == word.is_close
}

pub fn Belief.agrees(self, word: Word) -> Bool { @has_rank(word) and @has_bond(word) }

pub fn Belief.bind(edit self, a: Person, b: Person, is_close: Bool) {
  for pair in [(a, b), (b, a)] {
    if is_close { _ = @friends.add(pair) } else { _ = @friends.swap_remove(pair) }
  }
}

pub fn Belief.words(
  self,
  speaker: Person,
  listener: Person,
  verb: Str,
  object: Person,
) -> List<Word> {
  pronoun = if object == speaker { ("n", speaker, listener) } else { ("k", object, speaker) }
  [("v", listener, speaker), pronoun, (verb, object, listener)].map(((stem, person, other)) => {
    Word {
      stem,
      person,
      other,
      sign: @sign(person, other),
      is_close: @friends.has((person, other)),
    }
  })
}

// Returns what the screen should say of this hearer, as in "takes 'vol' as a promotion for…".
pub fn Belief.hear(
  edit self,
  owner: Person,
  truth: Belief,
  words: [Word],
  turn: Int,
) -> List<Text> {
  if words.all(word => truth.agrees(word)) {
    if words.all(word => @agrees(word)) {
      if not words.any(word => word.person == :baker) { return [] }
      was_last = Person.all.count(person => @sign(:baker, person) < 0) == Person.all.size - 1
      @ranks[:baker] = truth.rank(:baker)
      return if was_last { [] } else { ["corrected."] }
    }

    for word in words {
      for person in [word.person, word.other] { @ranks[person] = truth.rank(person) }
      @bind(word.person, word.other, word.is_close)
    }

    return ["corrected."]
  }

  before = copy self
  var report = List<Text>(), believed = List<Word>(), has_clue = false
  var favors = List<Word>()
  for said in words {
    word = said.turned()
    name = "the {word.person.title}"
    var meaning = ""
    if not truth.has_rank(word) and not before.has_rank(word) {
      if @rank(word.other) + word.sign > @rank(:king) {
        meaning = "a clue. What king looks up to {name}?"
      } else {
        var is_rise = word.sign > before.sign(word.person, word.other)
        if word.sign == 0 {
          is_seated = words.all(each => each.sign == 0) and believed.has(words[1].turned())
          gain = @rank(if is_seated { :king } else { word.other }) - before.rank(word.person)
          if gain != 0 { is_rise = gain > 0 }
        }

        meaning = if is_rise {
          "a promotion for {name}."
        } else {
          "an insult to the rank of {name}."
        }

        if not @has_rank(word) { @ranks[word.person] = @rank(word.other) + word.sign }
        believed.push(word)
      }
    } else if truth.has_bond(word) or before.has_bond(word) {
      continue
    } else if word.other != :king {
      meaning = "a clue. Surely the king knows who the friends of {name} are?"
    } else {
      meaning = if word.is_close {
        "a promotion: {name} is your new favorite."
      } else {
        "an insult: {name} is out of favor."
      }

      @bind(word.person, :king, word.is_close)
      favors.push(word)
    }

    report.push("'{said.text()}' as {meaning}")
    if meaning.starts_with("a clue") { has_clue = true }
    if meaning.starts_with("an insult") and word.person == owner { @sulks_until = turn + 6 }
  }

  owed = believed + words.filter(word => before.has_rank(word))
  if has_clue {
    @suspect(owner, truth)
  } else if not owed.all(word => @has_rank(word)) {
    @make_room(words)
  }

  // Whatever undid a promotion or an insult, the screen owns up to it.
  undone = believed.filter(word => not @has_rank(word)) + favors.filter(word => not @has_bond(word))
  for said in words {
    if undone.has(said.turned()) and @doubts < 3 { report.push("better of '{said.text()}'.") }
  }

  if @sulks_until > before.sulks_until { report.push("to sulk.") }
  if has_clue and @doubts == 1 { report.push("the flour on your cuffs.") }
  if has_clue and @doubts == 2 {
    report.push("at your oven burns. One more clue would do it.")
  }

  report
}

// Searches for the smallest move that makes all three ranks true, if there is one.
fn Belief.make_room(edit self, words: [Word]) {
  if words[1].stem == "n" { return }
  (listener, object) = (words[0].person, words[1].person)
  places = [Person.king, listener, object].flat_map(
    person => List.filled_by(5, at => @rank(person) + at - 2)
  )
  var choices = List<Belief>()
  for listener_rank in places {
    for object_rank in places {
      var seated = Belief { ranks: @ranks, friends: Set() }
      seated.ranks[listener] = listener_rank
      seated.ranks[object] = object_rank
      if words.all(word => seated.has_rank(word)) { choices.push(seated) }
    }
  }

  best = choices.min_by(seated => {
    Person.all.sum(person => (seated.rank(person) - @rank(person)).abs())
  }) else return

  @ranks = best.ranks
}

fn Belief.suspect(edit self, owner: Person, truth: Belief) {
  @doubts += 1
  if @doubts < 3 {
    @ranks[:baker] = max(@rank(:baker), @rank(owner) + @doubts - 1)
    return
  }

  @ranks[:baker] = truth.rank(:king)
  @ranks[:king] = truth.rank(:baker)
  for person in Person.all {
    @bind(:baker, person, truth.friends.has((:king, person)))
    @bind(:king, person, false)
  }
}
