// What happens when the player makes a request.
part of game

fn Game.say(edit self, sentence: Sentence) -> List<Text> {
  require sentence.request.speaker == :king
  claim spares_the_absent(old @court, @court)
  claim overhears_faithfully(old self, self)
  claim stops_at_unmasking(old self, self)
  claim if is_present(old @court, sentence.request.listener) { @turn == old @turn + 1 }
  claim @errands == old @errands or ticks_off(sentence.request, old @errands, @errands)
  claim if is_present(old @court, sentence.request.listener)
      and not is_grammatical(old @court.truth, sentence) {
    @faulty_sentences == old @faulty_sentences + [sentence]
  }

  claim if not is_present(old @court, sentence.request.listener) { identical(self, old self) }
  claim if is_grammatical(old @court.truth, sentence) { goes_unpunished(old self, self) }
  claim if is_grammatical(old @court.truth, sentence) {
    if is_willing(old self, sentence.request.listener) {
      ticks_off(sentence.request, old @errands, @errands)
    } else {
      @errands == old @errands
    }
  }

  claim if is_present(old @court, sentence.request.listener) {
    every person: Person {
      if is_present(old @court, person) {
        is_no_more_upset(
          (old @court).mind(person).after_hearing(person, old @court.truth, sentence, old @turn).0,
          @court.mind(person),
        )
      }
    }
  }

  claim if has_gap_above_baker(old @court, old @turn) { has_gap_above_baker(@court, @turn) }
  claim if has_gap_above_baker(old @court, old @turn)
      and not (old self).is_over()
      and is_present(old @court, sentence.request.listener)
      and is_grammatical(old @court.truth, sentence) {
    convinces_the_room(sentence, old @court, @court)
  }

  request = sentence.request
  listener = request.listener
  if not @court.is_in_earshot(listener) {
    return [
      "The tutor coughs over your words. The {listener.title} is in the {@court.room_of(listener)}.",
    ]
  }

  before = copy @court
  hearings = @court.proclaim(sentence, @turn)
  var lines = narration.report(@dialect, sentence, hearings, before, @court)

  has_slip = not words_at_fault(@court.truth, sentence).is_empty()
  if has_slip {
    @faulty_sentences.push(sentence)
    lines += @overhear_changes(before)
  }

  spec heard = @court
  spec is_unmasked = any person: Person {
    before.mind(person).doubts < certainty <= @court.mind(person).doubts
  }

  refusal = @refusal(listener, hearings)
  lines += if refusal is some(reason) { [reason.describe(listener)] } else { @obey(request) }

  prove if is_unmasked { @is_over() and @court == heard and @errands == old @errands }
  if has_slip { lines += tutor.whisper(@dialect, @court.truth, sentence) }

  // Nobody wanders out of the last scene.
  lines + @pass_time(staying: if @is_over() { Person.all } else { [listener, request.object] })
}

fn Game.overhear_changes(edit self, before: Court) -> List<Text> {
  var rng = dice.for_turn(@seed, @turn, :talk)
  heard = chatter.changed_talk(before, @court, edit rng)
  if heard.is_empty() { return [] }
  @notes.extend(heard)
  ["", "At once, the talk changes:"] + heard.flat_map(note => note.lines(@dialect)) + [""]
}

// Why a listener doesn't do as they're asked.
type Refusal = stirred | sulking

fn Refusal.describe(self, listener: Person) -> Text {
  match self {
    :stirred => "In the stir, the {listener.title} forgets to do as you asked."
    :sulking => "The {listener.title} is sulking, and pretends not to hear."
  }
}

// Returns none if the listener will obey the request that the room has just heard.
fn Game.refusal(self, listener: Person, hearings: [Hearing]) -> Refusal? {
  // A slip stops the request if the listener noticed it, or if it has given the player away.
  is_stirred = hearings.any(each => {
    each.impression is :noticed(_)
      and (each.hearer == listener or @court.mind(each.hearer).is_sure())
  })

  if is_stirred { return :stirred }
  if @court.mind(listener).is_sulking(@turn) { :sulking } else { none }
}

fn Game.obey(edit self, request: Request) -> List<Text> {
  claim spares_the_absent(old @court, @court) and upsets_nobody(old @court, @court)
  claim ticks_off(request, old @errands, @errands)

  var lines: List<Text> = [
    story.deed(request.verb, capitalize(request.listener.mention()), request.object.mention()),
  ]
  lines += @take_effect(request.verb, request.object)
  for edit errand in @errands {
    if errand.request == request and not errand.is_done {
      errand.is_done = true
      lines.push(errand.describe())
    }
  }

  lines
}

// Three of the verbs give the player some control over who listens, and in what mood.
fn Game.take_effect(edit self, verb: Verb, object: Person) -> List<Text> {
  claim spares_the_absent(old @court, @court) and upsets_nobody(old @court, @court)

  is_here = @court.room_of(object) == @court.room_of(:king)
  match verb {
    :feed | :pay | :advise | :serenade => []
    :fetch => {
      if is_here { return ["The page doesn't have far to go."] }
      if object == :baker { return [story.barred_door] }
      @move_courtier(object, @court.room_of(:king))
    }
    :dismiss => {
      if object == :king { return ["You stay where you are. It's your palace."] }
      if not is_here { return ["The {object.title} is elsewhere already."] }
      @move_courtier(object, if @court.room_of(object) == :garden { :library } else { :garden })
    }
    :praise => {
      if not @court.mind(object).is_sulking(@turn) { return [] }
      if not @court.is_in_earshot(object) {
        return ["It's a pity that the {object.title} isn't here to hear it."]
      }

      @court.soothe(object)
      ["The {object.title} glows, and stops sulking."]
    }
  }
}
