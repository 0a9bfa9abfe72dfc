// One day at court. Each line that the player types gets some lines in reply.
part promises, requests, tutoring

import ./baker_gap { has_gap_above_baker }
import ./breakfast
import ./chatter
import ./closing { Outcome }
import ./commands { Command, Confusion, read_command }
import ./court {
  Court, Hearing, Room, convinces_the_room, is_present, open_rooms, spares_the_absent,
  upsets_nobody,
}
import ./day
import ./dialects { Dialect, standard }
import ./dice
import ./errands { Errand, deal_errands }
import ./grammar { Request, Sentence, Verb, is_grammatical }
import ./layout { capitalize, lines_of }
import ./lessons
import ./minds { certainty, is_no_more_upset, is_no_worse }
import ./narration
import ./notebook { Note, is_faithful, overhear }
import ./people { Person, mention_all }
import ./slips { words_at_fault }
import ./story
import ./tutor
import ./words { Misreading }

pub type Game {
  seed: u32,
  dialect: Dialect,
  court: Court,
  errands: List<Errand>,
  // The later talk is chosen by what's in `notes`, and has to be the same in every dialect. A
  // dialect has its own breakfast, so that's kept apart.
  breakfast: List<Note>,
  notes: List<Note> = [],  // All that's been overheard since breakfast.
  faulty_sentences: List<Sentence> = [],
  hints_taken: Int = 0,
  turn: Int = 0,
  has_quit: Bool = false,
}

// The same seed, dialect and lines always give the same day.
pub fn Game.new(seed: u32, dialect: Dialect = standard) -> Game {
  claim every note in result.breakfast + result.notes { is_faithful(note, result.court) }
  claim result.breakfast.map(note => note.sentence.request) == breakfast.requests(seed, dialect)
  claim has_gap_above_baker(result.court, result.turn)

  var rng = dice.for_court_and_errands(seed)
  court = Court.deal(edit rng)
  overheard = breakfast.requests(seed, dialect).map(request => overhear(court, request))
  Game { seed, dialect, court, errands: deal_errands(edit rng), breakfast: overheard }
}

// An errand that's finished in the last turn still counts, unless it gave the player away.
pub fn Game.outcome(self) -> Outcome? {
  claim (result is some(:unmasked(_)))
    == any person: Person { @court.mind(person).doubts >= certainty }

  if Person.all.first_where(person => @court.mind(person).is_sure()) is some(accuser) {
    return :unmasked(accuser)
  }

  if @errands.all(errand => errand.is_done) { return :finished }
  if @turn >= day.sundown { return :sundown }
  if @has_quit { :quit } else { none }
}

pub fn Game.is_over(self) -> Bool { @outcome() is not none }

pub fn Game.opening(self) -> List<Text> {
  news: List<Text> = if @dialect.kind is :standard { [] } else { ["", story.new_dialect] }
  dialect_option = if @dialect.kind is :numbered(number, _) { " --dialect {number}" } else { "" }
  replay = "To play this day again, use --seed {@seed}{dialect_option}."
  [story.title, replay, ""]
    + lines_of(story.introduction)
    + news
    + [""]
    + @reread([])
    + [""]
    + @list_errands()
    + [""]
    + lines_of(story.first_steps)
    + ["", @status()]
}

pub fn Game.respond(edit self, line: Str) -> List<Text> {
  // Nothing that the player says changes the mind of a courtier who is out of the room.
  claim spares_the_absent(old @court, @court)

  // Everyone in the room hears a request, and just once. All that can follow is the end of a sulk.
  claim if read_command(line, @dialect) returns :say(sentence)
      and is_present(old @court, sentence.request.listener) {
    every person: Person {
      if is_present(old @court, person) {
        is_no_more_upset(
          (old @court).mind(person).after_hearing(person, old @court.truth, sentence, old @turn).0,
          @court.mind(person),
        )
      }
    }
  }

  // Whatever is overheard comes from a courtier who was in the room, by their own beliefs.
  claim overhears_faithfully(old self, self)

  // A correct request is never punished, and a listener who is here and not sulking carries it out.
  claim if read_command(line, @dialect) returns :say(sentence)
      and is_grammatical(old @court.truth, sentence) {
    goes_unpunished(old self, self)
      and if is_willing(old self, sentence.request.listener) {
        ticks_off(sentence.request, old @errands, @errands)
      } else {
        @errands == old @errands
      }
  }

  // Every day starts with a gap above the Baker, and every turn keeps it. So until the day is over,
  // all who hear a correct request agree with it, and have him last if it's about him.
  spec had_gap = has_gap_above_baker(old @court, old @turn)
  claim if had_gap { has_gap_above_baker(@court, @turn) }
  claim if had_gap
      and not (old self).is_over()
      and read_command(line, @dialect) returns :say(sentence)
      and is_present(old @court, sentence.request.listener)
      and is_grammatical(old @court.truth, sentence) {
    convinces_the_room(sentence, old @court, @court)
  }

  // A line that can't be read costs nothing, and nor does a request to someone who isn't there.
  claim if read_command(line, @dialect) fails _ { identical(self, old self) }
  claim if read_command(line, @dialect) returns :say(sentence)
      and not is_present(old @court, sentence.request.listener) {
    identical(self, old self)
  }

  // Only a request can change anyone's mind, count as a slip or get an errand done.
  claim if read_command(line, @dialect) returns command and command is not :say(_) {
    @faulty_sentences == old @faulty_sentences
      and @errands == old @errands
      and every person: Person { @court.mind(person) == (old @court).mind(person) }
  }

  // The tutor keeps every faulty request that was heard, whether or not anyone noticed.
  claim if read_command(line, @dialect) returns :say(sentence)
      and is_present(old @court, sentence.request.listener)
      and not is_grammatical(old @court.truth, sentence) {
    @faulty_sentences == old @faulty_sentences + [sentence]
  }

  // No line takes more than a quarter of an hour, and a request that's heard takes just that. To
  // look something up costs nothing, though a hint is counted.
  claim old @turn <= @turn <= old @turn + 1
  claim if read_command(line, @dialect) returns :say(sentence)
      and is_present(old @court, sentence.request.listener) {
    @turn == old @turn + 1
  }

  claim if read_command(line, @dialect) returns command and is_lookup(command) {
    identical(self, Game { ..old self, hints_taken: @hints_taken })
  }

  // Only `hint` alone counts as a hint, and as just one.
  claim @hints_taken == old @hints_taken
    or (words.split(line) == ["hint"] and @hints_taken == old @hints_taken + 1)

  // Even a faulty request can't undo an errand, or do one that it didn't ask for.
  claim if read_command(line, @dialect) returns :say(sentence) {
    @errands == old @errands or ticks_off(sentence.request, old @errands, @errands)
  }

  // Whoever unmasks the player is there to do it, and nothing else comes of that request.
  claim stops_at_unmasking(old self, self)

  // What's correct stays the same all day.
  claim @court.truth == old @court.truth and @dialect == old @dialect

  reply = @carry_out(read_command(line, @dialect)) catch problem {
    return match problem {
      Confusion(confusion) => [confusion.advice()]
      Misreading(misreading) => [
        "The tutor coughs over your words. {tutor.explain(@dialect, misreading)}",
      ]
    }
  }

  footer = if @outcome() is some(outcome) { @epilogue(outcome) } else { [@status()] }
  if reply.is_empty() { footer } else { reply + [""] + footer }
}

fn Game.epilogue(self, outcome: Outcome) -> List<Text> {
  slip_count = @faulty_sentences.sum(sentence => words_at_fault(@court.truth, sentence).size)
  done = @errands.count(errand => errand.is_done)
  in_dialect = if @dialect.kind is :numbered(number, _) { " in dialect {number}" } else { "" }
  score = "Day {@seed}{in_dialect}: {done} of {@errands.size} errands by {day.clock(@turn)}, "
    + "with {slip_count.with_noun("slip", "slips")} and {@hints_taken.with_noun("hint", "hints")}."
  closing.scene(@dialect, outcome, @court, slip_count)
    + [""]
    + closing.solution(@dialect, @court)
    + ["", score]
}

fn Game.carry_out(edit self, command: Command) -> List<Text> {
  match command {
    :look => @look()
    :go(room) => @go(room)
    :visit(person) => @go(@court.room_of(person))
    :listen => @listen()
    :say(sentence) => @say(sentence)
    :tutor => @review_slips()
    :notes(people) => @reread(people)
    :errands => @list_errands()
    :vocabulary => lessons.vocabulary()
    :hint => @hint()
    :reread_hint(number) => @reread_hint(number)
    :help => lines_of(story.help)
    :quit => {
      @has_quit = true
      []
    }
  }
}

fn Game.status(self) -> Text {
  "[{day.clock(@turn)}, in the {@court.room_of(:king)} with {mention_all(@court.company())}]"
}

fn Game.look(self) -> List<Text> {
  var lines = Room.all.map(room => {
    "In the {room}: {mention_all(Person.all.filter(person => @court.room_of(person) == room))}."
  })

  for person in Person.all {
    mind = @court.mind(person)
    if mind.is_sulking(@turn) {
      lines.push(
        "The {person.title} will sulk until {day.clock(mind.sulks_until)}, unless praised."
      )
    }

    if mind.doubts > 0 {
      lines.push(
        "The {person.title} has {mind.doubts} of the {certainty} clues that would unmask you."
      )
    }
  }

  lines
}

fn Game.go(edit self, room: Room) -> List<Text> {
  if room == @court.room_of(:king) { return ["You're there already."] }
  if not open_rooms.has(room) { return [story.barred_door] }
  @court.move(:king, room)
  @turn += 1
  [story.arrival(room)]
}

fn Game.listen(edit self) -> List<Text> {
  var rng = dice.for_turn(@seed, @turn, :talk)
  heard = chatter.conversation(@court, @errands, @notes, edit rng)
  if heard.is_empty() { return ["There's nobody here to overhear."] }
  @notes.extend(heard)
  heard.flat_map(note => note.lines(@dialect)) + @pass_time(staying: [])
}

// Ends a turn that the player spent in one room. Meanwhile, a courtier may wander.
fn Game.pass_time(edit self, staying: [Person]) -> List<Text> {
  claim every person: Person { @court.mind(person) == (old @court).mind(person) }
  claim every person: Person {
    if staying.has(person) { @court.room_of(person) == (old @court).room_of(person) }
  }

  claim @turn == old @turn + 1

  var rng = dice.for_turn(@seed, @turn, :wandering)
  @turn += 1
  person = Person.all[rng.below(Person.all.size)]
  room = open_rooms[rng.below(open_rooms.size)]
  if person is :king | :baker or staying.has(person) { return [] }
  @move_courtier(person, room)
}

// Returns what the player sees of the move.
fn Game.move_courtier(edit self, person: Person, room: Room) -> List<Text> {
  was_here = @court.is_in_earshot(person)
  @court.move(person, room)
  match (was_here, @court.is_in_earshot(person)) {
    (true, false) => ["The {person.title} leaves for the {room}."]
    (false, true) => ["The {person.title} comes in."]
    (true, true) | (false, false) => []
  }
}

fn involving(people: [Person], notes: [Note]) -> List<Note> {
  notes.filter(note => people.all(person => note.involves(person)))
}

fn Game.reread(self, people: [Person]) -> List<Text> {
  found = involving(people, @breakfast) + involving(people, @notes)
  if found.is_empty() {
    return ["You've overheard nothing that involves {mention_all(people)}."]
  }

  found.flat_map(note => note.lines(@dialect))
}

fn Game.list_errands(self) -> List<Text> {
  ["The king's list, to finish by {day.clock(day.sundown)}:"]
    + @errands.map(errand => errand.describe())
}
