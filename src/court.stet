// The palace: the true order of the court, where everyone is, and what each of them believes.
import random { Rng }
import ./baker_gap { keeps_gap, starts_with_gap, has_gap_above_baker, is_gap_open }
import ./grammar { Request, Sentence, inflect, is_grammatical }
import ./minds {
  Impression, Mind, Reaction, has_no_usurper, is_convinced, is_loyal, is_no_more_upset, is_no_worse,
}
import ./people { Person, head_count, officers }
import ./views { View }

pub type Room = hall | garden | library | bakehouse

// The real king has barred the bakehouse door, so nobody else goes in, and he doesn't come out.
pub const open_rooms: List<Room> = [:hall, :garden, :library]

// Ranks start this far apart, so that someone can be placed just above or below someone else many
// times without reaching the next rank. baker_gap.stet shows that this is far enough for a day.
pub const rung = 1000

// Two of the five officers are level.
const officer_rungs: List<Int> = [1, 2, 2, 3, 4]

pub type Court {
  pub readonly truth: View,
  // The two who swapped hats have minds here too, which keep the truth all day.
  minds: [Mind; head_count],
  rooms: [Room; head_count],
}
  // Until a courtier unmasks the player, they never believe that anyone outranks the King but the
  // Dowager or the Baker.
  claim has_no_usurper(@truth) and every mind in @minds { is_loyal(mind, @truth) }
  claim is_baker_shut_away(@rooms)

spec fn is_baker_shut_away(rooms: [Room; head_count]) -> Bool {
  rooms[Int(Person.baker)] == :bakehouse and rooms[Int(Person.king)] != :bakehouse
}

// Everyone starts the day believing the truth.
pub fn Court.new(truth: View, rooms: [Room; head_count]) -> Court {
  proved require has_no_usurper(truth) and is_baker_shut_away(rooms)

  Court { truth, minds: [Mind.new(truth); head_count], rooms }
}

// The royal family and the Baker stand the same every day, which gives the player a foothold.
fn deal_truth(edit rng: Rng) -> View {
  claim has_no_usurper(result)
  claim starts_with_gap(result)

  var truth = View.new()
  truth.set_rank(:dowager, 6 * rung)
  truth.set_rank(:king, 5 * rung)
  truth.set_rank(:queen, 5 * rung)
  truth.set_closeness(:king, :queen, :close)

  var rungs = copy officer_rungs
  rng.shuffle(edit rungs)
  for at, officer in officers {
    truth.set_rank(officer, rungs[at] * rung)
    for other in officers[..at] + [Person.dowager, :queen] {
      if rng.chance(0.4) { truth.set_closeness(officer, other, :close) }
    }
  }

  for favorite in rng.sample(officers, 2) { truth.set_closeness(:king, favorite, :close) }

  truth
}

// The royal family starts in the hall, and the officers are split between the other two rooms.
pub fn Court.deal(edit rng: Rng) -> Court {
  var rooms = [Room.hall; head_count]
  rooms[Int(Person.baker)] = :bakehouse
  for at, officer in rng.sample(officers, officers.size) {
    rooms[Int(officer)] = if at % 2 == 0 { :garden } else { :library }
  }

  Court.new(deal_truth(edit rng), rooms)
}

pub fn Court.mind(self, person: Person) -> Mind { @minds[Int(person)] }

pub fn Court.room_of(self, person: Person) -> Room { @rooms[Int(person)] }

pub fn Court.is_in_earshot(self, person: Person) -> Bool {
  person != :king and @room_of(person) == @room_of(:king)
}

// Returns the courtiers who are in the room with the player.
pub fn Court.company(self) -> List<Person> {
  claim result == Person.all.filter(person => is_present(self, person))
  claim every a in 0..result.size {
    every b in 0..a { result[a] != result[b] }
  }

  Person.all.filter(person => @is_in_earshot(person))
}

pub fn Court.move(edit self, person: Person, room: Room) {
  require person != :baker and room != :bakehouse

  @rooms[Int(person)] = room
}

pub fn Court.soothe(edit self, person: Person) {
  require @is_in_earshot(person)

  @minds[Int(person)].forgive()
}

// Returns the request as its speaker says it.
pub fn Court.voice(self, request: Request) -> Sentence {
  claim result.request == request and is_grammatical(@mind(request.speaker).view, result)

  inflect(@mind(request.speaker).view, request)
}

// Whether this is a courtier in the player's room. Claims use this and not `is_in_earshot`, so that
// a mistake there would break their proofs.
pub spec fn is_present(court: Court, person: Person) -> Bool {
  person != :king and court.room_of(person) == court.room_of(:king)
}

// Whoever was in another room has the same beliefs, doubts and mood as before.
pub spec fn spares_the_absent(before: Court, after: Court) -> Bool {
  every person: Person {
    is_present(before, person) or after.mind(person) == before.mind(person)
  }
}

// Everyone has the same beliefs and doubts as before, and nobody has begun to sulk.
pub spec fn upsets_nobody(before: Court, after: Court) -> Bool {
  every person: Person { is_no_more_upset(before.mind(person), after.mind(person)) }
}

pub spec fn convinces_the_room(sentence: Sentence, before: Court, after: Court) -> Bool {
  opaque
  every person: Person {
    if is_present(before, person) { is_convinced(after.mind(person).view, sentence) }
  }
}

pub data Hearing { hearer: Person, impression: Impression }

pub fn Hearing.reactions(self) -> List<Reaction> { @impression.reactions() }

// The King says the sentence aloud. Returns what each courtier in the room made of it.
pub fn Court.proclaim(edit self, sentence: Sentence, turn: Int) -> List<Hearing> {
  require sentence.request.speaker == :king
  claim spares_the_absent(old self, self)

  // Everyone in the room hears it, and just once. The result reports each of them, and nobody else.
  claim result.map(hearing => hearing.hearer)
    == Person.all.filter(person => is_present(old self, person))
  claim every person: Person {
    if is_present(old self, person) {
      @mind(person) == (old self).mind(person).after_hearing(person, @truth, sentence, turn).0
    }
  }

  claim every hearing in result {
    (@mind(hearing.hearer), hearing.impression)
      == (old self).mind(hearing.hearer).after_hearing(hearing.hearer, @truth, sentence, turn)
  }

  claim if is_grammatical(@truth, sentence) {
    (every hearing in result { hearing.impression is not :noticed(_) }) and every person: Person {
      is_no_worse((old self).mind(person), @mind(person), @truth)
        and @mind(person).sulks_until == (old self).mind(person).sulks_until
    }
  }

  claim every person: Person {
    if @mind(person).doubts != (old self).mind(person).doubts {
      any hearing in result {
        hearing.hearer == person and hearing.impression is :noticed(_)
      }
    }
  }

  // While nobody can have sunk to the Baker's true place, a correct request convinces them all.
  spec had_gap = has_gap_above_baker(old self, turn) and sentence.request.listener != :baker
  spec should_convince = had_gap
    and is_gap_open(turn)
    and is_grammatical(old @truth, sentence)
    and every person: Person { not (old self).mind(person).is_sure() }
  claim if had_gap { has_gap_above_baker(self, turn + 1) }
  claim if should_convince { convinces_the_room(sentence, old self, self) }

  claim @truth == old @truth and @rooms == old @rooms

  var hearings = List<Hearing>()
  company = @company()
  for at, hearer in company {
    invariant hearings.map(hearing => hearing.hearer) == company[..at]
    invariant every person: Person {
      company[..at].has(person) or @mind(person) == (old self).mind(person)
    }

    invariant every hearing in hearings {
      (@mind(hearing.hearer), hearing.impression)
        == (old self).mind(hearing.hearer).after_hearing(hearing.hearer, @truth, sentence, turn)
    }

    invariant if had_gap {
      every person: Person { keeps_gap(@mind(person), turn + 1) }
    }

    invariant if should_convince {
      every hearing in hearings { is_convinced(@mind(hearing.hearer).view, sentence) }
    }

    impression = @minds[Int(hearer)].hear(hearer, @truth, sentence, turn)
    hearings.push(Hearing { hearer, impression })
  }

  hearings
}
