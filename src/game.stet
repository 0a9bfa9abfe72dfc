// One day at court. Each line that the player types gets some lines in reply.
import random
import ./commands { Command, read_command }
import ./court { Court, Room, open_rooms }
import ./day
import ./layout { lines_of }
import ./people { Person, mention_all }
import ./story

pub type Game { seed: u32, court: Court, turn: Int = 0, has_quit: Bool = false }

// The same seed and the same lines always give the same day.
pub fn Game.new(seed: u32) -> Game {
  var rng = random.new(seed)
  Game { seed, court: Court.deal(edit rng) }
}

pub fn Game.is_over(self) -> Bool { @has_quit or @turn >= day.sundown }

pub fn Game.opening(self) -> List<Text> { lines_of(story.introduction) + ["", @status()] }

pub fn Game.respond(edit self, line: Str) -> List<Text> {
  command = read_command(line) catch confusion {
    return match confusion {
      :unknown_command => ["The tutor doesn't follow. Try 'help'."]
      :unknown_place => ["You can go to the hall, the garden, the library or a courtier."]
    }
  }

  reply = @carry_out(command)
  reply + if @is_over() { [story.farewell] } else { ["", @status()] }
}

fn Game.carry_out(edit self, command: Command) -> List<Text> {
  match command {
    :look => @look()
    :go(room) => @go(room)
    :visit(person) => @go(@court.room_of(person))
    :help => lines_of(story.help)
    :quit => {
      @has_quit = true
      []
    }
  }
}

fn Game.status(self) -> Text {
  "[{day.clock(@turn)}, in the {@court.room_of(:king)} with {mention_all(@court.company())}]"
}

fn Game.look(self) -> List<Text> {
  Room.all.map(room => {
    "In the {room}: {mention_all(Person.all.filter(person => @court.room_of(person) == room))}."
  })
}

fn Game.go(edit self, room: Room) -> List<Text> {
  if room == @court.room_of(:king) { return ["You're there already."] }
  if not open_rooms.has(room) { return [story.barred_door] }
  @court.move(:king, room)
  @turn += 1
  [story.arrival(room)]
}
