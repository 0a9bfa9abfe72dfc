// One day at court. Each line that the player types gets some lines in reply.
import ./story

pub type Game { pub readonly is_over: Bool = false }

pub fn Game.new() -> Game { Game {} }

pub fn Game.opening(self) -> List<Text> { story.introduction.lines().map(line => "{line}") }

pub fn Game.respond(edit self, line: Str) -> List<Text> {
  if line.trim() != "quit" { return ["The tutor doesn't follow."] }
  @is_over = true
  [story.farewell]
}
