// Speaking Under the Crown. This is the only module that reads or prints.
import cli
import io
import printf
import ./dialects
import ./game { Game }
import ./layout

// A random day has a short number, which is easy to pass on.
const random_seeds = 100_000

// Play a baker who wears the king's hat for a day, and has to talk like him.
data Options {
  seed: u32?,     // play the day with this number, and not a random one
  dialect: u32?,  // speak the dialect with this number, and not the standard tongue
}

Options is cli.Cli { seed as "--seed N", dialect as "--dialect N" }

// The tutor quotes words back, and a stray arrow key would put an escape sequence in one.
fn print_lines(lines: [Text]) {
  for line in lines {
    for row in layout.wrap(line) { Console.print(printf.replace_control_chars(row)) }
  }

  Console.print("")
}

fn main() -> u8 {
  options = cli.read<Options>("crown") catch e { return cli.report(e) }
  seed = options.seed else u32(Random.below(random_seeds))
  dialect = options.dialect.map(number => dialects.draw(number)) else dialects.standard
  var game = Game.new(seed, dialect), input = io.stdin()
  print_lines(game.opening())
  while not game.is_over() {
    line = input.read_line() else break
    print_lines(game.respond(line.utf8_lossy()))
  }

  0
}
