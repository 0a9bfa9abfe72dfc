// Speaking Under the Crown. This is the only module that reads or prints.
import cli
import io
import ./game { Game }
import ./layout

// Play a baker who wears the king's hat for a day, and has to talk like him.
data Options {}

Options is cli.Cli

fn print_lines(lines: [Text]) {
  for line in lines {
    for row in layout.wrap(line) { Console.print(row) }
  }

  Console.print("")
}

fn main() -> u8 {
  _ = cli.read<Options>("crown") catch e { return cli.report(e) }
  var game = Game.new(), input = io.stdin()
  print_lines(game.opening())
  while not game.is_over {
    line = input.read_line() else break
    print_lines(game.respond(line.utf8_lossy()))
  }

  0
}
