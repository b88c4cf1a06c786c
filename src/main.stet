// The Fancy Pigeon Loft: reads a command from each line of standard input, and prints the reply.
import cli
import io
import ./game { Game }
import ./screens/guide
import ./screens/perches
import ./screens/status
import ./session

// Breed a show champion from a few ordinary pigeons.
data Options {
  seed: Int?,  // replay the game with this number
}

Options is cli.Cli { seed as "--seed NUMBER" }

fn play(seed: Int) {
  var game = Game.new(seed), input = io.stdin()
  Console.print("{guide.title(seed)}\n\n{guide.introduction}\n")
  Console.print("{perches.overview(game.loft)}\n\n{status.line(game)}")
  while input.read_line() is some(line) {
    match session.respond(edit game, line.utf8_lossy()) {
      :answer(text) | :refusal(text) => Console.print("{text}\n\n{status.line(game)}")
      :silence => Console.print(status.line(game))
      :goodbye => break
    }
  }

  Console.print(status.farewell(game))
}

fn main() -> u8 {
  options = cli.read<Options>("pigeon-loft") catch e { return cli.report(e) }
  play(options.seed else Random.below(1_000_000)) catch e {
    return io.report(2, "pigeon-loft: {e}")
  }

  0
}
