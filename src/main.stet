// Letters Without Vowels: reads the player's lines, and prints the desk's answers.
import cli
import io
import ./desk { Desk }

// Run a distant farm by letter, in a script without vowels.
data Options {
  seed: Int?,   // play year number N, which is the same each time
  clerk: Bool,  // have each of the steward's letters read out with its vowels
}

Options is cli.Cli { seed as "--seed N" }

fn play(options: Options) {
  var session = Desk(options.seed else Random.below(100_000), options.clerk), input = io.stdin()
  Console.print("{session.greeting()}\n")
  while not session.is_closed and input.read_line() is some(line) {
    Console.print("{session.answer(line)}\n")
  }
}

fn main() -> u8 {
  options = cli.read<Options>("letters") catch e { return cli.report(e) }
  play(options) catch e { return io.report(1, "letters: {e}") }
  0
}
