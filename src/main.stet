// Letters Without Vowels: reads the player's lines, and prints the desk's answers.
import cli
import io
import ./desk { Desk }

// Run a distant farm by letter, in a script without vowels.
data Options {}

Options is cli.Cli

fn play() {
  var session = Desk(), input = io.stdin()
  Console.print("{session.greeting()}\n")
  while not session.is_closed and input.read_line() is some(line) {
    Console.print("{session.answer(line)}\n")
  }
}

fn main() -> u8 {
  _ = cli.read<Options>("letters") catch e { return cli.report(e) }
  play() catch e { return io.report(1, "letters: {e}") }
  0
}
