// Shows each line of input as it would reach the page.
import io
import ./script

fn main() {
  var input = io.stdin()
  while input.read_line() is some(line) { Console.print(script.ink(line).utf8_lossy()) }
}
