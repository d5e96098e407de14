// What holds of any line: that commands and orders are told apart, and that nothing upsets the
// desk.
import random
import ../desk { Desk, is_command }
import ../lexicon { Verb }
import ../model
import ../script

test "no order is taken for a command, however its verb is spelled" {
  // Only these have more than a word, so only they could be an order with other small vowels.
  command = each("words", "change", "undo", "send")
  expect not Verb.all.any(verb => script.fits(script.ink(command), verb.name))
  for verb in Verb.all {
    for name in model.names {
      for opening in ["", "and "] { expect not is_command("{opening}{verb.name} {name.noun}") }
    }
  }
}

// The words, with each letter in either case.
fn in_any_case(words: Str, edit rng: random.Rng) -> Text {
  words.bytes.map(key => if rng.below(2) == 0 { key.upper_ascii() } else { key }).utf8_lossy()
}

test "no line that begins with a command in help, other than change, adds to the letter" (
  seed: Int,
) {
  rows = Desk(1).answer("help").split_text("\n\n")[1].lines().map(row => copy row.words().list()[0])
  expect rows.has("undo")

  var start = Desk(seed), rng = random.new(seed)
  if rng.below(2) == 0 { _ = start.answer(model.draw_sentence(edit rng)) }
  for command in rows.filter(command => command != "change") {
    for gap in [" ", " \t", ", ", ".", " and ", "\u{a0}"] {
      // The last two margins look like spaces, as a pasted line's may.
      for margin in ["", "\t ", "\u{a0} ", "\u{200b} "] {
        // A capital vowel would keep most commands from looking like any other word.
        word = if rng.below(2) == 0 { copy command } else { in_any_case(command, edit rng) }
        var session = copy start
        _ = session.answer("{margin}{word}{gap}{model.draw_sentence(edit rng)}")
        expect session.draft == start.draft and session.game == start.game
      }
    }
  }
}

test "no line upsets the desk, or reaches the screen unescaped" (line: List<u8>) {
  var session = Desk(1)
  expect not session.answer(concat(["milk the ", line])).has(27)
  expect not session.answer(line).is_empty()
}
