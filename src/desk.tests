import random
import ./grammar
import ./lexicon { Verb }
import ./model

// Starts that year, types the lines, and returns every answer.
pub fn answers_in_year(year: Int, lines: [Str]) -> List<Text> {
  var session = Desk(year)
  lines.map(line => session.answer(line))
}

// Types the lines, and returns the answer to the last.
pub fn say(edit session: Desk, lines: [Str]) -> Text {
  var answer = ""
  for line in lines { answer = session.answer(line) }
  answer
}

// The command that posts the draft as it stands.
pub fn send_command(session: Desk) -> Text {
  if session.draft.orders.is_empty() { "send blank" } else { "send" }
}

// Posts a blank page for each month, and returns the answer to the last.
pub fn skip_months(edit session: Desk, months: Int) -> Text {
  var answer = ""
  for _ in 0..months {
    expect not session.game.is_over
    answer = session.answer("send blank")
  }

  answer
}

// Types at least one good order among other lines, and returns the orders that the model accepts.
pub fn fill_letter(edit session: Desk, edit rng: random.Rng) -> List<Text> {
  var orders = List<Text>()
  while orders.is_empty() or rng.below(6) > 0 {
    line = model.draw_line(edit rng)
    _ = session.answer(line)
    longer = orders + model.orders_on(line)
    if model.is_good_letter(longer) { orders = longer }
  }

  orders
}

pub const year_is_over: Text = "The year is over. Type second, clerk or quit."

// The draft, as it's shown with these orders and with so much left.
pub fn draft_of(orders: [Str], left: Str) -> Text {
  var page = ""
  for at, order in orders { page.add("  {at + 1}. {order}\n") }
  "{page}{left} left. Type send to post the letter."
}

// The answer gives this reason, and its numbers are those of the line and of the page as it stands.
// A change has the number of its order.
pub fn expect_refusal(
  answer: Str,
  fault: model.Fault,
  line: Str,
  page: [Text],
  number: Int? = none,
) {
  match fault {
    :no_room => expect answer == "Not written: a letter holds only 4 orders."
    :no_things => expect answer == "Not written: a letter names only 6 things."
    :repeated => expect answer == "Not written: an order can't name the same thing twice."
    :no_vowels => {
      needed = line.bytes.count(key => "AEIOU".has(key))
      vowels = if needed == 1 { "1 capital vowel" } else { "{needed} capital vowels" }
      left = 3 - model.count_vowels(page.join(" "))
      var why = "that takes {vowels}, and you have {left} left"
      if number is some(named) and model.count_vowels(page[named - 1]) > 0 {
        why.add(", plus the {model.count_vowels(page[named - 1])} in order {named}")
      }

      expect answer == "Not written: {why}."
    }
    :no_reading => expect ["Hobb knows no ", "before \"", "an order is a verb and a thing"].any(
      why => answer.starts_with("Not written: {why}")
    )
  }
}

test "no line upsets the desk, or reaches the screen unescaped" (line: List<u8>) {
  var session = Desk(1)
  expect not session.answer(concat(["milk the ", line])).has(27)
  expect not session.answer(line).is_empty()
}

test "two players who mean different things by the same marks see the same year" (
  seed: Int,
  deeds: [grammar.Deed; 12],
) {
  var first = Desk(seed), second = Desk(seed)
  for deed in deeds {
    meant = "{deed.verb.name} the {deed.thing.name}"
    nonsense = meant.replace("a", "u").replace("e", "oi").replace("o", "")
    expect first.answer(meant) == second.answer(nonsense)
    for command in ["send", "second", "farm"] {
      expect first.answer(command) == second.answer(command)
    }
  }
}

// The same marks, with other small vowels among them and the consonants in either case.
fn with_other_meaning(line: Str, edit rng: random.Rng) -> List<u8> {
  var other = List<u8>()
  for letter in line.bytes.filter(letter => not "aeiou".has(letter)) {
    if rng.below(3) == 0 { other.push("aeiou"[rng.below(5)]) }
    other.push(if rng.below(2) == 0 { letter.upper_ascii() } else { letter })
  }

  // An "and" that begins the line may have become the command `undo`. A stop keeps it an order.
  if command_in(other) is none { other } else { concat([". ", other]) }
}

test "what was meant leaves no trace in a year of full letters, capitals, refusals and undo" (
  seed: Int,
) {
  var first = Desk(seed), second = Desk(seed), rng = random.new(seed)
  for _ in 0..13 {
    for _ in 0..6 {
      meant = model.draw_line(edit rng)
      expect first.answer(meant) == second.answer(with_other_meaning(meant, edit rng))
      if rng.below(4) == 0 { expect first.answer("undo") == second.answer("undo") }
    }

    for command in ["", send_command(first), "second", "farm", "clerk"] {
      expect first.answer(command) == second.answer(command)
    }

    expect first == second
  }
}

test "each kind of refusal speaks only of the marks" {
  (meant, other) = each(
    ("tickle the goat", "tackle the gate"),
    ("milk the zebra", "milk the zebur"),
    ("milk old goat", "milk loud gate"),
    ("boat", "beet"),
    ("mEnd thE bOAt", "miEnd thEe bOAte"),
    ("sow corn,sow corn,sow corn,sow corn,sow corn", "sw crn,sw crn,sw crn,sw crn,saw crane"),
  )

  expect Desk(1).answer(meant).starts_with("Not written")
  expect Desk(1).answer(meant) == Desk(1).answer(other)
}

test "what's looked up, refused or struck out never reaches Hobb" {
  var frank = Desk(1), discreet = Desk(1)
  _ = say(edit frank, [
    "words gAte", "mEnd thE gAtE", "mEnd the gAtE", "undo", "farm", "help", "words",
  ])
  expect frank == discreet
  expect say(edit frank, ["mend the gate", "send"]) == say(edit discreet, ["mnd th gt", "send"])
}

test "no order is taken for a command, however its verb is spelled" {
  // Only these have more than a word, so only they could be an order with other small vowels.
  command = each("words", "change", "undo", "send")
  expect not Verb.all.any(verb => script.fits(script.ink(command), verb.name))
  for verb in Verb.all {
    for name in model.names {
      for opening in ["", "and "] {
        expect command_in("{opening}{verb.name} {name.noun}") is none
      }
    }
  }
}

// The words, with each letter in either case.
fn in_any_case(words: Str, edit rng: random.Rng) -> Text {
  words.bytes.map(key => if rng.below(2) == 0 { key.upper_ascii() } else { key }).utf8_lossy()
}

test "no line that begins with a command in help, other than change, adds to the letter" (
  seed: Int,
) {
  rows = Desk(1).answer("help").split_text("\n\n")[1].lines().map(row => copy row.words().list()[0])
  expect rows.has("undo")

  var start = Desk(seed), rng = random.new(seed)
  if rng.below(2) == 0 { _ = start.answer(model.draw_sentence(edit rng)) }
  for command in rows.filter(command => command != "change") {
    for gap in [" ", " \t", ", ", ".", " and ", "\u{a0}"] {
      // The last two margins look like spaces, as a pasted line's may.
      for margin in ["", "\t ", "\u{a0} ", "\u{200b} "] {
        // A capital vowel would keep most commands from looking like any other word.
        word = if rng.below(2) == 0 { copy command } else { in_any_case(command, edit rng) }
        var session = copy start
        _ = session.answer("{margin}{word}{gap}{model.draw_sentence(edit rng)}")
        expect session.draft == start.draft and session.game == start.game
      }
    }
  }
}
