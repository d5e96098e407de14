// Hobb goes by the marks on the page, and never by what the player meant.
import random
import ../desk { Desk, is_command, say, send_command }
import ../grammar
import ../model

test "two players who mean different things by the same marks see the same year" (
  seed: Int,
  deeds: [grammar.Deed; 12],
) {
  var first = Desk(seed), second = Desk(seed)
  for deed in deeds {
    meant = "{deed.verb.name} the {deed.thing.name}"
    nonsense = meant.replace("a", "u").replace("e", "oi").replace("o", "")
    expect first.answer(meant) == second.answer(nonsense)
    for command in ["send", "second", "farm"] {
      expect first.answer(command) == second.answer(command)
    }
  }
}

test "each kind of refusal speaks only of the marks" {
  (meant, other) = each(
    ("tickle the goat", "tackle the gate"),
    ("milk the zebra", "milk the zebur"),
    ("milk old goat", "milk loud gate"),
    ("boat", "beet"),
    ("mEnd thE bOAt", "miEnd thEe bOAte"),
    ("sow corn,sow corn,sow corn,sow corn,sow corn", "sw crn,sw crn,sw crn,sw crn,saw crane"),
  )

  expect Desk(1).answer(meant).starts_with("Not written")
  expect Desk(1).answer(meant) == Desk(1).answer(other)
}

test "what's looked up, refused or struck out never reaches Hobb" {
  var frank = Desk(1), discreet = Desk(1)
  _ = say(edit frank, [
    "words gAte", "mEnd thE gAtE", "mEnd the gAtE", "undo", "farm", "help", "words",
  ])
  expect frank == discreet
  expect say(edit frank, ["mend the gate", "send"]) == say(edit discreet, ["mnd th gt", "send"])
}

// The same marks, with other small vowels among them and the consonants in either case.
fn with_other_meaning(line: Str, edit rng: random.Rng) -> List<u8> {
  var other = List<u8>()
  for letter in line.bytes.filter(letter => not "aeiou".has(letter)) {
    if rng.below(3) == 0 { other.push("aeiou"[rng.below(5)]) }
    other.push(if rng.below(2) == 0 { letter.upper_ascii() } else { letter })
  }

  // An "and" that begins the line may have become the command `undo`. A stop keeps it an order.
  if is_command(other) { concat([". ", other]) } else { other }
}

test "what was meant leaves no trace in a year of full letters, capitals, refusals and undo" (
  seed: Int,
) {
  var first = Desk(seed), second = Desk(seed), rng = random.new(seed)
  for _ in 0..13 {
    for _ in 0..6 {
      meant = model.draw_line(edit rng)
      expect first.answer(meant) == second.answer(with_other_meaning(meant, edit rng))
      if rng.below(4) == 0 { expect first.answer("undo") == second.answer("undo") }
    }

    for command in ["", send_command(first), "second", "farm", "clerk"] {
      expect first.answer(command) == second.answer(command)
    }

    expect first == second
  }
}
