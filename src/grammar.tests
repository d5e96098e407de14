import ./helpers { order_of }
import ./model { ways_to_write }

fn read_all(marks: Str) -> List<Text> { readings(order_of(marks)).map(reading => reading.text()) }

test "every verb that fits goes with every noun that fits" {
  expect read_all("mnd th gt")
    == ["mend the gate", "mend the goat", "mind the gate", "mind the goat"]
  expect read_all("mlk gts") == ["milk gates", "milk goats"]
}

test "a smuggled vowel rules readings out" {
  expect read_all("mend th got") == ["mend the goat"]
  expect read_all("sll th bot") == ["sell the boat", "sell the boot"]
  expect read_all("sll the but").is_empty()
}

test "a determiner has to agree with its noun" {
  expect read_all("sll sm ml") == ["sell some mail", "sell some meal"]
  expect read_all("sll n ml") == ["sell one mole", "sell one mule"]
  expect read_all("fd ths hrs")
    == ["feed these hares", "feed this hearse", "feed these heirs", "feed this horse"]
}

test "a list has one verb, and a different thing in each part" {
  expect read_all("mnd th gt, th gts") == [
    "mend the gate, the goats",
    "mend the goat, the gates",
    "mind the gate, the goats",
    "mind the goat, the gates",
  ]

  expect read_all(each("mlk got, gots", "mlk gt, gt, gt", "sll sheep, ths sheep")).is_empty()
}

test "either way to write and is read as and, wherever it stands" {
  expect read_all("{each("nd", "and")} mlk got {each("nd", "and")} th pug, nd bull")
    == ["and milk goat and the pug, and bull"]
}

test "each determiner in a list agrees with its own noun" {
  expect read_all("sll sm mal, n mol") == ["sell some mail, one mole", "sell some meal, one mole"]
  expect read_all("sw bts, sm bn").is_empty()
}

test "marks that aren't a verb and a noun have no reading" {
  expect read_all(each("mnd", "mnd th", "bt mnd", "mnd th ld bt", "mnd gt bt")).is_empty()
  expect readings(Order([Part { words: [] }])).is_empty()
}

test "any verb and noun can be read back from their consonants" {
  for verb in Verb.all {
    for noun in lexicon.nouns {
      sentence = "{verb.name} the {noun.text}"
      expect read_all(script.ink(sentence).utf8_lossy()).has(sentence)
    }
  }
}

fn expect_every_way_is_read(sentence: Text, ways: [Text]) {
  for marks in ways {
    found = read_all(marks)
    expect found.has(sentence)
    expect found.sorted() == model.sentences(marks).map(modeled => modeled.text).sorted()
  }
}

test "every noun is found after each small word or none, whichever vowels are smuggled" {
  for name in model.names {
    for phrase in name.small_words.map(small => "{small} {name.noun}") + [name.noun] {
      expect_every_way_is_read("milk {phrase}", ways_to_write("mlk {phrase}"))
    }
  }
}

test "every verb is found, whichever vowels are smuggled" {
  sentence = "{each(Verb.all).name} {each("bait", "our onions")}"
  expect_every_way_is_read(sentence, ways_to_write(sentence))
}

test "no noun is read after a small word that disagrees with it" {
  small: Text = each(Determiner.all).text
  for name in model.names {
    marks = "milk {small} {name.noun}"
    expect read_all(marks).sorted() == model.sentences(marks).map(modeled => modeled.text).sorted()
  }
}

test "every thing has a look-alike" {
  for thing in Thing.all {
    marks = script.ink(thing.name)
    expect lexicon.nouns.any(noun => noun.thing != thing and script.fits(marks, noun.text))
  }
}
