fn read_all(marks: Str) -> List<Text> { readings(Order(marks)).map(reading => reading.text()) }

test "every verb that fits goes with every noun that fits" {
  expect read_all("mnd th gt")
    == ["mend the gate", "mend the goat", "mind the gate", "mind the goat"]
  expect read_all("mlk gts") == ["milk gates", "milk goats"]
}

test "a smuggled vowel rules readings out" {
  expect read_all("mend th got") == ["mend the goat"]
  expect read_all("sll th bot") == ["sell the boat", "sell the boot"]
  expect read_all("sll the but").is_empty()
}

test "a determiner has to agree with its noun" {
  expect read_all("sll sm ml") == ["sell some mail", "sell some meal"]
  expect read_all("sll n ml") == ["sell one mole", "sell one mule"]
  expect read_all("fd ths hrs")
    == ["feed these hares", "feed this hearse", "feed these heirs", "feed this horse"]
}

test "marks that aren't a verb and a noun have no reading" {
  expect read_all(each("", "mnd", "mnd th", "bt mnd", "mnd th ld bt", "mnd gt bt")).is_empty()
}

test "any verb and noun can be read back from their consonants" {
  for verb in Verb.all {
    for noun in lexicon.nouns {
      sentence = "{verb.name} the {noun.text}"
      expect read_all(script.ink(sentence).utf8_lossy()).has(sentence)
    }
  }
}

test "every thing has a look-alike" {
  for thing in Thing.all {
    marks = script.ink(thing.name)
    expect lexicon.nouns.any(noun => noun.thing != thing and script.fits(marks, noun.text))
  }
}
