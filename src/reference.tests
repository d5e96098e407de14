import ./letter { Letter }
import ./model

test "the dictionary groups words that look alike" {
  expect dictionary().contains("mend/mind")
  expect dictionary().contains("bait/bat/beet/boat/boot")
}

test "looking marks up gives each word's season and sense" {
  expect look_up("gt") == "\"gt\" could be:\n  gate  autumn  building\n  goat  spring  beast"
  expect look_up("mlk") == "\"mlk\" could be:\n  milk  no season  verb, makes sense with: beast"
  expect look_up("zbr") == "Hobb knows no verb or thing like \"zbr\"."
}

test "a word that's its own plural is listed once" {
  expect look_up("shep") == "\"shep\" could be:\n  sheep  spring  beast"
}

test "any way to write a word lists every word that it could be, once each" {
  verbs = Verb.all.map(verb => copy verb.name)
  known = Set.of(verbs + model.names.map(name => copy name.noun)).keys()
  for marks in known.flat_map(word => model.ways_to_write(word)) {
    shown = look_up(marks).lines()[1..].map(row => copy row.words().list()[0])
    expect shown.sorted() == known.filter(word => model.ways_to_write(word).has(marks)).sorted()
  }
}

test "the ledger has the crops, the jobs and all that's on Hobb's mind" {
  var state = Game(1), sent = Letter()
  sent.write("sOw bEEts")
  state.send(sent)

  page = ledger(state)
  expect page.contains("Purse: 9s.") and page.contains("Crops: beets (growing).")
  expect page.contains("Last chance: The gate is off its hinges.")
  for topic, weight in state.steward.thoughts {
    expect page.words().list().join(" ").contains("{topic.spellings()[0]} {weight}")
  }
}
