import ./lexicon { Verb }
import ./model

test "no way to write an order of one thing is taken for a list item" {
  thing = each("gt", "th gt")
  for verb in Verb.all {
    for marks in model.ways_to_write(verb.name) {
      expect orders_in("mlk gt, {marks} {thing}").size == 2
    }
  }
}

test "no way to write a word that he knows is taken for an and" {
  words = Verb.all.map(verb => copy verb.name)
    + model.names.flat_map(name => name.small_words + [name.noun])
  expect not words.any(word => model.ways_to_write(word).any(marks => grammar.is_and(marks)))
}

// Few kinds of word, so that stops, ands and small words meet in every arrangement.
table Token   | typed: Str {
  verb        | " sow"
  noun        | " beets"
  small       | " the"
  small_and   | " and"
  capital_and | " And"
  article     | " a"
  comma       | ","
  stop        | "."
  semicolon   | ";"
  exclamation | "!"
}

test "any jumble of words and stops falls into the model's orders" (tokens: List<Token>) {
  line = tokens.map(token => token.typed).join("")
  orders = orders_in(script.ink(line))
  modeled = model.orders_on(line)

  // An order with no thing after its verb is never shown, so the gap left for one doesn't matter.
  expect orders.map(order => order.text().words().list().join(" ").replace(" ,", ",")) == modeled
  expect orders.map(order => order.things.size) == modeled.map(order => model.count_things([order]))
}
