// Why a line's orders hold just its capital vowels, and how a letter's limits carry over to some of
// its orders, or to the same ones in another sequence.
part of letter

proof fn only_capital_vowels_arrive(typed: [u8]) {
  decreases typed.size
  claim script.vowels_in(a_to_z_in_marks(script.marks_of(typed))) == capital_vowels_in(typed)

  if typed.size > 0 { only_capital_vowels_arrive(typed[1..]) }
}

proof fn vowels_are_among_a_to_z(orders: [Order]) {
  decreases orders.size
  claim vowels_on(orders) == script.vowels_in(a_to_z_in_orders(orders))

  if orders.size > 0 {
    page_keeps_vowels(orders[0])
    vowels_are_among_a_to_z(orders[1..])
  }
}

proof fn page_keeps_vowels(order: Order) {
  claim script.vowels_in(grammar.page_of(order)) == script.vowels_in(a_to_z_in_orders([order]))

  joining_keeps_vowels(order.verb.words)
  list_keeps_vowels(order.things)
}

proof fn list_keeps_vowels(parts: [grammar.Part]) {
  decreases parts.size
  claim script.vowels_in(grammar.page_of_list(parts))
    == script.vowels_in(punctuation.a_to_z_in_parts(parts))

  if parts.size > 0 {
    joining_keeps_vowels(parts[0].words)
    list_keeps_vowels(parts[1..])
    first = grammar.gap(parts[0].follows_comma) + parts[0].words.join(" ")
    prove grammar.page_of_list(parts) == first + grammar.page_of_list(parts[1..])
    prove script.vowels_in(first) == script.vowels_in(parts[0].words.join(" "))
    prove punctuation.a_to_z_in_parts(parts)
      == punctuation.a_to_z_in_words(parts[0].words) + punctuation.a_to_z_in_parts(parts[1..])
  }
}

proof fn joining_keeps_vowels(words: [Text]) {
  decreases words.size
  claim script.vowels_in(words.join(" "))
    == script.vowels_in(words.flat_map(word => a_to_z_in_marks(word)))

  if words.size > 0 { joining_keeps_vowels(words[..words.size - 1]) }
}

proof fn start_can_be_sent(above: [Order], below: [Order]) {
  require can_be_sent(above + below)
  claim can_be_sent(above)
}

proof fn line_has_at_least(orders: [Order], at: Size) {
  require at < orders.size
  claim things_on(orders) >= things_on(orders[..at]) + orders[at].things.size
  claim vowels_on(orders) >= vowels_on(orders[..at]) + script.vowels_in(grammar.page_of(orders[at]))

  // The orders after this one can only add to each sum.
  prove orders == orders[..at] + [orders[at]] + orders[at + 1..]
}

proof fn place_makes_no_difference(above: [Order], orders: [Order], below: [Order]) {
  claim can_be_sent(above + orders + below) == can_be_sent(above + below + orders)
}
