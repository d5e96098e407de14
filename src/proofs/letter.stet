// Why a line's orders hold just its capital vowels.
part of letter

proof fn only_capital_vowels_arrive(typed: [u8]) {
  decreases typed.size
  claim script.vowels_in(letters(script.marks_of(typed))) == capital_vowels_in(typed)

  if typed.size > 0 { only_capital_vowels_arrive(typed[1..]) }
}

proof fn vowels_are_among_letters(orders: [Order]) {
  decreases orders.size
  claim vowels_on(orders) == script.vowels_in(letters_in(orders))

  if orders.size > 0 {
    joining_keeps_vowels(orders[0].verb.words)
    vowels_are_among_letters(orders[1..])
  }
}

proof fn joining_keeps_vowels(words: [Text]) {
  decreases words.size
  claim script.vowels_in(words.join(" ")) == script.vowels_in(words.flat_map(word => letters(word)))

  if words.size > 0 { joining_keeps_vowels(words[..words.size - 1]) }
}
