// The player's letter. It holds only the marks on the page, and nothing of what was meant.
part proofs/letter

import ./grammar { Order }
import ./punctuation { letters, letters_in, orders_in }
import ./script

pub const max_orders = 4
pub const max_things = 6

pub type Letter { pub readonly orders: List<Order> = [] }
  claim @orders.size <= 4
  claim things_on(@orders) <= 6
  claim vowels_on(@orders) <= 3
  claim every order in @orders { grammar.is_readable(order) }

pub type Refusal =
  | unreadable(Order)
  | too_many_orders
  | too_many_things
  // The line could have used those that are `left`, and those `freed` from the order at `at`.
  | too_many_vowels(needed: Int, left: Int, freed: Int, at: Size)

pub fn Letter.new() -> Letter { Letter {} }

pub fn Letter.vowels_left(self) -> Int {
  claim result == 3 - vowels_on(@orders)

  script.vowel_allowance - vowels_spent_by(@orders)
}

pub fn Letter.things_named(self) -> Int {
  claim result == things_on(@orders)

  @orders.sum(order => order.things.size)
}

// How many more orders of one thing would fit.
pub fn Letter.orders_left(self) -> Int {
  claim result == min(4 - @orders.size, 6 - things_on(@orders))

  min(max_orders - @orders.size, max_things - @things_named())
}

fn vowels_spent_by(orders: [Order]) -> Int {
  orders.sum(order => script.count_vowels(order.text()))
}

// Adds all the orders on a typed line, or else none of them.
pub fn Letter.write(edit self, typed: [u8]) {
  spec wanted = old @orders + orders_in(script.ink(typed))
  claim succeeds == can_be_sent(wanted)
  claim is_written(self, old self, typed)
  claim if fails { identical(self, old self) }

  // A refusal's numbers are true of the line as it was typed, and of the letter as it stands.
  claim if fails :too_many_vowels(needed, left, freed, _) {
    needed == capital_vowels_in(typed) and left == 3 - vowels_on(@orders) and freed == 0
  }

  // Nobody is told that they're short of vowels when they have enough.
  claim if fails :too_many_vowels(needed, left, _, _) { 0 <= left < needed }

  // However the line is split, no letter of the alphabet is lost, added or moved.
  claim if succeeds {
    letters_in(@orders) == letters_in(old @orders) + letters(script.marks_of(typed))
  }

  proof vowels_are_among_letters(orders_in(script.ink(typed)))
  proof only_capital_vowels_arrive(typed)
  self = @spliced(@orders.size, @orders.size, orders_in(script.ink(typed)))
}

// Puts all the orders on a typed line in place of the one at `at`, or else changes nothing.
pub fn Letter.rewrite(edit self, at: Size, typed: [u8]) {
  require at < @orders.size
  spec above = (old @orders)[..at]
  spec below = (old @orders)[at + 1..]
  claim succeeds == can_be_sent(above + orders_in(script.ink(typed)) + below)
  claim is_rewritten(self, old self, at, typed)
  claim if fails { identical(self, old self) }

  // Whatever is typed, the other orders keep their marks and their sequence.
  claim @orders.size >= above.size + below.size
    and @orders[..above.size] == above
    and @orders[@orders.size - below.size..] == below

  // A refusal's numbers are true of the line, and of the letter with its old order still in it.
  claim if fails :too_many_vowels(needed, left, freed, named) {
    needed == capital_vowels_in(typed)
      and left == 3 - vowels_on(@orders)
      and named == at
      and freed == script.vowels_in(grammar.page_of(@orders[at]))
  }

  // Together, the vowels that it tells of are all that the other orders leave, and still too few.
  claim if fails :too_many_vowels(needed, left, freed, _) {
    left + freed == 3 - vowels_on(above + below) and 0 <= left <= left + freed < needed
  }

  proof vowels_are_among_letters(orders_in(script.ink(typed)))
  proof only_capital_vowels_arrive(typed)
  self = @spliced(at, at + 1, orders_in(script.ink(typed)))
}

// Strikes out the last order, with its whole list, and returns it.
pub fn Letter.strike(edit self) -> Order? {
  claim result == (old @orders).last()
  claim @orders == (old @orders)[..max(old @orders.size - 1, 0)]

  @orders.pop()
}

// The letter with these orders in place of its own from `start` up to `end`. This is given only the
// marks, so not even its refusal can depend on what was meant.
fn Letter.spliced(self, start: Size, end: Size, orders: [Order]) -> Letter {
  require start <= end <= @orders.size
  spec wanted = @orders[..start] + orders + @orders[end..]
  claim succeeds == can_be_sent(wanted)
  claim if succeeds { result.orders == wanted }
  claim if fails :too_many_vowels(needed, left, freed, named) {
    needed == vowels_on(orders)
      and left == 3 - vowels_on(@orders)
      and named == start
      and freed == vowels_on(@orders[start..end])
      and left + freed == 3 - vowels_on(@orders[..start] + @orders[end..])
      and 0 <= left <= left + freed < needed
  }

  // Each vowel in the letter is either freed, or kept by one of the other orders.
  prove @orders == @orders[..start] + @orders[start..end] + @orders[end..]
  prove vowels_on(@orders)
    == vowels_on(@orders[..start]) + vowels_on(@orders[start..end]) + vowels_on(@orders[end..])

  var changed = copy self
  changed.orders.remove_range(start, end)
  for at, order in orders {
    invariant changed.orders == @orders[..start] + orders[..at] + @orders[end..]

    prove orders == orders[..at] + [order] + orders[at + 1..]
    prove vowels_on(orders) >= vowels_on(orders[..at]) + script.vowels_in(grammar.page_of(order))
    prove vowels_on(changed.orders)
      == vowels_on(@orders[..start]) + vowels_on(orders[..at]) + vowels_on(@orders[end..])
    prove things_on(orders) >= things_on(orders[..at]) + order.things.size

    // The first order that can't be added gives the reason, but the numbers are the whole line's,
    // and those of the letter as it stands, with nothing struck out.
    if changed.orders.size == max_orders { fail Refusal.too_many_orders }
    if order.things.size > max_things - changed.things_named() { fail Refusal.too_many_things }
    if script.count_vowels(order.text()) > changed.vowels_left() {
      freed = vowels_spent_by(@orders[start..end])
      fail Refusal.too_many_vowels(vowels_spent_by(orders), @vowels_left(), freed, start)
    }

    if grammar.readings(order).is_empty() { fail Refusal.unreadable(order) }

    changed.orders.insert(start + at, order)
  }

  changed
}

// The line's orders follow the earlier ones if there's room and he can read them. Otherwise
// nothing has changed.
pub spec fn is_written(now: Letter, earlier: Letter, typed: [u8]) -> Bool {
  wanted = earlier.orders + orders_in(script.ink(typed))
  now.orders == if can_be_sent(wanted) { wanted } else { earlier.orders }
}

// The line's orders stand where the one at `at` did, if there's room without it and he can read
// them. Otherwise nothing has changed.
pub spec fn is_rewritten(now: Letter, earlier: Letter, at: Int, typed: [u8]) -> Bool {
  if not 0 <= at < earlier.orders.size { return false }
  wanted = earlier.orders[..at] + orders_in(script.ink(typed)) + earlier.orders[at + 1..]
  now.orders == if can_be_sent(wanted) { wanted } else { earlier.orders }
}

// If a line is changed to `better`, that could have been written there from the start, and the
// letter would be the very same. This is only here to be proved.
pub fn change_leaves_no_trace(
  start: Letter,
  first_try: [u8],
  better: [u8],
  later: [u8],
) -> ProofOnly<Bool> {
  claim if succeeds { result }

  var changed = start, direct = start
  changed.write(first_try)
  if changed.orders.size != start.orders.size + 1 { return proof_only(true) }
  changed.write(later)
  spec below = orders_in(script.ink(later))
  changed.rewrite(start.orders.size, better)

  spec above = start.orders + orders_in(script.ink(better))
  proof start_can_be_sent(above, below)
  direct.write(better) catch _ { return proof_only(false) }
  direct.write(later) catch _ { return proof_only(false) }
  proof_only(identical(changed, direct))
}

spec fn can_be_sent(orders: [Order]) -> Bool {
  orders.size <= 4
    and things_on(orders) <= 6
    and vowels_on(orders) <= 3
    and every order in orders { grammar.is_readable(order) }
}

spec fn things_on(orders: [Order]) -> Int { orders.sum(order => order.things.size) }

spec fn vowels_on(orders: [Order]) -> Int {
  orders.sum(order => script.vowels_in(grammar.page_of(order)))
}

spec fn capital_vowels_in(typed: [u8]) -> Int {
  typed.count(key => key is 'A' | 'E' | 'I' | 'O' | 'U')
}
