// The player's letter. It holds only the marks on the page, and nothing of what was meant.
part proofs/letter

import ./grammar { Order }
import ./punctuation { a_to_z_in_marks, a_to_z_in_orders, orders_in }
import ./script

pub const max_orders = 4
pub const max_things = 6

pub type Letter { pub readonly orders: List<Order> = [] }
  claim @orders.size <= 4
  claim things_on(@orders) <= 6
  claim vowels_on(@orders) <= 3
  claim every order in @orders { grammar.is_readable(order) }

pub type Refusal = unreadable(Order) | too_many_orders | too_many_things | too_many_vowels(Shortage)

// Why a line has too many vowels.
pub data Shortage {
  needed: Int,          // by the whole line
  left: Int,            // in the letter as it stands
  replaced: OldOrder?,  // by a change, and none for a new line
}

// Where the order stands in the letter, and the vowels that striking it out would give back.
pub data OldOrder { at: Size, vowels: Int }

pub fn Letter.new() -> Letter { Letter {} }

pub fn Letter.vowels_left(self) -> Int {
  claim result == 3 - vowels_on(@orders)

  script.vowel_allowance - vowels_spent_by(@orders)
}

pub fn Letter.things_named(self) -> Int {
  claim result == things_on(@orders)

  things_named_by(@orders)
}

// How many more orders of one thing would fit.
pub fn Letter.orders_left(self) -> Int {
  claim result == min(4 - @orders.size, 6 - things_on(@orders))

  min(max_orders - @orders.size, max_things - @things_named())
}

fn things_named_by(orders: [Order]) -> Int { orders.sum(order => order.things.size) }

fn vowels_spent_by(orders: [Order]) -> Int {
  orders.sum(order => script.count_vowels(order.text()))
}

// Adds all the orders on a typed line, or else none of them.
pub fn Letter.write(edit self, typed: [u8]) {
  spec wanted = old @orders + orders_in(script.ink(typed))
  claim succeeds == can_be_sent(wanted)
  claim is_written(self, old self, typed)
  claim if fails { identical(self, old self) }

  // A refusal's numbers are true of the line as it was typed, and of the letter as it stands.
  claim if fails :too_many_vowels(shortage) {
    shortage.needed == capital_vowels_in(typed)
      and shortage.left == 3 - vowels_on(@orders)
      and shortage.replaced is none
  }

  // Nobody is told that they're short of vowels when they have enough.
  claim if fails :too_many_vowels(shortage) { 0 <= shortage.left < shortage.needed }

  // However the line is split, no letter of the alphabet is lost, added or moved.
  claim if succeeds {
    a_to_z_in_orders(@orders)
      == a_to_z_in_orders(old @orders) + a_to_z_in_marks(script.marks_of(typed))
  }

  orders = orders_in(script.ink(typed))

  // The orders' vowels are just the capital ones that were typed.
  proof vowels_are_among_a_to_z(orders)
  proof only_capital_vowels_arrive(typed)

  if @refusal(orders, replacing: none) is some(reason) { fail reason }
  @orders.append(orders)
}

// Puts all the orders on a typed line in place of the one at `at`, or else changes nothing.
pub fn Letter.rewrite(edit self, at: Size, typed: [u8]) {
  require at < @orders.size
  spec above = (old @orders)[..at]
  spec below = (old @orders)[at + 1..]
  claim succeeds == can_be_sent(above + orders_in(script.ink(typed)) + below)
  claim is_rewritten(self, old self, at, typed)
  claim if fails { identical(self, old self) }

  // The reason for a refusal comes from the line's marks alone.
  claim if fails Refusal(reason) {
    reason == @refusal(orders_in(script.ink(typed)), replacing: at)
  }

  // Whatever is typed, the other orders keep their marks and their sequence.
  claim @orders.size >= above.size + below.size
    and @orders[..above.size] == above
    and @orders[@orders.size - below.size..] == below

  // A refusal's numbers are true of the line, and of the letter with its old order still in it.
  claim if fails :too_many_vowels(shortage) {
    shortage.needed == capital_vowels_in(typed)
      and shortage.left == 3 - vowels_on(@orders)
      and shortage.replaced is some(replaced)
      and replaced.at == at
      and replaced.vowels == script.vowels_in(grammar.page_of(@orders[at]))
  }

  // Together, the vowels that it tells of are all that the other orders leave, and still too few.
  claim if fails :too_many_vowels(shortage) {
    vowels_offered(shortage) == 3 - vowels_on(above + below)
      and 0 <= shortage.left <= vowels_offered(shortage) < shortage.needed
  }

  orders = orders_in(script.ink(typed))

  // The orders' vowels are just the capital ones that were typed.
  proof vowels_are_among_a_to_z(orders)
  proof only_capital_vowels_arrive(typed)

  // `refusal` counts the new orders after all the others, wherever they will stand.
  proof place_makes_no_difference(above, orders, below)

  if @refusal(orders, replacing: at) is some(reason) { fail reason }
  @orders = @orders[..at] + orders + @orders[at + 1..]
}

// Strikes out the last order, with its whole list, and returns it.
pub fn Letter.strike(edit self) -> Order? {
  claim result == (old @orders).last()
  claim @orders == (old @orders)[..max(old @orders.size - 1, 0)]

  @orders.pop()
}

// Why the letter can't take these orders, as a new line or in place of one of its own. The first
// that can't be added gives the reason. This is given only the marks, so not even a refusal can
// depend on what was meant.
fn Letter.refusal(self, orders: [Order], replacing: Size?) -> Refusal? {
  require if replacing is some(at) { at < @orders.size }
  claim (result is none) == can_be_sent(all_but(@orders, replacing) + orders)
  claim if result is some(:too_many_vowels(shortage)) {
    has_true_numbers(shortage, @orders, orders, replacing)
      and vowels_offered(shortage) < shortage.needed
  }

  kept = @orders_without(replacing)
  var things = things_named_by(kept), vowels = vowels_spent_by(kept)
  for done, order in orders {
    invariant things == things_on(kept) + things_on(orders[..done])
    invariant vowels == vowels_on(kept) + vowels_on(orders[..done])
    invariant can_be_sent(kept + orders[..done])

    // No later order can make up for a fault in this one.
    proof line_has_at_least(orders, done)

    if kept.size + done == max_orders { return :too_many_orders }
    things += order.things.size
    if things > max_things { return :too_many_things }
    vowels += script.count_vowels(order.text())
    if vowels > script.vowel_allowance { return :too_many_vowels(@shortage(orders, replacing)) }
    if grammar.readings(order).is_empty() { return :unreadable(order) }
  }

  none
}

fn Letter.orders_without(self, replacing: Size?) -> List<Order> {
  require if replacing is some(at) { at < @orders.size }
  claim result == all_but(@orders, replacing)

  at = replacing else return @orders
  @orders[..at] + @orders[at + 1..]
}

// The numbers are the whole line's, and those of the letter as it stands, with nothing struck out.
fn Letter.shortage(self, orders: [Order], replacing: Size?) -> Shortage {
  require if replacing is some(at) { at < @orders.size }
  claim has_true_numbers(result, @orders, orders, replacing)

  Shortage {
    needed: vowels_spent_by(orders),
    left: @vowels_left(),
    replaced: replacing.map(at => OldOrder { at, vowels: script.count_vowels(@orders[at].text()) }),
  }
}

// The line's orders follow the earlier ones if there's room and he can read them. Otherwise
// nothing has changed.
pub spec fn is_written(now: Letter, earlier: Letter, typed: [u8]) -> Bool {
  wanted = earlier.orders + orders_in(script.ink(typed))
  now.orders == if can_be_sent(wanted) { wanted } else { earlier.orders }
}

// The line's orders stand where the one at `at` did, if there's room without it and he can read
// them. Otherwise nothing has changed.
pub spec fn is_rewritten(now: Letter, earlier: Letter, at: Int, typed: [u8]) -> Bool {
  if not 0 <= at < earlier.orders.size { return false }
  wanted = earlier.orders[..at] + orders_in(script.ink(typed)) + earlier.orders[at + 1..]
  now.orders == if can_be_sent(wanted) { wanted } else { earlier.orders }
}

// If a line is changed to `better`, that could have been written there from the start, and the
// letter would be the very same. This is only here to be proved.
pub fn change_leaves_no_trace(
  start: Letter,
  first_try: [u8],
  better: [u8],
  later: [u8],
) -> ProofOnly<Bool> {
  claim if succeeds { result }

  var changed = start, direct = start
  changed.write(first_try)
  if changed.orders.size != start.orders.size + 1 { return proof_only(true) }
  changed.write(later)
  spec below = orders_in(script.ink(later))
  changed.rewrite(start.orders.size, better)

  spec above = start.orders + orders_in(script.ink(better))
  proof start_can_be_sent(above, below)
  direct.write(better) catch _ { return proof_only(false) }
  direct.write(later) catch _ { return proof_only(false) }
  proof_only(identical(changed, direct))
}

spec fn can_be_sent(orders: [Order]) -> Bool {
  orders.size <= 4
    and things_on(orders) <= 6
    and vowels_on(orders) <= 3
    and every order in orders { grammar.is_readable(order) }
}

spec fn things_on(orders: [Order]) -> Int { orders.sum(order => order.things.size) }

spec fn vowels_on(orders: [Order]) -> Int {
  orders.sum(order => script.vowels_in(grammar.page_of(order)))
}

// The orders that a line leaves standing.
spec fn all_but(orders: [Order], replacing: Size?) -> [Order] {
  if replacing is some(at) and at < orders.size { orders[..at] + orders[at + 1..] } else { orders }
}

spec fn has_true_numbers(
  shortage: Shortage,
  written: [Order],
  line: [Order],
  replacing: Size?,
) -> Bool {
  shortage.needed == vowels_on(line)
    and shortage.left == 3 - vowels_on(written)
    and vowels_offered(shortage) == 3 - vowels_on(all_but(written, replacing))
    and shortage.replaced?.at == replacing
}

// All the vowels that a refusal says the line could have used.
spec fn vowels_offered(shortage: Shortage) -> Int {
  shortage.left + (shortage.replaced?.vowels else 0)
}

spec fn capital_vowels_in(typed: [u8]) -> Int {
  typed.count(key => key is 'A' | 'E' | 'I' | 'O' | 'U')
}
