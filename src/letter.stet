// The player's letter. It holds only the marks on the page, and nothing of what was meant.
import ./grammar { Order }
import ./script

pub const max_orders = 4

pub type Letter { pub readonly orders: List<Order> = [] }
  claim @orders.size <= 4
  claim @orders.sum(order => script.count_vowels(order.text())) <= 3
  claim every order in @orders { grammar.is_readable(order) }

pub type Refusal = unreadable(Order) | too_many_orders | too_many_vowels(needed: Int, left: Int)

pub fn Letter.new() -> Letter { Letter {} }

pub fn Letter.vowels_left(self) -> Int {
  script.vowel_allowance - @orders.sum(order => script.count_vowels(order.text()))
}

// Adds all the orders on a typed line, or else none of them.
pub fn Letter.write(edit self, typed: [u8]) {
  claim if fails { identical(self, old self) }

  var longer = self
  for order in orders_in(script.ink(typed).utf8_lossy()) { longer.add(order) }
  self = longer
}

fn orders_in(marks: Str) -> List<Order> {
  marks.split_in(ascii_set(".,;!")).filter(part => not part.is_blank()).map(part => Order(part))
}

fn Letter.add(edit self, take order: Order) {
  if @orders.size == max_orders { fail Refusal.too_many_orders }

  needed = script.count_vowels(order.text())
  if needed > @vowels_left() { fail Refusal.too_many_vowels(needed, @vowels_left()) }
  if grammar.readings(order).is_empty() { fail Refusal.unreadable(order) }

  @orders.push(order)
}

// Strikes out the last order, and returns it.
pub fn Letter.strike(edit self) -> Order? { @orders.pop() }
