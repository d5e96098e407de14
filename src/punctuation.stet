// How the marks of one line fall into orders and their lists.
part proofs/punctuation

import ./grammar { Order, Part }
import ./lexicon { Determiner }
import ./script

pub fn orders_in(marks: [u8]) -> List<Order> {
  // However the line is split, no letter of the alphabet is lost, added or moved.
  claim letters_in(result) == letters(marks)

  marks
    .split_where(mark => mark is '.' | ';' | '!')
    .flat_map(sentence => orders_among(parts_of(sentence)))
}

// A list item joins the order before it, if there is one. Any other part begins a new order.
fn orders_among(take parts: List<Part>) -> List<Order> {
  cut_before(parts, part => not is_list_item(part)).map(run => Order(run))
}

fn is_list_item(part: Part) -> Bool {
  match part.without_and() {
    [_] => true
    [marks, _] => Determiner.all.any(small => script.fits(marks, small.text))
    else => false
  }
}

fn parts_of(sentence: [u8]) -> List<Part> {
  sentence.split_where(mark => mark == ',').flat_map(stretch => parts_between_commas(stretch))
}

// A sentence's first part counts as following a comma too. That never shows, as it begins an order.
fn parts_between_commas(stretch: [u8]) -> List<Part> {
  var parts = List<Part>()
  for words in take cut_before(words_in(stretch), word => grammar.is_and(word)) {
    if words.all(word => word.is_blank()) { continue }
    parts.push(Part { words, follows_comma: parts.is_empty() })
  }

  parts
}

// The words that a line has between its stops, whether or not he could read them.
pub fn words_on(marks: [u8]) -> List<Text> {
  marks.split_where(mark => mark is '.' | ',' | ';' | '!').flat_map(stretch => words_in(stretch))
}

// A stretch with nothing to see in it has no words.
fn words_in(stretch: [u8]) -> List<Text> {
  text = stretch.utf8_lossy()
  if text.is_blank() { [] } else { text.words().map(word => copy word) }
}

// Cuts the items into runs, with a new one at each item that `begins_run`.
fn cut_before<T>(take items: List<T>, begins_run: fn(T) -> Bool) -> List<List<T>> {
  var runs = List<List<T>>()
  for item in take items {
    if runs.is_empty() or begins_run(item) {
      runs.push([item])
    } else {
      runs[runs.size - 1].push(item)
    }
  }

  runs
}

spec fn is_blank(part: [u8]) -> Bool {
  every char in utf8_chars(part) { is_blank_char(char) }
}

pub spec fn letters(marks: [u8]) -> [u8] { marks.filter(mark => 'a' <= mark <= 'z') }

spec fn letters_of(part: Part) -> [u8] { part.words.flat_map(word => letters(word)) }

pub spec fn letters_in(orders: [Order]) -> [u8] {
  orders.flat_map(order => letters_of(order.verb) + order.things.flat_map(part => letters_of(part)))
}
