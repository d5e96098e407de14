// How the marks of one line fall into orders and their lists.
part proofs/punctuation

import ./grammar { Order, Part }
import ./lexicon { Determiner }
import ./script

pub fn orders_in(marks: [u8]) -> List<Order> {
  claim result == marks
    .split_where(mark => is_full_stop(mark))
    .flat_map(sentence => orders_in_sentence(sentence))

  // However the line is split, no letter of the alphabet is lost, added or moved.
  claim a_to_z_in_orders(result) == a_to_z_in_marks(marks)

  sentences = marks.split_where(mark => ends_sentence(mark))
  prove sentences == marks.split_where(mark => is_full_stop(mark))
  proof splitting_keeps_a_to_z(marks, mark => is_full_stop(mark))

  var orders = List<Order>()
  for at, sentence in sentences {
    invariant a_to_z_in_orders(orders) == sentences[..at].flat_map(done => a_to_z_in_marks(done))

    orders.append(orders_in_sentence(sentence))
  }

  orders
}

fn ends_sentence(mark: u8) -> Bool {
  claim result == is_full_stop(mark)

  mark is '.' | ';' | '!'
}

spec fn is_full_stop(mark: u8) -> Bool { mark == '.' or mark == ';' or mark == '!' }

// A list item joins the order before it, if there is one. Any other part begins a new order.
fn orders_in_sentence(sentence: [u8]) -> List<Order> {
  claim a_to_z_in_orders(result) == a_to_z_in_marks(sentence)
  claim any runs: List<List<Part>> { falls_into(parts_of(sentence), runs, result) }

  runs = cut_before(parts_of(sentence), part => not is_list_item(part))
  orders = runs.map(run => Order(run))
  proof orders_keep_a_to_z(runs, orders)
  orders
}

// Each order is made of one run of the parts, which goes on for as long as there are list items.
spec fn falls_into(parts: [Part], runs: [List<Part>], orders: [Order]) -> Bool {
  runs.flat_map(run => run) == parts and orders.size == runs.size and every at, run in runs {
    grammar.is_made_of(orders[at], run)
      and (at == 0 or not could_be_item(run[0]))
      and every part in run[1..] { could_be_item(part) }
  }
}

spec fn could_be_item(part: Part) -> Bool {
  words = part.without_and()
  words.size == 1
    or (words.size == 2 and any small: Determiner { script.is_faithful(words[0], small.text) })
}

fn is_list_item(part: Part) -> Bool {
  claim result == could_be_item(part)

  match part.without_and() {
    [_] => true
    [marks, _] => Determiner.all.any(small => script.fits(marks, small.text))
    else => false
  }
}

fn parts_of(sentence: [u8]) -> List<Part> {
  claim result
    == sentence.split_where(mark => mark == ',').flat_map(stretch => parts_between_commas(stretch))
  claim a_to_z_in_parts(result) == a_to_z_in_marks(sentence)

  stretches = sentence.split_where(mark => mark == ',')
  proof splitting_keeps_a_to_z(sentence, mark => mark == ',')

  var parts = List<Part>()
  for at, stretch in stretches {
    invariant parts == stretches[..at].flat_map(done => parts_between_commas(done))
    invariant a_to_z_in_parts(parts) == stretches[..at].flat_map(done => a_to_z_in_marks(done))

    parts.append(parts_between_commas(stretch))
  }

  parts
}

// A sentence's first part counts as following a comma too. That never shows, as it begins an order.
fn parts_between_commas(stretch: [u8]) -> List<Part> {
  claim a_to_z_in_parts(result) == a_to_z_in_marks(stretch)
  claim every at, part in result { part.follows_comma == (at == 0) }

  // The words are cut before each "and" and nowhere else, and only blank runs of them are dropped.
  claim any runs: List<List<Text>> {
    is_cut_at_ands(words_in(stretch), runs)
      and result.map(part => part.words) == runs.filter(run => not is_all_blank(run))
  }

  runs = cut_before(words_in(stretch), word => grammar.is_and(word))
  prove is_cut_at_ands(words_in(stretch), runs)
  proof runs_keep_a_to_z(runs)

  spec all_runs = runs
  var parts = List<Part>()
  for at, words in take runs {
    invariant parts.map(part => part.words) == all_runs[..at].filter(run => not is_all_blank(run))
    invariant a_to_z_in_parts(parts) == all_runs[..at].flat_map(run => a_to_z_in_words(run))

    proof blank_words_have_no_a_to_z(words)
    if words.all(word => word.is_blank()) { continue }
    parts.push(Part { words, follows_comma: parts.is_empty() })
  }

  parts
}

spec fn is_cut_at_ands(words: [Text], runs: [List<Text>]) -> Bool {
  runs.flat_map(run => run) == words and every at, run in runs {
    run.size > 0
      and (at == 0 or script.is_faithful(run[0], "and"))
      and every word in run[1..] { not script.is_faithful(word, "and") }
  }
}

spec fn is_all_blank(words: [Text]) -> Bool {
  every word in words { is_blank(word) }
}

// The words that a line has between its stops, whether or not he could read them.
pub fn words_on(marks: [u8]) -> List<Text> {
  marks
    .split_where(mark => ends_sentence(mark) or mark == ',')
    .flat_map(stretch => words_in(stretch))
}

// A stretch with nothing to see in it has no words.
fn words_in(stretch: [u8]) -> List<Text> {
  claim result == if is_blank(stretch.utf8_lossy()) { [] } else { stretch.utf8_lossy().word_list() }
  claim a_to_z_in_words(result) == a_to_z_in_marks(stretch) by { stretch_keeps_a_to_z(stretch) }

  text = stretch.utf8_lossy()
  if text.is_blank() { [] } else { text.words().map(word => copy word) }
}

// Cuts the items into runs, with a new one at each item that `begins_run`.
fn cut_before<T>(take items: List<T>, begins_run: fn(T) -> Bool) -> List<List<T>> {
  claim result.flat_map(run => run) == old items
  claim every run in result { run.size > 0 and not run[1..].any(begins_run) }
  claim every at in 1..result.size { begins_run(result[at][0]) }

  var runs = List<List<T>>()
  for at, item in take items {
    invariant runs.flat_map(run => run) == (old items)[..at]
    invariant every run in runs { run.size > 0 and not run[1..].any(begins_run) }
    invariant every place in 1..runs.size { begins_run(runs[place][0]) }

    if runs.is_empty() or begins_run(item) {
      runs.push([item])
    } else {
      runs[runs.size - 1].push(item)
    }
  }

  runs
}

spec fn is_blank(text: [u8]) -> Bool {
  every char in utf8_chars(text) { is_blank_char(char) }
}

// What's left, in sequence, without the spaces, the stops and whatever else isn't from a to z.
pub spec fn a_to_z_in_marks(marks: [u8]) -> [u8] { marks.filter(mark => 'a' <= mark <= 'z') }

pub spec fn a_to_z_in_words(words: [Text]) -> [u8] { words.flat_map(word => a_to_z_in_marks(word)) }

pub spec fn a_to_z_in_parts(parts: [Part]) -> [u8] {
  parts.flat_map(part => a_to_z_in_words(part.words))
}

pub spec fn a_to_z_in_orders(orders: [Order]) -> [u8] {
  orders.flat_map(order => a_to_z_in_words(order.verb.words) + a_to_z_in_parts(order.things))
}
