// Why no stage of splitting a line loses a letter of the alphabet.
part of punctuation

proof fn splitting_keeps_a_to_z(marks: [u8], is_stop: fn(u8) -> Bool) {
  require every mark: u8 {
    if is_stop(mark) { mark < 'a' }
  }

  decreases marks.size
  claim marks.split_where(is_stop).flat_map(piece => a_to_z_in_marks(piece))
    == a_to_z_in_marks(marks)

  if marks.find_where(is_stop) is some(end) { splitting_keeps_a_to_z(marks[end + 1..], is_stop) }
}

proof fn orders_keep_a_to_z(runs: [List<Part>], orders: [Order]) {
  require orders.size == runs.size
  require every at, run in runs { grammar.is_made_of(orders[at], run) }
  decreases runs.size
  claim a_to_z_in_orders(orders) == a_to_z_in_parts(runs.flat_map(run => run))

  if runs.size > 0 {
    order_keeps_a_to_z(runs[0], orders[0])
    orders_keep_a_to_z(runs[1..], orders[1..])
  }
}

proof fn order_keeps_a_to_z(run: [Part], order: Order) {
  require grammar.is_made_of(order, run)
  claim a_to_z_in_words(order.verb.words) + a_to_z_in_parts(order.things) == a_to_z_in_parts(run)

  prove a_to_z_in_parts(run) == a_to_z_in_words(run[0].words) + a_to_z_in_parts(run[1..])
  prove a_to_z_in_parts(order.things)
    == a_to_z_in_words(order.things[0].words) + a_to_z_in_parts(order.things[1..])
}

proof fn runs_keep_a_to_z(runs: [List<Text>]) {
  decreases runs.size
  claim runs.flat_map(run => a_to_z_in_words(run)) == a_to_z_in_words(runs.flat_map(run => run))

  if runs.size > 0 { runs_keep_a_to_z(runs[1..]) }
}

proof fn blank_words_have_no_a_to_z(words: [Text]) {
  decreases words.size
  claim if is_all_blank(words) { a_to_z_in_words(words).is_empty() }

  if words.size > 0 and is_all_blank(words) { blank_words_have_no_a_to_z(words[1..]) }
}

proof fn stretch_keeps_a_to_z(stretch: [u8]) {
  claim stretch.utf8_lossy().word_list().flat_map(word => a_to_z_in_marks(word))
    == a_to_z_in_marks(stretch)
  claim if is_blank(stretch.utf8_lossy()) { a_to_z_in_marks(stretch).is_empty() }

  text = stretch.utf8_lossy()
  decoding_keeps_a_to_z(stretch)
  words_keep_a_to_z(text)
  if is_blank(text) { blank_has_no_a_to_z(text) }
}

proof fn decoding_keeps_a_to_z(marks: [u8]) {
  decreases marks.size
  claim a_to_z_in_marks(marks.utf8_lossy()) == a_to_z_in_marks(marks)

  if marks.size > 0 {
    size = utf8_first_size(marks)
    utf8_lossy_step(marks)
    decoding_keeps_a_to_z(marks[size..])
  }
}

proof fn blank_has_no_a_to_z(text: [u8]) {
  require is_utf8(text), is_blank(text)
  decreases text.size
  claim a_to_z_in_marks(text).is_empty()

  if text.size > 0 {
    size = utf8_width(text[0])
    blank_has_no_a_to_z(text[size..])
  }
}

proof fn words_keep_a_to_z(text: [u8]) {
  decreases text.size
  claim text.word_list().flat_map(word => a_to_z_in_marks(word)) == a_to_z_in_marks(text)

  start = text.word_start(0)
  if start < text.size {
    end = text.word_end(start + 1)
    words_keep_a_to_z(text[end..])
  }
}
