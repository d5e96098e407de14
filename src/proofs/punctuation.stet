// Why no stage of splitting a line loses a letter.
part of punctuation

proof fn splitting_keeps_letters(marks: [u8], is_stop: fn(u8) -> Bool) {
  require every mark: u8 {
    if is_stop(mark) { mark < 'a' }
  }

  decreases marks.size
  claim marks.split_where(is_stop).flat_map(part => letters(part)) == letters(marks)

  if marks.find_where(is_stop) is some(end) { splitting_keeps_letters(marks[end + 1..], is_stop) }
}

proof fn orders_keep_letters(runs: [List<Part>], orders: [Order]) {
  require orders.size == runs.size
  require every at, run in runs { grammar.is_made_of(orders[at], run) }
  decreases runs.size
  claim letters_in(orders) == letters_among(runs.flat_map(run => run))

  if runs.size > 0 {
    order_keeps_letters(runs[0], orders[0])
    orders_keep_letters(runs[1..], orders[1..])
  }
}

proof fn order_keeps_letters(run: [Part], order: Order) {
  require grammar.is_made_of(order, run)
  claim letters_of(order.verb.words) + letters_among(order.things) == letters_among(run)

  prove letters_among(run) == letters_of(run[0].words) + letters_among(run[1..])
  prove letters_among(order.things)
    == letters_of(order.things[0].words) + letters_among(order.things[1..])
}

proof fn runs_keep_letters(runs: [List<Text>]) {
  decreases runs.size
  claim runs.flat_map(run => letters_of(run)) == letters_of(runs.flat_map(run => run))

  if runs.size > 0 { runs_keep_letters(runs[1..]) }
}

proof fn blank_words_have_no_letters(words: [Text]) {
  decreases words.size
  claim if is_all_blank(words) { letters_of(words).is_empty() }

  if words.size > 0 and is_all_blank(words) { blank_words_have_no_letters(words[1..]) }
}

proof fn part_keeps_letters(part: [u8]) {
  claim part.utf8_lossy().word_list().flat_map(word => letters(word)) == letters(part)
  claim if is_blank(part.utf8_lossy()) { letters(part).is_empty() }

  text = part.utf8_lossy()
  decoding_keeps_letters(part)
  words_keep_letters(text)
  if is_blank(text) { blank_has_no_letters(text) }
}

proof fn decoding_keeps_letters(marks: [u8]) {
  decreases marks.size
  claim letters(marks.utf8_lossy()) == letters(marks)

  if marks.size > 0 {
    size = utf8_first_size(marks)
    utf8_lossy_step(marks)
    decoding_keeps_letters(marks[size..])
  }
}

proof fn blank_has_no_letters(part: [u8]) {
  require is_utf8(part), is_blank(part)
  decreases part.size
  claim letters(part).is_empty()

  if part.size > 0 {
    size = utf8_width(part[0])
    blank_has_no_letters(part[size..])
  }
}

proof fn words_keep_letters(part: [u8]) {
  decreases part.size
  claim part.word_list().flat_map(word => letters(word)) == letters(part)

  start = part.word_start(0)
  if start < part.size {
    end = part.word_end(start + 1)
    words_keep_letters(part[end..])
  }
}
