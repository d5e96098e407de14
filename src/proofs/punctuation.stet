// Why no stage of splitting a line loses a letter.
part of punctuation

proof fn part_keeps_letters(part: [u8]) {
  claim part.utf8_lossy().word_list().flat_map(word => letters(word)) == letters(part)
  claim if is_blank(part.utf8_lossy()) { letters(part).is_empty() }

  text = part.utf8_lossy()
  decoding_keeps_letters(part)
  words_keep_letters(text)
  if is_blank(text) { blank_has_no_letters(text) }
}

proof fn decoding_keeps_letters(marks: [u8]) {
  decreases marks.size
  claim letters(marks.utf8_lossy()) == letters(marks)

  if marks.size > 0 {
    size = utf8_first_size(marks)
    utf8_lossy_step(marks)
    decoding_keeps_letters(marks[size..])
  }
}

proof fn blank_has_no_letters(part: [u8]) {
  require is_utf8(part), is_blank(part)
  decreases part.size
  claim letters(part).is_empty()

  if part.size > 0 {
    size = utf8_width(part[0])
    blank_has_no_letters(part[size..])
  }
}

proof fn words_keep_letters(part: [u8]) {
  decreases part.size
  claim part.word_list().flat_map(word => letters(word)) == letters(part)

  start = part.word_start(0)
  if start < part.size {
    end = part.word_end(start + 1)
    words_keep_letters(part[end..])
  }
}
