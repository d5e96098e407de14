// Why faithful words make a faithful sentence.
part of grammar

proof fn list_is_faithful(parts: [Part], phrases: [Phrase]) {
  require phrases.size == parts.size
  require every at, phrase in phrases { could_name(parts[at], phrase) }
  decreases parts.size
  claim script.is_faithful(page_of_list(parts), wording_of_list(phrases))

  if parts.size > 0 {
    marks = gap(parts[0].follows_comma) + parts[0].words.join(" ")
    wording =
      gap(phrases[0].follows_comma) + conjunction(phrases[0].has_and) + wording_of(phrases[0])
    phrase_is_faithful(parts[0], phrases[0])
    list_is_faithful(parts[1..], phrases[1..])
    prove page_of_list(parts) == marks + page_of_list(parts[1..])
    prove wording_of_list(phrases) == wording + wording_of_list(phrases[1..])
    script.faithful_joins(marks, wording, page_of_list(parts[1..]), wording_of_list(phrases[1..]))
  }
}

proof fn phrase_is_faithful(part: Part, phrase: Phrase) {
  require could_name(part, phrase)
  claim script.is_faithful(
    gap(part.follows_comma) + part.words.join(" "),
    gap(phrase.follows_comma) + conjunction(phrase.has_and) + wording_of(phrase),
  )

  words = part.without_and()
  prove restores(phrase, part)
  if phrase.determiner is some(determiner) {
    spaced_is_faithful(words[0], determiner.text, words[1], phrase.noun.text)
    prove words.join(" ") == words[0].bytes + " " + words[1]
  }

  and_is_faithful(part, wording_of(phrase))
  space = gap(part.follows_comma)
  script.faithful_to_itself(space)
  script.faithful_joins(
    space,
    space,
    part.words.join(" "),
    conjunction(phrase.has_and) + wording_of(phrase),
  )
}

proof fn and_is_faithful(part: Part, wording: [u8]) {
  require part.without_and().size is 1 | 2
  require script.is_faithful(part.without_and().join(" "), wording)
  claim script.is_faithful(part.words.join(" "), conjunction(part.has_and()) + wording)

  if part.has_and() {
    rest = part.without_and().join(" ")
    spaced_is_faithful(part.words[0], "and", rest, wording)
  }
}

proof fn spaced_is_faithful(marks: [u8], word: [u8], next_marks: [u8], next_word: [u8]) {
  require script.is_faithful(marks, word), script.is_faithful(next_marks, next_word)
  claim script.is_faithful(marks + " " + next_marks, word + " " + next_word)

  script.faithful_joins(marks, word, " ", " ")
}
