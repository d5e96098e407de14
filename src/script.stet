// The script of bare consonants: what reaches the page, and which words the marks could stand for.

// How many vowels can be smuggled into one letter.
pub const vowel_allowance = 3

// Y is a consonant in this script.
pub fn is_vowel(letter: u8) -> Bool { letter is 'a' | 'e' | 'i' | 'o' | 'u' }

pub fn count_vowels(marks: Str) -> Size {
  claim result == vowels_in(marks)

  marks.bytes.count(letter => is_vowel(letter))
}

// Returns what reaches the page. Small vowels fade, and capital ones are smuggled through.
pub fn ink(typed: [u8]) -> List<u8> {
  claim result == marks_of(typed)

  typed.filter(letter => not is_vowel(letter)).map(letter => letter.lower_ascii())
}

// Whether the word can be made from the marks by adding vowels, and in no other way.
pub fn fits(marks: [u8], word: [u8]) -> Bool {
  claim result == adds_only_vowels(marks, word)
  claim result == is_faithful(marks, word) by {
    adding_vowels_is_faithful(marks, word)
    faithful_adds_only_vowels(marks, word)
  }

  var used = 0
  for at, letter in word {
    invariant adds_only_vowels(marks, word) == adds_only_vowels(marks[used..], word[at..])

    if used < marks.size and marks[used] == letter {
      used += 1
    } else if not is_vowel(letter) {
      return false
    }
  }

  used == marks.size
}

spec fn adds_only_vowels(marks: [u8], word: [u8]) -> Bool {
  if word.size == 0 { return marks.size == 0 }
  if marks.size > 0 and marks[0] == word[0] { return adds_only_vowels(marks[1..], word[1..]) }
  is_small_vowel(word[0]) and adds_only_vowels(marks, word[1..])
}

spec fn is_small_vowel(letter: u8) -> Bool {
  letter == 'a' or letter == 'e' or letter == 'i' or letter == 'o' or letter == 'u'
}

pub spec fn consonants(word: [u8]) -> [u8] { word.filter(letter => not is_small_vowel(letter)) }

// What's left of some typing once its small vowels are gone, in lower case.
pub spec fn marks_of(typed: [u8]) -> [u8] { consonants(typed).map(letter => letter.lower_ascii()) }

pub spec fn vowels_in(marks: [u8]) -> Int { marks.count(letter => is_small_vowel(letter)) }

// Whether the marks all appear in the word, in order, with the same consonants before each.
pub spec fn keeps_marks(marks: [u8], word: [u8]) -> Bool {
  if marks.size == 0 { return true }
  if word.size == 0 { return false }
  (marks[0] == word[0] and keeps_marks(marks[1..], word[1..]))
    or (is_small_vowel(word[0]) and keeps_marks(marks, word[1..]))
}

// The spec's promise about one word: exactly the consonants written, and every vowel supplied.
pub spec fn is_faithful(marks: [u8], word: [u8]) -> Bool {
  consonants(marks) == consonants(word) and keeps_marks(marks, word)
}

pub proof fn faithful_to_itself(marks: [u8]) {
  claim is_faithful(marks, marks)

  if marks.size > 0 { faithful_to_itself(marks[1..]) }
}

pub proof fn faithful_joins(marks: [u8], word: [u8], next_marks: [u8], next_word: [u8]) {
  require is_faithful(marks, word), is_faithful(next_marks, next_word)
  decreases word.size
  claim is_faithful(marks + next_marks, word + next_word)

  if word.size > 0 {
    if marks.size > 0 and marks[0] == word[0] and keeps_marks(marks[1..], word[1..]) {
      faithful_joins(marks[1..], word[1..], next_marks, next_word)
    } else {
      faithful_joins(marks, word[1..], next_marks, next_word)
    }
  }
}

proof fn adding_vowels_is_faithful(marks: [u8], word: [u8]) {
  claim if adds_only_vowels(marks, word) { is_faithful(marks, word) }

  if word.size > 0 {
    adding_vowels_is_faithful(marks, word[1..])
    if marks.size > 0 { adding_vowels_is_faithful(marks[1..], word[1..]) }
  }
}

// Matching each mark as early as it can be never misses a word that a later match would find.
proof fn faithful_adds_only_vowels(marks: [u8], word: [u8]) {
  claim if is_faithful(marks, word) { adds_only_vowels(marks, word) }

  if word.size > 0 {
    faithful_adds_only_vowels(marks, word[1..])
    if marks.size > 0 {
      faithful_adds_only_vowels(marks[1..], word[1..])
      first_vowel_can_fade(marks, word[1..])
    }
  }
}

proof fn first_vowel_can_fade(marks: [u8], word: [u8]) {
  claim if marks.size > 0 and is_small_vowel(marks[0]) and adds_only_vowels(marks, word) {
    adds_only_vowels(marks[1..], word)
  }

  if marks.size > 0 and word.size > 0 {
    first_vowel_can_fade(marks, word[1..])
    first_vowel_can_fade(marks[1..], word[1..])
  }
}
