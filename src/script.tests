import ./model { ways_to_write }

test "boat, beet and bat all look alike" {
  word = each("boat", "beet", "bat")
  expect ink(word) == "bt".bytes
  expect fits("bt", word)
}

test "only capital vowels reach the page" {
  expect ink("Mend the bOat") == "mnd th bot".bytes
  expect ink("buy") == "by".bytes
  expect count_vowels("mnd th bot") == 1
}

test "a smuggled vowel keeps its place among the consonants" {
  expect fits("gte", "gate") and not fits("gte", "goat")
  expect fits("gat", "gate") and fits("gat", "goat")
  expect not fits("get", "gate")
  expect not fits("gaot", "goat")
  expect not fits("boot", "boat")
}

test "no consonant is added, dropped or moved" {
  expect not fits(each("b", "bts", "tb", "btt", ""), "boat")
}

fn short_words() -> List<Text> {
  var words: List<Text> = [""]
  for _ in 0..4 {
    words = [""] + words.flat_map(word => ["a", "o", "b", "t"].map(c => word + c))
  }

  words
}

test "marks fit a word just when they are a way to write it" {
  words = short_words()
  for word in words {
    ways = ways_to_write(word)
    for marks in words { expect fits(marks, word) == ways.has(marks) }
  }
}
