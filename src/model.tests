// A slow, plain steward, written from the `help` page and NOTES.md. It shares only the tables of
// verbs and things with the real one, so that one slip can't change both.
import random
import ./lexicon { Thing, Verb }
import ./steward { Circumstances }

// Every way to write the text, with each of its vowels either kept or dropped.
pub fn ways_to_write(text: Str) -> List<Text> {
  var ways: List<Text> = [""]
  for letter in text.chars {
    kept = ways.map(way => "{way}{letter}")
    ways = if "aeiou".contains("{letter}") { ways + kept } else { kept }
  }

  ways
}

// A noun, and the small words that may stand before it.
pub data Name { thing: Thing, noun: Text, small_words: List<Text> }

pub const names: List<Name> = Thing.all.flat_map(thing => names_of(thing))

fn names_of(thing: Thing) -> List<Name> {
  plural = thing.plural else return [
    Name { thing, noun: thing.name, small_words: ["the", "my", "our", "this", "that", "some"] },
  ]

  [
    Name { thing, noun: thing.name, small_words: ["the", "my", "our", "this", "that", "one"] },
    Name { thing, noun: plural, small_words: ["the", "my", "our", "these", "some"] },
  ]
}

// Any sentence that he knows, in plain English.
pub fn draw_sentence(edit rng: random.Rng) -> Text {
  verb = Verb.all[rng.below(Verb.all.size)]
  name = names[rng.below(names.size)]
  small = name.small_words.get(rng.below(8)) else return "{verb.name} {name.noun}"
  "{verb.name} {small} {name.noun}"
}

// The ways to write each word that he knows.
const spellings: Map<Text, List<Text>> = Map.of(
  Verb.all.map(verb => copy verb.name) + names.flat_map(name => name.small_words + [name.noun]),
  word => (copy word, ways_to_write(word)),
)

pub data Sentence { verb: Verb, thing: Thing, noun: Text, text: Text }

// Every sentence that the marks are a way to write.
pub fn sentences(marks: Str) -> List<Sentence> {
  words = marks.words().map(word => copy word)
  var found = List<Sentence>()
  if words.size < 2 or words.size > 3 { return found }

  for verb in Verb.all.filter(verb => spellings[verb.name].has(words[0])) {
    for name in names.filter(name => spellings[name.noun].has(words[words.size - 1])) {
      gaps: List<Text> = if words.size == 2 {
        [" "]
      } else {
        name.small_words.filter(small => spellings[small].has(words[1])).map(small => " {small} ")
      }

      for gap in gaps {
        text = "{verb.name}{gap}{name.noun}"
        found.push(Sentence { verb, thing: name.thing, noun: name.noun, text })
      }
    }
  }

  found
}

pub data Scored { sentence: Sentence, in_full: Int, sense: Int, season: Int, mind: Int }

pub fn Scored.total(self) -> Int { @sense + @season + @mind }

fn scored(reader: Circumstances, marks: Str, sentence: Sentence) -> Scored {
  var found = Scored { sentence, in_full: 0, sense: 0, season: 0, mind: 0 }
  if marks.starts_with("{sentence.verb.name} ") { found.in_full += 1 }
  if marks.ends_with(" {sentence.noun}") { found.in_full += 1 }
  if sentence.verb.suits.has(sentence.thing.kind) { found.sense = 3 }
  if sentence.verb.season == reader.season { found.season += 2 }
  if sentence.thing.season == reader.season { found.season += 2 }
  for topic, weight in reader.thoughts {
    if topic == :verb(sentence.verb) or topic == :thing(sentence.thing) { found.mind += weight }
  }

  found
}

// His best reading, and the best that would have him do something else.
pub fn top_two(reader: Circumstances, marks: Str) -> (Scored, Scored?) {
  ranked = sentences(marks)
    .map(sentence => scored(reader, marks, sentence))
    .sorted_by(one => (-one.in_full, -one.total(), one.sentence.text[..]))

  best = ranked[0].sentence
  (
    ranked[0],
    ranked.first_where(one => one.sentence.verb != best.verb or one.sentence.thing != best.thing),
  )
}

// The orders on a typed line, as they reach the page. The only white space it knows is ASCII.
pub fn orders_on(line: Str) -> List<Text> {
  var orders = List<Text>(), order = ""
  for char in "{line}.".chars {
    match char {
      'a' | 'e' | 'i' | 'o' | 'u' => {}
      ' ' | '\t' => if order != "" and not order.ends_with(" ") { order.add(" ") }
      '.' | ',' | ';' | '!' => if order != "" { orders.push(replace(edit order, "").trim_end()) }
      else => order.push_char(char.lower_ascii())
    }
  }

  orders
}

pub fn count_vowels(text: Str) -> Int { text.bytes.count(letter => "aeiouAEIOU".has(letter)) }

pub fn is_good_letter(orders: [Text]) -> Bool {
  orders.size <= 4
    and count_vowels(orders.join(" ")) <= 3
    and orders.all(order => not sentences(order).is_empty())
}

pub type Fault = no_room | no_vowels | no_reading

// What's wrong with the first order that the letter can't take.
pub fn first_fault(orders: [Text]) -> Fault? {
  for at, order in orders {
    if at >= 4 { return :no_room }
    if count_vowels(orders[..at + 1].join(" ")) > 3 { return :no_vowels }
    if sentences(order).is_empty() { return :no_reading }
  }

  none
}

// A line of a few orders, untidily typed, with some capitals and now and then a stray mark.
pub fn draw_line(edit rng: random.Rng) -> Text {
  gaps = [" ", " ", "  ", "\t", " a "]
  stops = [", ", ".", " ; ", "!", ",, e."]
  strays = ["z", "?", "ö", " ", ",", "3"]
  var line = ""
  for at in 0..1 + rng.below(3) {
    if at > 0 { line.add(stops[rng.below(stops.size)]) }
    for letter in draw_sentence(edit rng).bytes {
      match rng.below(100) {
        _ if letter == ' ' => line.add(gaps[rng.below(gaps.size)])
        0 => line.add(strays[rng.below(strays.size)])
        1..=20 => line.push_char(Char(letter.upper_ascii()))
        else => line.push_char(Char(letter))
      }
    }
  }

  line
}
