// A slow, plain steward, written from the `help` page and NOTES.md. It shares only the tables of
// verbs and things with the real one, so that one slip can't change both.
import random
import ./lexicon { Thing, Verb }
import ./steward { Circumstances }

// Every way to write the text, with each of its vowels either kept or dropped.
pub fn ways_to_write(text: Str) -> List<Text> {
  var ways: List<Text> = [""]
  for letter in text.chars {
    kept = ways.map(way => "{way}{letter}")
    ways = if "aeiou".contains("{letter}") { ways + kept } else { kept }
  }

  ways
}

// A noun, and the small words that may stand before it.
pub data Name { thing: Thing, noun: Text, small_words: List<Text> }

pub const names: List<Name> = Thing.all.flat_map(thing => names_of(thing))

fn names_of(thing: Thing) -> List<Name> {
  plural = thing.plural else return [
    Name { thing, noun: thing.name, small_words: ["the", "my", "our", "this", "that", "some"] },
  ]

  [
    Name { thing, noun: thing.name, small_words: ["the", "my", "our", "this", "that", "one"] },
    Name { thing, noun: plural, small_words: ["the", "my", "our", "these", "some"] },
  ]
}

const small_words: List<Text> = Set.of(names.flat_map(name => name.small_words)).keys()

fn draw_phrase(edit rng: random.Rng, among: [Name]) -> Text {
  name = among[rng.below(among.size)]
  small = name.small_words.get(rng.below(8)) else return name.noun
  "{small} {name.noun}"
}

// Any sentence of one thing that he knows, in plain English.
pub fn draw_sentence(edit rng: random.Rng) -> Text {
  "{Verb.all[rng.below(Verb.all.size)].name} {draw_phrase(edit rng, names)}"
}

// A verb and its list. The nouns are often neighbors in the table, where look-alikes stand
// together, so they compete for things, and may name one twice.
pub fn draw_list(edit rng: random.Rng, things: Int) -> Text {
  first = rng.below(names.size - 12)
  among = if rng.below(2) == 0 { names[first..first + 12] } else { names[..] }
  var text = "{Verb.all[rng.below(Verb.all.size)].name} {draw_phrase(edit rng, among)}"
  for _ in 1..things {
    text.add([", ", " and ", ", and "][rng.below(3)])
    text.add(draw_phrase(edit rng, among))
  }

  text
}

// The ways to write each word that he knows.
const spellings: Map<Text, List<Text>> = Map.of(
  Verb.all.map(verb => copy verb.name) + names.flat_map(name => name.small_words + [name.noun]),
  word => (copy word, ways_to_write(word)),
)

// `in_full` counts the verb and the nouns that the marks spell out.
pub data Sentence { verb: Verb, things: List<Thing>, in_full: Int, text: Text }

// Every sentence that the marks are a way to write, whether or not it names a thing twice.
fn loose_sentences(marks: Str) -> List<Sentence> {
  // Either way to write "and" becomes a word that no marks can be, as they have no capitals.
  plain = marks.words().map(word => if is_and(word) { "AND" } else { word }).join(" ")
  opening = if plain.starts_with("AND ") { "and " } else { "" }
  (first, some(rest)) = plain.trim_prefix("AND ").cut(' ') else return []
  if rest.starts_with("AND ") { return [] }  // The verb's own part has no thing.

  var found = Verb.all.filter(verb => spellings[verb.name].has(copy first)).map(verb => Sentence {
    verb,
    things: [],
    in_full: Int(first == verb.name),
    text: "{opening}{verb.name}",
  })

  for at, stretch in rest.split_text(", ") {
    opens_with_and = stretch.starts_with("AND ")
    for place, part in stretch.trim_prefix("AND ").split_text(" AND ") {
      comma = if at > 0 and place == 0 { "," } else { "" }
      gap = if place > 0 or opens_with_and { "{comma} and " } else { "{comma} " }
      found = with_each_phrase(found, gap, part.words().map(word => copy word))
    }
  }

  found
}

// Each sentence so far, followed by each thing that the words are a way to write.
fn with_each_phrase(found: [Sentence], gap: Str, words: [Text]) -> List<Sentence> {
  var longer = List<Sentence>()
  for name in names.filter(name => spellings[name.noun].has(words[words.size - 1])) {
    phrases: List<Text> = match words.size {
      1 => [name.noun]
      2 => name.small_words
        .filter(small => spellings[small].has(words[0]))
        .map(small => "{small} {name.noun}")
      else => []
    }

    for phrase in phrases {
      longer.append(found.map(start => Sentence {
        verb: start.verb,
        things: start.things + [name.thing],
        in_full: start.in_full + Int(words.last() == name.noun),
        text: "{start.text}{gap}{phrase}",
      }))
    }
  }

  longer
}

// Every sentence that the marks are a way to write.
pub fn sentences(marks: Str) -> List<Sentence> {
  loose_sentences(marks).filter(sentence => Set.of(sentence.things).size == sentence.things.size)
}

pub data Scored { sentence: Sentence, sense: Int, season: Int, mind: Int }

pub fn Scored.total(self) -> Int { @sense + @season + @mind }

fn scored(reader: Circumstances, sentence: Sentence) -> Scored {
  var found = Scored { sentence, sense: 0, season: 0, mind: 0 }
  if sentence.verb.season == reader.season { found.season += 2 }
  found.mind += reader.thoughts.get(:verb(sentence.verb)) else 0
  for thing in sentence.things {
    if sentence.verb.suits.has(thing.kind) { found.sense += 3 }
    if thing.season == reader.season { found.season += 2 }
    found.mind += reader.thoughts.get(:thing(thing)) else 0
  }

  found
}

// His best reading, and the best that would have him do something else.
pub fn top_two(reader: Circumstances, marks: Str) -> (Scored, Scored?) {
  ranked = sentences(marks)
    .map(sentence => scored(reader, sentence))
    .sorted_by(one => (-one.sentence.in_full, -one.total(), one.sentence.text[..]))

  best = ranked[0].sentence
  (
    ranked[0],
    ranked.first_where(
      one => one.sentence.verb != best.verb or Set.of(one.sentence.things) != Set.of(best.things)
    ),
  )
}

fn is_and(word: Str) -> Bool { ways_to_write("and").has(copy word) }

fn is_list_item(part: [Text]) -> Bool {
  words = part.filter(word => not is_and(word))
  words.size == 1 or (words.size == 2 and small_words.any(small => spellings[small].has(words[0])))
}

// The words and stops of a typed line, as they reach the page, with a "." at the end. The only
// white space it knows is ASCII.
fn tokens_on(line: Str) -> List<Text> {
  var spaced = ""
  for char in "{line}.".chars {
    match char {
      'a' | 'e' | 'i' | 'o' | 'u' => {}
      '.' | ';' | '!' => spaced.add(" . ")
      ',' => spaced.add(" , ")
      else => spaced.push_char(char.lower_ascii())
    }
  }

  spaced.words().map(word => copy word)
}

// The orders on a typed line, as they stand on the page.
pub fn orders_on(line: Str) -> List<Text> {
  var orders = List<Text>(), part = List<Text>(), can_join = false, gap = " "
  for token in tokens_on(line) {
    if (token == "." or token == "," or is_and(token)) and not part.is_empty() {
      if can_join and is_list_item(part) {
        orders[orders.size - 1].add(gap + part.join(" "))
      } else {
        orders.push(part.join(" "))
      }

      part.clear()
      can_join = true
      gap = " "
    }

    match token {
      "." => can_join = false
      "," => gap = ", "
      else => part.push(token)
    }
  }

  orders
}

// A part begins each order, and follows each comma. So does each other "and".
pub fn count_things(orders: [Text]) -> Int {
  orders.sum(order => order.split_text(", ")
    .sum(stretch => { 1 + stretch.words().list()[1..].count(word => is_and(word)) }))
}

pub fn count_vowels(text: Str) -> Int { text.bytes.count(letter => "aeiouAEIOU".has(letter)) }

pub type Fault = no_room | no_things | no_vowels | no_reading | repeated

// What's wrong with the first order that the letter can't take.
pub fn first_fault(orders: [Text]) -> Fault? {
  for at, order in orders {
    if at >= 4 { return :no_room }
    if count_things(orders[..at + 1]) > 6 { return :no_things }
    if count_vowels(orders[..at + 1].join(" ")) > 3 { return :no_vowels }
    if sentences(order).is_empty() {
      return if loose_sentences(order).is_empty() { :no_reading } else { :repeated }
    }
  }

  none
}

pub fn is_good_letter(orders: [Text]) -> Bool { first_fault(orders) is none }

// A line of a few orders, some with lists, untidily typed, with some capitals and now and then a
// stray mark.
pub fn draw_line(edit rng: random.Rng) -> Text {
  gaps = [" ", " ", "  ", "\t", " a "]
  stops = [", ", ".", " ; ", "!", ",, e.", " and ", ", And ", ". and "]
  strays = ["z", "?", "ö", " ", ",", "3", " and ", ";"]
  var line = ""
  for at in 0..1 + rng.below(3) {
    if at > 0 { line.add(stops[rng.below(stops.size)]) }
    things = if rng.below(3) == 0 { 2 + rng.below(3) } else { 1 }
    for letter in draw_list(edit rng, things).bytes {
      match rng.below(100) {
        _ if letter == ' ' => line.add(gaps[rng.below(gaps.size)])
        0 => line.add(strays[rng.below(strays.size)])
        1..=20 => line.push_char(Char(letter.upper_ascii()))
        else => line.push_char(Char(letter))
      }
    }
  }

  line
}
