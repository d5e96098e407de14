// A slow, plain steward, written from the `help` page and NOTES.md. It shares only the tables of
// verbs and things with the real one, so that one slip can't change both.
import ./lexicon { Thing, Verb }

// Every way to write the text, with each of its vowels either kept or dropped.
pub fn ways_to_write(text: Str) -> List<Text> {
  var ways: List<Text> = [""]
  for letter in text.chars {
    kept = ways.map(way => "{way}{letter}")
    ways = if "aeiou".contains("{letter}") { ways + kept } else { kept }
  }

  ways
}

// A noun, and the small words that may stand before it.
pub data Name { thing: Thing, noun: Text, small_words: List<Text> }

pub const names: List<Name> = Thing.all.flat_map(thing => names_of(thing))

fn names_of(thing: Thing) -> List<Name> {
  plural = thing.plural else return [
    Name { thing, noun: thing.name, small_words: ["the", "my", "our", "this", "that", "some"] },
  ]

  [
    Name { thing, noun: thing.name, small_words: ["the", "my", "our", "this", "that", "one"] },
    Name { thing, noun: plural, small_words: ["the", "my", "our", "these", "some"] },
  ]
}

// The ways to write each word that he knows.
const spellings: Map<Text, List<Text>> = Map.of(
  Verb.all.map(verb => copy verb.name) + names.flat_map(name => name.small_words + [name.noun]),
  word => (copy word, ways_to_write(word)),
)

pub data Sentence { verb: Verb, thing: Thing, noun: Text, text: Text }

// Every sentence that the marks are a way to write.
pub fn sentences(marks: Str) -> List<Sentence> {
  words = marks.words().map(word => copy word)
  var found = List<Sentence>()
  if words.size < 2 or words.size > 3 { return found }

  for verb in Verb.all.filter(verb => spellings[verb.name].has(words[0])) {
    for name in names.filter(name => spellings[name.noun].has(words[words.size - 1])) {
      gaps: List<Text> = if words.size == 2 {
        [" "]
      } else {
        name.small_words.filter(small => spellings[small].has(words[1])).map(small => " {small} ")
      }

      for gap in gaps {
        text = "{verb.name}{gap}{name.noun}"
        found.push(Sentence { verb, thing: name.thing, noun: name.noun, text })
      }
    }
  }

  found
}
