// An order is a verb and a noun, with or without a determiner between them. This module finds every
// such sentence that some marks could stand for.
import ./lexicon { Determiner, Noun, Thing, Verb }
import ./script

// One order as it stands on the page, word by word.
pub data Order { words: List<Text> }

pub fn Order.new(marks: Str) -> Order {
  claim result.words == marks.word_list()

  Order { words: marks.words().map(word => copy word) }
}

pub fn Order.text(self) -> Text { @words.join(" ") }

// What a reading tells the steward to do. "Mend the boat" and "mend my boats" are the same deed.
pub data Deed { verb: Verb, thing: Thing }

pub data Reading { verb: Verb, determiner: Determiner?, noun: Noun }

pub fn Reading.deed(self) -> Deed {
  claim result.verb == @verb and result.thing == @noun.thing

  Deed { verb: @verb, thing: @noun.thing }
}

pub fn Reading.words(self) -> List<Text> {
  determiner = @determiner else return [@verb.name, @noun.text]
  [@verb.name, determiner.text, @noun.text]
}

pub fn Reading.text(self) -> Text {
  claim result == sentence_of(self)

  @words().join(" ")
}

pub spec fn sentence_of(reading: Reading) -> [u8] {
  verb = reading.verb.name.bytes
  determiner = reading.determiner else return verb + " " + reading.noun.text
  verb + " " + determiner.text + " " + reading.noun.text
}

// The noun is one that he knows, and any determiner agrees with it.
pub spec fn is_grammatical(reading: Reading) -> Bool {
  lexicon.nouns.has(reading.noun)
    and if reading.determiner is some(determiner) {
      determiner.agrees_with.has(reading.noun.number)
    }
}

// Word for word, the reading has exactly the order's consonants, and all of its vowels.
pub spec fn restores(reading: Reading, order: Order) -> Bool {
  words = order.words
  words.size == (if reading.determiner is none { 2 } else { 3 })
    and script.is_faithful(words[0], reading.verb.name)
    and script.is_faithful(words[words.size - 1], reading.noun.text)
    and if reading.determiner is some(determiner) { script.is_faithful(words[1], determiner.text) }
}

pub spec fn could_mean(order: Order, reading: Reading) -> Bool {
  is_grammatical(reading) and restores(reading, order)
}

pub spec fn is_readable(order: Order) -> Bool {
  any reading: Reading { could_mean(order, reading) }
}

pub fn readings(order: Order) -> List<Reading> {
  // He finds every sentence that the marks could mean, and no other.
  claim every reading in result { could_mean(order, reading) }
  claim every reading: Reading {
    if could_mean(order, reading) { result.has(reading) }
  }

  claim result.is_empty() == not is_readable(order)

  var found = List<Reading>()
  if order.words.size is not 2 | 3 { return found }

  for verbs_done, verb in Verb.all {
    invariant every reading: Reading {
      if could_mean(order, reading) and Verb.all[..verbs_done].has(reading.verb) {
        found.has(reading)
      }
    }

    if not script.fits(order.words[0], verb.name) { continue }

    spec earlier = found
    for nouns_done, noun in lexicon.nouns {
      invariant every reading in earlier { found.has(reading) }
      invariant every reading: Reading {
        if could_mean(order, reading)
            and reading.verb == verb
            and lexicon.nouns[..nouns_done].has(reading.noun) {
          found.has(reading)
        }
      }

      if not script.fits(order.words[order.words.size - 1], noun.text) { continue }
      found.append(determiners_for(order, noun)
        .map(determiner => Reading { verb, determiner, noun }))
    }
  }

  found
}

// What could stand between the verb and this noun.
fn determiners_for(order: Order, noun: Noun) -> List<Determiner?> {
  claim result.has(none) == (order.words.size != 3)
  claim every determiner: Determiner {
    result.has(determiner)
      == (order.words.size == 3
        and script.is_faithful(order.words[1], determiner.text)
        and determiner.agrees_with.has(noun.number))
  }

  [_, marks, _] = order.words else return [none]
  Determiner.all
    .filter(small => script.fits(marks, small.text) and small.agrees_with.has(noun.number))
    .map(small => some(small))
}
