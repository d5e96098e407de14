// An order is a verb and a noun, with or without a determiner between them. This module finds every
// such sentence that some marks could stand for.
import ./lexicon { Determiner, Noun, Thing, Verb }
import ./script

// One order as it stands on the page, word by word.
pub data Order { words: List<Text> }

pub fn Order.new(marks: Str) -> Order { Order { words: marks.words().map(word => copy word) } }

pub fn Order.text(self) -> Text { @words.join(" ") }

// What a reading tells the steward to do. "Mend the boat" and "mend my boats" are the same deed.
pub data Deed { verb: Verb, thing: Thing }

pub data Reading { verb: Verb, determiner: Determiner?, noun: Noun }

pub fn Reading.deed(self) -> Deed { Deed { verb: @verb, thing: @noun.thing } }

pub fn Reading.words(self) -> List<Text> {
  determiner = @determiner else return [@verb.name, @noun.text]
  [@verb.name, determiner.text, @noun.text]
}

pub fn Reading.text(self) -> Text { @words().join(" ") }

// Word for word, the reading has exactly the order's consonants, and all of its vowels.
pub spec fn restores(reading: Reading, order: Order) -> Bool {
  words = reading.words()
  words.size == order.words.size
    and every at in 0..words.size { script.is_faithful(order.words[at], words[at]) }
}

pub fn readings(order: Order) -> List<Reading> {
  claim every reading in result { restores(reading, order) }

  var found = List<Reading>()
  if order.words.size is not 2 | 3 { return found }

  for verb in Verb.all {
    if not script.fits(order.words[0], verb.name) { continue }

    for noun in lexicon.nouns {
      if not script.fits(order.words[order.words.size - 1], noun.text) { continue }
      if order.words.size == 2 {
        found.push(Reading { verb, determiner: none, noun })
      } else if determiner_for(order.words[1], noun) is some(determiner) {
        found.push(Reading { verb, determiner, noun })
      }
    }
  }

  found
}

fn determiner_for(marks: Str, noun: Noun) -> Determiner? {
  claim if result is some(determiner) { script.is_faithful(marks, determiner.text) }

  for determiner in Determiner.all {
    if script.fits(marks, determiner.text) and determiner.agrees_with.has(noun.number) {
      return determiner
    }
  }

  none
}
