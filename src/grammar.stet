// An order is a verb and a list of nouns, each with or without a determiner. This module finds
// every such sentence that some marks could stand for.
part proofs/grammar

import ./lexicon { Determiner, Noun, Thing, Verb }
import ./script

pub fn is_and(marks: Str) -> Bool {
  claim result == script.is_faithful(marks, "and")

  marks == "nd" or marks == "and"
}

// Some words of an order, as they stand on the page. The first may be an "and".
pub data Part { words: List<Text>, follows_comma: Bool = false }

pub fn Part.has_and(self) -> Bool {
  claim result == (@words.size > 0 and script.is_faithful(@words[0], "and"))

  @words.first() is some(word) and is_and(word)
}

pub fn Part.without_and(self) -> [Text] {
  claim result == if @has_and() { @words[1..] } else { @words[..] }

  @words[Int(@has_and())..]
}

// One order as it stands on the page. Its first part is cut in two after the verb, so that the
// first thing is like any other.
pub data Order { verb: Part, things: List<Part> }

pub fn Order.new(parts: [Part]) -> Order {
  require not parts.is_empty()
  claim is_made_of(result, parts)

  words = parts[0].words
  end = min(words.size, Int(parts[0].has_and()) + 1)
  Order { verb: Part { words: words[..end] }, things: [Part { words: words[end..] }] + parts[1..] }
}

// The order has just these parts, with the first cut after its verb.
pub spec fn is_made_of(order: Order, parts: [Part]) -> Bool {
  parts.size > 0
    and order.things.size == parts.size
    and order.verb.words + order.things[0].words == parts[0].words
    and order.verb.without_and().size == min(parts[0].without_and().size, 1)
    and not order.things[0].follows_comma
    and order.things[1..] == parts[1..]
}

pub fn Order.text(self) -> Text {
  claim result == page_of(self)

  var text = @verb.words.join(" ")
  for part in @things {
    text.add(if part.follows_comma { ", " } else { " " })
    text.add(part.words.join(" "))
  }

  text
}

pub spec fn page_of(order: Order) -> [u8] {
  opaque

  order.verb.words.join(" ").bytes + page_of_list(order.things)
}

pub spec fn page_of_list(parts: [Part]) -> [u8] {
  parts.flat_map(part => gap(part.follows_comma) + part.words.join(" "))
}

pub spec fn gap(follows_comma: Bool) -> [u8] {
  if follows_comma { ", " } else { " " }
}

// What a reading tells the steward to do with one thing. "Mend the boat" and "mend my boats" are
// the same deed.
pub data Deed { verb: Verb, thing: Thing }

// A deed, with its thing named as he read it.
pub data Task { verb: Verb, noun: Noun }

pub fn Task.deed(self) -> Deed {
  claim result.verb == @verb and result.thing == @noun.thing

  Deed { verb: @verb, thing: @noun.thing }
}

// How a reading names one thing.
pub data Phrase { follows_comma: Bool, has_and: Bool, determiner: Determiner?, noun: Noun }

pub data Reading { has_and: Bool, verb: Verb, phrases: List<Phrase> }

pub fn Reading.tasks(self) -> List<Task> {
  claim result.size == @phrases.size
  claim every at, task in result { task.verb == @verb and task.noun == @phrases[at].noun }

  @phrases.map(phrase => Task { verb: @verb, noun: phrase.noun })
}

pub fn Reading.text(self) -> Text {
  claim result == sentence_of(self)

  var text: Text = if @has_and { "and {@verb.name}" } else { @verb.name }
  for phrase in @phrases {
    text.add(if phrase.follows_comma { ", " } else { " " })
    if phrase.has_and { text.add("and ") }
    if phrase.determiner is some(determiner) { text.add("{determiner.text} ") }
    text.add(phrase.noun.text)
  }

  text
}

pub spec fn sentence_of(reading: Reading) -> [u8] {
  opaque

  conjunction(reading.has_and) + reading.verb.name + wording_of_list(reading.phrases)
}

spec fn wording_of_list(phrases: [Phrase]) -> [u8] {
  phrases.flat_map(
    phrase => gap(phrase.follows_comma) + conjunction(phrase.has_and) + wording_of(phrase)
  )
}

spec fn conjunction(has_and: Bool) -> [u8] {
  if has_and { "and " } else { "" }
}

spec fn wording_of(phrase: Phrase) -> [u8] {
  determiner = phrase.determiner else return phrase.noun.text
  determiner.text.bytes + " " + phrase.noun.text
}

// The noun is one that he knows, and any determiner agrees with it.
pub spec fn is_grammatical(phrase: Phrase) -> Bool {
  lexicon.nouns.has(phrase.noun)
    and if phrase.determiner is some(determiner) { determiner.agrees_with.has(phrase.noun.number) }
}

// Word for word, the phrase has exactly the part's consonants, and all of its vowels.
pub spec fn restores(phrase: Phrase, part: Part) -> Bool {
  words = part.without_and()
  phrase.follows_comma == part.follows_comma
    and phrase.has_and == part.has_and()
    and words.size == (if phrase.determiner is none { 1 } else { 2 })
    and script.is_faithful(words[words.size - 1], phrase.noun.text)
    and if phrase.determiner is some(determiner) { script.is_faithful(words[0], determiner.text) }
}

pub spec fn could_name(part: Part, phrase: Phrase) -> Bool {
  opaque

  is_grammatical(phrase) and restores(phrase, part)
}

// There's a phrase for each part, and no thing comes twice.
pub spec fn could_list(parts: [Part], phrases: [Phrase]) -> Bool {
  phrases.size == parts.size
    and (every at, phrase in phrases { could_name(parts[at], phrase) })
    and every at, phrase in phrases {
      every earlier in 0..at { phrases[earlier].noun.thing != phrase.noun.thing }
    }
}

pub spec fn could_mean(order: Order, reading: Reading) -> Bool {
  reading.has_and == order.verb.has_and()
    and order.verb.without_and() is [marks]
    and script.is_faithful(marks, reading.verb.name)
    and could_list(order.things, reading.phrases)
}

// Taken whole, with its commas and each "and", the sentence that he shows has exactly the
// consonants of the order that the page shows, and all of its vowels.
pub proof fn sentence_is_faithful(order: Order, reading: Reading) {
  require could_mean(order, reading)
  claim script.is_faithful(page_of(order), sentence_of(reading))

  opening = conjunction(reading.has_and) + reading.verb.name
  and_is_faithful(order.verb, reading.verb.name)
  list_is_faithful(order.things, reading.phrases)
  script.faithful_joins(
    order.verb.words.join(" "),
    opening,
    page_of_list(order.things),
    wording_of_list(reading.phrases),
  )
}

pub spec fn is_readable(order: Order) -> Bool {
  any reading: Reading { could_mean(order, reading) }
}

pub fn readings(order: Order) -> List<Reading> {
  // He finds every sentence that the marks could mean, and no other.
  claim every reading in result { could_mean(order, reading) }
  claim every reading: Reading {
    if could_mean(order, reading) { result.has(reading) }
  }

  claim result.is_empty() == not is_readable(order)

  verbs = verbs_for(order.verb)
  if verbs.is_empty() { return [] }

  has_and = order.verb.has_and()
  lists = lists_for(order.things)
  var found = List<Reading>()
  for at, verb in verbs {
    invariant every reading: Reading {
      if reading.has_and == has_and
          and verbs[..at].has(reading.verb)
          and lists.has(reading.phrases) {
        found.has(reading)
      }
    }

    found.append(lists.map(phrases => Reading { has_and, verb, phrases }))
  }

  found
}

pub fn verbs_for(part: Part) -> List<Verb> {
  claim every verb: Verb {
    result.has(verb) == (part.without_and() is [marks] and script.is_faithful(marks, verb.name))
  }

  [marks] = part.without_and() else return []
  Verb.all.filter(verb => script.fits(marks, verb.name))
}

// Every way to read each part as a different thing.
fn lists_for(parts: [Part]) -> List<List<Phrase>> {
  claim every list: List<Phrase> { result.has(list) == could_list(parts, list) }

  var lists: List<List<Phrase>> = [[]]
  for at, part in parts {
    // These are all the ways to read the parts so far, and no others.
    invariant every list: List<Phrase> { lists.has(list) == could_list(parts[..at], list) }

    lists = with_one_more(lists, phrases_for(part))
  }

  lists
}

// Each list, followed by each phrase whose thing it doesn't have yet.
fn with_one_more(lists: [List<Phrase>], phrases: [Phrase]) -> List<List<Phrase>> {
  claim every list: List<Phrase> { result.has(list) == is_one_more(list, lists, phrases) }

  var longer = List<List<Phrase>>()
  for list in lists {
    spec before = longer
    for phrases_done, phrase in phrases {
      invariant every other: List<Phrase> {
        longer.has(other)
          == (before.has(other) or is_one_more(other, [list], phrases[..phrases_done]))
      }

      if not list.any(earlier => earlier.noun.thing == phrase.noun.thing) {
        longer.push(list + [phrase])
      }
    }
  }

  longer
}

spec fn is_one_more(list: [Phrase], lists: [List<Phrase>], phrases: [Phrase]) -> Bool {
  last = list.last() else return false
  start = list[..list.size - 1]
  lists.has(start)
    and phrases.has(last)
    and not start.any(earlier => earlier.noun.thing == last.noun.thing)
}

// Every way to read one part as a thing.
pub fn phrases_for(part: Part) -> List<Phrase> {
  claim every phrase: Phrase { result.has(phrase) == could_name(part, phrase) }

  var found = List<Phrase>()
  words = part.without_and()
  if words.size is not 1 | 2 { return found }

  for nouns_done, noun in lexicon.nouns {
    invariant every phrase in found { is_grammatical(phrase) and restores(phrase, part) }
    invariant every phrase: Phrase {
      if restores(phrase, part)
          and is_grammatical(phrase)
          and lexicon.nouns[..nouns_done].has(phrase.noun) {
        found.has(phrase)
      }
    }

    if not script.fits(words[words.size - 1], noun.text) { continue }
    found.append(determiners_for(words, noun).map(determiner => Phrase {
      follows_comma: part.follows_comma,
      has_and: part.has_and(),
      determiner,
      noun,
    }))
  }

  found
}

// What could stand before this noun, which is the last of the words.
fn determiners_for(words: [Text], noun: Noun) -> List<Determiner?> {
  claim result.has(none) == (words.size != 2)
  claim every determiner: Determiner {
    result.has(determiner)
      == (words.size == 2
        and script.is_faithful(words[0], determiner.text)
        and determiner.agrees_with.has(noun.number))
  }

  [marks, _] = words else return [none]
  Determiner.all
    .filter(small => script.fits(marks, small.text) and small.agrees_with.has(noun.number))
    .map(small => some(small))
}
