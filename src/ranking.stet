// The ranking that the `help` page promises, for the steward's claims. Its numbers are written out
// again on purpose, so that a slip in his weights can't change the promise too.
part of steward

// The best reading is one that the marks could mean, and no other outranks it.
pub spec fn has_best(found: Interpretation, reader: Circumstances) -> Bool {
  Interpretation { order, best, .. } = found
  could_mean(order, best.reading)
    and is_appeal_of(best.appeal, reader, order, best.reading)
    and every other: Reading {
      if could_mean(order, other) { not outranks(reader, order, other, best.reading) }
    }
}

// The second-best is the best of those with another verb or other things, and is missing only if
// there are none.
pub spec fn has_runner_up(found: Interpretation, reader: Circumstances) -> Bool {
  second = found.second else return every other: Reading { not is_rival(other, found) }
  is_rival(second.reading, found)
    and is_appeal_of(second.appeal, reader, found.order, second.reading)
    and every other: Reading {
      if is_rival(other, found) { not outranks(reader, found.order, other, second.reading) }
    }
}

spec fn is_rival(reading: Reading, found: Interpretation) -> Bool {
  could_mean(found.order, reading) and differs(reading, found.best.reading)
}

spec fn differs(a: Reading, b: Reading) -> Bool {
  opaque

  a.verb != b.verb or any thing: Thing { names(a, thing) != names(b, thing) }
}

spec fn names(reading: Reading, thing: Thing) -> Bool {
  any phrase in reading.phrases { phrase.noun.thing == thing }
}

// Words that are spelled out come first, then the score, and then the alphabet.
spec fn outranks(reader: Circumstances, order: Order, a: Reading, b: Reading) -> Bool {
  if words_in_full(order, a) != words_in_full(order, b) {
    words_in_full(order, a) > words_in_full(order, b)
  } else if score(reader, a) != score(reader, b) {
    score(reader, a) > score(reader, b)
  } else {
    sentence_of(a) < sentence_of(b)
  }
}

spec fn is_appeal_of(
  appeal: Appeal,
  reader: Circumstances,
  order: Order,
  reading: Reading,
) -> Bool {
  appeal.spelled_out == words_in_full(order, reading)
    and appeal.sense == sense_points(reading)
    and appeal.season == season_points(reader, reading)
    and appeal.mind == mind_points(reader, reading)
}

spec fn words_in_full(order: Order, reading: Reading) -> Int {
  Int(order.verb.words.last() == reading.verb.name)
    + range_list(0, reading.phrases.size).count(at => is_in_full(order, reading, at))
}

spec fn is_in_full(order: Order, reading: Reading, at: Int) -> Bool {
  order.things.get(at) is some(part)
    and reading.phrases.get(at) is some(phrase)
    and part.words.last() == phrase.noun.text
}

spec fn score(reader: Circumstances, reading: Reading) -> Int {
  sense_points(reading) + season_points(reader, reading) + mind_points(reader, reading)
}

spec fn sense_points(reading: Reading) -> Int {
  3 * reading.phrases.count(phrase => reading.verb.suits.has(phrase.noun.thing.kind))
}

spec fn season_points(reader: Circumstances, reading: Reading) -> Int {
  2 * Int(reading.verb.season == reader.season)
    + 2 * reading.phrases.count(phrase => phrase.noun.thing.season == reader.season)
}

spec fn mind_points(reader: Circumstances, reading: Reading) -> Int {
  (reader.thoughts.get(:verb(reading.verb)) else 0)
    + reading.phrases.sum(phrase => reader.thoughts.get(:thing(phrase.noun.thing)) else 0)
}

proof fn in_full_is_one_wording(order: Order, meant: Reading, read: Reading) {
  require could_mean(order, meant), could_mean(order, read)
  require words_in_full(order, read) >= words_in_full(order, meant)
  require words_in_full(order, meant) == 1 + order.things.size
  claim read.verb == meant.verb
  claim every at, phrase in read.phrases { phrase.noun.text == meant.phrases[at].noun.text }

  prove every at in 0..order.things.size { is_in_full(order, meant, at) }
  prove every at in 0..order.things.size { is_in_full(order, read, at) }
}
