// How the steward chooses among readings. He has only the marks on the page and his own
// circumstances to go by.
part ranking

import ./grammar { Order, Reading, could_mean, sentence_of }
import ./lexicon { Season, Thing, Verb }

const sense_weight = 3
const season_weight = 2

// A thought fades by this much each month.
const fading = 2

pub type Topic = verb(Verb) | thing(Thing)

pub fn Topic.spellings(self) -> List<Text> {
  match self {
    :verb(verb) => [verb.name]
    :thing(thing) => lexicon.nouns_for(thing).map(noun => noun.text)
  }
}

pub type Weight = Int where 0 <= it <= 6

pub data Circumstances { season: Season, thoughts: Map<Topic, Weight> = Map() }

// Thoughts don't pile up: a topic keeps the greater of its weights.
pub fn Circumstances.think_of(edit self, topic: Topic, weight: Weight) {
  claim @season == old @season
  claim @thoughts.get(topic) == max((old @thoughts).get(topic) else 0, weight)
  claim every other: Topic {
    other == topic or @thoughts.get(other) == (old @thoughts).get(other)
  }

  @thoughts[topic] = max(@weight_of(topic), weight)
}

pub fn Circumstances.let_thoughts_fade(edit self) {
  claim @season == old @season
  claim every topic: Topic {
    (@thoughts.get(topic) else 0) == max(((old @thoughts).get(topic) else 0) - 2, 0)
  }

  @thoughts.retain((_, weight) => weight > fading)
  for _, edit weight in @thoughts { weight -= fading }
}

fn Circumstances.weight_of(self, topic: Topic) -> Weight { @thoughts.get(topic) else 0 }

// What speaks for a reading. Words that are spelled out in full outrank all the rest, or no vowel
// could ever tell a bat from a boat.
pub data Appeal { spelled_out: Size, sense: Size, season: Size, mind: Size }

pub fn Appeal.total(self) -> Int { @sense + @season + @mind }

pub fn Circumstances.appeal(self, order: Order, reading: Reading) -> Appeal {
  require reading.phrases.size == order.things.size
  claim is_appeal_of(result, self, order, reading)

  // The verb counts once, and each thing adds its own.
  verb = reading.verb
  var appeal = Appeal {
    spelled_out: Int(order.verb.words.last() == verb.name),
    sense: 0,
    season: season_weight * Int(verb.season == @season),
    mind: @weight_of(:verb(verb)),
  }

  for at, phrase in reading.phrases {
    invariant appeal.spelled_out
      == Int(order.verb.words.last() == verb.name)
        + range_list(0, at).count(done => is_in_full(order, reading, done))
    invariant appeal.sense
      == 3 * reading.phrases[..at].count(done => verb.suits.has(done.noun.thing.kind))
    invariant appeal.season
      == 2 * Int(verb.season == @season)
        + 2 * reading.phrases[..at].count(done => done.noun.thing.season == @season)
    invariant appeal.mind
      == (@thoughts.get(:verb(verb)) else 0)
        + reading.phrases[..at].sum(done => @thoughts.get(:thing(done.noun.thing)) else 0)

    thing = phrase.noun.thing
    if order.things[at].words.last() == phrase.noun.text { appeal.spelled_out += 1 }
    if verb.suits.has(thing.kind) { appeal.sense += sense_weight }
    if thing.season == @season { appeal.season += season_weight }
    appeal.mind += @weight_of(:thing(thing))
  }

  appeal
}

pub data Choice { reading: Reading, appeal: Appeal }

// `second` is none if the marks leave room for only one verb and one set of things.
pub data Interpretation { order: Order, best: Choice, second: Choice? }

// A tie goes to the reading that comes first in the alphabet.
fn favorite(choices: [Choice]) -> Choice? {
  claim (result is none) == choices.is_empty()
  claim if result is some(chosen) {
    choices.has(chosen) and every other in choices { is_as_good(chosen, other) }
  }

  choices.min_by(
    choice => (-choice.appeal.spelled_out, -choice.appeal.total(), choice.reading.text())
  )
}

spec fn is_as_good(a: Choice, b: Choice) -> Bool {
  lead = a.appeal.sense
    + a.appeal.season
    + a.appeal.mind
    - (b.appeal.sense + b.appeal.season + b.appeal.mind)
  if a.appeal.spelled_out != b.appeal.spelled_out {
    return a.appeal.spelled_out > b.appeal.spelled_out
  }

  lead > 0 or (lead == 0 and sentence_of(a.reading) <= sentence_of(b.reading))
}

// Returns none if the marks aren't a sentence that he knows, whatever his circumstances.
pub fn Circumstances.interpret(self, order: Order) -> Interpretation? {
  claim (result is not none) == grammar.is_readable(order)
  claim if result is some(found) { found.order == order }
  claim if result is some(found) { has_best(found, self) }
  claim if result is some(found) { has_runner_up(found, self) }

  // Nothing on his mind can make him misread a sentence whose verb and nouns are spelled out.
  claim every meant: Reading {
    if could_mean(order, meant) and words_in_full(order, meant) == 1 + order.things.size {
      result is some(found)
        and found.best.reading.verb == meant.verb
        and every at, phrase in found.best.reading.phrases {
          phrase.noun.text == meant.phrases[at].noun.text
        }
    }
  }

  choices =
    grammar.readings(order).map(reading => Choice { reading, appeal: @appeal(order, reading) })
  best = try favorite(choices)
  prove every meant: Reading {
    if could_mean(order, meant) and words_in_full(order, meant) == 1 + order.things.size {
      best.reading.verb == meant.verb and every at, phrase in best.reading.phrases {
        phrase.noun.text == meant.phrases[at].noun.text
      }
    }
  } by {
    in_full_is_one_wording(order, meant, best.reading)
  }

  second = favorite(choices.filter(choice => not has_same_deeds(choice.reading, best.reading)))
  Interpretation { order, best, second }
}

// The same things in other places are the same deeds.
fn has_same_deeds(a: Reading, b: Reading) -> Bool {
  claim result == not differs(a, b)

  a.verb == b.verb and has_things_of(a, b) and has_things_of(b, a)
}

fn has_things_of(reading: Reading, other: Reading) -> Bool {
  claim result == every thing: Thing {
    if names(other, thing) { names(reading, thing) }
  }

  other.phrases.all(named => reading.phrases.any(phrase => phrase.noun.thing == named.noun.thing))
}
