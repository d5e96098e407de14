// How the steward chooses among readings. He has only the marks on the page and his own
// circumstances to go by.
import ./grammar { Deed, Order, Reading }
import ./lexicon { Season, Thing, Verb }

const sense_weight = 3
const season_weight = 2

// A thought fades by this much each month.
const fading = 2

pub type Topic = verb(Verb) | thing(Thing)

pub fn Topic.spellings(self) -> List<Text> {
  match self {
    :verb(verb) => [verb.name]
    :thing(thing) => lexicon.nouns_for(thing).map(noun => noun.text)
  }
}

pub type Weight = Int where 0 <= it <= 6

pub data Circumstances { season: Season, thoughts: Map<Topic, Weight> = Map() }

// Thoughts don't pile up: a topic keeps the greater of its weights.
pub fn Circumstances.think_of(edit self, topic: Topic, weight: Weight) {
  @thoughts[topic] = max(@weight_of(topic), weight)
}

pub fn Circumstances.let_thoughts_fade(edit self) {
  @thoughts.retain((_, weight) => weight > fading)
  for _, edit weight in @thoughts { weight -= fading }
}

fn Circumstances.weight_of(self, topic: Topic) -> Weight { @thoughts.get(topic) else 0 }

// What speaks for a reading. Words that are spelled out in full outrank all the rest, or no vowel
// could ever tell a bat from a boat.
pub data Appeal { spelled_out: Size, sense: Weight, season: Size, mind: Size }

pub fn Appeal.total(self) -> Int { @sense + @season + @mind }

pub fn Circumstances.appeal(self, order: Order, reading: Reading) -> Appeal {
  verb = reading.verb
  thing = reading.noun.thing
  ends = [order.words.first() == verb.name, order.words.last() == reading.noun.text]
  Appeal {
    spelled_out: ends.count(is_whole => is_whole),
    sense: if verb.suits.has(thing.kind) { sense_weight } else { 0 },
    season: season_weight * [verb.season, thing.season].count(season => season == @season),
    mind: @weight_of(:verb(verb)) + @weight_of(:thing(thing)),
  }
}

pub data Choice { reading: Reading, appeal: Appeal }

// `second` is none if the marks leave room for only one deed.
pub data Interpretation { order: Order, best: Choice, second: Choice? }

spec fn is_as_good(a: Appeal, b: Appeal) -> Bool {
  a.spelled_out > b.spelled_out
    or (a.spelled_out == b.spelled_out
      and a.sense + a.season + a.mind >= b.sense + b.season + b.mind)
}

// A tie goes to the reading that comes first in the alphabet.
fn favorite(choices: [Choice]) -> Choice? {
  claim (result is none) == choices.is_empty()
  claim if result is some(chosen) {
    choices.has(chosen) and every other in choices { is_as_good(chosen.appeal, other.appeal) }
  }

  choices
    .sorted_by(choice => choice.reading.text())
    .min_by(choice => (-choice.appeal.spelled_out, -choice.appeal.total()))
}

pub spec fn is_faithful(interpretation: Interpretation) -> Bool {
  order = interpretation.order
  grammar.restores(interpretation.best.reading, order)
    and if interpretation.second is some(second) { grammar.restores(second.reading, order) }
}

// Returns none if the marks aren't a sentence that he knows, whatever his circumstances.
pub fn Circumstances.interpret(self, order: Order) -> Interpretation? {
  claim (result is none) == grammar.readings(order).is_empty()
  claim if result is some(found) { found.order == order and is_faithful(found) }
  claim if result is some(found) {
    every other in grammar.readings(order) {
      is_as_good(@appeal(order, found.best.reading), @appeal(order, other))
    }
  }

  claim if result is some(found) and found.second is some(second) {
    second.reading.deed() != found.best.reading.deed()
  }

  claim if result is some(found) {
    every other in grammar.readings(order) {
      other.deed() == found.best.reading.deed()
        or (found.second is some(second)
          and is_as_good(@appeal(order, second.reading), @appeal(order, other)))
    }
  }

  choices =
    grammar.readings(order).map(reading => Choice { reading, appeal: @appeal(order, reading) })
  best = try favorite(choices)
  second = favorite(choices.filter(choice => choice.reading.deed() != best.reading.deed()))
  Interpretation { order, best, second }
}
