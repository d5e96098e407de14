import random
import ./grammar { Deed }
import ./helpers { order_of }
import ./model { Scored }
import ./script

fn Circumstances.top_two(self, marks: Str) -> (Text, Text?) {
  found = @interpret(order_of(marks)) else panic("no reading")
  (found.best.reading.text(), found.second.map(second => second.reading.text()))
}

fn Circumstances.reads(self, marks: Str) -> Text { @top_two(marks).0 }

fn in_season(season: Season) -> Circumstances { Circumstances { season } }

test "the season tells boats from beets from boots" {
  expect in_season(:summer).reads("sll th bts") == "sell the boats"
  expect in_season(:autumn).reads("sll th bts") == "sell the beets"
  expect in_season(:winter).reads("sll th bts") == "sell the boots"
}

test "sense outweighs the season of one word" {
  expect in_season(:autumn).top_two("mlk th gt") == ("milk the goat", "milk the gate")
}

test "a thought outweighs sense until it fades" {
  var steward = in_season(:winter)
  steward.think_of(:thing(:gate), 6)
  steward.think_of(:thing(:gate), 2)
  expect steward.top_two("mlk th gt") == ("milk the gate", "milk the goat")
  steward.let_thoughts_fade()
  expect steward.reads("mlk th gt") == "milk the gate"
  steward.let_thoughts_fade()
  expect steward.reads("mlk th gt") == "milk the goat"
  steward.let_thoughts_fade()
  expect steward.thoughts.is_empty()
}

test "a vowel outweighs any thought, if it's the right vowel" {
  var steward = in_season(:autumn)
  steward.think_of(:thing(:gate), 6)
  expect steward.top_two("mlk th got") == ("milk the goat", none)
  expect steward.reads("mlk th gat") == "milk the gate"
}

test "a word that's spelled out is taken as it stands" {
  var steward = in_season(:summer)
  steward.think_of(:thing(:boat), 6)
  expect steward.top_two("sll th bat") == ("sell the bat", "sell the boat")
}

test "a tie goes by the alphabet" {
  expect in_season(:spring).top_two("mend th bt") == ("mend the boat", "mend the boot")
}

test "the second-best reading is another deed, and not the same one in other words" {
  expect in_season(:spring).top_two("sll shp") == ("sell sheep", "sell ship")
}

fn bare(text: Str) -> List<u8> { text.bytes.filter(letter => not "aeiou".has(letter)) }

test "both readings keep the consonants and the vowels" (
  steward: Circumstances,
  deed: Deed,
  kept: u32,
) {
  // Each bit of `kept` says whether to smuggle the letter at its position.
  sentence = "{deed.verb.name} the {deed.thing.name}"
  var typed = List<u8>()
  for at, letter in sentence.bytes {
    typed.push(if ((kept >> at) & 1) == 1 { letter.upper_ascii() } else { letter })
  }

  marks = script.ink(typed).utf8_lossy()
  (best, second) = steward.top_two(marks)
  for reading in [best, second else best] {
    expect bare(reading) == bare(sentence)
    for vowel in "aeiou".bytes {
      expect reading.bytes.count(it => it == vowel) >= marks.bytes.count(it => it == vowel)
    }
  }
}

test "an order that's spelled out is always read as it stands" (
  steward: Circumstances,
  deed: Deed,
) {
  sentence = "{deed.verb.name} the {deed.thing.name}"
  expect steward.reads(sentence) == sentence
}

test "agreement comes before a word that's spelled out" {
  expect in_season(:summer).top_two("sll sm bat") == ("sell some bait", none)
}

test "in a list the verb counts once, and each thing adds its own" {
  var steward = in_season(:spring)
  steward.think_of(:verb(:mind), 4)
  steward.think_of(:thing(:goat), 2)
  steward.think_of(:thing(:aunt), 6)
  found = steward.interpret(order_of("mind th gt, nts, duck")) else panic("no reading")
  expect found.best.reading.text() == "mind the goat, aunts, duck"
  expect found.best.appeal == Appeal { spelled_out: 2, sense: 9, season: 6, mind: 12 }
}

test "one thing in a list can steer the verb, and so the others" {
  expect in_season(:winter).reads("mnd th gt") == "mend the gate"
  expect in_season(:winter).reads("mnd th gt, th pug") == "mind the goat, the pug"
}

test "the same things in other places aren't a second reading" {
  expect in_season(:spring).top_two("mend gt, gt") == ("mend gate, goat", none)
  expect in_season(:spring).top_two("mnd gt, gt") == ("mind gate, goat", "mend gate, goat")
}

test "naming different things comes before a word that's spelled out" {
  expect in_season(:spring).top_two("sll cat, cat") == ("sell cat, coat", none)
}

fn expect_same(choice: Choice, modeled: Scored) {
  Appeal { spelled_out, sense, season, mind } = choice.appeal
  expect choice.reading.text() == modeled.sentence.text
  expect [Int(spelled_out), sense, season, mind]
    == [modeled.sentence.in_full, modeled.sense, modeled.season, modeled.mind]
}

fn Circumstances.expect_as_modeled(self, marks: Str) {
  found = @interpret(order_of(marks)) else panic("no reading")
  (best, second) = model.top_two(self, marks)
  expect_same(found.best, best)
  expect (found.second is none) == (second is none)
  if found.second is some(choice) and second is some(modeled) { expect_same(choice, modeled) }
}

test "with nothing on his mind, when ties are commonest, he ranks as the model does" {
  steward = in_season(each(Season.all))
  verb = each(Verb.all)
  for noun in lexicon.nouns {
    steward.expect_as_modeled(script.ink("{verb.name} {noun.text}").utf8_lossy())
  }
}

test "with a crowded mind and any vowels, he ranks as the model does" (season: Season, seed: Int) {
  var steward = in_season(season), rng = random.new(seed)
  for verb in Verb.all { steward.thoughts[:verb(verb)] = rng.below(7) }
  for thing in Thing.all { steward.thoughts[:thing(thing)] = rng.below(7) }
  for marks in model.ways_to_write(model.draw_sentence(edit rng)) {
    steward.expect_as_modeled(marks)
  }
}

test "he ranks a list as the model does, with any vowels and any mind" (season: Season, seed: Int) {
  var steward = in_season(season), rng = random.new(seed)

  // Few different weights make for ties.
  weights = 1 + rng.below(7)
  for verb in Verb.all { steward.thoughts[:verb(verb)] = rng.below(weights) }
  for thing in Thing.all { steward.thoughts[:thing(thing)] = rng.below(weights) }
  for things in 2..=6 {
    var marks = ""
    for letter in model.draw_list(edit rng, things).bytes {
      if not script.is_vowel(letter) or rng.below(4) == 0 { marks.push_char(Char(letter)) }
    }

    if model.sentences(marks).is_empty() {
      expect steward.interpret(order_of(marks)) is none
    } else {
      steward.expect_as_modeled(marks)
    }
  }
}
