// Two players, to check that the game is fair and that the vowels matter. Both follow the same plan
// for the farm.
import ./game { Game }
import ./grammar { Deed }
import ./helpers { deeds_in, order_of }
import ./letter { Letter }
import ./lexicon { Thing }
import ./model

// The deeds that are worth doing this month, most urgent first.
fn plan(state: Game) -> List<Deed> {
  var deeds = state.open_jobs.map(open => open.job.deed)
  for thing in Thing.all.filter(thing => thing.kind == :crop) {
    match (state.month.season, state.farm.crops.get(thing)) {
      (:spring, none) => deeds.push(Deed { verb: :sow, thing })
      (:summer, some(crop)) if not crop.is_weeded => deeds.push(Deed { verb: :weed, thing })
      (:autumn, some(crop)) if not crop.is_reaped => deeds.push(Deed { verb: :reap, thing })
      (:winter, some(_)) => deeds.push(Deed { verb: :sell, thing })
      else => {}
    }
  }

  deeds + [Deed { verb: :milk, thing: :goat }]
}

fn sentence(deed: Deed) -> Text {
  "{deed.verb.name} the {if deed.thing.kind == :crop { deed.thing.in_general() } else { deed.thing.name }}"
}

// Never spends a vowel.
fn careless_letter(state: Game) -> List<Text> {
  plan(state).first_items(4).map(deed => sentence(deed))
}

// Foresees each reading, and spends vowels only where it would go wrong.
fn careful_letter(state: Game) -> List<Text> {
  var draft = Letter(), lines = List<Text>()
  for deed in plan(state) {
    fewest_vowels_first = model.ways_to_write(sentence(deed)).sorted_by(way => way.size)
    marks = fewest_vowels_first.first_where(way => {
      found = state.steward.interpret(order_of(way))
      found is some(read) and deeds_in(read.best.reading) == [deed]
    }) else panic("a sentence in full is read as it stands")

    line = marks.upper_ascii()  // In capitals, the marks reach the page just as they are.
    draft.write(line) catch _ { continue }  // The letter is out of room or vowels.
    lines.push(line)
  }

  lines
}

// Plays a year, and returns it with the number of vowels spent.
fn play(seed: Int, write: fn(Game) -> List<Text>) -> (Game, Int) {
  var state = Game(seed), vowels = 0
  while not state.is_over {
    var sent = Letter()
    for line in write(state) { sent.write(line) }
    vowels += 3 - sent.vowels_left()
    state.send(sent)
  }

  (state, vowels)
}

test "a player who foresees his readings pays the rent handsomely" {
  (state, vowels) = play(each(0..40), careful_letter)
  expect state.ending() == :triumph
  expect vowels >= 5
}

test "a player who never spends a vowel loses the farm" {
  expect play(each(0..40), careless_letter).0.ending() == :evicted
}

test "a player who foresees his readings keeps the farm, whatever the year" (seed: Int) {
  expect play(seed, careful_letter).0.farm.purse >= 150
}
