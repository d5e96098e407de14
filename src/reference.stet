// The pages that the player consults in order to foresee a reading: the dictionary and the ledger.
import ./farm { Crop }
import ./game { Game, OpenJob }
import ./lexicon { Season, Thing, Verb }
import ./pages
import ./script

// Every word, grouped with those that have the same consonants.
pub fn dictionary() -> Text {
  verbs = families(Verb.all.map(verb => copy verb.name))
  things = families(Thing.all.map(thing => copy thing.name))
  small = lexicon.Determiner.all.map(determiner => determiner.text).join(", ")
  pages.paragraphs("""
    Verbs: {verbs}.
    Things, most of which have plurals too: {things}.
    Before a thing you may put: {small}. It has to agree, so "some" can't be one mule.
    For seasons and sense, ask about a word, as in "words boat".
    """)
}

fn families(words: [Text]) -> Text {
  var by_marks = Map<List<u8>, List<Text>>()
  for word in words { by_marks.get_or_insert(script.ink(word), []).push(word) }
  by_marks.values().map(family => family.join("/")).join(", ")
}

// Every verb and noun that the marks could stand for.
pub fn look_up(marks: Str) -> Text {
  var rows = List<List<Text>>()
  for verb in Verb.all.filter(verb => script.fits(marks, verb.name)) {
    kinds = verb.suits.map(kind => kind.name).join(", ")
    rows.push([verb.name, season_name(verb.season), "verb, makes sense with: {kinds}"])
  }

  for noun in lexicon.nouns.filter(noun => script.fits(marks, noun.text)) {
    // A word may be its own plural.
    rows.push_unique([noun.text, season_name(noun.thing.season), noun.thing.kind.name])
  }

  if rows.is_empty() {
    return "Hobb knows no verb or thing like {pages.quoted(marks)}."
  }

  "{pages.quoted(marks)} could be:\n{pages.columns(rows)}"
}

fn season_name(season: Season?) -> Str { season?.name else "no season" }

pub fn ledger(state: Game) -> Text {
  stock = state.farm.stock.map(thing => copy thing.name)
  crops = state.farm.crops.map((thing, crop) => "{thing.in_general()} ({progress(crop)})")
  thoughts = state.steward.thoughts.entry_list()
    .sorted_by(entry => -entry.value)
    .map(entry => "{entry.key.spellings()[0]} {entry.value}")

  var lines: List<Text> = [
    "Purse: {state.farm.purse}s.",
    "Stock: {listed(stock)}.",
    "Crops: {listed(crops)}.",
    "On Hobb's mind: {listed(thoughts)}.",
  ]

  for open in state.open_jobs { lines.push(reminder(open)) }
  pages.paragraphs(lines.join("\n"))
}

fn listed(items: [Text]) -> Text {
  if items.is_empty() { "nothing" } else { items.join(", ") }
}

fn progress(crop: Crop) -> Text {
  stage = if crop.is_reaped { "reaped" } else { "growing" }
  if crop.is_weeded { "weeded, {stage}" } else { stage }
}

fn reminder(open: OpenJob) -> Text {
  "{if open.is_last_chance { "Last chance" } else { "To do" }}: {open.job.news}"
}
