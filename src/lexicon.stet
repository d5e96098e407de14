// Every word that the steward knows. They're chosen to look alike without their vowels.

pub type Season = spring | summer | autumn | winter

pub type Kind = beast | crop | building | gear | pest | person | goods

// `suits` lists the kinds of thing that it makes sense to do this to.
pub table Verb | season: Season? | suits: List<Kind> {
  buy          | none            | [:beast, :gear, :goods]
  obey         | none            | [:person]
  feed         | :winter         | [:beast, :person]
  grate        | :winter         | [:crop, :goods]
  greet        | :summer         | [:person]
  mend         | none            | [:building, :gear]
  mind         | :spring         | [:beast, :person]
  milk         | none            | [:beast]
  paint        | :spring         | [:building, :gear]
  punt         | :summer         | [:gear]
  raid         | :autumn         | [:building]
  read         | :winter         | [:goods]
  ride         | :summer         | [:beast]
  reap         | :autumn         | [:crop]
  rope         | :spring         | [:beast, :gear]
  saw          | :autumn         | [:building]
  sew          | :winter         | [:gear]
  sow          | :spring         | [:crop]
  sell         | none            | [:beast, :crop, :gear, :goods]
  share        | :winter         | [:crop, :goods]
  shear        | :summer         | [:beast]
  shoe         | :winter         | [:beast]
  shoo         | :summer         | [:pest]
  wed          | :spring         | [:person]
  weed         | :summer         | [:crop]
}

// A thing with no plural can't be counted, like corn.
pub table Thing | plural: Str? | kind: Kind | season: Season? {
  ball          | "balls"      | :gear      | :summer
  bell          | "bells"      | :gear      | :winter
  bill          | "bills"      | :goods     | :autumn
  bull          | "bulls"      | :beast     | :spring
  bean          | "beans"      | :crop      | :summer
  bone          | "bones"      | :goods     | :winter
  bun           | "buns"       | :goods     | :spring
  barn          | "barns"      | :building  | :autumn
  baron         | "barons"     | :person    | :summer
  bran          | none         | :goods     | :winter
  bait          | none         | :goods     | :spring
  bat           | "bats"       | :pest      | none
  beet          | "beets"      | :crop      | :autumn
  boat          | "boats"      | :gear      | :summer
  boot          | "boots"      | :gear      | :winter
  acorn         | "acorns"     | :goods     | :autumn
  corn          | none         | :crop      | :summer
  crane         | "cranes"     | :pest      | :spring
  crone         | "crones"     | :person    | :winter
  cart          | "carts"      | :gear      | :autumn
  curate        | "curates"    | :person    | :spring
  cat           | "cats"       | :beast     | none
  coat          | "coats"      | :gear      | :winter
  dock          | "docks"      | :building  | :summer
  duck          | "ducks"      | :beast     | :spring
  gate          | "gates"      | :building  | :autumn
  goat          | "goats"      | :beast     | :spring
  hare          | "hares"      | :pest      | :spring
  hearse        | "hearses"    | :gear      | :winter
  heir          | "heirs"      | :person    | :summer
  horse         | "horses"     | :beast     | :autumn
  elk           | "elks"       | :pest      | :winter
  lake          | "lakes"      | :building  | :summer
  leek          | "leeks"      | :crop      | :autumn
  mail          | none         | :goods     | :winter
  meal          | none         | :goods     | none
  mole          | "moles"      | :pest      | :spring
  mule          | "mules"      | :beast     | :summer
  nun           | "nuns"       | :person    | :winter
  onion         | "onions"     | :crop      | :autumn
  ant           | "ants"       | :pest      | :summer
  aunt          | "aunts"      | :person    | :winter
  net           | "nets"       | :gear      | :spring
  page          | "pages"      | :person    | none
  pig           | "pigs"       | :beast     | :autumn
  pug           | "pugs"       | :beast     | :winter
  sheep         | "sheep"      | :beast     | :spring
  ship          | "ships"      | :gear      | :summer
  shop          | "shops"      | :building  | :winter
  wall          | "walls"      | :building  | :winter
  well          | "wells"      | :building  | :summer
}

pub fn Thing.in_general(self) -> Str { @plural else @name }

pub type Number = singular | plural | uncounted

// The small word that may stand before a noun, and the nouns that it agrees with.
pub table Determiner | text: Str | agrees_with: List<Number> {
  the                | "the"     | [:singular, :plural, :uncounted]
  my                 | "my"      | [:singular, :plural, :uncounted]
  our                | "our"     | [:singular, :plural, :uncounted]
  this               | "this"    | [:singular, :uncounted]
  that               | "that"    | [:singular, :uncounted]
  these              | "these"   | [:plural]
  one                | "one"     | [:singular]
  several            | "some"    | [:plural, :uncounted]
}

// A thing, as an order names it.
pub data Noun { thing: Thing, number: Number, text: Text }

pub const nouns: List<Noun> = Thing.all.flat_map(thing => nouns_for(thing))

pub fn nouns_for(thing: Thing) -> List<Noun> {
  plural = thing.plural else return [Noun { thing, number: :uncounted, text: thing.name }]
  [
    Noun { thing, number: :singular, text: thing.name },
    Noun { thing, number: :plural, text: plural },
  ]
}
