// The farm's everyday work: crops, milk, wool and the market.
import ./grammar { Deed }
import ./lexicon { Kind, Season, Thing }

pub const seed_price = 1
pub const milk_price = 2
pub const wool_price = 6
pub const crop_price = 9
pub const weeding_bonus = 6
pub const winter_bonus = 3
pub const beast_price = 6
pub const gear_price = 4

const first_purse = 10

const first_stock: List<Thing> = [
  :bull,
  :cat,
  :duck,
  :goat,
  :horse,
  :mule,
  :pig,
  :sheep,
  :bell,
  :boat,
  :boot,
  :cart,
  :coat,
  :net,
]

// What came of a deed. In the steward's remark, # stands for the noun as he read it.
pub data Outcome { remark: Text, shillings: Int = 0 }

pub data Crop { is_weeded: Bool = false, is_reaped: Bool = false }

pub type Farm {
  pub readonly purse: Int = first_purse,
  pub readonly stock: List<Thing> = first_stock,
  pub readonly crops: Map<Thing, Crop> = Map(),
  ever_owned: List<Thing> = first_stock,
  is_goat_milked: Bool = false,
  are_sheep_shorn: Bool = false,
}
  claim every thing in @stock { @ever_owned.has(thing) }

pub fn Farm.new() -> Farm { Farm {} }

// What a dealer asks. He offers half of that.
table asking_price(kind: Kind) -> Int? {
  :beast => beast_price
  :gear  => gear_price
  else   => none
}

pub fn Farm.has_sold(self, thing: Thing) -> Bool {
  @ever_owned.has(thing) and not @stock.has(thing)
}

// The purse may go below nothing, since the village gives credit for mishaps.
pub fn Farm.enter_in_books(edit self, outcome: Outcome) { @purse += outcome.shillings }

// Does the deed if it's everyday work, and otherwise returns none. It leaves the books to the
// caller.
pub fn Farm.work(edit self, deed: Deed, season: Season) -> Outcome? {
  // Whatever has left the stock counts as sold until it's bought back, and nothing else does.
  claim every other: Thing {
    @has_sold(other)
      == (((old self).has_sold(other) or (old @stock).has(other)) and not @stock.has(other))
  }

  // Seasonal work gets done just when its verb is in season, so that Hobb's scores favor it then.
  claim if is_waiting(old self, deed) { is_done(self, deed) == (deed.verb.season == season) }
  claim if is_seasonal(deed) and deed.verb.season != season {
    identical(self, old self) and result?.shillings == 0
  }

  Deed { verb, thing } = deed
  if @has_sold(thing) and verb != :buy {
    return Outcome { remark: "We sold the #. I went and looked at the empty place." }
  }

  match (verb, thing.kind) {
    (:sow, :crop) => @sow(thing, season)
    (:weed, :crop) => @weed(thing, season)
    (:reap, :crop) => @reap(thing, season)
    (:sell, :crop) => @sell_crop(thing, season)
    (:buy, _) => @buy(thing, try asking_price(thing.kind))
    (:sell, _) => @sell(thing, (try asking_price(thing.kind)) / 2)
    (:milk, _) if thing == :goat => @milk_goat()
    (:shear, _) if thing == :sheep => @shear_sheep(season)
    else => none
  }
}

spec fn is_seasonal(deed: Deed) -> Bool {
  (deed.verb is :sow | :weed | :reap and deed.thing.kind == :crop)
    or (deed.verb == :shear and deed.thing == :sheep)
}

// It's seasonal work that nothing but the season could hold up.
spec fn is_waiting(farm: Farm, deed: Deed) -> Bool {
  is_seasonal(deed)
    and not is_done(farm, deed)
    and not farm.has_sold(deed.thing)
    and if deed.verb is :weed | :reap { farm.crops.has(deed.thing) }
}

spec fn is_done(farm: Farm, deed: Deed) -> Bool {
  match deed.verb {
    :sow => farm.crops.has(deed.thing)
    :weed => farm.crops.get(deed.thing)?.is_weeded == true
    :reap => farm.crops.get(deed.thing)?.is_reaped == true
    :shear => farm.are_sheep_shorn
    else => false
  }
}

fn Farm.sow(edit self, thing: Thing, season: Season) -> Outcome {
  if season != :spring {
    return Outcome { remark: "It is too late in the year to sow the #." }
  }

  if @crops.has(thing) {
    return Outcome { remark: "I had sown the # already, so I watched." }
  }

  @crops[thing] = Crop {}
  Outcome { remark: "I have sown the #, in fairly straight rows.", shillings: -seed_price }
}

fn Farm.weed(edit self, thing: Thing, season: Season) -> Outcome {
  edit crop = @crops.get(thing) else return Outcome { remark: "I found no # to weed." }
  if season != :summer or crop.is_weeded {
    return Outcome { remark: "I searched the # for weeds, and came home disappointed." }
  }

  crop.is_weeded = true
  Outcome { remark: "I have weeded the #. The crop will be much the better for it." }
}

fn Farm.reap(edit self, thing: Thing, season: Season) -> Outcome {
  edit crop = @crops.get(thing) else return Outcome { remark: "I found no # to reap." }
  if crop.is_reaped {
    return Outcome { remark: "I cannot reap the # twice, though I tried." }
  }

  if season != :autumn { return Outcome { remark: "It is too early to reap the #." } }

  crop.is_reaped = true
  Outcome { remark: "I have reaped the #, and filled another corner of the barn." }
}

fn Farm.sell_crop(edit self, thing: Thing, season: Season) -> Outcome {
  crop = @crops.get(thing) else return Outcome { remark: "We have no # to sell." }
  if not crop.is_reaped {
    return Outcome { remark: "Nobody will buy the # still in the ground." }
  }

  var shillings = crop_price
  if crop.is_weeded { shillings += weeding_bonus }
  if season == :winter { shillings += winter_bonus }
  @crops.retain((other, _) => other != thing)
  Outcome { remark: "I sold the # at market, and was not cheated much.", shillings }
}

fn Farm.buy(edit self, thing: Thing, price: Int) -> Outcome {
  if @stock.has(thing) {
    return Outcome { remark: "I bid for the #, but we were the seller." }
  }

  if @purse < price {
    return Outcome { remark: "We cannot afford the #. I did ask nicely." }
  }

  @stock.push(thing)
  @ever_owned.push_unique(thing)
  Outcome { remark: "I have bought the #, and trust you have a plan.", shillings: -price }
}

fn Farm.sell(edit self, thing: Thing, price: Int) -> Outcome {
  if not @stock.has(thing) {
    return Outcome { remark: "I had nearly sold the # when the owner came back." }
  }

  @stock.retain(other => other != thing)
  Outcome { remark: "I sold the # as you wished, and only wept a little.", shillings: price }
}

fn Farm.milk_goat(edit self) -> Outcome {
  if @is_goat_milked {
    return Outcome { remark: "The goat says once a month is enough." }
  }

  @is_goat_milked = true
  Outcome {
    remark: "I milked the goat, and sold what she did not kick over.",
    shillings: milk_price,
  }
}

fn Farm.shear_sheep(edit self, season: Season) -> Outcome {
  if @are_sheep_shorn {
    return Outcome { remark: "There is nothing left on the sheep but sheep." }
  }

  if season != :summer {
    return Outcome { remark: "The sheep will not undress except in summer." }
  }

  @are_sheep_shorn = true
  Outcome { remark: "I sheared the sheep, who are too ashamed to come out.", shillings: wool_price }
}

// Begins a month, and returns the crops that the frost has taken.
pub fn Farm.begin_month(edit self, season: Season) -> List<Thing> {
  @is_goat_milked = false
  if season != :winter { return [] }

  frozen = @crops.entry_list().filter(entry => not entry.value.is_reaped).map(entry => entry.key)
  @crops.retain((_, crop) => crop.is_reaped)
  frozen
}
