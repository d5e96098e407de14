import ./lexicon { Verb }

// Does the work, and returns what it earned.
fn Farm.earns(edit self, verb: Verb, thing: Thing, season: Season) -> Int {
  outcome = @work(Deed { verb, thing }, season) else panic("that isn't farm work")
  @enter_in_books(outcome)
  outcome.shillings
}

test "a crop fetches more if it's weeded, and more in winter" {
  (is_weeded, market, price) =
    each((false, Season.autumn, 9), (true, Season.autumn, 15), (true, Season.winter, 18))

  var farm = Farm()
  expect farm.earns(:sow, :beet, :spring) == -1
  _ = farm.earns(:weed, :beet, if is_weeded { :summer } else { :spring })
  expect farm.earns(:sell, :beet, :autumn) == 0
  _ = farm.earns(:reap, :beet, :autumn)
  expect farm.earns(:sell, :beet, market) == price
  expect farm.earns(:sell, :beet, market) == 0
  expect farm.purse == 9 + price
}

test "sowing and reaping wait for their seasons, and frost takes what's left out" {
  var farm = Farm()
  _ = farm.earns(:sow, :leek, :spring)
  _ = farm.earns(:sow, :corn, :spring)
  _ = farm.earns(:sow, :bean, :summer)
  _ = farm.earns(:reap, :leek, :summer)
  expect farm.begin_month(:autumn).is_empty()
  _ = farm.earns(:reap, :corn, :autumn)
  expect farm.begin_month(:winter) == [:leek]
  expect farm.crops.keys() == [:corn]
}

test "the goat gives milk once a month, and the sheep give wool once a year" {
  var farm = Farm()
  expect farm.earns(:milk, :goat, :spring) == 2
  expect farm.earns(:milk, :goat, :spring) == 0
  expect farm.earns(:shear, :sheep, :spring) == 0
  _ = farm.begin_month(:summer)
  expect farm.earns(:milk, :goat, :summer) == 2
  expect farm.earns(:shear, :sheep, :summer) == 6
  _ = farm.begin_month(:summer)
  expect farm.earns(:shear, :sheep, :summer) == 0
}

test "what's sold is gone until it's bought back, at a loss" {
  var farm = Farm()
  expect farm.earns(:sell, :goat, :spring) == 3
  expect farm.earns(each(Verb.sell, Verb.milk), :goat, :spring) == 0
  expect farm.earns(:buy, :goat, :spring) == -6
  expect farm.earns(:milk, :goat, :spring) == 2
}

test "he buys nothing on credit, and sells nothing that isn't ours" {
  var farm = Farm()
  expect farm.earns(:sell, :ship, :spring) == 0
  expect farm.earns(:buy, :pug, :spring) == -6
  expect farm.earns(:buy, :ship, :spring) == -4
  expect farm.earns(:buy, :hearse, :spring) == 0
}
