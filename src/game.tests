import ./helpers { deeds_in, order_of }
import ./model
import ./pages

fn Game.post(edit self, typed: Str) -> Report {
  var sent = Letter()
  sent.write(typed)
  @send(sent)
  @report
}

fn Game.wait_until(edit self, month: Month) {
  while @month != month { _ = @post("") }
}

// A month with no jobs open, and nothing on the steward's mind.
fn quiet(month: Month) -> Game {
  var game = Game(1)
  game.wait_until(month)
  game.open_jobs = []
  game.steward.thoughts = Map()
  game
}

// A June in which mending the boat is the only job.
fn june_with_leaking_boat() -> Game {
  for seed in 0..100 {
    var game = Game(seed)
    game.wait_until(:june)
    game.open_jobs.retain(open => open.job.deed == Deed { verb: :mend, thing: :boat })
    if not game.open_jobs.is_empty() { return game }
  }

  panic("the boat never leaks in June")
}

test "he carries out what he read, and not what was meant" {
  var game = quiet(:june)
  before = game.farm.purse
  report = game.post("sell the beets")
  expect report.readings[0].best.reading.text() == "sell the boats"
  expect report.outcomes[0]
    == Outcome { remark: "I sold the boats as you wished, and only wept a little.", shillings: 2 }
  expect game.farm.has_sold(:boat) and game.farm.purse == before + 2
}

test "he carries orders out in the order that they're written" {
  (line, earned) = each(("milk gOat, sell gOat", [2, 3]), ("sell gOat, milk gOat", [3, 0]))
  var game = quiet(:march)
  expect game.post(line).outcomes.map(outcome => outcome.shillings) == earned
}

test "what he did colors the next letter, but not the rest of this one" {
  var game = quiet(:march)
  report = game.post("paint the bOOt, paint the boat")
  expect report.readings[1].best.reading.text() == "paint the boat"
  expect game.post("paint the boat").readings[0].best.reading.text() == "paint the boat"

  game = quiet(:march)
  _ = game.post("paint the bOOt")
  expect game.post("paint the boat").readings[0].best.reading.text() == "paint the boot"
}

test "a list comes to just what its things would as orders of their own" {
  (list, orders) = each(
    ("mEnd the gate, the nEts", "mEnd the gate, mEnd the nEts"),
    ("buy pUg, shIp, hEarse", "buy pUg, buy shIp, buy hEarse"),
    ("buy shIp, hEarse, pUg", "buy shIp, buy hEarse, buy pUg"),
    ("sell the gOat, nEts, cart", "sell the gOat, sell nEts, sell cart"),
    ("sow beets, beans, corn, leeks", "sow beets, sow beans, sow corn, sow leeks"),
  )

  var listed = Game(7), apart = Game(7)
  expect listed.post(list).readings.size == 1
  listed.report.readings = apart.post(orders).readings
  expect listed == apart
}

test "he reports the frost" {
  var game = quiet(:march)
  _ = game.post("sOw lEEks")
  game.wait_until(:november)
  expect game.post("").outcomes.has(Outcome { remark: "The frost has taken the leeks." })
}

test "a job pays once, in its first month or its second" {
  var game = june_with_leaking_boat()
  if each(false, true) { _ = game.post("") }
  outcomes = game.post("mEnd the bOAt, mend the boat").outcomes
  expect outcomes[0].shillings == 5 and outcomes[1].shillings <= 0
  expect not game.open_jobs.any(open => open.job.deed.thing == :boat)
}

test "a job that's left for two letters costs three shillings" {
  var game = june_with_leaking_boat()
  regret = game.open_jobs[0].job.regret
  expect game.post("").outcomes.is_empty()
  expect game.post("").outcomes == [Outcome { remark: regret, shillings: -3 }]
}

test "a job goes with the thing that's sold" {
  var game = june_with_leaking_boat()
  _ = game.post("sell the bOAt")
  expect not game.open_jobs.any(open => open.job.deed.thing == :boat)
}

test "a job goes with a thing that was bought before it was sold" {
  var game = Game(4)
  for _ in 0..3 { _ = game.post("milk the gOat") }
  expect game.open_jobs.any(open => open.job.deed.thing == :ship)

  outcomes = game.post("bUy the shIp, sell the shIp").outcomes
  expect outcomes[..2].map(outcome => outcome.shillings) == [-4, 2]
  expect not game.open_jobs.any(open => open.job.deed.thing == :ship)
}

test "an idle year brings 24 different jobs, and pays for each" (seed: Int) {
  var game = Game(seed), deeds = Set<Deed>()
  while not game.is_over {
    for job in game.report.new_jobs { deeds.add(job.deed) }
    _ = game.post("")
  }

  expect deeds.size == 24
  expect game.farm.purse == 10 - 24 * 3
}

test "three vowels can get any job done, whatever is on his mind" {
  for job in jobs.in_season(each(Season.all)) {
    // A thought can sway him only if another deed is just as fully spelled out.
    ways = lexicon.nouns
      .filter(noun => noun.thing == job.deed.thing)
      .flat_map(noun => model.ways_to_write("{job.deed.verb.name} {noun.text}"))
      .filter(way => model.count_vowels(way) <= 3)

    expect ways.any(way => {
      found = Circumstances { season: :spring }.interpret(order_of(way)) else return false
      deeds_in(found.best.reading) == [job.deed]
        and (found.second?.appeal.spelled_out else -1) < found.best.appeal.spelled_out
    })
  }
}

test "a fancy is confessed before it can sway a reading" (seed: Int) {
  var game = Game(seed)
  while not game.is_over {
    for topic, weight in game.steward.thoughts {
      expect (weight == 6) == (game.report.fancy == topic)
    }

    _ = game.post("")
  }
}

test "the year's ending goes by the purse" {
  (purse, ending) = each(
    (149, Ending.evicted),
    (150, Ending.rent_paid),
    (199, Ending.rent_paid),
    (200, Ending.triumph),
  )

  var game = quiet(:february)
  game.farm.enter_in_books(Outcome { remark: "", shillings: purse - game.farm.purse })
  expect game.ending() is none
  _ = game.post("")
  expect game.ending() == ending
}

test "every shilling that comes or goes is in his report" (seed: Int, months: List<[Deed; 4]>) {
  var game = Game(seed)
  for deeds in months.first_items(12) {
    before = game.farm.purse
    report = game.post(deeds.map(deed => "{deed.verb.name} {deed.thing.name}").join(","))
    expect report.readings.size == 4
    expect game.farm.purse == before + report.outcomes.sum(outcome => outcome.shillings)
  }
}

test "in February every job is on its last chance" {
  var game = Game(1)
  game.wait_until(:february)
  expect game.open_jobs.map(open => open.is_last_chance) == [true, true, true, true]
}

test "February's heading warns even if no job is open" {
  expect pages.outlook(quiet(:february)).contains("\nThis is your last letter. ")
}
