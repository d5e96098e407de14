fn Game.post(edit self, typed: Str) -> Report {
  var sent = Letter()
  sent.write(typed)
  @send(sent)
}

fn Game.wait_until(edit self, month: Month) {
  while @month != month { _ = @post("") }
}

test "he carries out what he read, and not what was meant" {
  var game = Game()
  game.wait_until(:june)
  before = game.farm.purse
  report = game.post("sell the beets")
  expect report.readings[0].best.reading.text() == "sell the boats"
  expect report.outcomes[0]
    == Outcome { remark: "I sold the boats as you wished, and only wept a little.", shillings: 2 }
  expect game.farm.has_sold(:boat) and game.farm.purse == before + 2
}

test "what he did colors the next letter, but not the rest of this one" {
  var game = Game()
  report = game.post("paint the bOOt, paint the boat")
  expect report.readings[1].best.reading.text() == "paint the boat"

  game = Game()
  _ = game.post("paint the bOOt")
  expect game.post("paint the boat").readings[0].best.reading.text() == "paint the boot"
}

test "he reports the frost" {
  var game = Game()
  _ = game.post("sOw lEEks")
  game.wait_until(:november)
  expect game.post("").outcomes.has(Outcome { remark: "The frost has taken the leeks." })
}
