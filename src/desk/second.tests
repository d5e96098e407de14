// The command `second`, and the scores that it shows.
import random
import ../desk { Desk, answers_in_year, fill_letter, say, skip_months }
import ../lexicon { Season }
import ../model { Scored }
import ../steward { Circumstances, Topic }

test "Hobb shows his second-best reading, and why it lost" {
  // This year opens with the gate off its hinges.
  expect answers_in_year(1, ["milk the goat, milk the gOat", "send", "second"]).last() == """
      mlk th gt   best:    milk the goat  5 = sense 3 + season 2
                  second:  milk the gate  2 = mind 2
      mlk th got  best:    milk the goat  5 = sense 3 + season 2
                  second:  (none)
    """
}

test "a word that's spelled out outranks any score, unless its small word disagrees" {
  answers = answers_in_year(7, [
    "sell the bAt", "sell some bAt", "mEnd the boat", "ride one mule", "send", "second",
  ])
  expect answers[4].contains("=== April, in spring. Purse 9s")
  expect answers[5] == """
      sll th bat  best:    sell the bat    0, 1 spelled out
                  second:  sell the bait   5 = sense 3 + season 2
      sll sm bat  best:    sell some bait  5 = sense 3 + season 2
                  second:  (none)
      mend th bt  best:    mend the boat   3 = sense 3, 1 spelled out
                  second:  mend the boot   3 = sense 3, 1 spelled out
      rd n ml     best:    ride one mule   3 = sense 3
                  second:  raid one mole   2 = season 2
    """
}

test "the work that the heading calls for scores 2 for its verb" {
  var session = Desk(7)
  _ = skip_months(edit session, 3)
  expect say(edit session, ["weed the corn, shear the sheep", "send", "second"]) == """
      wd th crn   best:    weed the corn    7 = sense 3 + season 4
                  second:  wed the crone    3 = sense 3
      shr th shp  best:    shear the sheep  9 = sense 3 + season 2 + mind 4
                  second:  shear the ship   8 = season 4 + mind 4
    """

  _ = skip_months(edit session, 2)
  expect say(edit session, ["reap the corn", "send", "second"]) == """
      rp th crn  best:    reap the corn   5 = sense 3 + season 2
                 second:  reap the acorn  4 = season 4
    """
}

test "asking for the second-best reading changes nothing" {
  var session = Desk(1)
  _ = say(edit session, ["milk the goat", "send", "sow beets"])
  before = session
  _ = say(edit session, ["second"])
  expect session == before
}

test "there's no second-best reading of a draft, or of an earlier letter than the last" {
  nothing_in_hand = "Hobb has no orders of yours in hand. Send him some first."
  expect Desk(17).answer("second") == nothing_in_hand
  expect answers_in_year(1, ["milk the goat", "second"]).last() == nothing_in_hand
  expect answers_in_year(1, ["milk the goat", "send", "send blank", "second"]).last()
    == nothing_in_hand
}

// A page's lines, without the spaces that line up its columns.
fn unpadded(page: Str) -> List<Text> { page.lines().map(line => line.words().list().join(" ")) }

fn with_reasons(one: Scored) -> Text {
  var text = "{one.sentence.text} {one.total()}", sign = "="
  for (name, points) in [("sense", one.sense), ("season", one.season), ("mind", one.mind)] {
    if points == 0 { continue }
    text.add(" {sign} {name} {points}")
    sign = "+"
  }

  if one.sentence.in_full == 0 { text } else { "{text}, {one.sentence.in_full} spelled out" }
}

test "all year, the printed readings and scores are the model's" (seed: Int) {
  var session = Desk(seed), rng = random.new(seed)
  var fancies = List<Topic?>(), handled = List<Topic>()
  for month in 0..12 {
    // The model keeps its own account of his mind. Greater weights go in last, and so prevail.
    var reader = Circumstances { season: Season.all[month / 3] }
    for topic in replace(edit handled, []) { reader.thoughts[topic] = 2 }
    for open in session.game.open_jobs { reader.thoughts[:thing(open.job.deed.thing)] = 2 }
    fancies.push(session.game.report.fancy)
    for (age, weight) in [(2, 2), (1, 4), (0, 6)] {
      if age <= month and fancies[month - age] is some(topic) { reader.thoughts[topic] = weight }
    }

    expect session.game.steward == reader

    var first_page: List<Text> = ["Hobb reads:"], second_page = List<Text>()
    for marks in fill_letter(edit session, edit rng) {
      (best, second) = model.top_two(reader, marks)
      first_page.push("{marks} -> {best.sentence.text}")
      second_page.push("{marks} best: {with_reasons(best)}")
      second_page.push("second: {second.map(one => with_reasons(one)) else "(none)"}")
      for thing in best.sentence.things { handled.push(:thing(thing)) }
    }

    expect unpadded(session.answer("send").cut_text("\n\n").0) == first_page
    if rng.below(2) == 0 { _ = say(edit session, ["milk the gOat", "second", "undo"]) }
    expect unpadded(session.answer("second")) == second_page
  }
}
