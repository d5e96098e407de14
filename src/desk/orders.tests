// Orders and their lists, from the draft to what Hobb does about them.
import ../desk { answers_in_year, draft_of }

test "the draft shows only what will reach Hobb" {
  expect answers_in_year(1, ["mend the bOat", "sow beets", "sow corn", "undo"]).last()
    == draft_of(["mnd th bot", "sw bts"], "2 orders and 2 vowels")
}

test "March's heading can be typed as it stands" {
  answers =
    answers_in_year(7, ["sow beets, beans, corn, leeks and onions", "send", "second", "farm"])
  expect answers[0] == draft_of(["sw bts, bns, crn, lks nd nns"], "1 order and 3 vowels")

  expect answers[1].starts_with("""
    Hobb reads:
      sw bts, bns, crn, lks nd nns  ->  sow beets, beans, corn, leeks and onions

    Hobb writes:
      Dr mplyr,
      hv swn th bts, n frly strght rws. (-1s)
      hv swn th bns, n frly strght rws. (-1s)
      hv swn th crn, n frly strght rws. (-1s)
      hv swn th lks, n frly strght rws. (-1s)
      hv swn th nns, n frly strght rws. (-1s)
      * Th got s bt t kd
    """)

  expect answers[2] == """
      sw bts, bns, crn, lks nd nns  best:    sow beets, beans, corn, leeks and onions   17 = sense 15 + season 2
                                    second:  sow beets, beans, crane, leeks and onions  16 = sense 12 + season 4
    """

  expect answers[3].contains("Purse: 5s.")
  expect answers[3].contains("mind: lake 6, aunt 4, beet 2, bean 2, corn 2, leek 2, onion 2,")
}

test "one misread verb spoils a whole list" {
  answers = answers_in_year(7, [
    "mend the gate and the nets",
    "send",
    "second",
    "mend the gate and the nEts",
    "send",
    "second",
  ])
  expect answers[2] == """
      mnd th gt nd th nts  best:    mind the goat and the aunts  16 = sense 6 + season 4 + mind 6
                           second:  mind the gate and the aunts  13 = sense 3 + season 2 + mind 8
    """

  expect answers[4].contains("=== May, in spring. Purse 9s")
  expect answers[5] == """
      mnd th gt nd th nets  best:    mind the goat and the nets  13 = sense 3 + season 6 + mind 4, 1 spelled out
                            second:  mend the gate and the nets  12 = sense 6 + season 2 + mind 4, 1 spelled out
    """
}

test "the same marks twice in a list are two things, with no second reading" {
  answers = answers_in_year(7, [
    "mEnd the gate and the gate",
    "milk the duck, the dock",
    "sell the cAt and the cAt",
    "send",
    "second",
  ])
  expect answers[2] == draft_of(
    ["mend th gt nd th gt", "mlk th dck, th dck", "sll th cat nd th cat"],
    "0 orders and 0 vowels",
  )
  expect answers[3].contains("=== April, in spring. Purse 19s")
  expect answers[4] == """
      mend th gt nd th gt   best:    mend the gate and the goat  7 = sense 3 + season 2 + mind 2, 1 spelled out
                            second:  (none)
      mlk th dck, th dck    best:    milk the dock, the duck     5 = sense 3 + season 2
                            second:  (none)
      sll th cat nd th cat  best:    sell the cat and the coat   6 = sense 6, 1 spelled out
                            second:  (none)
    """
}

test "an order keeps the and that begins it, in the draft and in the reading" {
  answers = answers_in_year(7, [
    "mEnd the gate and sow beets,beans, and corn. And milk the goat",
    "undo",
    "undo",
    "and shoo a mole And some hares",
    "send",
    "second",
  ])
  expect answers[0]
    == draft_of(["mend th gt", "nd sw bts, bns, nd crn", "and mlk th gt"], "1 order and 1 vowel")

  expect answers[2] == draft_of(["mend th gt"], "3 orders and 2 vowels")
  expect answers[5] == """
      mend th gt           best:    mend the gate                 5 = sense 3 + mind 2, 1 spelled out
                           second:  mend the goat                 2 = season 2, 1 spelled out
      nd sh ml and sm hrs  best:    and shoo mole and some hares  10 = sense 6 + season 4
                           second:  and shoe mule and some hares  5 = sense 3 + season 2
    """
}

test "each thing in a list is paid for in turn, until the purse is empty" {
  answers = answers_in_year(7, [
    "buy a pUg, a shIp and a hEarse",
    "sell the goat and the nets",
    "send",
    "clerk",
  ])
  expect answers[2].starts_with("""
    Hobb reads:
      by pug, ship nd hers  ->  buy pug, ship and hearse
      sll th gt nd th nts   ->  sell the goat and the nets
    """)

  expect answers[3].lines()[2..8] == [
    "  I have bought the pug, and trust you have a plan. (-6s)",
    "  I have bought the ship, and trust you have a plan. (-4s)",
    "  We cannot afford the hearse. I did ask nicely.",
    "  I sold the goat as you wished, and only wept a little. (+3s)",
    "  I sold the nets as you wished, and only wept a little. (+2s)",
    "  * The hares are in the cabbages. Shall I shoo them?",
  ]
}
