// The command `farm`, and the farm work whose results it shows.
import ../desk { Desk, say, skip_months }

test "the year opens with the stock, no crops and two jobs" {
  expect Desk(17).answer("farm") == """
      Purse: 10s.
      Stock: bull, cat, duck, goat, horse, mule, pig, sheep, bell, boat, boot,
        cart, coat, net.
      Crops: nothing.
      On Hobb's mind: goat 2, gate 2.
      To do: The goat is about to kid, and somebody should mind her.
      To do: The gate is off its hinges. Shall I mend it?
    """
}

test "a goat that's sold gives no milk until she's bought back" {
  var session = Desk(7, has_clerk: true)
  expect say(edit session, ["sell the gOat", "milk the gOat", "send"]).contains("""
      I sold the goat as you wished, and only wept a little. (+3s)
      We sold the goat. I went and looked at the empty place.
      * The hares are in the cabbages. Shall I shoo them?
      Your faithful servant, Hobb
    """)

  expect say(edit session, ["bUy the gOat", "milk the gOat", "milk the gOat"])
    == "Not written: that takes 1 capital vowel, and you have 0 left."
  expect session.answer("send").contains("""
      I have bought the goat, and trust you have a plan. (-6s)
      I milked the goat, and sold what she did not kick over. (+2s)
    """)

  expect session.answer("farm") == """
      Purse: 3s.
      Stock: bull, cat, duck, horse, mule, pig, sheep, bell, boat, boot, cart,
        coat, net, goat.
      Crops: nothing.
      On Hobb's mind: shear 6, heir 4, aunt 2, goat 2, hare 2, curate 2, bun 2.
      Last chance: The hares are in the cabbages. Shall I shoo them?
      To do: The new curate is coming to call. Somebody should greet him.
      To do: Cook has baked too many buns. Shall I share them with the
        ploughmen?
    """
}

test "crops wait for their seasons, and the frost takes one that isn't reaped" {
  var session = Desk(7)
  _ = say(edit session, ["sOw lEEks, corn", "send"])
  _ = skip_months(edit session, 2)
  expect say(edit session, ["sow bEAns", "rEap the corn", "send"])
    .contains("\n  t s t lt n th yr t sw th bns.\n  t s t rly t rp th crn.\n")

  _ = skip_months(edit session, 2)
  expect say(edit session, ["reap the cOrn", "sell the lEEks", "send"]).contains("""
      hv rpd th crn, nd flld nthr crnr f th brn.
      Nbdy wll by th lks stll n th grnd.
    """)

  _ = skip_months(edit session, 2)
  expect session.answer("clerk").contains("\n  The frost has taken the leeks.\n")
  expect say(edit session, ["sell the cOrn", "reap the lEEks", "send", "clerk"]).contains("""
      I sold the corn at market, and was not cheated much. (+12s)
      I found no leeks to reap.
    """)

  expect session.answer("farm") == """
      Purse: -34s.
      Stock: bull, cat, duck, goat, horse, mule, pig, sheep, bell, boat, boot,
        cart, coat, net.
      Crops: nothing.
      On Hobb's mind: crane 6, bait 4, crone 2, corn 2, leek 2, coat 2, boot 2,
        duck 2.
      Last chance: My coat has split, and I cannot go to market. May I sew it
        up?
      Last chance: My boots let in the snow. May I mend them?
      To do: A hungry crone is at the door. Shall I feed her?
      To do: The pond is frozen and the ducks are hungry. Shall I feed them?
    """
}
