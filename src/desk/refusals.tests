// Why a line is refused, and the numbers that the player is told. Those that only a change can get
// are in change.tests.
import random
import ../desk { Desk, answers_in_year, draft_of, expect_refusal, fill_letter }
import ../model

test "a refusal says what's wrong" {
  expect Desk(1).answer("tickle the goat")
    == "Not written: Hobb knows no verb like \"tckl\". Type words for a list."
  expect Desk(1).answer("milk the zebra")
    == "Not written: Hobb knows no thing like \"zbr\". Type words for a list."
  expect Desk(1).answer("milk the \u{1b}[1mgoat")
    == "Not written: Hobb knows no thing like \"\u{fffd}[1mgt\". Type words for a list."
  expect Desk(1).answer("send blank page")
    == "Not written: Hobb knows no verb like \"snd\". Type words for a list."
  expect Desk(1).answer("milk old goat")
    == "Not written: before \"gt\", Hobb can make nothing of \"ld\"."
  expect Desk(1).answer("milk")
    == "Not written: an order is a verb and a thing, as in \"mend the boat, sow beets\"."
  expect Desk(1).answer("MILK THE GOAT")
    == "Not written: that takes 4 capital vowels, and you have 3 left."
}

test "a list is refused for its first part that Hobb can't read, or else for a thing named twice" {
  no_order = "an order is a verb and a thing, as in \"mend the boat, sow beets\""
  (line, why) = each(
    ("sow beets and zebras", "Hobb knows no thing like \"zbrs\". Type words for a list"),
    ("sow beets, some bean", "before \"bn\", Hobb can make nothing of \"sm\""),
    ("sow beets, some bean, zebras", "before \"bn\", Hobb can make nothing of \"sm\""),
    ("sow beets and catch the mole", "Hobb knows no verb like \"ctch\". Type words for a list"),
    ("catch moles and zebras", "Hobb knows no verb like \"ctch\". Type words for a list"),
    ("the goat and the pig", "Hobb knows no verb like \"th\". Type words for a list"),
    ("sow beets and", no_order),
    ("sow beets and and beans", no_order),
    ("sow beets; beans", no_order),
    ("and beans", no_order),
    ("tickle, zebras", no_order),
    ("feed the nuns, the onions and the nuns", "an order can't name the same thing twice"),
    ("milk gOat and gOats", "an order can't name the same thing twice"),
    ("milk gOat, gOat and zebra", "Hobb knows no thing like \"zbr\". Type words for a list"),
  )

  expect answers_in_year(7, ["sow beets", line, ""])[1..]
    == ["Not written: {why}.", draft_of(["sw bts"], "3 orders and 3 vowels")]
}

test "a line with several faults is refused for the first, and an unreadable order's vowels count" {
  expect answers_in_year(7, [
    "sOw lEEks, sOw corn, milk the zEbra",
    "milk the zebra, sOw lEEks, sOw corn",
    "sow beets, sow corn, sow leeks, sow beans, sOw OnIOns",
    "",
  ])
    == [
      "Not written: that takes 5 capital vowels, and you have 3 left.",
      "Not written: Hobb knows no thing like \"zbr\". Type words for a list.",
      "Not written: a letter holds only 4 orders.",
      draft_of([], "4 orders and 3 vowels"),
    ]
}

test "a line is refused for a fifth order, then for a seventh thing, and then for its vowels" {
  five_things = "sow beets, beans, corn, leeks and onions"
  no_things = "Not written: a letter names only 6 things."
  expect answers_in_year(1, [
    five_things,
    each("mend the gate and the nets", "mEnd the gAte and the nEts and zebras"),
  ]).last() == no_things
  expect answers_in_year(1, [five_things, "mEnd the gAte and the nEts"]).last() == no_things
  expect answers_in_year(1, [five_things, "milk the gOat", "feed the pig"]).last() == no_things

  four_orders = "feed the pig, ride the mule, milk the goat, sow beets and beans"
  expect Desk(1).answer(four_orders)
    == draft_of(["fd th pg", "rd th ml", "mlk th gt", "sw bts nd bns"], "0 orders and 3 vowels")
  expect answers_in_year(1, [four_orders, each("shoo the moles", "shoo moles and hares")]).last()
    == "Not written: a letter holds only 4 orders."
  expect answers_in_year(1, [
    four_orders,
    "undo",
    each("sow bEEts and lEEks", "sow bEEts and bEEts", "sow zEbrAs And lEeks"),
  ]).last() == "Not written: that takes 4 capital vowels, and you have 3 left."
}

test "a refusal counts the whole line's vowels, and the line costs none" {
  expect answers_in_year(7, ["mEnd the gAte, mEnd the nEts", "", "mEnd the gAte, mEnd the nets"])
    == [
      "Not written: that takes 4 capital vowels, and you have 3 left.",
      draft_of([], "4 orders and 3 vowels"),
      draft_of(["mend th gat", "mend th nts"], "2 orders and 0 vowels"),
    ]
}

test "a refusal counts the vowels after the order that ran out" {
  expect answers_in_year(7, ["sOw lEEks, sOw bEEts, sOw cOrn", ""]) == [
    "Not written: that takes 8 capital vowels, and you have 3 left.",
    draft_of([], "4 orders and 3 vowels"),
  ]
}

test "a refusal says what the letter has left, before and after an undo" {
  line = "mEnd the gAte; sOw bEEts"
  expect answers_in_year(7, ["mEnd the nets", line, "", "undo", line]) == [
    draft_of(["mend th nts"], "3 orders and 2 vowels"),
    "Not written: that takes 5 capital vowels, and you have 2 left.",
    draft_of(["mend th nts"], "3 orders and 2 vowels"),
    draft_of([], "4 orders and 3 vowels"),
    "Not written: that takes 5 capital vowels, and you have 3 left.",
  ]
}

test "a refusal speaks of one vowel in the singular, and doesn't count Y" {
  lines = ["mEnd the bOAt", "milk the goat, sOw corn", "sOw corn. mIlk mY gOat!", ""]
  expect answers_in_year(7, lines) == [
    draft_of(["mend th boat"], "3 orders and 0 vowels"),
    "Not written: that takes 1 capital vowel, and you have 0 left.",
    "Not written: that takes 3 capital vowels, and you have 0 left.",
    draft_of(["mend th boat"], "3 orders and 0 vowels"),
  ]
}

test "any refusal is for the model's reason, has true numbers and costs nothing" (seed: Int) {
  var session = Desk(1), page = List<Text>(), rng = random.new(seed)
  for _ in 0..24 {
    if rng.below(3) == 0 {
      _ = session.answer("undo")
      _ = page.pop()
    }

    line = model.draw_line(edit rng)
    longer = page + model.orders_on(line)
    before = session
    answer = session.answer(line)
    fault = model.first_fault(longer) else {
      page = longer
      continue
    }

    expect session == before
    expect_refusal(answer, fault, line, page)
    if fault == :no_vowels {
      expect session.answer("").contains(" and {3 - model.count_vowels(page.join(" "))} vowel")
    }
  }
}

// All the vowels that a refusal says the player has. The number of an order isn't one of them.
fn vowels_told_in(refusal: Str) -> Int {
  (_, some(told)) = refusal.cut_text(" you have ") else panic("that isn't about vowels")
  told.cut_text(" in order ").0.words().filter_map(word => word.to_int()).sum()
}

test "the vowels that a refusal says I have are just as many as the line may use" (seed: Int) {
  // The same order, with from no vowels to four.
  lines = ["mend the boat", "mEnd the boat", "mEnd the bOat", "mEnd the bOAt", "mEnd thE bOAt"]
  var start = Desk(seed), rng = random.new(seed)
  page = fill_letter(edit start, edit rng)
  var openings = List.filled_by(page.size, at => "change {at + 1} ")
  if start.draft.orders_left() > 0 { openings.push("") }

  for opening in openings {
    told = vowels_told_in(start.answer("{opening}{lines[4]}"))
    for vowels, line in lines {
      var session = copy start
      expect session.answer("{opening}{line}").starts_with("Not written") == (vowels > told)
    }
  }
}
