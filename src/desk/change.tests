// The command `change`, with its refusals.
import random
import ../desk {
  Desk, answers_in_year, draft_of, expect_refusal, fill_letter, say, send_command, skip_months,
  year_is_over,
}
import ../model

const say_which: Text = "Say which order to change, as in \"change 1 mEnd the gate\"."

test "vowels can be put into orders that are already written" {
  answers = answers_in_year(7, [
    "mend the gate, mend the nets, sow beets, beans and corn",
    "change 1 mEnd the gate",
    "change 2 mEnd the nets",
    "send",
    "second",
  ])
  expect answers[1..3] == [
    draft_of(["mend th gt", "mnd th nts", "sw bts, bns nd crn"], "1 order and 2 vowels"),
    draft_of(["mend th gt", "mend th nts", "sw bts, bns nd crn"], "1 order and 1 vowel"),
  ]

  expect answers[3].contains("=== April, in spring. Purse 17s")
  expect answers[4] == """
      mend th gt          best:    mend the gate               5 = sense 3 + mind 2, 1 spelled out
                          second:  mend the goat               2 = season 2, 1 spelled out
      mend th nts         best:    mend the nets               7 = sense 3 + season 2 + mind 2, 1 spelled out
                          second:  mend the aunts              6 = mind 6, 1 spelled out
      sw bts, bns nd crn  best:    sow beets, beans and corn   11 = sense 9 + season 2
                          second:  sow beets, beans and crane  10 = sense 6 + season 4
    """
}

test "a full letter can be changed" {
  answers = answers_in_year(7, [
    "mEnd the gAte, mEnd the nets, sow corn, milk the goat",
    "change 1 mEnd the gate",
    "change 4 milk the gOat",
    "change 2 mEnd the net",
    "send",
  ])
  expect answers[1..4] == [
    draft_of(["mend th gt", "mend th nts", "sw crn", "mlk th gt"], "0 orders and 1 vowel"),
    draft_of(["mend th gt", "mend th nts", "sw crn", "mlk th got"], "0 orders and 0 vowels"),
    draft_of(["mend th gt", "mend th nt", "sw crn", "mlk th got"], "0 orders and 0 vowels"),
  ]

  expect answers[4].contains("=== April, in spring. Purse 21s")
}

test "a change may hold a list or several orders, and undo still strikes out the last" {
  answers = answers_in_year(7, [
    "sow beets, beans, corn, leeks and onions; milk the goat",
    "change 1 sow corn, beans and leeks, beets and onions",
    "change 1 mEnd the gate and the nets, and sow leeks. sow corn",
    "undo",
    "send",
    "farm",
  ])
  expect answers[1..4] == [
    draft_of(["sw crn, bns nd lks, bts nd nns", "mlk th gt"], "0 orders and 3 vowels"),
    draft_of(["mend th gt nd th nts", "nd sw lks", "sw crn", "mlk th gt"], "0 orders and 2 vowels"),
    draft_of(["mend th gt nd th nts", "nd sw lks", "sw crn"], "1 order and 2 vowels"),
  ]

  expect answers[5].contains("Purse: 18s.")
  expect answers[5].contains("Crops: leeks (growing), corn (growing).")
}

test "a change with no order only strikes out, and the command's capitals cost nothing" {
  answers = answers_in_year(7, [
    "mEnd the gate. mEnd the nets. sow corn. milk the gOat",
    "change 2",
    "CHANGE  1   And sow beets",
    "Change 3 .",
    "change 1",
    " change\t1 ",
    "send blank",
  ])
  expect answers[1..6] == [
    draft_of(["mend th gt", "sw crn", "mlk th got"], "1 order and 1 vowel"),
    draft_of(["and sw bts", "sw crn", "mlk th got"], "1 order and 1 vowel"),
    draft_of(["and sw bts", "sw crn"], "2 orders and 2 vowels"),
    draft_of(["sw crn"], "3 orders and 3 vowels"),
    draft_of([], "4 orders and 3 vowels"),
  ]

  expect answers[6].starts_with("Hobb holds your blank page up to the light.")
}

test "February's letter can be changed, and after it there's nothing to change" {
  var session = Desk(7)
  _ = skip_months(edit session, 11)
  expect say(edit session, ["milk the goat", "change 1 milk the gOat"])
    == draft_of(["mlk th got"], "3 orders and 2 vowels")
  expect say(edit session, ["send", each("change 1 milk the goat", "change")]) == year_is_over
}

test "a change has to name one of the draft's orders, by its digit alone" {
  line = each(
    "change",
    "change 3 sow beets",
    "change 0 sow beets",
    "change two sow beets",
    "change 2. sow beets",
    "change mend the nets",
    "change 01 sow beets",
    "change +1",
    "change 1a sow beets",
    "change a 1",
    "change 12",
  )

  expect answers_in_year(7, ["mEnd the gate, sow corn", line, ""])[1..]
    == [say_which, draft_of(["mend th gt", "sw crn"], "2 orders and 2 vowels")]
}

test "there's nothing to change in a blank letter, or in one that's been sent" {
  expect Desk(1).answer("change 1 milk the goat") == say_which
  expect answers_in_year(1, ["mEnd the gate, sow corn", "send", "change 1 mEnd the nets"]).last()
    == say_which
}

test "a change is refused like any line, with the numbers of the letter that it leaves alone" {
  no_order = "an order is a verb and a thing, as in \"mend the boat, sow beets\""
  (line, why) = each(
    (
      "CHANGE 1 mEnd thE gAte",
      "that takes 3 capital vowels, and you have 1 left, plus the 1 in order 1",
    ),
    (
      "change 1 sOw cOrn. sOw zEbras",
      "that takes 4 capital vowels, and you have 1 left, plus the 1 in order 1",
    ),
    ("change 1 sow corn, sow leeks, sow beans", "a letter holds only 4 orders"),
    ("change 1 sow corn, leeks, beans, onions", "a letter names only 6 things"),
    ("change 1 milk the zebra", "Hobb knows no thing like \"zbr\". Type words for a list"),
    ("change 3 and corn", no_order),
    ("change 3 send", no_order),
  )

  answers = answers_in_year(7, ["mEnd the gate, sOw beets, beans, milk the goat", line, ""])
  expect answers[1..] == ["Not written: {why}.", answers[0]]
}

test "a change that's refused for its vowels tells of those in the old order" {
  answers = answers_in_year(7, [
    "mEnd the gAtE",
    "change 1 mEnd the bOAt and nEts",
    "",
    "mEnd the nets",
    "change 1 mEnd the bOAt",
  ])
  expect answers[1..] == [
    "Not written: that takes 4 capital vowels, and you have 0 left, plus the 3 in order 1.",
    answers[0],
    "Not written: that takes 1 capital vowel, and you have 0 left.",
    draft_of(["mend th boat"], "3 orders and 0 vowels"),
  ]
}

test "a refused change speaks only of the order that it named, and only if that has vowels" {
  answers = answers_in_year(7, [
    "sow corn. mEnd the gAte. mEnd the nets",
    "change 2 mEnd the gAtE",
    "change 3 mEnd the nEts",
    "change 1 sOw corn",
    "change 3",
    "change 2 sOw lEEks, sOw corn",
    "change 2 mEnd the zebra",
  ])
  expect answers[1..] == [
    "Not written: that takes 3 capital vowels, and you have 0 left, plus the 2 in order 2.",
    "Not written: that takes 2 capital vowels, and you have 0 left, plus the 1 in order 3.",
    "Not written: that takes 1 capital vowel, and you have 0 left.",
    draft_of(["sw crn", "mend th gat"], "2 orders and 1 vowel"),
    "Not written: that takes 4 capital vowels, and you have 1 left, plus the 2 in order 2.",
    "Not written: Hobb knows no thing like \"zbr\". Type words for a list.",
  ]
}

test "any bytes after a change's number are taken as they would be on a line" (line: List<u8>) {
  var changed = Desk(1), written = Desk(1)
  _ = changed.answer("sow beets")

  // The stop keeps the line from being a command.
  expect changed.answer(concat(["change 1 ", line])) == written.answer(concat([". ", line]))
}

// Types a change of any number, checks it against the model, and keeps the model's page up to date.
fn try_a_change(edit session: Desk, edit page: List<Text>, edit rng: random.Rng) {
  number = rng.below(6)
  line = if rng.below(8) == 0 { "" } else { model.draw_line(edit rng) }
  command = ["change ", "CHANGE  ", " chAnge\t"][rng.below(3)]
  before = session
  answer = session.answer("{command}{number} {line}")
  if not 1 <= number <= page.size {
    expect answer == say_which and session == before
    return
  }

  (above, below) = (copy page[..number - 1], copy page[number..])
  if model.first_fault(above + below + model.orders_on(line)) is some(fault) {
    expect session == before
    expect_refusal(answer, fault, line, page, number)
  } else {
    page = above + model.orders_on(line) + below
    expect answer == session.answer("")
  }

  expect session.draft.orders.map(order => order.text()) == page
}

test "all year, changes are the model's, and a changed letter is like one written so" (seed: Int) {
  var fickle = Desk(seed), steady = Desk(seed), rng = random.new(seed)
  for _ in 0..12 {
    var page = fill_letter(edit fickle, edit rng)
    for _ in 0..6 { try_a_change(edit fickle, edit page, edit rng) }

    // In capitals, the marks reach the page just as they are.
    for marks in page { _ = steady.answer(marks.upper_ascii()) }
    for command in ["", send_command(fickle), "second", "farm"] {
      expect fickle.answer(command) == steady.answer(command)
    }

    expect fickle == steady
  }
}
