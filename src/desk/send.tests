// The commands `send` and `send blank`.
import ../desk { Desk, answers_in_year, say, skip_months, year_is_over }

const is_blank: Text =
  "Your letter is blank. Write an order, or type \"send blank\" to skip a month."

const is_not_blank: Text = "Your letter isn't blank. Type send to post it."

test "a blank page is posted by send blank, and not after a refusal or by a second send" {
  answers = answers_in_year(7, [
    "mend the gate?",
    "send",
    "send",
    "mEnd the gate, mEnd the nets",
    "send blank",
    "send",
    "send",
    "second",
    "SEND  Blank",
    "second",
  ])
  expect answers[1..3] == [is_blank, is_blank]
  expect answers[4] == is_not_blank
  expect answers[5].contains("=== April, in spring. Purse 20s")
  expect answers[6] == is_blank
  expect answers[7].starts_with("  mend th gt   best:    mend the gate ")
  expect answers[8].starts_with("Hobb holds your blank page up to the light.\n\nHobb writes:")
  expect answers[8].contains("=== May, in spring. Purse 20s")
  expect answers[9] == "Hobb has no orders of yours in hand. Send him some first."
}

test "a letter is blank once its orders are struck out, and the wrong send changes nothing" {
  var session = Desk(7)
  _ = session.answer("mEnd the gate")
  written = session
  expect session.answer(each("send blank", " Send\tBLANK ")) == is_not_blank and session == written

  _ = session.answer(each("undo", "change 1"))
  expect session.answer(each("send", " SEND ")) == is_blank and session == Desk(7)
}

test "send with any other words is refused like a bad order" {
  var session = Desk(7)
  line = each("send blank page", "send blank.", "send blnk", "send corn", "blank")
  expect session.answer(line).starts_with("Not written: ") and session == Desk(7)
}

test "the year ends after twelve letters" {
  var session = Desk(1)
  _ = skip_months(edit session, 12)
  expect say(edit session, [each("send", "send blank", "milk the goat")]) == year_is_over
}
