// The command `undo`.
import ../desk { Desk, answers_in_year, draft_of, say, skip_months, year_is_over }

const undo_alone: Text =
  "Type undo alone to strike out the last order, or \"change 1\" for order 1."

test "there's nothing to strike out of a blank letter" {
  expect Desk(1).answer("undo") == "There's nothing to strike out."
}

test "undo with more words neither writes an order nor strikes one out" {
  answers = answers_in_year(7, [
    "undo sow corn",
    "sow corn",
    "undo sow corn",
    "UNDO  milk the gOat",
    "undo 1",
    "",
    "and milk the goat",
    "undo",
    "send",
  ])
  corn = draft_of(["sw crn"], "3 orders and 3 vowels")
  expect answers[..8] == [
    undo_alone,
    corn,
    undo_alone,
    undo_alone,
    undo_alone,
    corn,
    draft_of(["sw crn", "nd mlk th gt"], "2 orders and 3 vowels"),
    corn,
  ]

  expect answers[8].starts_with("Hobb reads:\n  sw crn  ->  sow corn\n\n")
}

test "undo is a command only as a line's first word, or after a space that doesn't show" {
  answers = answers_in_year(7, [
    "sow corn",
    "undo, sow corn",
    "\u{a0} undo sow corn",
    "\u{200b} undo",
    ". undo sow beets",
    "change 1 undo sow leeks",
    "send",
  ])
  expect answers[1..6] == [
    "Not written: an order is a verb and a thing, as in \"mend the boat, sow beets\".",
    undo_alone,
    undo_alone,
    draft_of(["sw crn", "nd sw bts"], "2 orders and 3 vowels"),
    draft_of(["nd sw lks", "nd sw bts"], "2 orders and 3 vowels"),
  ]

  expect answers[6].starts_with("""
    Hobb reads:
      nd sw lks  ->  and sow leeks
      nd sw bts  ->  and sow beets
    """)
}

test "once the year is over, undo only says so" {
  var session = Desk(7)
  _ = skip_months(edit session, 11)
  expect say(edit session, ["milk the gOat", "send", each("undo", "undo sow corn")]) == year_is_over
}
