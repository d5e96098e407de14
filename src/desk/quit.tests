// The command `quit`.
import ../desk { Desk, say }

test "quit gives the year's number until rent day has shown it" {
  var session = Desk(12345)
  months = each(0, 1, 11, 12)
  for _ in 0..months { _ = say(edit session, ["milk the gOat", "send"]) }
  replay = if months < 12 { " That was year 12345, which --seed 12345 plays again." } else { "" }
  expect say(edit session, ["sow corn", "QUIT"]) == "You lay down your pen.{replay}"
  expect session.is_closed
}
