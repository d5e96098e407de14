// The helpers that the desk's tests share. The tests are in desk/, which has a file for each
// command, and others for orders, refusals, meaning, the year's course and what holds of any line.
import random
import ./model

// Starts that year, types the lines, and returns every answer.
pub fn answers_in_year(year: Int, lines: [Str]) -> List<Text> {
  var session = Desk(year)
  lines.map(line => session.answer(line))
}

// Types the lines, and returns the answer to the last.
pub fn say(edit session: Desk, lines: [Str]) -> Text {
  var answer = ""
  for line in lines { answer = session.answer(line) }
  answer
}

pub fn is_command(typed: [u8]) -> Bool { command_in(typed) is not none }

// The command that posts the draft as it stands.
pub fn send_command(session: Desk) -> Text {
  if session.draft.orders.is_empty() { "send blank" } else { "send" }
}

// Posts a blank page for each month, and returns the answer to the last.
pub fn skip_months(edit session: Desk, months: Int) -> Text {
  var answer = ""
  for _ in 0..months {
    expect not session.game.is_over
    answer = session.answer("send blank")
  }

  answer
}

// Types at least one good order among other lines, and returns the orders that the model accepts.
pub fn fill_letter(edit session: Desk, edit rng: random.Rng) -> List<Text> {
  var orders = List<Text>()
  while orders.is_empty() or rng.below(6) > 0 {
    line = model.draw_line(edit rng)
    _ = session.answer(line)
    longer = orders + model.orders_on(line)
    if model.is_good_letter(longer) { orders = longer }
  }

  orders
}

pub const year_is_over: Text = "The year is over. Type second, clerk or quit."

// The draft, as it's shown with these orders and with so much left.
pub fn draft_of(orders: [Str], left: Str) -> Text {
  var page = ""
  for at, order in orders { page.add("  {at + 1}. {order}\n") }
  "{page}{left} left. Type send to post the letter."
}

// The answer gives this reason, and its numbers are those of the line and of the page as it stands.
// A change has the number of its order.
pub fn expect_refusal(
  answer: Str,
  fault: model.Fault,
  line: Str,
  page: [Text],
  number: Int? = none,
) {
  match fault {
    :no_room => expect answer == "Not written: a letter holds only 4 orders."
    :no_things => expect answer == "Not written: a letter names only 6 things."
    :repeated => expect answer == "Not written: an order can't name the same thing twice."
    :no_vowels => {
      needed = line.bytes.count(key => "AEIOU".has(key))
      vowels = if needed == 1 { "1 capital vowel" } else { "{needed} capital vowels" }
      left = 3 - model.count_vowels(page.join(" "))
      var why = "that takes {vowels}, and you have {left} left"
      if number is some(named) and model.count_vowels(page[named - 1]) > 0 {
        why.add(", plus the {model.count_vowels(page[named - 1])} in order {named}")
      }

      expect answer == "Not written: {why}."
    }
    :no_reading => expect ["Hobb knows no ", "before \"", "an order is a verb and a thing"].any(
      why => answer.starts_with("Not written: {why}")
    )
  }
}
