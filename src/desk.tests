import random
import ./game { Month, Report }
import ./grammar
import ./helpers { deeds_in }
import ./jobs { Job }
import ./lexicon { Verb }
import ./model

// Starts that year, types the lines, and returns every answer.
pub fn answers_in_year(year: Int, lines: [Str]) -> List<Text> {
  var session = Desk(year)
  lines.map(line => session.answer(line))
}

// Types the lines, and returns the answer to the last.
pub fn say(edit session: Desk, lines: [Str]) -> Text {
  var answer = ""
  for line in lines { answer = session.answer(line) }
  answer
}

// The command that posts the draft as it stands.
pub fn send_command(session: Desk) -> Text {
  if session.draft.orders.is_empty() { "send blank" } else { "send" }
}

// Posts a blank page for each month, and returns the answer to the last.
pub fn skip_months(edit session: Desk, months: Int) -> Text {
  var answer = ""
  for _ in 0..months {
    expect not session.game.is_over
    answer = session.answer("send blank")
  }

  answer
}

// Types at least one good order among other lines, and returns the orders that the model accepts.
pub fn fill_letter(edit session: Desk, edit rng: random.Rng) -> List<Text> {
  var orders = List<Text>()
  while orders.is_empty() or rng.below(6) > 0 {
    line = model.draw_line(edit rng)
    _ = session.answer(line)
    longer = orders + model.orders_on(line)
    if model.is_good_letter(longer) { orders = longer }
  }

  orders
}

pub const year_is_over: Text = "The year is over. Type second, clerk or quit."

// The draft, as it's shown with these orders and with so much left.
pub fn draft_of(orders: [Str], left: Str) -> Text {
  var page = ""
  for at, order in orders { page.add("  {at + 1}. {order}\n") }
  "{page}{left} left. Type send to post the letter."
}

// The answer gives this reason, and its numbers are those of the line and of the page as it stands.
// A change has the number of its order.
pub fn expect_refusal(
  answer: Str,
  fault: model.Fault,
  line: Str,
  page: [Text],
  number: Int? = none,
) {
  match fault {
    :no_room => expect answer == "Not written: a letter holds only 4 orders."
    :no_things => expect answer == "Not written: a letter names only 6 things."
    :repeated => expect answer == "Not written: an order can't name the same thing twice."
    :no_vowels => {
      needed = line.bytes.count(key => "AEIOU".has(key))
      vowels = if needed == 1 { "1 capital vowel" } else { "{needed} capital vowels" }
      left = 3 - model.count_vowels(page.join(" "))
      var why = "that takes {vowels}, and you have {left} left"
      if number is some(named) and model.count_vowels(page[named - 1]) > 0 {
        why.add(", plus the {model.count_vowels(page[named - 1])} in order {named}")
      }

      expect answer == "Not written: {why}."
    }
    :no_reading => expect ["Hobb knows no ", "before \"", "an order is a verb and a thing"].any(
      why => answer.starts_with("Not written: {why}")
    )
  }
}

// What follows Hobb's letter: the month ahead, or rent day.
fn heading_of(page: Str) -> Str {
  page.split_text("\n\n").last() else panic("a page has a part")
}

// Every job of year 7 up to January, and two crops, which leave 154s for February.
const year_7_to_january: List<Text> = [
  "mEnd the gate, mEnd the net, sow the beans, sow the beets",
  "mInd the goat, shoo the hare",
  "greet the curate, share the bun",
  "mend the boat, rope the bUll, weed the beans, weed the bEets",
  "mend the wEll, pAint the cart",
  "paint the bArn, shoo the bat",
  "grEet the baron, read the bill, reap the beans, reap the bEets",
  "shOO the elk, mend the wall",
  "mend the dock, feed the pig",
  "sew the coat, mEnd the bOOt",
  "feed the crone, feed the duck, sell the bEans, sell the bEets",
]

test "February's heading warns of the new jobs, which can win or lose the farm" {
  var session = Desk(7), page = ""
  for line in year_7_to_january { page = say(edit session, [line, "send"]) }
  expect heading_of(page) == """
    === February, in winter. Purse 154s, rent 150s ===
    This is your last letter. Each job still open after it, old or new, costs 3s.
    Time to sell the harvest, before the rent falls due. Your orders?
    """

  (last_letter, ending) = each(
    ("", "Purse 148s, rent 150s ===\n  The farm is lost."),
    ("bUy the bran, feed the nun", "Purse 164s, rent 150s ===\n  The farm is yours"),
  )

  _ = session.answer(last_letter)
  expect heading_of(session.answer(send_command(session))).starts_with("=== Rent day. {ending}")
}

test "a sale takes a later job away" {
  (line, has_job) = each(("milk the gOat", true), ("sell the gOat", false))
  answers = answers_in_year(7, [line, "send", "clerk"])
  expect answers[2].contains("* The goat is about to kid") == has_job
}

test "February's warning follows the clerk, and isn't repeated over the draft" {
  var session = Desk(4, has_clerk: true)
  expect skip_months(edit session, 11).ends_with("""
      P.S. I am sure the barn has moved a little to the left.

    === February, in winter. Purse -50s, rent 150s ===
    This is your last letter. Each job still open after it, old or new, costs 3s.
    Time to sell the harvest, before the rent falls due. Your orders?
    """)

  for line in ["farm", "milk the gOat", "", "undo", "send", "send blank", "send"] {
    expect not session.answer(line).contains("last letter")
  }

  expect session.game.farm.purse == -62
}

// How many letters a player who has read `help` expects to have, for a job that's new this month.
fn letters_promised(month: Month) -> Int {
  help = Desk(1).answer("help")
  expect help.contains("costs 3s if it waits out two letters")
  if help.contains("past {month.title}, so that month's new jobs have only one letter") {
    1
  } else {
    2
  }
}

// Whether a player who has read `help` expects to hear no more of this job.
fn is_called_off(job: Job, state: Game) -> Bool {
  promise =
    "While one is sold, any job\nfor it goes away or never turns up, with no reward or penalty."
  state.farm.has_sold(job.deed.thing) and Desk(1).answer("help").contains(promise)
}

test "in any year, a job turns up, goes away or costs 3s just when help says that it will" (
  seed: Int,
) {
  var session = Desk(seed), rng = random.new(seed), letters_left = Map<Job, Int>()
  for month in Month.all {
    new_jobs = jobs.draw(seed, month.season, Int(month) % 3)
      .filter(job => not is_called_off(job, session.game))
    expect session.game.report.new_jobs == new_jobs
    for job in new_jobs { letters_left[job] = letters_promised(month) }
    for job in letters_left.keys() {
      match rng.below(6) {
        0 => _ = session.answer("{job.deed.verb.name} the {job.deed.thing.name}")
        1 => _ = session.answer("sell the {job.deed.thing.name}")
        else => {}
      }
    }

    before = session.game.farm.purse
    _ = session.answer(send_command(session))

    // What his readings earned or cost is their own affair. Any other loss has to be a job's.
    Report { readings, outcomes, .. } = session.game.report
    done = readings.flat_map(found => deeds_in(found.best.reading))
    letters_left.retain((job, _) => not done.has(job.deed) and not is_called_off(job, session.game))
    for _, edit left in letters_left { left -= 1 }
    due = letters_left.keys().filter(job => letters_left[job] == 0)
    letters_left.retain((_, left) => left > 0)

    earned = outcomes[..done.size].sum(outcome => outcome.shillings)
    expect session.game.farm.purse == before + earned - 3 * due.size
    expect outcomes[done.size..]
        .filter(outcome => outcome.shillings != 0)
        .map(outcome => outcome.remark)
      == due.map(job => job.regret)
  }

  expect letters_left.is_empty()
}

test "in any year, a heading warns just when the next letter is the last" (
  seed: Int,
  has_clerk: Bool,
) {
  warning = "This is your last letter. Each job still open after it, old or new, costs 3s."
  var session = Desk(seed, has_clerk), rng = random.new(seed)
  var page = session.greeting()
  while not session.game.is_over {
    _ = fill_letter(edit session, edit rng)
    next_page = session.answer("send")
    expect page.count(warning) == Int(session.game.is_over)
    expect (heading_of(page).lines()[1] == warning) == session.game.is_over
    page = next_page
  }

  expect not page.contains(warning)
}

test "no line upsets the desk, or reaches the screen unescaped" (line: List<u8>) {
  var session = Desk(1)
  expect not session.answer(concat(["milk the ", line])).has(27)
  expect not session.answer(line).is_empty()
}

test "the clerk restores Hobb's vowels, on request or always" {
  answers = answers_in_year(1, ["milk the gOat", "send", "clerk"])
  expect answers[1].contains("\n  mlkd th gt, nd sld wht sh dd nt kck vr. (+2s)\n")
  expect answers[2].contains("\n  I milked the goat, and sold")
  expect not Desk(1).greeting().contains("Dear Employer")
  expect Desk(1, has_clerk: true).greeting().contains("Dear Employer")
}

test "a word is looked up as it would reach the page" {
  expect Desk(1).answer("words goat").contains("gate")
  expect Desk(1).answer("Words gOat") == "\"got\" could be:\n  goat  spring  beast"
}

test "the verbs for seasonal work are looked up with their seasons" {
  expect Desk(7).answer("words sow weed shear reap") == """
    "sw" could be:
      saw  autumn  verb, makes sense with: building
      sew  winter  verb, makes sense with: gear
      sow  spring  verb, makes sense with: crop
    "wd" could be:
      wed   spring  verb, makes sense with: person
      weed  summer  verb, makes sense with: crop
    "shr" could be:
      share  winter  verb, makes sense with: crop, goods
      shear  summer  verb, makes sense with: beast
    "rp" could be:
      reap  autumn  verb, makes sense with: crop
      rope  spring  verb, makes sense with: beast, gear
    """
}

test "a stop or an \"a\" doesn't keep a word from being looked up" {
  expect Desk(1).answer(each("words goat, beet", "words a goat; a beet."))
    == Desk(1).answer("words goat beet")
}

test "an and is looked up like any other word" {
  expect Desk(1).answer("words goat and beet")
    == ["gt", "nd", "bt"].map(marks => reference.look_up(marks)).join("\n")
}

test "asking about nothing that reaches the page lists all his words" {
  expect Desk(1).answer(each("words", "words a", "words ,", "WORDS . a!")) == reference.dictionary()
}

test "any line's words are looked up just as they would stand in a letter" (seed: Int) {
  var rng = random.new(seed)
  line = model.draw_line(edit rng)
  on_the_page = model.orders_on(line).join(" ").replace(",", "")
  expect Desk(1).answer("words {line}")
    == on_the_page.words().map(marks => reference.look_up(marks)).join("\n")
}

test "two players who mean different things by the same marks see the same year" (
  seed: Int,
  deeds: [grammar.Deed; 12],
) {
  var first = Desk(seed), second = Desk(seed)
  for deed in deeds {
    meant = "{deed.verb.name} the {deed.thing.name}"
    nonsense = meant.replace("a", "u").replace("e", "oi").replace("o", "")
    expect first.answer(meant) == second.answer(nonsense)
    for command in ["send", "second", "farm"] {
      expect first.answer(command) == second.answer(command)
    }
  }
}

// The same marks, with other small vowels among them and the consonants in either case.
fn with_other_meaning(line: Str, edit rng: random.Rng) -> List<u8> {
  var other = List<u8>()
  for letter in line.bytes.filter(letter => not "aeiou".has(letter)) {
    if rng.below(3) == 0 { other.push("aeiou"[rng.below(5)]) }
    other.push(if rng.below(2) == 0 { letter.upper_ascii() } else { letter })
  }

  // An "and" that begins the line may have become the command `undo`. A stop keeps it an order.
  if command_in(other) is none { other } else { concat([". ", other]) }
}

test "what was meant leaves no trace in a year of full letters, capitals, refusals and undo" (
  seed: Int,
) {
  var first = Desk(seed), second = Desk(seed), rng = random.new(seed)
  for _ in 0..13 {
    for _ in 0..6 {
      meant = model.draw_line(edit rng)
      expect first.answer(meant) == second.answer(with_other_meaning(meant, edit rng))
      if rng.below(4) == 0 { expect first.answer("undo") == second.answer("undo") }
    }

    for command in ["", send_command(first), "second", "farm", "clerk"] {
      expect first.answer(command) == second.answer(command)
    }

    expect first == second
  }
}

test "each kind of refusal speaks only of the marks" {
  (meant, other) = each(
    ("tickle the goat", "tackle the gate"),
    ("milk the zebra", "milk the zebur"),
    ("milk old goat", "milk loud gate"),
    ("boat", "beet"),
    ("mEnd thE bOAt", "miEnd thEe bOAte"),
    ("sow corn,sow corn,sow corn,sow corn,sow corn", "sw crn,sw crn,sw crn,sw crn,saw crane"),
  )

  expect Desk(1).answer(meant).starts_with("Not written")
  expect Desk(1).answer(meant) == Desk(1).answer(other)
}

test "what's looked up, refused or struck out never reaches Hobb" {
  var frank = Desk(1), discreet = Desk(1)
  _ = say(edit frank, [
    "words gAte", "mEnd thE gAtE", "mEnd the gAtE", "undo", "farm", "help", "words",
  ])
  expect frank == discreet
  expect say(edit frank, ["mend the gate", "send"]) == say(edit discreet, ["mnd th gt", "send"])
}

test "no order is taken for a command, however its verb is spelled" {
  // Only these have more than a word, so only they could be an order with other small vowels.
  command = each("words", "change", "undo", "send")
  expect not Verb.all.any(verb => script.fits(script.ink(command), verb.name))
  for verb in Verb.all {
    for name in model.names {
      for opening in ["", "and "] {
        expect command_in("{opening}{verb.name} {name.noun}") is none
      }
    }
  }
}

// The words, with each letter in either case.
fn in_any_case(words: Str, edit rng: random.Rng) -> Text {
  words.bytes.map(key => if rng.below(2) == 0 { key.upper_ascii() } else { key }).utf8_lossy()
}

test "no line that begins with a command in help, other than change, adds to the letter" (
  seed: Int,
) {
  rows = Desk(1).answer("help").split_text("\n\n")[1].lines().map(row => copy row.words().list()[0])
  expect rows.has("undo")

  var start = Desk(seed), rng = random.new(seed)
  if rng.below(2) == 0 { _ = start.answer(model.draw_sentence(edit rng)) }
  for command in rows.filter(command => command != "change") {
    for gap in [" ", " \t", ", ", ".", " and ", "\u{a0}"] {
      // The last two margins look like spaces, as a pasted line's may.
      for margin in ["", "\t ", "\u{a0} ", "\u{200b} "] {
        // A capital vowel would keep most commands from looking like any other word.
        word = if rng.below(2) == 0 { copy command } else { in_any_case(command, edit rng) }
        var session = copy start
        _ = session.answer("{margin}{word}{gap}{model.draw_sentence(edit rng)}")
        expect session.draft == start.draft and session.game == start.game
      }
    }
  }
}

fn without_vowels_or_spaces(page: Str) -> List<u8> {
  page.bytes.filter(letter => not "aeiouAEIOU \n".has(letter))
}

test "all year, his printed letter has the clerk's consonants and at most three vowels" (
  seed: Int,
) {
  var session = Desk(seed), rng = random.new(seed)
  for month in 0..=12 {
    page = if month == 0 { session.greeting() } else { session.answer("send") }
    written = page.split_text("Hobb writes:\n")[1].cut_text("\n\n").0
    read_out = session.answer("clerk")
    expect model.count_vowels(written) <= 3
    expect without_vowels_or_spaces(written)
      == without_vowels_or_spaces(read_out.trim_prefix("Your clerk reads it out:"))
    if month < 12 { _ = fill_letter(edit session, edit rng) }
  }
}
