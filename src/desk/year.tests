// The course of a year: its jobs, February's warning and rent day.
import random
import ../desk { Desk, answers_in_year, fill_letter, say, send_command, skip_months, year_is_over }
import ../game { Game, Month, Report }
import ../helpers { deeds_in }
import ../jobs { Job }

test "a sale takes a later job away" {
  (line, has_job) = each(("milk the gOat", true), ("sell the gOat", false))
  answers = answers_in_year(7, [line, "send", "clerk"])
  expect answers[2].contains("* The goat is about to kid") == has_job
}

// How many letters a player who has read `help` expects to have, for a job that's new this month.
fn letters_promised(month: Month) -> Int {
  help = Desk(1).answer("help")
  expect help.contains("costs 3s if it waits out two letters")
  if help.contains("past {month.title}, so that month's new jobs have only one letter") {
    1
  } else {
    2
  }
}

// Whether a player who has read `help` expects to hear no more of this job.
fn is_called_off(job: Job, state: Game) -> Bool {
  promise =
    "While one is sold, any job\nfor it goes away or never turns up, with no reward or penalty."
  state.farm.has_sold(job.deed.thing) and Desk(1).answer("help").contains(promise)
}

test "in any year, a job turns up, goes away or costs 3s just when help says that it will" (
  seed: Int,
) {
  var session = Desk(seed), rng = random.new(seed), letters_left = Map<Job, Int>()
  for month in Month.all {
    new_jobs = jobs.draw(seed, month.season, Int(month) % 3)
      .filter(job => not is_called_off(job, session.game))
    expect session.game.report.new_jobs == new_jobs
    for job in new_jobs { letters_left[job] = letters_promised(month) }
    for job in letters_left.keys() {
      match rng.below(6) {
        0 => _ = session.answer("{job.deed.verb.name} the {job.deed.thing.name}")
        1 => _ = session.answer("sell the {job.deed.thing.name}")
        else => {}
      }
    }

    before = session.game.farm.purse
    _ = session.answer(send_command(session))

    // What his readings earned or cost is their own affair. Any other loss has to be a job's.
    Report { readings, outcomes, .. } = session.game.report
    done = readings.flat_map(found => deeds_in(found.best.reading))
    letters_left.retain((job, _) => not done.has(job.deed) and not is_called_off(job, session.game))
    for _, edit left in letters_left { left -= 1 }
    due = letters_left.keys().filter(job => letters_left[job] == 0)
    letters_left.retain((_, left) => left > 0)

    earned = outcomes[..done.size].sum(outcome => outcome.shillings)
    expect session.game.farm.purse == before + earned - 3 * due.size
    expect outcomes[done.size..]
        .filter(outcome => outcome.shillings != 0)
        .map(outcome => outcome.remark)
      == due.map(job => job.regret)
  }

  expect letters_left.is_empty()
}

// What follows Hobb's letter: the month ahead, or rent day.
fn heading_of(page: Str) -> Str {
  page.split_text("\n\n").last() else panic("a page has a part")
}

// Every job of year 7 up to January, and two crops, which leave 154s for February.
const year_7_to_january: List<Text> = [
  "mEnd the gate, mEnd the net, sow the beans, sow the beets",
  "mInd the goat, shoo the hare",
  "greet the curate, share the bun",
  "mend the boat, rope the bUll, weed the beans, weed the bEets",
  "mend the wEll, pAint the cart",
  "paint the bArn, shoo the bat",
  "grEet the baron, read the bill, reap the beans, reap the bEets",
  "shOO the elk, mend the wall",
  "mend the dock, feed the pig",
  "sew the coat, mEnd the bOOt",
  "feed the crone, feed the duck, sell the bEans, sell the bEets",
]

test "February's heading warns of the new jobs, which can win or lose the farm" {
  var session = Desk(7), page = ""
  for line in year_7_to_january { page = say(edit session, [line, "send"]) }
  expect heading_of(page) == """
    === February, in winter. Purse 154s, rent 150s ===
    This is your last letter. Each job still open after it, old or new, costs 3s.
    Time to sell the harvest, before the rent falls due. Your orders?
    """

  (last_letter, ending) = each(
    ("", "Purse 148s, rent 150s ===\n  The farm is lost."),
    ("bUy the bran, feed the nun", "Purse 164s, rent 150s ===\n  The farm is yours"),
  )

  _ = session.answer(last_letter)
  expect heading_of(session.answer(send_command(session))).starts_with("=== Rent day. {ending}")
}

test "February's warning follows the clerk, and isn't repeated over the draft" {
  var session = Desk(4, has_clerk: true)
  expect skip_months(edit session, 11).ends_with("""
      P.S. I am sure the barn has moved a little to the left.

    === February, in winter. Purse -50s, rent 150s ===
    This is your last letter. Each job still open after it, old or new, costs 3s.
    Time to sell the harvest, before the rent falls due. Your orders?
    """)

  for line in ["farm", "milk the gOat", "", "undo", "send", "send blank", "send"] {
    expect not session.answer(line).contains("last letter")
  }

  expect session.game.farm.purse == -62
}

test "in any year, a heading warns just when the next letter is the last" (
  seed: Int,
  has_clerk: Bool,
) {
  warning = "This is your last letter. Each job still open after it, old or new, costs 3s."
  var session = Desk(seed, has_clerk), rng = random.new(seed)
  var page = session.greeting()
  while not session.game.is_over {
    _ = fill_letter(edit session, edit rng)
    next_page = session.answer("send")
    expect page.count(warning) == Int(session.game.is_over)
    expect (heading_of(page).lines()[1] == warning) == session.game.is_over
    page = next_page
  }

  expect not page.contains(warning)
}

// Every job of year 7, all five crops, the wool and most months' milk.
const year_7_in_full: List<List<Text>> = [
  ["mEnd the gate and the net", "sow the beans and the beets and the corn and the leeks"],
  ["mind the goat", "shoo the hare", "sow the onions", "milk the goat"],
  ["greet the curate", "share the bun", "milk the goat"],
  ["mEnd the boat", "rope the bUll", "weed the beans and the bEets and the corn and the leeks"],
  ["mEnd the well", "pAint the cart", "weed the Onions", "shear the sheep"],
  ["pAint the barn", "shoo the bat", "milk the goat"],
  ["greet the baron", "read the bill", "reap the beans and the bEets and the corn and the leeks"],
  ["shoo the Elk", "mend the wall", "reap the onions", "milk the goat"],
  ["mend the dock", "feed the pig", "milk the goat"],
  ["sEw the coat", "mend the boot", "sell the bEans and the bEets and the leeks and the onions"],
  ["feed the crone and the duck", "sell the cOrn", "milk the goat"],
  ["bUy the bran", "feed the nun", "milk the goat"],
]

test "a year that's played well ends in triumph" {
  var session = Desk(7), page = "", purses = List<Int>()
  for lines in year_7_in_full {
    for line in lines { _ = session.answer(line) }
    page = session.answer("send")
    purses.push(session.game.farm.purse)
  }

  expect purses == [16, 27, 39, 49, 65, 77, 87, 99, 111, 193, 223, 235]
  expect heading_of(page) == """
    === Rent day. Purse 235s, rent 150s ===
      The rent is paid, with a fortune to spare. You write to Hobb that he shall
        have a "rs". He wears the rose to church, and you keep the raise.
    That was year 7, which --seed 7 plays again. Type second, clerk or quit.
    """

  expect session.answer("farm").starts_with("  Purse: 235s.\n")
  expect session.answer("") == year_is_over
}
