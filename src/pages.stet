// What the game prints.
import printf
import unicode
import unicode/wrapping
import ./farm
import ./game { Ending, Game }
import ./jobs
import ./grammar { Order, page_of, sentence_of }
import ./letter { Letter, Refusal, Shortage }
import ./lexicon { Season }
import ./reply { Reply }
import ./script
import ./steward { Choice, Interpretation }

pub const introduction: Text = """
  LETTERS WITHOUT VOWELS

  You run a distant farm by post, and the post has no vowels. Boat, beet and bat
  all reach Hobb, your steward, as "bt", and he has to guess. You have twelve
  letters, from March to February, in which to raise {game.rent} shillings for the rent.

  Type orders such as "mend the boat", and then "send". Small vowels fade on the
  way, but three CAPITAL ones get through in each letter: "mend the bOat".
  If Hobb's own letters defeat you, type "clerk". Type "help" for the rest.
  """

pub const help: Text = """
  An order is a verb and a thing: "milk the goat", "sow beets", "sell some meal".
  Put each on its own line, or commas between them. A letter holds four orders,
  and three vowels. Write a vowel as a CAPITAL to smuggle it: "milk the gOat"
  arrives as "mlk th got". Y is a consonant.
  One verb can take a list: "sow beets, beans and corn". Hobb reads the verb once,
  and never takes the same thing twice in a list. A letter can name six things.

    send      post the letter, and let a month go by ("send blank" if it's empty)
    undo      strike out the last order
    change    rewrite one order, as in "change 2 mEnd the nets"
    words     list Hobb's words; "words boat" shows what looks like a boat
    farm      see the purse, the crops, the jobs and what's on Hobb's mind
    second    see Hobb's second-best reading of your last letter, and why it lost
    clerk     have Hobb's last letter read out, with its vowels
    quit      leave the game, which isn't saved

  Hobb keeps every consonant and every vowel that you send. He takes a word that's
  spelled out in full as it stands. Otherwise he picks the reading that scores most:
    3         for each thing that makes sense
    2         for each word that's in season
    2 to 6    for each word that's on his mind
  A tie goes to whichever comes first in the alphabet.

  Each job that he marks with * earns {jobs.reward}s, or costs {jobs.penalty}s if it waits out two letters.
  No job can wait past February, so that month's new jobs have only one letter.
  A crop is sown ({farm.seed_price}s), reaped and sold ({farm.crop_price}s, with {farm.weeding_bonus}s more if it was weeded and {farm.winter_bonus}s
  more in winter). The goat's milk brings {farm.milk_price}s a month, and the sheep's wool {farm.wool_price}s.
  Beasts cost {farm.beast_price}s and gear {farm.gear_price}s, and they sell for half. While one is sold, any job
  for it goes away or never turns up, with no reward or penalty.
  """

// What follows the steward's letter: the month ahead, or how the year has ended.
pub fn outlook(state: Game) -> Text {
  money = "Purse {state.farm.purse}s, rent {game.rent}s"
  if state.ending() is some(ending) {
    return "=== Rent day. {money} ===\n{paragraphs(farewell(ending))}\n"
      + "{how_to_replay(state.seed)} {after_the_end}"
  }

  season = state.month.season
  var page = "=== {state.month.title}, in {season.name}. {money} ===\n"
  if state.month == :february { page.add("{last_letter_warning}\n") }
  page + almanac(season)
}

// The answer to `quit`. Once the year is over, rent day has already given its number.
pub fn parting(state: Game) -> Text {
  page = "You lay down your pen."
  if state.is_over { page } else { "{page} {how_to_replay(state.seed)}" }
}

fn how_to_replay(seed: Int) -> Text { "That was year {seed}, which --seed {seed} plays again." }

const last_letter_warning: Text =
  "This is your last letter. Each job still open after it, old or new, costs {jobs.penalty}s."

const after_the_end: Text = "Type second, clerk or quit."

pub const year_is_over: Text = "The year is over. {after_the_end}"

table almanac(season: Season) -> Str {
  :spring => "Time to sow beets, beans, corn, leeks and onions. Your orders?"
  :summer => "Time to weed the crops and shear the sheep. Your orders?"
  :autumn => "Time to reap, before December's frost. Your orders?"
  :winter => "Time to sell the harvest, before the rent falls due. Your orders?"
}

table farewell(ending: Ending) -> Str {
  :evicted   => "The farm is lost. Hobb asks you for a reference, and you write that he is \"grt\". He has it framed, and tells everyone that he is a grate."
  :rent_paid => "The farm is yours for another year. You write to Hobb that he has earned a \"rst\". He thanks you for the roast."
  :triumph   => "The rent is paid, with a fortune to spare. You write to Hobb that he shall have a \"rs\". He wears the rose to church, and you keep the raise."
}

// Lines up the columns, and indents the rows.
pub fn columns(rows: [List<Text>]) -> Text {
  unicode.format_table(rows, []).lines().map(line => "  {line}").join("\n")
}

// Wraps each line as a paragraph. That also closes the gaps left by words such as "I" and "a".
pub fn paragraphs(text: Str) -> Text {
  text.lines()
    .map(line => wrapping.at_spaces(line, 74.0, word => F64(word.size)))
    .map(rows => "  {rows.join("\n    ")}")
    .join("\n")
}

pub fn from_steward(written: Reply) -> Text {
  "Hobb writes:\n{paragraphs(written.marks().utf8_lossy())}"
}

pub fn from_clerk(written: Reply) -> Text {
  "Your clerk reads it out:\n{paragraphs(written.plain)}"
}

pub fn draft(unsent: Letter) -> Text {
  var page = ""
  for at, order in unsent.orders { page.add("  {at + 1}. {order.text()}\n") }

  orders = unsent.orders_left().with_noun("order", "orders")
  vowels = unsent.vowels_left().with_noun("vowel", "vowels")
  "{page}{orders} and {vowels} left. Type send to post the letter."
}

pub const letter_is_blank: Text =
  "Your letter is blank. Write an order, or type \"send blank\" to skip a month."

pub const letter_is_not_blank: Text = "Your letter isn't blank. Type send to post it."

pub const nothing_to_strike: Text = "There's nothing to strike out."

pub const undo_alone: Text =
  "Type undo alone to strike out the last order, or \"change 1\" for order 1."

pub const which_order: Text = "Say which order to change, as in \"change 1 mEnd the gate\"."

pub fn refusal(reason: Refusal) -> Text {
  why = match reason {
    :too_many_orders => "a letter holds only {letter.max_orders} orders"
    :too_many_things => "a letter names only {letter.max_things} things"
    :too_many_vowels(shortage) => why_short(shortage)
    :unreadable(order) => why_unreadable(order)
  }

  "Not written: {why}."
}

fn why_short(shortage: Shortage) -> Text {
  needed = shortage.needed.with_noun("capital vowel", "capital vowels")
  plus = match shortage.replaced {
    some(order) if order.vowels > 0 => ", plus the {order.vowels} in order {order.at + 1}"
    else => ""
  }

  "that takes {needed}, and you have {shortage.left} left{plus}"
}

// Speaks of the first part that he can't read.
fn why_unreadable(order: Order) -> Text {
  if order.things.any(part => part.without_and().size is not 1 | 2) {
    return "an order is a verb and a thing, as in \"mend the boat, sow beets\""
  }

  if grammar.verbs_for(order.verb).is_empty() {
    return "Hobb knows no verb like {quoted(order.verb.without_and()[0])}. Type words for a list"
  }

  part = order.things.first_where(part => grammar.phrases_for(part).is_empty())
    else return "an order can't name the same thing twice"

  words = part.without_and()
  noun = words[words.size - 1]
  if not lexicon.nouns.any(known => script.fits(noun, known.text)) {
    "Hobb knows no thing like {quoted(noun)}. Type words for a list"
  } else {
    "before {quoted(noun)}, Hobb can make nothing of {quoted(words[0])}"
  }
}

pub fn quoted(marks: Str) -> Text { "\"{printf.replace_control_chars(marks)}\"" }

pub fn readings(found: [Interpretation]) -> Text {
  // Each order has a row, with its best reading. Lining up the columns is only tested.
  claim found.is_empty() or any columns(cells) returned lined_up {
    result.ends_with(lined_up) and cells.size == found.size and every at, one in found {
      cells[at] is [marks, _, best]
        and marks == page_of(one.order)
        and best == sentence_of(one.best.reading)
    }
  }

  if found.is_empty() { return "Hobb holds your blank page up to the light." }

  rows: List<List<Text>> = found.map(one => [one.order.text(), "->", one.best.reading.text()])
  "Hobb reads:\n{columns(rows)}"
}

pub fn second_readings(found: [Interpretation]) -> Text {
  claim found.is_empty() or any columns(cells) returned lined_up {
    result == lined_up and cells == found.flat_map(one => top_two_rows(one))
  }

  if found.is_empty() {
    return "Hobb has no orders of yours in hand. Send him some first."
  }

  columns(found.flat_map(one => top_two_rows(one)))
}

fn top_two_rows(one: Interpretation) -> List<List<Text>> {
  claim result is [[marks, "best:", best, _], _]
    and marks == page_of(one.order)
    and best == sentence_of(one.best.reading)
  claim result is [_, [_, "second:", shown, ..]] and match one.second {
    some(second) => shown == sentence_of(second.reading)
    none => shown == "(none)"
  }

  [
    [one.order.text(), "best:", one.best.reading.text(), reasons(one.best)],
    match one.second {
      some(second) => ["", "second:", second.reading.text(), reasons(second)]
      none => ["", "second:", "(none)"]
    },
  ]
}

fn reasons(choice: Choice) -> Text {
  appeal = choice.appeal
  parts = [("sense", appeal.sense), ("season", appeal.season), ("mind", appeal.mind)]
    .filter(((_, points)) => points > 0)
    .map(((name, points)) => "{name} {points}")

  var text = if parts.is_empty() { "0" } else { "{appeal.total()} = {parts.join(" + ")}" }
  if appeal.spelled_out > 0 { text.add(", {appeal.spelled_out} spelled out") }
  text
}
