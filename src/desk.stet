// The player's writing desk. It answers each typed line with the text to print.
import ./game { Game }
import ./letter { Letter }
import ./pages
import ./punctuation
import ./reference
import ./reply { Reply }
import ./script

pub type Desk {
  pub readonly game: Game,
  has_clerk: Bool,  // He reads out each of the steward's letters without being asked.
  pub readonly draft: Letter = Letter(),
  pub readonly is_closed: Bool = false,
}

pub fn Desk.new(seed: Int, has_clerk: Bool = false) -> Desk { Desk { game: Game(seed), has_clerk } }

pub fn Desk.greeting(self) -> Text {
  "{pages.introduction}\n\n{@news()}\n\n{pages.outlook(@game)}"
}

type Command =
  | quit
  | help
  | look_up
  | farm
  | clerk
  | second
  | show_draft
  | undo
  | undo_with_more
  | change
  | send
  | send_blank

// Any line that isn't a command is meant for the letter.
fn command_in(typed: [u8]) -> Command? {
  claim if words_of(typed).first() == "undo" {
    result == if words_of(typed).size == 1 { :undo } else { :undo_with_more }
  }

  line = typed.utf8_lossy().lower_ascii()
  words = line.words().list()

  // On the page "undo" would be an "and", so no line that looks as if it begins with it may get
  // there. A pasted line can begin with a no-break or zero-width space, which `words` takes for a
  // word though the player can't see it.
  if words.first_where(word => not word.is_blank()) == "undo" {
    return if words.size == 1 { :undo } else { :undo_with_more }
  }

  match words {
    ["quit"] => :quit
    ["help"] | ["?"] => :help
    ["words", ..] => :look_up
    ["farm"] => :farm
    ["clerk"] => :clerk
    ["second"] => :second
    [] => :show_draft
    ["change", ..] => :change
    ["send"] => :send
    ["send", "blank"] => :send_blank
    else => none
  }
}

// The line's words in lower case, for claims that don't take `command_in` on trust.
spec fn words_of(typed: [u8]) -> [[u8]] { typed.utf8_lossy().lower_ascii().word_list() }

spec fn is_send_blank(words: [[u8]]) -> Bool {
  words.size == 2 and words[0] == "send" and words[1] == "blank"
}

// Where the order is in the draft, and what to write there, with its capitals as they were typed.
type Change { at: Size, line: [u8] }

// Reads what follows the word `change`. It's none unless that names one of the draft's orders.
fn change_in(typed: [u8], order_count: Size) -> Change? {
  words = typed.words_n(3)
  [digit] = try words.get(1) else return none
  number = try digit.to_digit(10)
  if not 1 <= number <= order_count { return none }
  Change { at: number - 1, line: words.get(2) else [] }
}

pub fn Desk.answer(edit self, typed: [u8]) -> Text {
  spec command = command_in(typed)
  spec words = words_of(typed)
  spec is_posted = not old @game.is_over
    and command == if old @draft.orders.is_empty() { :send_blank } else { :send }

  // Only a letter that's posted can reach the steward.
  claim if not is_posted { identical(@game, old @game) }

  // Only orders, `undo`, `change` and `send` can alter the draft.
  claim if command is not none | :undo | :change | :send { @draft.orders == old @draft.orders }

  // A line of orders is written whole, or not at all.
  claim if command is none and not old @game.is_over {
    letter.is_written(@draft, old @draft, typed)
  }

  // `undo` alone strikes out the last order. With more words, or after rent day, it does nothing.
  claim if command == :undo or words.first() == "undo" {
    if words.size == 1 and not old @game.is_over {
      @draft.orders == (old @draft.orders)[..max(old @draft.orders.size - 1, 0)]
    } else {
      identical(self, old self)
    }
  }

  // `change` rewrites the order that it names, and touches nothing else.
  claim if command == :change {
    identical(self, Desk { ..old self, draft: @draft })
      and match change_in(typed, old @draft.orders.size) {
        _ if @game.is_over => identical(@draft, old @draft)
        some(change) => letter.is_rewritten(@draft, old @draft, change.at, change.line)
        none => identical(@draft, old @draft) and result == pages.which_order
      }
  }

  // The right `send` shows how the steward read the draft, and the wrong one changes nothing.
  claim if is_posted {
    game.is_read_by(@game.report.readings, old @game.steward, old @draft)
      and result.starts_with(pages.readings(@game.report.readings))
      and @draft.orders.is_empty()
  }

  claim if command is :send | :send_blank and not is_posted { identical(self, old self) }

  // No month goes by on a blank page unless the player has asked for just that.
  claim if old @draft.orders.is_empty() and not is_send_blank(words) { identical(@game, old @game) }

  // `second` only shows how he read the last letter.
  claim if command == :second {
    identical(self, old self) and result == pages.second_readings(@game.report.readings)
  }

  match command_in(typed) {
    :quit => {
      @is_closed = true
      pages.parting(@game)
    }
    :help => pages.help
    :look_up => look_up_each(typed)
    :farm => reference.ledger(@game)
    :clerk => @clerk()
    :second => pages.second_readings(@game.report.readings)
    _ if @game.is_over => pages.year_is_over
    :show_draft => pages.draft(@draft)
    :undo => {
      if @draft.strike() is none { return pages.nothing_to_strike }
      pages.draft(@draft)
    }
    :undo_with_more => pages.undo_alone
    :change => {
      change = change_in(typed, @draft.orders.size) else return pages.which_order
      @draft.rewrite(change.at, change.line) catch refusal { return pages.refusal(refusal) }
      pages.draft(@draft)
    }
    :send => if @draft.orders.is_empty() { pages.letter_is_blank } else { @send() }
    :send_blank => if @draft.orders.is_empty() { @send() } else { pages.letter_is_not_blank }
    none => {
      @draft.write(typed) catch refusal { return pages.refusal(refusal) }
      pages.draft(@draft)
    }
  }
}

// Two lines that leave the same marks get the same answer, even if it's a refusal, and leave the
// same desk, so nothing later in the year can tell them apart. So do two changes of the same order.
// This is only here to be proved.
pub fn meaning_leaves_no_trace(start: Desk, one: [u8], other: [u8]) -> ProofOnly<Bool> {
  claim result

  var mine = start, yours = start
  my_answer = mine.answer(one)
  your_answer = yours.answer(other)
  are_orders = command_in(one) is none and command_in(other) is none
  spec are_like_changes = command_in(one) == :change
    and command_in(other) == :change
    and change_in(one, start.draft.orders.size) is some(my_change)
    and change_in(other, start.draft.orders.size) is some(your_change)
    and my_change.at == your_change.at
    and script.marks_of(my_change.line) == script.marks_of(your_change.line)

  proof_only(
    if (are_orders and script.marks_of(one) == script.marks_of(other)) or are_like_changes {
      my_answer == your_answer and identical(mine, yours)
    }
  )
}

// Looks up each word after the command, as it would reach the page, or else lists them all.
fn look_up_each(typed: [u8]) -> Text {
  asked = punctuation.words_on(script.ink(typed))[1..]
  if asked.is_empty() { return reference.dictionary() }
  asked.map(marks => reference.look_up(marks)).join("\n")
}

fn Desk.send(edit self) -> Text {
  @game.send(replace(edit @draft, Letter()))
  "{pages.readings(@game.report.readings)}\n\n{@news()}\n\n{pages.outlook(@game)}"
}

fn Desk.news(self) -> Text {
  written = pages.from_steward(Reply(@game.report))
  if @has_clerk { "{written}\n\n{@clerk()}" } else { written }
}

fn Desk.clerk(self) -> Text { pages.from_clerk(Reply(@game.report)) }
