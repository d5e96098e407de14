// The player's writing desk. It answers each typed line with the text to print.
import ./game { Game }
import ./letter { Letter }
import ./pages
import ./reference
import ./reply { Reply }
import ./script

pub type Desk {
  game: Game,
  has_clerk: Bool,  // He reads out each of the steward's letters without being asked.
  draft: Letter = Letter(),
  pub readonly is_closed: Bool = false,
}

pub fn Desk.new(seed: Int, has_clerk: Bool = false) -> Desk { Desk { game: Game(seed), has_clerk } }

pub fn Desk.greeting(self) -> Text {
  "{pages.introduction}\n\n{@news()}\n\n{pages.outlook(@game)}"
}

pub fn Desk.answer(edit self, typed: [u8]) -> Text {
  line = typed.utf8_lossy().lower_ascii()
  match line.words().list() {
    ["quit"] => {
      @is_closed = true
      "You lay down your pen."
    }
    ["help"] | ["?"] => pages.help
    ["words"] => reference.dictionary()
    ["words", ..] => look_up_each(typed)
    ["farm"] => reference.ledger(@game)
    ["clerk"] => @clerk()
    ["second"] => pages.second_readings(@game.report.readings)
    _ if @game.is_over => "The year is over. {pages.after_the_end}"
    [] => pages.draft(@draft)
    ["undo"] => {
      if @draft.strike() is none { return "There's nothing to strike out." }
      pages.draft(@draft)
    }
    ["send"] => @send()
    else => {
      @draft.write(typed) catch refusal { return pages.refusal(refusal) }
      pages.draft(@draft)
    }
  }
}

// Looks up each word after the command, as it would reach the page.
fn look_up_each(typed: [u8]) -> Text {
  asked = typed.words().list()
  asked[1..].map(word => reference.look_up(script.ink(word).utf8_lossy())).join("\n")
}

fn Desk.send(edit self) -> Text {
  @game.send(replace(edit @draft, Letter()))
  "{pages.readings(@game.report.readings)}\n\n{@news()}\n\n{pages.outlook(@game)}"
}

fn Desk.news(self) -> Text {
  written = pages.from_steward(Reply(@game.report))
  if @has_clerk { "{written}\n\n{@clerk()}" } else { written }
}

fn Desk.clerk(self) -> Text { pages.from_clerk(Reply(@game.report)) }
