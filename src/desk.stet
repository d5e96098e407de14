// The player's writing desk. It answers each typed line with the text to print.
import ./fancies
import ./game { Game }
import ./letter { Letter }
import ./pages

pub type Desk { game: Game, draft: Letter = Letter(), pub readonly is_closed: Bool = false }

pub fn Desk.new(seed: Int) -> Desk { Desk { game: Game(seed) } }

pub fn Desk.greeting(self) -> Text {
  "{pages.introduction}\n\n{@news()}\n\n{pages.heading(@game)}"
}

pub fn Desk.answer(edit self, typed: [u8]) -> Text {
  line = typed.utf8_lossy().lower_ascii()
  match line.words().list() {
    ["quit"] => {
      @is_closed = true
      "You lay down your pen."
    }
    ["help"] | ["?"] => pages.help
    ["second"] => pages.second_readings(@game.report.readings)
    _ if @game.is_over => "The year is over. Type second or quit."
    [] => pages.draft(@draft)
    ["undo"] => {
      if @draft.strike() is none { return "There's nothing to strike out." }
      pages.draft(@draft)
    }
    ["send"] => @send()
    else => {
      @draft.write(typed) catch refusal { return pages.refusal(refusal) }
      pages.draft(@draft)
    }
  }
}

fn Desk.send(edit self) -> Text {
  @game.send(replace(edit @draft, Letter()))
  next = if @game.is_over { "The year is over." } else { pages.heading(@game) }
  "{pages.readings(@game.report.readings)}\n\n{@news()}\n\n{next}"
}

fn Desk.news(self) -> Text {
  report = @game.report
  var lines = report.outcomes.map(outcome => outcome.remark) + report.new_jobs.map(job => job.news)
  if report.fancy is some(topic) { lines.push("P.S. {fancies.confession(topic)}") }
  lines.join("\n")
}
