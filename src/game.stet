// A year on the farm, one letter a month.
import ./antics
import ./farm { Farm, Outcome }
import ./grammar { Reading }
import ./letter { Letter }
import ./lexicon { Season }
import ./steward { Circumstances, Interpretation }

// What he has just done stays on his mind for a month.
const deed_weight = 2

pub table Month | title: Str  | season: Season {
  march         | "March"     | :spring
  april         | "April"     | :spring
  may           | "May"       | :spring
  june          | "June"      | :summer
  july          | "July"      | :summer
  august        | "August"    | :summer
  september     | "September" | :autumn
  october       | "October"   | :autumn
  november      | "November"  | :autumn
  december      | "December"  | :winter
  january       | "January"   | :winter
  february      | "February"  | :winter
}

pub type Game {
  pub readonly month: Month,
  pub readonly is_over: Bool,
  pub readonly steward: Circumstances,
  pub readonly farm: Farm = Farm(),
}

// What happened in one month: how each order was read, and what came of it all.
pub data Report { readings: List<Interpretation> = [], outcomes: List<Outcome> = [] }

pub fn Game.new() -> Game {
  Game { month: :march, is_over: false, steward: Circumstances { season: Month.march.season } }
}

// He reads the whole letter before he does any of it, so one order can't color the next.
fn read_letter(reader: Circumstances, sent: Letter) -> List<Interpretation> {
  claim result.size == sent.orders.size
  claim every at in 0..result.size { reader.interpret(sent.orders[at]) == result[at] }

  sent.orders.map(order => reader.interpret(order) else panic("a letter's orders have readings"))
}

// Plays one month.
pub fn Game.send(edit self, sent: Letter) -> Report {
  require not @is_over

  var report = Report { readings: read_letter(@steward, sent) }
  @steward.let_thoughts_fade()
  for found in report.readings { report.outcomes.push(@carry_out(found.best.reading)) }

  if Month.all.get(Int(@month) + 1) is some(next) {
    report.outcomes.append(@begin(next))
  } else {
    @is_over = true
  }

  report
}

fn Game.carry_out(edit self, reading: Reading) -> Outcome {
  deed = reading.deed()
  outcome = @farm.work(deed, @month.season) else antics.attempt(deed)
  @farm.enter_in_books(outcome)
  @steward.think_of(:thing(deed.thing), deed_weight)
  Outcome { ..outcome, remark: outcome.remark.replace("#", reading.noun.text) }
}

fn Game.begin(edit self, month: Month) -> List<Outcome> {
  @month = month
  @steward.season = month.season
  frozen = @farm.begin_month(month.season)
  frozen.map(crop => Outcome { remark: "The frost has taken the {crop.in_general()}." })
}
