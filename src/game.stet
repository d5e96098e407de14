// A year on the farm, one letter a month.
import ./letter { Letter }
import ./lexicon { Season }
import ./steward { Circumstances, Interpretation }

// What he has just done stays on his mind for a month.
const deed_weight = 2

pub table Month | title: Str  | season: Season {
  march         | "March"     | :spring
  april         | "April"     | :spring
  may           | "May"       | :spring
  june          | "June"      | :summer
  july          | "July"      | :summer
  august        | "August"    | :summer
  september     | "September" | :autumn
  october       | "October"   | :autumn
  november      | "November"  | :autumn
  december      | "December"  | :winter
  january       | "January"   | :winter
  february      | "February"  | :winter
}

pub type Game {
  pub readonly month: Month,
  pub readonly is_over: Bool,
  pub readonly steward: Circumstances,
}

pub fn Game.new() -> Game {
  Game { month: :march, is_over: false, steward: Circumstances { season: Month.march.season } }
}

// He reads the whole letter before he does any of it, so one order can't color the next.
fn read_letter(reader: Circumstances, sent: Letter) -> List<Interpretation> {
  claim result.size == sent.orders.size
  claim every at in 0..result.size { reader.interpret(sent.orders[at]) == result[at] }

  sent.orders.map(order => reader.interpret(order) else panic("a letter's orders have readings"))
}

// Plays one month, and returns how the steward read each order.
pub fn Game.send(edit self, sent: Letter) -> List<Interpretation> {
  require not @is_over

  readings = read_letter(@steward, sent)
  @steward.let_thoughts_fade()
  for found in readings {
    @steward.think_of(:thing(found.best.reading.noun.thing), deed_weight)
  }

  @turn_calendar()
  readings
}

fn Game.turn_calendar(edit self) {
  if Month.all.get(Int(@month) + 1) is some(next) {
    @month = next
    @steward.season = next.season
  } else {
    @is_over = true
  }
}
