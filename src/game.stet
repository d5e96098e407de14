// A year on the farm, one letter a month.
import random
import ./antics
import ./fancies
import ./farm { Farm, Outcome }
import ./grammar { Deed, Task }
import ./jobs { Job }
import ./letter { Letter }
import ./lexicon { Season }
import ./steward { Circumstances, Interpretation, Topic }

// What he has just handled, and what's waiting to be done, are lightly on his mind.
const passing_thought = 2

// What the purse has to hold after February, to keep the farm and to do it in style.
pub const rent = 150
pub const fortune = 200

pub table Month | title: Str  | season: Season {
  march         | "March"     | :spring
  april         | "April"     | :spring
  may           | "May"       | :spring
  june          | "June"      | :summer
  july          | "July"      | :summer
  august        | "August"    | :summer
  september     | "September" | :autumn
  october       | "October"   | :autumn
  november      | "November"  | :autumn
  december      | "December"  | :winter
  january       | "January"   | :winter
  february      | "February"  | :winter
}

// A job can be done in the month that it turns up, or in the next if the year has one.
pub data OpenJob { job: Job, is_last_chance: Bool }

// What the steward has to tell: how he read the last letter, what came of it, and what's new.
pub data Report {
  readings: List<Interpretation> = [],
  outcomes: List<Outcome> = [],
  new_jobs: List<Job> = [],
  fancy: Topic? = none,
}

pub type Game {
  pub readonly month: Month = :march,
  pub readonly is_over: Bool = false,
  pub readonly steward: Circumstances = Circumstances { season: :spring },
  pub readonly farm: Farm = Farm(),
  pub readonly open_jobs: List<OpenJob> = [],
  pub readonly report: Report = Report {},
  pub readonly seed: Int,
}
  claim @steward.season == @month.season
  // No job is left open, to be paid for later, once its thing has been sold.
  claim every open in @open_jobs { not @farm.has_sold(open.job.deed.thing) }

pub fn Game.new(seed: Int) -> Game {
  claim every open in result.open_jobs { not open.is_last_chance }

  var game = Game { seed }
  game.begin(:march)
  game
}

pub type Ending = evicted | rent_paid | triumph

pub fn Game.ending(self) -> Ending? {
  if not @is_over { return none }
  if @farm.purse >= fortune {
    :triumph
  } else if @farm.purse >= rent {
    :rent_paid
  } else {
    :evicted
  }
}

// There's one interpretation for each order, and only the order and the reader go into it.
pub spec fn is_read_by(readings: [Interpretation], reader: Circumstances, sent: Letter) -> Bool {
  readings.size == sent.orders.size
    and every at in 0..readings.size { reader.interpret(sent.orders[at]) == readings[at] }
}

// He reads the whole letter before he does any of it, so one order can't color the next.
fn read_letter(reader: Circumstances, sent: Letter) -> List<Interpretation> {
  // A Letter holds only readable orders, so no letter can end the game here.
  claim never panics
  claim terminates
  claim is_read_by(result, reader, sent)
  claim result.sum(found => found.best.reading.phrases.size) == sent.things_named()

  sent.orders.map(order => reader.interpret(order) else panic("a letter's orders have readings"))
}

// What the best readings tell him to do, order by order and from left to right.
fn tasks_in(readings: [Interpretation]) -> List<Task> {
  claim result == readings.flat_map(found => found.best.reading.tasks())
  claim result.size == readings.sum(found => found.best.reading.phrases.size)

  readings.flat_map(found => found.best.reading.tasks())
}

// Plays one month, and leaves a new report.
pub fn Game.send(edit self, sent: Letter) {
  require not @is_over
  claim is_read_by(@report.readings, old @steward, sent)

  // He carries out each thing in each order's best reading, once and in turn, and nothing else.
  claim never uses Game.finish_job except [Game.carry_out]
  claim never uses Farm.work except [Game.carry_out]
  claim never uses antics.attempt except [Game.carry_out]
  claim Game.carry_out.calls.size == sent.things_named()
  claim before Game.carry_out(_, task) {
    tasks_in(read_letter(old @steward, sent)).get(Game.carry_out.calls.size) == task
  }

  // Beyond what its orders come to, a letter costs only 3s for a job that was on its last chance.
  claim @farm.purse == old @farm.purse + @report.outcomes.sum(told => told.shillings)
  claim every at in sent.things_named()..@report.outcomes.size {
    @report.outcomes[at].shillings == 0 or is_penalty(@report.outcomes[at], old @open_jobs)
  }

  // Until February, a job isn't on its last chance before it has waited out a letter.
  claim every open in @open_jobs {
    if open.is_last_chance and @month != :february {
      any earlier in old @open_jobs { earlier.job == open.job }
    }
  }

  readings = read_letter(@steward, sent)
  @report = Report { readings }
  @steward.let_thoughts_fade()
  tasks = tasks_in(readings)

  // There is one task for each thing named, so any later outcome in the report is not an order's.
  prove tasks.size == sent.things_named()
  for at, task in tasks {
    invariant @report.outcomes.size == at
    invariant @farm.purse == old @farm.purse + @report.outcomes.sum(told => told.shillings)
    invariant every open in @open_jobs { (old @open_jobs).has(open) }

    @carry_out(task)
  }

  @age_jobs()
  if Month.all.get(Int(@month) + 1) is some(next) { @begin(next) } else { @is_over = true }
}

spec fn is_penalty(told: Outcome, open_jobs: [OpenJob]) -> Bool {
  told.shillings == -3
    and any open in open_jobs { open.is_last_chance and told.remark == open.job.regret }
}

fn Game.carry_out(edit self, task: Task) {
  claim @report.readings == old @report.readings
  claim every open in @open_jobs { (old @open_jobs).has(open) }

  // It's the deed that he read that's tried as a job, as farm work, and last as an antic.
  claim before Game.finish_job(_, tried) { tried == task.deed() }
  claim before Farm.work(_, tried, season) {
    tried == task.deed() and season == old @month.season and Game.finish_job returned none
  }

  claim before antics.attempt(tried) { tried == task.deed() and Farm.work returned none }

  // One thing comes of it, which he reports and enters in the books.
  claim @report.outcomes.last() is some(told)
    and @report.outcomes == old @report.outcomes + [told]
    and @farm.purse == old @farm.purse + told.shillings

  claim (any Game.finish_job(_, _) returned done { is_told(done, task, @report) })
    or (any Farm.work(_, _, _) returned done { is_told(done, task, @report) })
    or (any antics.attempt(_) returned done { is_told(done, task, @report) })

  // The right order for an open job is never wasted.
  claim if (old @open_jobs).any(open => open.job.deed == task.deed()) {
    @farm.purse == old @farm.purse + 5
  }

  deed = task.deed()
  outcome = @finish_job(deed) else @farm.work(deed, @month.season) else antics.attempt(deed)

  // A job leaves the farm with the thing that needed it.
  @open_jobs.retain(open => not @farm.has_sold(open.job.deed.thing))

  @record(Outcome { ..outcome, remark: outcome.remark.replace("#", task.noun.text) })
  @steward.think_of(:thing(deed.thing), passing_thought)
}

// The report ends with this outcome, and names the thing as he read it.
spec fn is_told(outcome: Outcome?, task: Task, report: Report) -> Bool {
  outcome is some(done)
    and report.outcomes.last() is some(told)
    and told.shillings == done.shillings
    and told.remark == done.remark.replace("#", task.noun.text)
}

fn Game.finish_job(edit self, deed: Deed) -> Outcome? {
  at = try @open_jobs.find_where(open => open.job.deed == deed)
  Outcome { remark: @open_jobs.remove(at).job.thanks, shillings: jobs.reward }
}

// Everything that changes the purse comes through here, so that the player hears of it.
fn Game.record(edit self, take outcome: Outcome) {
  @farm.enter_in_books(outcome)
  @report.outcomes.push(outcome)
}

fn Game.age_jobs(edit self) {
  claim @farm.purse - @report.outcomes.sum(told => told.shillings)
    == old @farm.purse - (old @report.outcomes).sum(told => told.shillings)
  claim @report.outcomes.size >= old @report.outcomes.size
  claim every at in old @report.outcomes.size..@report.outcomes.size {
    is_penalty(@report.outcomes[at], old @open_jobs)
  }

  claim every open in @open_jobs {
    any earlier in old @open_jobs { earlier.job == open.job }
  }

  for open in replace(edit @open_jobs, []) {
    if open.is_last_chance {
      @record(Outcome { remark: open.job.regret, shillings: -jobs.penalty })
    } else {
      @open_jobs.push(OpenJob { job: open.job, is_last_chance: true })
    }
  }
}

fn Game.begin(edit self, month: Month) {
  @month = month
  @steward.season = month.season
  for crop in @farm.begin_month(month.season) {
    @record(Outcome { remark: "The frost has taken the {crop.in_general()}." })
  }

  // A job for something that has been sold never turns up, and no other takes its place.
  drawn = jobs.draw(@seed, month.season, Int(month) % 3)
  @report.new_jobs = drawn.filter(job => not @farm.has_sold(job.deed.thing))
  for job in @report.new_jobs {
    @open_jobs.push(OpenJob { job, is_last_chance: month == :february })
  }

  for open in @open_jobs {
    @steward.think_of(:thing(open.job.deed.thing), passing_thought)
  }

  @take_a_fancy()
}

fn Game.take_a_fancy(edit self) {
  var concerns = @farm.crops.keys().map(crop => Topic.thing(crop))
  for job in @report.new_jobs {
    concerns.extend([:verb(job.deed.verb), :thing(job.deed.thing)])
  }

  // The seed's first streams, one for each season, shuffle the jobs.
  var rng = random.stream(@seed, Season.all.size + Int(@month))
  @report.fancy = fancies.draw(concerns, edit rng)
  if @report.fancy is some(topic) { @steward.think_of(topic, fancies.weight) }
}
