// The proofs and the model take the word lists as they stand, so these check the lists themselves.
import ./farm { Farm }
import ./game { Game }
import ./grammar { Deed }
import ./jobs
import ./letter { Letter }
import ./pages

fn makes_sense(deed: Deed) -> Bool { deed.verb.suits.has(deed.thing.kind) }

test "every job that he asks about makes sense to him" {
  for job in jobs.in_season(each(Season.all)) { expect makes_sense(job.deed) }
}

test "all farm work makes sense to him" {
  for verb in Verb.all {
    for thing in Thing.all {
      var farm = Farm()
      deed = Deed { verb, thing }
      if farm.work(deed, :spring) is not none { expect makes_sense(deed) }
    }
  }
}

const seasonal_work: Map<Verb, Season> = Map.of_pairs([
  (Verb.sow, Season.spring),
  (Verb.weed, Season.summer),
  (Verb.shear, Season.summer),
  (Verb.reap, Season.autumn),
])

// The seasons in which the deed changes a new farm, or one where its thing has been sown.
fn seasons_for(deed: Deed) -> List<Season> {
  var sown = Farm()
  for season in Season.all {
    _ = sown.work(Deed { verb: :sow, thing: deed.thing }, season)
  }

  Season.all.filter(season => [Farm(), sown].any(before => {
    var farm = before
    _ = farm.work(deed, season)
    farm != before
  }))
}

test "a verb for seasonal work is in season just when that work can be done" {
  var found = Map<Verb, Season>()
  for verb in Verb.all {
    for thing in Thing.all {
      seasons = seasons_for(Deed { verb, thing })
      if seasons.is_empty() or seasons == Season.all { continue }

      expect seasons == Season.all.filter(season => verb.season == season)
      found[verb] = seasons[0]
    }
  }

  expect found == seasonal_work
}

test "a month's heading calls for seasonal work just when its verb is in season" {
  var state = Game(1)
  while not state.is_over {
    for verb, _ in seasonal_work {
      is_called_for = pages.outlook(state).contains(" {verb.name}")
      expect is_called_for == (verb.season == state.steward.season)
    }

    state.send(Letter())
  }
}

test "a plural adds an s, except for sheep, and five things can't be counted" {
  uncounted = Thing.all.filter(thing => thing.plural is none)
  expect uncounted == [:bran, :bait, :corn, :mail, :meal]
  for thing in Thing.all.filter(thing => not uncounted.has(thing)) {
    expect thing.in_general() == if thing == :sheep { "sheep" } else { "{thing.name}s" }
  }
}
