// The proofs and the model take the word lists as they stand, so these check the lists themselves.
import ./farm { Farm }
import ./grammar { Deed }
import ./jobs

fn makes_sense(deed: Deed) -> Bool { deed.verb.suits.has(deed.thing.kind) }

test "every job that he asks about makes sense to him" {
  for job in jobs.in_season(each(Season.all)) { expect makes_sense(job.deed) }
}

test "all farm work makes sense to him" {
  for verb in Verb.all {
    for thing in Thing.all {
      var farm = Farm()
      deed = Deed { verb, thing }
      if farm.work(deed, :spring) is not none { expect makes_sense(deed) }
    }
  }
}

test "a plural adds an s, except for sheep, and five things can't be counted" {
  uncounted = Thing.all.filter(thing => thing.plural is none)
  expect uncounted == [:bran, :bait, :corn, :mail, :meal]
  for thing in Thing.all.filter(thing => not uncounted.has(thing)) {
    expect thing.in_general() == if thing == :sheep { "sheep" } else { "{thing.name}s" }
  }
}
