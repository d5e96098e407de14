import ./jobs
import ./lexicon { Season, Thing, Verb }

test "he writes without vowels, but for one in each word that matters" {
  reply = Reply(Report {
    outcomes: [Outcome { remark: "I sold the boat.", shillings: 2 }],
    new_jobs: jobs.in_season(:spring)[..2],
    fancy: :verb(:paint),
  })

  expect reply.marks().utf8_lossy().lines() == [
    "Dr mplyr,",
    " sld th bt. (+2s)",
    "* Th got s bt t kd, nd smbdy shld mnd hr.",
    "* Th gte s ff ts hngs. Shll  mnd t?",
    "Yr fthfl srvnt, Hbb",
    "P.S.  m tld  pant lk  Dtchmn.",
  ]
}

fn vowels_smuggled_for(report: Report) -> Int {
  script.count_vowels(Reply(report).marks().utf8_lossy())
}

test "news of a job names its verb and its thing, and has a vowel" {
  for job in jobs.in_season(each(Season.all)) {
    expect job.news.contains(job.deed.verb.name)
    expect vowels_smuggled_for(Report { new_jobs: [job] }) == 1
  }
}

test "every postscript names its fancy, with a vowel" {
  for verb in Verb.all {
    expect vowels_smuggled_for(Report { fancy: :verb(verb) }) == 1
  }

  for thing in Thing.all {
    expect vowels_smuggled_for(Report { fancy: :thing(thing) }) == 1
  }
}
