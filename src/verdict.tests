import ./fields
import ./samples { doi_of, link, salt }

fn choose(reference: Str, works: [Work], links: [history.Link] = []) -> Size? {
  typed = fields.parse(reference)
  candidates = works.map(found => Candidate {
    work: found,
    evidence: evidence.compare(typed, found),
    history: History { subject: found.doi, links },
  })

  winner(candidates, typed.cites_notice())
}

fn is_enough(reference: Str) -> Bool { choose(reference, [salt()]) == 0 }

test is_enough {
  "Ames J. Diet. salt and disturb. sleep. J Sleep Res 1998" => true
  "Ames J. Dietary salt and disturbed sleep: a cohort study" => true
  "Ames J, J Sleep Res 12, 45 (2001)" => true
  "Ames J. Dietary salt and broken sleep. J Sleep Res 2001;12:45" => true
  "https://doi.org/10.5555/salt"      => true
  "Ames J. Dietary salt and broken sleep. J Sleep Res 2001;12" => false
  "Cole A. Dietary salt and disturbed sleep. J Sleep Res 2001" => false
  "Ames J. Dietary salt and disturbed sleep. Gut 2001" => false
  "Ames J. Dietary salt and disturbed sleep. J Sleep Res 2009;20" => false
  "Ames J. Tea in mice. J Sleep Res 2001;12:45. doi:10.5555/salt" => false
  "Ames 2001"                         => false
  ""                                  => false
}

test "of two works with one title, the volume chooses but the year doesn't" {
  works = [salt(), Work { ..salt(), doi: doi_of("again"), year: 2005, volume: "16" }]
  expect choose("Ames J. Dietary salt and disturbed sleep. J Sleep Res 2005", works) is none
  expect choose("Ames J. Dietary salt and disturbed sleep. J Sleep Res 2005;16", works) == 1
}

test "a DOI and a title that point at different parts leave a doubt" {
  works = [
    Work { ..salt(), title: "Salt and sleep, part I" },
    Work { ..salt(), title: "Salt and sleep, part II", doi: doi_of("two"), pages: "50-55" },
  ]
  expect choose("Ames J. Salt and sleep, part II. J Sleep Res 2001", works) == 1
  expect choose("Ames J. Salt and sleep, part II. J Sleep Res 2001. 10.5555/salt", works) is none
}

test "a number at the end of a title still tells two works apart" {
  part_one = Work { ..salt(), title: "Salt and sleep, part 1", volume: "2" }
  expect choose("Ames J. Salt and sleep, part 2. 2001.", [part_one]) is none

  yearly = Work { ..salt(), title: "Sleep statistics, 2001" }
  expect choose("Ames J. Sleep statistics, 2001. J Sleep Res", [yearly]) == 0
  expect choose("Ames J. Sleep statistics, 2002. J Sleep Res", [yearly]) is none
  expect choose("Ames J. Sleep statistics, 2002.", [yearly]) is none
}

test "a notice neither wins nor blocks the paper, however it's known" {
  twin = Work { ..salt(), doi: doi_of("twin") }
  notice = each(
    Work { ..twin, kind: "retraction" },
    Work { ..twin, title: "Retraction: Dietary salt and disturbed sleep" },
    Work { ..twin, doi: doi_of("linked") },
  )
  links = [link(:retraction, "linked", "salt")]
  reference = "Ames J. Dietary salt and disturbed sleep. J Sleep Res 2001;12:45"
  expect choose(reference, [notice], links) is none
  expect choose(reference, [notice, salt()], links) == 1
  expect choose(reference.replace("Dietary", "Retraction: Dietary"), [notice, salt()], links) == 0
  expect choose(reference.replace("Dietary", "Retraction: Dietary"), [salt()], links) is none
}
