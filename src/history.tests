import ./samples { doi_of, link }

fn history(links: [Link]) -> History { History { subject: doi_of("paper"), links } }

fn is_paper_withdrawn(links: [Link]) -> Bool {
  history(links).is_withdrawn(doi_of("paper"), Date { year: 2027, month: 3, day: 1 })
}

fn stays_withdrawn(retracted: Str, about: Str, reinstated: Str) -> Bool {
  is_paper_withdrawn([
    link(:reinstatement, "back", about, reinstated),
    link(:retraction, "notice", "paper", retracted),
  ])
}

test stays_withdrawn {
  "2010-01-01", "paper", "2010-01-02"  => false
  "2010-01-01", "paper", "2027-03-01"  => false
  "2010-01-01", "paper", "2027-03-02"  => true
  "2010-01-01", "paper", "9999-12-31"  => true
  "2010-01-01", "paper", "2010-01-01"  => true
  "2010-01-01", "paper", "2009-01-01"  => true
  "2010-01-01", "paper", ""            => true
  "", "paper", "2010-01-02"            => true
  "2010-01-01", "notice", "2010-01-01" => false
  "", "notice", "2010-01-02"           => false
  "2010-01-01", "other", "2010-01-02"  => true
}

test "a paper can be withdrawn again after it's reinstated" {
  expect is_paper_withdrawn([
    link(:withdrawal, "second", "paper", "2012-01-01"),
    link(:retraction, "first", "paper", "2010-01-01"),
    link(:reinstatement, "back", "paper", "2011-01-01"),
  ])
}

test "retracting a correction doesn't retract the paper" {
  expect not is_paper_withdrawn([
    link(:correction, "fix", "paper"),
    link(:retraction, "notice", "fix"),
  ])
  expect not is_paper_withdrawn([])
}

test "versions run forward only, and a cycle ends" {
  links = [
    link(:published, "paper", "draft"),
    link(:published, "second", "paper"),
    link(:published, "third", "second"),
    link(:published, "second", "third"),
    link(:correction, "fix", "third"),
  ]
  expect history(links).versions() == Set.of(["paper", "second", "third"].map(name => doi_of(name)))
}

test "events are in order of date, and leave out other papers that a notice covers" {
  links = [
    link(:concern, "worry", "paper", ""),
    link(:retraction, "notice", "paper", "2012-01-01"),
    link(:retraction, "notice", "other", "2012-01-01"),
    link(:correction, "fix", "paper", "2011-01-01"),
  ]
  expect history(links).events() == [links[3], links[1], links[0]]
}

test "neither a published version nor a paper that's retracted in place is a notice" {
  expect history([link(:published, "paper", "draft"), link(:retraction, "paper", "paper")])
      .as_notice()
    is none
  expect history([link(:correction, "paper", "other")]).as_notice() is not none
}
