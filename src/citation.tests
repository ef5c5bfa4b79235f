import ./samples { doi_of, salt }

test "a full record" {
  expect tidy(salt())
    == "Ames JD, Müller F. Dietary salt and disturbed sleep: a cohort study. "
      + "Journal of Sleep Research. 2001;12(3):45-49. doi:10.5555/salt"
}

test "missing fields leave no stray punctuation" {
  record = Work {
    doi: doi_of("x"),
    authors: [Author { family: "WHO" }],
    title: "Why?",
    pages: "e4",
  }

  expect tidy(record) == "WHO. Why? e4. doi:10.5555/x"
}

test "only six authors are named" {
  record = Work { doi: doi_of("x"), authors: List.filled(7, Author { family: "Li", given: "XY" }) }
  expect tidy(record) == "{"Li XY, ".repeat(6)}et al. doi:10.5555/x"
}
