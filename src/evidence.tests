import ./samples { salt }

fn against_salt(reference: Str) -> Evidence { compare(fields.parse(reference), salt()) }

test "odd punctuation doesn't hide a match" {
  reference = each(
    "Ames JD, Mueller F. Dietary salt and disturbed sleep: a cohort study. J Sleep Res 2001",
    "Jane D. Ames and Fay Müller, Dietary salt and disturbed sleep, a cohort study, J Sleep Res 2001",
    "Ames, Janet, and Fay HC Müller. Dietary salt and disturbed sleep: a cohort study. J Sleep Res 2001",
    "ames muller dietary salt and disturbed sleep cohort study j sleep res 2001",
    "AMES et al. Diet. Salt & Disturb. Sleep. Cohort Stud. J. Sleep Res. 2001",
  )
  expect against_salt(reference)
    == Evidence { title: :same, authors: :agrees, year: :agrees, journal: :agrees }
}

test "a reference with no title is compared by where it appeared" {
  expect against_salt("J. Ames, J. Sleep Res. 12, 45 (2002)")
    == Evidence { authors: :agrees, year: :close, journal: :agrees, volume: :agrees, page: :agrees }
}

test "each field can differ" {
  expect against_salt("Cole A. Tea in mice. Gut 1990;4:5. doi:10.5555/tea") == Evidence {
    title: :different,
    authors: :differs,
    year: :differs,
    journal: :differs,
    volume: :differs,
    page: :differs,
    doi: :differs,
  }
}

test "a later author counts for less than the first" {
  expect against_salt("Muller F. Dietary salt and disturbed sleep.")
    == Evidence { title: :shortened, authors: :close }
}

test "a subtitle that differs isn't passed off as part of the journal" {
  expect against_salt("Ames J. Dietary salt and disturbed sleep. A trial. J Sleep Res").title
    is :near
}

test "a notice is known by its type or by its title" {
  expect Work { ..salt(), kind: "Retraction-Notice" }.is_indexed_as_notice()
  expect Work { ..salt(), title: "Erratum: Dietary salt" }.is_indexed_as_notice()
  expect not Work { ..salt(), title: "RETRACTED: Dietary salt" }.is_indexed_as_notice()
}

table Piece | text: Str {
  surname   | "Ames"
  accented  | "Müller,"
  initial   | "J."
  joiner    | "and"
  et_al     | "et al."
  year      | "(2001)"
  numbers   | "2001;12(3):45-9."
  number    | "12,"
  word      | "sleep."
  label     | "Erratum:"
  remark    | "[cited"
  bracket   | "]."
  dash      | "—"
  address   | "doi:10.1/x"
}

test "fields in any order can be compared" (pieces: List<Piece>, noise: Text) {
  reference = pieces.map(piece => piece.text).join(" ")
  expect against_salt(reference).title is not :same | :shortened
  _ = compare(fields.parse("{reference} {noise}"), Work { ..salt(), title: noise, journal: noise })
}
