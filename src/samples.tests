// Records that several modules' tests use.
import time { Date }
import ./doi { Doi }
import ./history { Kind, Link }
import ./work { Author, Work }

pub fn doi_of(suffix: Str) -> Doi { Doi { name: "10.5555/{suffix}" } }

pub fn salt() -> Work {
  Work {
    doi: doi_of("salt"),
    kind: "article",
    title: "Dietary salt and disturbed sleep: a cohort study",
    authors: [
      Author { family: "Ames", given: "Jane Dora" },
      Author { family: "Müller", given: "Fay" },
    ],
    year: 2001,
    journal: "Journal of Sleep Research",
    volume: "12",
    issue: "3",
    pages: "45-49",
  }
}

// `date` may be empty.
pub fn link(kind: Kind, name: Str, about: Str, date: Str = "2010-01-01") -> Link {
  Link { kind, doi: doi_of(name), about: doi_of(about), date: Date.parse(date) }
}
