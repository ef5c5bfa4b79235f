// One record of the publication index: a paper, a draft or a notice.
import json { Json }
import ./doi { Doi }
import ./titles

pub data Author { family: Text, given: Text? = none }

pub data Work {
  doi: Doi,
  kind: Text? = none,
  title: Text? = none,
  authors: List<Author> = [],
  year: u16? = none,
  journal: Text? = none,
  volume: Text? = none,
  issue: Text? = none,
  pages: Text? = none,
}

pub Work is Json { kind as "type" }

const notice_kinds: List<Text> = [
  "notice", "correction", "erratum", "corrigendum", "addendum", "concern", "retraction",
  "withdrawal", "removal", "reinstatement",
]

pub fn Work.labeled_title(self) -> titles.Title { titles.parse(@title else "") }

// Indexes often file a notice as an ordinary article, so its title counts too.
pub fn Work.is_indexed_as_notice(self) -> Bool {
  kind = (@kind else "").lower_ascii()
  notice_kinds.any(word => kind.contains(word)) or titles.announces_notice(@title else "")
}

pub fn Work.first_page(self) -> Text? { (try @pages).replace("–", "-").cut('-').0.trim() }
