// The searches to make for a reference, from the strictest to the loosest.
import ./fields { Fields }
import ./location { Location, Year }
import ./titles

pub data Query {
  doi: Text? = none,
  title: Text? = none,
  author: Text? = none,
  year: Year? = none,
  volume: Text? = none,
  page: Text? = none,
  text: Text? = none,
}

pub fn plan(typed: Fields) -> List<Query> {
  Location { year, volume, first_page } = typed.location
  title = unless_empty(titles.parse(typed.title()).text)
  author = typed.first_author
  ladder = [
    (true, Query { doi: typed.doi?.name }),
    (title is not none, Query { title, author, year }),
    (title is not none, Query { title, author }),
    (true, Query { title }),
    (
      volume is not none and (author else first_page) is not none,
      Query { author, volume, page: first_page },
    ),
    (author is not none, Query { author, year }),
    (true, Query { author }),
    (true, Query { text: unless_empty(typed.tokens.join(" ")) }),
  ]

  var queries = List<Query>()
  for (applies, query) in ladder {
    if applies and query != Query {} { queries.push_unique(query) }
  }

  queries
}

fn unless_empty(text: Str) -> Text? {
  if text.is_empty() { none } else { text }
}

// A search that trusts a typed number can hide a rival, or the paper itself if the number is wrong.
pub fn Query.may_hide_rivals(self) -> Bool {
  @doi is not none or @year is not none or @volume is not none
}
