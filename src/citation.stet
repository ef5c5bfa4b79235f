// Writes a work as a tidy reference, in the Vancouver style.
import unicode
import ./work { Author, Work }

const most_authors = 6

pub fn tidy(record: Work) -> Text {
  var authors = record.authors.first_items(most_authors).map(author => short_name(author))
  if record.authors.size > most_authors { authors.push("et al") }

  var text = ""
  for part in [authors.join(", "), record.title else "", record.journal else "", numbers(record)] {
    if part.is_empty() { continue }
    text.add(if part.bytes.last() is some('.' | '?' | '!') { "{part} " } else { "{part}. " })
  }

  "{text}doi:{record.doi}"
}

fn short_name(author: Author) -> Text {
  var initials = ""
  for name in unicode.split_where(author.given else "", c => c is ' ' | '.' | '-') {
    is_already_initials = name.char_count() <= 2 and unicode.upper(name) == name
    initials.add(if is_already_initials { name } else { name.first_chars(1) })
  }

  if initials.is_empty() { author.family } else { "{author.family} {initials}" }
}

fn numbers(record: Work) -> Text {
  var text = ""
  if record.year is some(year) { text.add("{year}") }
  if record.volume is some(volume) { text.add(";{volume}") }
  if record.issue is some(issue) { text.add("({issue})") }
  if record.pages is some(pages) { text.add(":{pages}") }
  text.trim_prefix(";").trim_prefix(":")
}
