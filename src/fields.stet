// Splits a loosely typed reference into its likely fields.
import unicode
import ./doi { Doi }
import ./location { Location, Year }
import ./names
import ./titles
import ./words

// `tokens` has the authors, the title and the journal, in that order. Where one ends and the next
// begins is only a guess, which a candidate's own authors and journal may improve on.
pub data Fields {
  tokens: List<Text>,
  title_start: Size,
  journal_start: Size,
  first_author: Text?,
  location: Location,
  doi: Doi?,
  extra: Text?,  // more than a few words after the numbers, which may be a second reference
} where title_start <= journal_start <= tokens.size

pub fn Fields.authors(self) -> Text { phrase(@tokens[..@title_start]) }

pub fn Fields.title(self) -> Text { phrase(@tokens[@title_start..@journal_start]) }

pub fn Fields.journal(self) -> Text { phrase(@tokens[@journal_start..]) }

// Returns whether the author says that it's a notice that they cite.
pub fn Fields.cites_notice(self) -> Bool { titles.announces_notice(@title()) }

const edge_marks = ascii_set(".,;:\" ")

fn phrase(tokens: [Text]) -> Text { tokens.join(" ").trim_chars(edge_marks) }

pub fn parse(reference: Str) -> Fields {
  var tokens = without_remarks(tokenize(reference))
  typed_doi = tokens.filter_map(token => doi.in_token(token)).first()
  tokens.retain(token => not is_link(token))

  authors = names.read_list(tokens)
  title_start = authors?.end else 0
  var rest = tokens.split_off(title_start)
  (place, extra) = remove_location(edit rest)
  Fields {
    title_start,
    journal_start: title_start + find_journal(rest, place.volume is not none),
    tokens: tokens + rest,
    first_author: authors?.surname,
    location: place,
    doi: typed_doi,
    extra: if extra.size > 4 { phrase(extra) } else { none },
  }
}

const plain_marks: List<(Text, Text)> = [
  ("—", " - "),
  ("–", "-"),
  ("‐", "-"),
  ("−", "-"),
  ("...", " "),
  ("--", " - "),
  ("“", "\""),
  ("”", "\""),
]

fn tokenize(reference: Str) -> List<Text> {
  var text = unicode.nfkc(reference)
  for (mark, plain) in plain_marks { text = text.replace(mark, plain) }
  unicode.words(text).map(token => "{token}")
}

fn is_link(token: Str) -> Bool {
  token.contains("://") or token.lower_ascii() is "doi" | "doi:" or doi.in_token(token) is not none
}

// Databases add remarks such as "Erratum in: Lancet 2004;363:750. doi:…", whose numbers and DOI
// belong to a notice and not to the paper.
const remark_openings: List<Text> = [
  "erratum in:",
  "retraction in:",
  "comment in:",
  "update in:",
  "expression of concern in:",
  "[published correction",
  "[retracted in",
  "[internet]",
  "[cited",
  "epub ",
  "in press.",
  "pmid",
  "pmcid",
  "available from:",
  "available at:",
]

// A remark in brackets ends with them, and any other runs to the end of the reference.
fn without_remarks(tokens: [Text]) -> List<Text> {
  var kept = List<Text>(), is_in_brackets = false
  for at, token in tokens {
    ahead = tokens[at..].first_items(4).join(" ").lower_ascii()
    if not is_in_brackets and remark_openings.any(opening => ahead.starts_with(opening)) {
      if not token.starts_with("[") { break }
      is_in_brackets = true
    }

    if not is_in_brackets {
      kept.push(token)
    } else if token.cut(']').1 is some(punctuation) {
      is_in_brackets = false
      if not kept.is_empty() { kept[kept.size - 1].add(punctuation) }
    }
  }

  kept
}

// Leaves just the title and the journal, and also returns whatever came after the numbers.
fn remove_location(edit tokens: List<Text>) -> (Location, List<Text>) {
  year = remove_early_year(edit tokens)
  run = location.find(tokens, year is not none) else return (Location { year }, [])
  after = tokens.split_off(run.end)
  (location.parse(tokens.split_off(run.start), year), after)
}

// Takes out a year that follows the authors, or that's in parentheses with no later year.
fn remove_early_year(edit tokens: List<Text>) -> Year? {
  last = try tokens.find_last_where(token => location.year_in(token.cut(';').0) is not none)
  is_first = location.year_in(tokens[0]) is not none and (last == 0 or tokens[0].size > 4)
  if not is_first and not tokens[last].starts_with("(") { return none }
  at = if is_first { 0 } else { last }
  year = try location.year_in(tokens[at])
  tokens.remove(at)

  // The year may have been all that set the title off from the journal.
  if at > 0 and not ends_sentence(tokens[at - 1]) { tokens[at - 1].add(".") }
  year
}

// Works back from the end, so that a title of several sentences stays whole.
fn find_journal(tokens: [Text], has_volume: Bool) -> Size {
  if tokens.is_empty() { return 0 }
  front = tokens[..tokens.size - 1]
  title_end = front.find_last_where(token => ends_sentence(token))
    else front.find_last_where(token => token.ends_with(","))
  last = title_end else return if has_volume and tokens.size <= 3 { 0 } else { tokens.size }

  var start = last + 1
  while start > 0 and is_abbreviation(tokens[start - 1]) {
    if start > 1 and not ends_sentence(tokens[start - 2]) and not tokens[start - 2].ends_with(",") {
      break
    }

    start -= 1
  }

  start
}

fn ends_sentence(token: Str) -> Bool { token.bytes.last() is some('.' | '?' | '!' | '"') }

// As in "N. Engl. J. Med."
fn is_abbreviation(token: Str) -> Bool {
  word = token.strip_suffix(".") else return false
  word.size <= 10
    and word.get(0) is some('A'..='Z')
    and not words.is_numeral(word.lower_ascii())
    and titles.parse(word).label is none
}
