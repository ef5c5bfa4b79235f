// Compares titles, and tells a notice's title from a paper's.
import unicode
import ./words

// What the words in front of a title announce. "Retraction: X" is a notice about X, while
// "RETRACTED: X" is X itself, stamped by its publisher.
pub table Label | is_notice: Bool {
  correction    | true
  concern       | true
  retraction    | true
  reinstatement | true
  stamp         | false
}

table label_named(phrase: Str) -> Label? {
  "correction" or "corrections" or "erratum" or "errata" => :correction
  "corrigendum" or "corrigenda" or "addendum" => :correction
  "expression concern" or "concern"           => :concern
  "retraction" or "withdrawal" or "removal"   => :retraction
  "retraction replacement" or "retraction republication" => :retraction
  "reinstatement"                             => :reinstatement
  "retracted" or "withdrawn" or "removed"     => :stamp
  else                                        => none
}

// Words that may go with a label, as in "Author Correction" and "Notice of Retraction".
const label_padding: List<Text> = [
  "article", "author", "authors", "editorial", "note", "notice", "partial", "publisher",
  "publishers", "statement",
]

pub data Title { label: Label?, text: Text }

// A label has to be set off by punctuation, since "Correction of scoliosis" is a paper.
pub fn parse(title: Str) -> Title {
  text = unicode.trim_where(dashes_to_colons(title), c => is_separator(c) or c == ' ')
  (head, rest) = unicode.split_prefix_where(text, c => not is_separator(c))
  if read_label(head) is some(label) {
    return Title { label, text: unicode.trim_where(rest, c => is_separator(c) or c == ' ') }
  }

  // Some indexes put it last, as in "X: Erratum" and "X (Retraction of vol 351, pg 637)".
  (front, tail) = unicode.split_suffix_where(text, c => not is_separator(c))
  if read_label(tail.cut_text(" of vol").0) is some(label) { return Title { label, text: front } }

  // No paper's title begins with one of these.
  if text.cut(' ') is (first, some(after)) and first.lower_ascii() is "erratum" | "corrigendum" {
    return Title { label: :correction, text: after }
  }

  Title { label: none, text: title }
}

// Looks at every phrase, so that it also works on a title that still has its authors in front.
pub fn announces_notice(text: Str) -> Bool {
  unicode
    .split_where(dashes_to_colons(text), c => is_separator(c))
    .any(phrase => parse(phrase).notice() is not none)
}

fn dashes_to_colons(text: Str) -> Text {
  text.replace(" - ", ": ").replace(" – ", ": ").replace("--", ": ")
}

fn is_separator(c: Char) -> Bool {
  c is ':' | '.' | '—' | '"' | '“' | '”' | '‘' | '[' | ']' | '(' | ')'
}

fn read_label(phrase: Str) -> Label? {
  label_named(words.significant(phrase).filter(word => not label_padding.has(word)).join(" "))
}

// Returns the kind of notice that this is the title of, or none for a paper.
fn Title.notice(self) -> Label? {
  label = try @label
  if label.is_notice { label } else { none }
}

pub type Likeness =
  | same       // word for word, allowing for abbreviations and spelling
  | shortened  // the same, but it stops early
  | near       // most of the typed words are there
  | different
  | absent  // one side has no title

pub fn compare(typed: Title, indexed: Title) -> Likeness {
  if typed.notice() is some(cited) and indexed.notice() is some(found) and cited != found {
    return :different
  }

  ours = words.significant(typed.text)
  theirs = words.significant(indexed.text)
  if ours.is_empty() or theirs.is_empty() { return :absent }

  if ours.join("") == theirs.join("") { return :same }  // "nonspecific" and "non-specific"

  // "Correction to X" has no label, but it can't be what someone who typed just X means.
  if label_named(theirs[0])?.is_notice == true
      and not ours.any(word => words.stands_for(word, theirs[0])) {
    return :different
  }

  is_start = words.count_in_order(ours, theirs.first_items(ours.size)) == ours.size
  if is_start and ours.size == theirs.size { return :same }
  if ours.size < 3 and ours.size * 2 < theirs.size {
    return if is_start { :near } else { :different }
  }

  if is_start { return :shortened }
  if words.count_in_order(ours, theirs) * 3 >= ours.size * 2 { :near } else { :different }
}
