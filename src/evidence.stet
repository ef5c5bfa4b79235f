// Compares a typed reference with one of the index's works, field by field.
import ./fields { Fields }
import ./titles { Likeness }
import ./words
import ./work { Work }

// A field is absent if either side lacks it.
pub type Agreement = agrees | close | differs | absent

pub data Evidence {
  title: Likeness = :absent,
  authors: Agreement = :absent,  // close if only a later author is named
  year: Agreement = :absent,     // close if it's off by one
  journal: Agreement = :absent,
  volume: Agreement = :absent,
  page: Agreement = :absent,
  doi: Agreement = :absent,
}

pub fn compare(typed: Fields, work: Work) -> Evidence {
  fields = with_journal_of(with_authors_of(typed, work), work)
  Evidence {
    title: compare_title(fields, work),
    authors: compare_authors(fields.authors(), work),
    year: compare_year(fields, work),
    journal: compare_journal(fields.journal(), work),
    volume: compare_exactly(fields.location.volume, work.volume),
    page: compare_exactly(fields.location.first_page, work.first_page()),
    doi: compare_exactly(fields.doi?.name, work.doi.name),
  }
}

fn compare_title(fields: Fields, work: Work) -> Likeness {
  titles.compare(titles.parse(fields.title()), work.labeled_title())
}

fn compare_authors(typed: Str, work: Work) -> Agreement {
  typed_words = words.plain(typed)
  if typed_words.is_empty() or work.authors.is_empty() { return :absent }
  first_named = work.authors.find_where(author => {
    words.plain(author.family).last() is some(surname)
      and typed_words.any(word => words.is_spelling_of(word, surname))
  })

  if (first_named else return :differs) == 0 { :agrees } else { :close }
}

fn compare_year(fields: Fields, work: Work) -> Agreement {
  (some(typed), some(indexed)) = (fields.location.year, work.year) else return :absent
  match (typed - Int(indexed)).abs() {
    0 => :agrees
    1 => :close
    else => :differs
  }
}

fn compare_journal(typed: Str, work: Work) -> Agreement {
  journal = work.journal else ""
  if typed.is_empty() or journal.is_empty() { return :absent }
  if words.names_journal(typed, journal) { :agrees } else { :differs }
}

fn compare_exactly(typed: Text?, indexed: Text?) -> Agreement {
  ours = typed else return :absent
  theirs = indexed else return :absent
  if ours.equals_no_case_ascii(theirs) { :agrees } else { :differs }
}

// Ends the authors where the work's own names end, unless what follows them already matches.
fn with_authors_of(fields: Fields, work: Work) -> Fields {
  likeness = compare_title(with_journal_of(fields, work), work)
  if likeness is :same { return fields }
  if fields.title() == "" and compare_journal(fields.journal(), work) is :agrees { return fields }

  end = end_of_names(fields.tokens, work) else return fields
  moved = Fields { ..fields, title_start: end, journal_start: max(end, fields.journal_start) }
  is_better = match compare_title(with_journal_of(moved, work), work) {
    :same | :shortened | :absent => true
    :near => likeness is not :shortened
    :different => false
  }

  if is_better { moved } else { fields }
}

// Given names that the index only has as initials, as in "Ames, Jane, and Fay Müller".
const most_unknown_names = 3

fn end_of_names(tokens: [Text], work: Work) -> Size? {
  surnames = Set.of(work.authors.flat_map(author => words.plain(author.family)))
  given_names = Set.of(work.authors.flat_map(author => given_name_forms(author.given else "")))
  var end: Size? = none, is_surname_first = false, unknown_names = 0
  for at, token in tokens {
    parts = words.plain(token).filter(word => word is not "and" | "et" | "the")
    if parts.any(word => surnames.has(word) or word == "al") {
      if at == 0 { is_surname_first = true }
      unknown_names = 0
      end = at + 1
    } else if parts.all(word => given_names.has(word)) {
      // In "J. Ames, J. Sleep Res.", the second J isn't an initial.
      if is_surname_first and unknown_names == 0 { end = at + 1 }
    } else if unknown_names < most_unknown_names
        and token.get(0) is some('A'..='Z')
        and at > 0
        and not tokens[at - 1].ends_with(".") {
      unknown_names += 1
    } else {
      break
    }
  }

  end
}

// "Jane Dora" may be typed as either name, as either initial or as "JD".
fn given_name_forms(given: Str) -> List<Text> {
  names = words.plain(given)
  initials = names.map(name => "{name.first_chars(1)}")
  names + initials + [initials.join("")]
}

const longest_journal_name = 24  // in words

// Ends the title where the work's own journal begins. Words only move from the title to the journal
// if they name it, or the part of a title that differs could go unnoticed.
fn with_journal_of(fields: Fields, work: Work) -> Fields {
  if compare_journal(fields.journal(), work) is :agrees { return fields }

  size = fields.tokens.size
  all_title = Fields { ..fields, journal_start: size }
  if compare_title(all_title, work) is :same { return all_title }

  for start in max(fields.title_start, size - longest_journal_name)..size {
    if compare_journal(fields.tokens[start..].join(" "), work) is :agrees {
      return Fields { ..fields, journal_start: start }
    }
  }

  fields
}
