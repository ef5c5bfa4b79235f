// Reads the numbers of a reference, such as "1953 Apr 25;171(4356):737-8".
import unicode

pub type Year = Int where 1500 <= it <= 2099

pub data Location { year: Year? = none, volume: Text? = none, first_page: Text? = none }

// What the word or the punctuation in front of a number says that it is.
type Hint = volume | issue | page | month | in_parentheses | nothing

data Number { text: Text, is_range: Bool, hint: Hint }

const separators = ascii_set(" .,;:()[]")

const months: List<Text> = [
  "january", "february", "march", "april", "may", "june", "july", "august", "september", "october",
  "november", "december",
]

fn hint_of(word: Str) -> Hint? {
  lower = word.lower_ascii()
  month = lower.cut('-').0
  match lower {
    "vol" | "volume" => :volume
    "no" | "issue" | "suppl" | "pt" => :issue
    "p" | "pp" | "page" | "pages" => :page
    _ if month.size >= 3 and months.any(name => name.starts_with(month)) => :month
    else => none
  }
}

// Takes in "737-8", "e1001" and "S12-S19", but not "COVID-19" or "5-year".
fn is_number(piece: Str) -> Bool {
  piece.split('-').all(part => {
    digits = part.bytes.count(c => c.is_digit())
    digits > 0 and part.size - digits <= 2
  })
}

fn pieces(token: Str) -> List<Str> {
  token.split_in(separators).filter(piece => piece != "" and piece != "-")
}

// Reads a token such as "1953", "(1953)." or "1953b,".
pub fn year_in(token: Str) -> Year? {
  [piece] = pieces(token) else return none
  (digits, letter) = unicode.split_prefix_where(piece, c => c.is_digit())
  if digits.size == 4 and letter.size <= 1 { Year.of(try digits.to_int()) } else { none }
}

fn numbers_in(tokens: [Text]) -> List<Number> {
  text = tokens.join(" ").replace(" - ", "-")
  var numbers = List<Number>(), hint = Hint.nothing, rest = text[..]
  while not rest.is_empty() {
    gap = rest[..rest.skip(0, separators)]
    piece = rest[gap.size..].cut_in(separators).0
    rest = rest[gap.size + piece.size..]
    if gap.has(';') or gap.has(')') { hint = :nothing }
    if gap.has('(') { hint = :in_parentheses }
    if gap.has(':') { hint = :page }

    if hint_of(piece) is some(word) {
      hint = word
    } else if is_number(piece) {
      numbers.push(Number { text: piece.cut('-').0, is_range: piece.has('-'), hint })
      hint = :nothing
    }
  }

  numbers
}

fn Number.may_be_year(self) -> Bool {
  year_in(@text) is not none and not @is_range and @hint is :month | :in_parentheses | :nothing
}

// `known_year` is one that came earlier in the reference, so that no page is taken for the year.
pub fn parse(tokens: [Text], known_year: Year?) -> Location {
  var numbers = numbers_in(tokens), year = known_year
  year_at = numbers.find_where(n => n.may_be_year() and n.hint is not :nothing)
    else numbers.find_where(n => n.may_be_year())
  if year is none and year_at is some(at) { year = year_in(numbers.remove(at).text) }

  var unlabeled = numbers.filter(n => n.hint is :nothing and not n.is_range).reversed()
  volume = numbers.first_where(n => n.hint is :volume)?.text else unlabeled.pop()?.text
  page = numbers.first_where(n => n.hint is :page or (n.is_range and n.hint is :nothing))
  Location { year, volume, first_page: page?.text else unlabeled.pop()?.text }
}

// The tokens from `start` up to `end`.
pub data Run { start: Size, end: Size }

// Finds the reference's numbers among its tokens. A title may have numbers of its own.
pub fn find(tokens: [Text], has_year: Bool) -> Run? {
  runs = runs_of_numbers(tokens)
  if runs.first_where(run => is_complete(tokens[run.start..run.end])) is some(run) { return run }

  for run in reverse runs {
    numbers = numbers_in(tokens[run.start..run.end])
    is_set_off =
      run.start > 0 and is_punctuated(tokens[run.start - 1]) and is_punctuated(tokens[run.end - 1])
    only_dates_title = numbers.all(n => {
      year_in(n.text) is not none and n.hint is :nothing and (has_year or n.is_range)
    })

    if not only_dates_title
        and (run.end == tokens.size
          or (is_set_off and numbers.size > 1 and numbers.any(n => n.may_be_year()))) {
      return run
    }
  }

  none
}

fn is_punctuated(token: Str) -> Bool { token.trim_end_chars(separators) != token }

// No title has numbers like "1953;171:737" or "171(4356), 737".
fn is_complete(tokens: [Text]) -> Bool {
  numbers = numbers_in(tokens).filter(n => n.hint is not :month or n.may_be_year())
  if numbers.all(n => year_in(n.text) is not none) { return false }
  numbers.size >= 3 and numbers.any(n => n.may_be_year() or n.hint is not :nothing)
}

// As the 2 does in "Salt and sleep, part 2. 2005".
fn ends_title(tokens: [Text], at: Int) -> Bool {
  number = tokens[at].strip_suffix(".") else return false
  before = tokens.get(at - 1) else return false
  number.size < 4
    and number.to_int() is not none
    and before.bytes.all(c => c is 'a'..='z')
    and hint_of(before) is none
}

fn runs_of_numbers(tokens: [Text]) -> List<Run> {
  var runs = List<Run>(), start: Size = 0
  for at in 0..=tokens.size {
    if at < tokens.size
        and not ends_title(tokens, at)
        and pieces(tokens[at]).all(piece => is_number(piece) or hint_of(piece) is not none) {
      continue
    }

    if not numbers_in(tokens[start..at]).is_empty() { runs.push(Run { start, end: at }) }
    start = at + 1
  }

  runs
}
