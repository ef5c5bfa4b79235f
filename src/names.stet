// Finds the authors' names at the start of a reference.
import unicode
import ./location

// `end` is the position of the first token after the name, or after the last name of a list.
pub data Name { surname: Text, end: Size }

const particles: List<Text> = [
  "al", "da", "de", "del", "den", "der", "di", "du", "la", "le", "ter", "van", "von",
]

const punctuation = ascii_set(".,;:")

// Returns the first author's surname, and where the list of authors ends.
pub fn read_list(tokens: [Text]) -> Name? {
  first = try read_name(tokens, 0)
  var end = first.end
  loop {
    if word_at(tokens, end) is "jr" | "sr" | "2nd" | "3rd" { end += 1 }
    if word_at(tokens, end) == "et" and word_at(tokens, end + 1) == "al" {
      return Name { ..first, end: end + 2 }
    }

    has_and = word_at(tokens, end) is "and" | "&"
    if not has_and and not ends_with_comma(tokens[end - 1]) { break }
    next = read_name(tokens, if has_and { end + 1 } else { end }) else break
    end = next.end
    if has_and { break }
  }

  Name { ..first, end }
}

// Reads "Watson JD", "Watson, J. D.", "J. D. Watson", "James Watson" or "Watson".
fn read_name(tokens: [Text], start: Size) -> Name? {
  var at = start
  while at < tokens.size and is_initials(tokens[at]) and tokens[at].ends_with(".") { at += 1 }
  surname_start = at
  while at < min(tokens.size, surname_start + 3) and is_name_word(tokens[at]) {
    at += 1
    if is_punctuated(tokens[at - 1]) { break }
  }

  if at == surname_start { return none }
  surname = tokens[at - 1].trim_end_chars(punctuation)
  ends_sentence = is_punctuated(tokens[at - 1]) and not ends_with_comma(tokens[at - 1])
  end = end_of_initials(tokens, at)
  if surname_start == start and not ends_sentence and end > at { return Name { surname, end } }

  is_last = ends_sentence and (surname_start > start or word_at(tokens, start - 1) is "and" | "&")
  is_followed =
    word_at(tokens, at) is "and" | "&" | "et" or location.year_in(word_at(tokens, at)) is not none
  if is_last or is_followed or ends_with_comma(tokens[at - 1]) {
    Name { surname, end: at }
  } else {
    none
  }
}

// The "A" of "Smith J. A study" isn't an initial, since it has no period like the one before it.
fn end_of_initials(tokens: [Text], start: Size) -> Size {
  var at = start
  while at < tokens.size and is_initials(tokens[at]) {
    if at > start and is_punctuated(tokens[at - 1]) {
      if not tokens[at - 1].ends_with(".")
          or tokens[at].cut('.').0.char_count() > 1
          or not tokens[at].has('.') {
        break
      }
    }

    at += 1
  }

  at
}

fn is_initials(token: Str) -> Bool {
  letters = token.trim_end_chars(punctuation).char_list().filter(c => c is not '.' | '-')
  1 <= letters.size <= 3 and letters.all(c => unicode.is_upper(c))
}

fn is_name_word(token: Str) -> Bool {
  chars = token.char_list()
  particles.has(token)
    or (chars.first() is some(first)
      and unicode.is_letter(first)
      and chars.any(c => unicode.is_upper(c))
      and not is_initials(token))
}

fn word_at(tokens: [Text], at: Int) -> Text {
  token = tokens.get(at) else return ""
  token.trim_end_chars(punctuation).lower_ascii()
}

fn is_punctuated(token: Str) -> Bool { token.trim_end_chars(punctuation) != token }

fn ends_with_comma(token: Str) -> Bool { token.ends_with(",") or token.ends_with(";") }
