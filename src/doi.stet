// A DOI has one spelling here, so that the author, the index and the notice server all agree.
pub data Doi { name: Text } where is_doi(name)

fn is_doi(name: Str) -> Bool {
  name.starts_with("10.")
    and name.cut('/').1 is some(suffix)
    and not suffix.is_empty()
    and name.char_list().all(c => c is not 'A'..='Z' | ' ' and not c.is_unsafe_to_print())
}

pub Doi is Shown {
  fn text(self) -> Text { @name }
}

pub Doi is FromText {
  misfit = "must be a DOI"

  // Accepts "10.1038/X", "doi:10.1038/x" and "https://doi.org/10.1038%2Fx".
  fn read(text: Str) -> Doi? {
    decoded: Text = if text.contains("://") { try text.percent_decode() } else { text }
    (before, some(after)) = decoded.cut_text("10.") else return none
    if before.bytes.last() is some(c) and c.is_digit() { return none }
    name = "10.{after.lower_ascii()}"
    if is_doi(name) { Doi { name } } else { none }
  }
}

// Reads a DOI that may have a sentence's punctuation after it.
pub fn in_token(token: Str) -> Doi? {
  var text = token.trim_end_chars(closing_marks)
  if text.cut_text("10.").1 is some(after) and after.count(")") > after.count("(") {
    text = text.trim_suffix(")")
  }

  Doi.read(text)
}

const closing_marks = ascii_set(".,;]>\"")

test "every spelling of a DOI is the same DOI" {
  typed = each("10.1/a(b)", "DOI:10.1/A(B).", "(https://doi.org/10.1%2Fa%28b%29),", "[10.1/a(b)]")
  expect in_token(typed) == Doi { name: "10.1/a(b)" }
}

test "other numbers aren't DOIs" {
  expect in_token(each("10.", "10.1/", "2010.3/4", "x")) is none
}
