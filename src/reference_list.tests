fn outline(text: Str) -> Text {
  split(text).map(reference => "{reference.number}={reference.body}").join("|")
}

test "numbers are kept as typed, with their gaps and repeats" {
  expect outline("1. Ames\n2) Bell\n(3) Cole\n[4]Dunn\n5.Eno")
    == "1=Ames|2=Bell|3=Cole|4=Dunn|5=Eno"
  expect outline("07. Ames\n12. Bell\n12. Cole\n3. Dunn") == "07=Ames|12=Bell|12=Cole|3=Dunn"
  expect outline("1\tAmes\n2\u{a0}Bell\n4 Cole") == "1=Ames|2=Bell|4=Cole"
  expect outline("1. Ames\n9. doi:10.1/x") == "1=Ames|9=doi:10.1/x"
  expect outline("1. Ames\n2.\n3. Cole") == "1=Ames|2=|3=Cole"
}

test "a wrapped line stays with its reference, even if it begins with a number" {
  rest = each(
    "Nature.",
    "1953. Nature.",
    "(1953) Nature",
    "737.",
    "737. doi:10.1/x",
    "2 cases",
    "10.1/x",
  )
  expect outline("1. Ames\n{rest}\n2. Bell") == "1=Ames {rest}|2=Bell"
}

test "a list with no numbers is numbered in order, and wraps by indenting" {
  expect outline("Ames\n  Nature\nBell\n\n  Cole\n  Dunn") == "1=Ames Nature|2=Bell|3=Cole|4=Dunn"
  expect outline("Ames on\n  12 cases\nBell\nCole") == "1=Ames on 12 cases|2=Bell|3=Cole"
  expect outline("Ames\n1000 Genomes Project\nCole") == "1=Ames|2=1000 Genomes Project|3=Cole"
}

test "stray text in a numbered list is kept, and takes nobody's number" {
  expect outline("Sources\n1. Ames\n\nBell\n2. Cole") == "line 1=Sources|1=Ames|line 4=Bell|2=Cole"
}

test "a heading, a byte-order mark and blank lines aren't references" {
  expect outline("\u{feff}\r\nREFERENCES:\r\n\r\n1. Ames\r\n") == "1=Ames"
  expect outline("") == ""
}

table Line | text: Str {
  first    | "1.  Ames  A. "
  second   | "[2] Bell"
  year     | "1953. Nature"
  indented | "\tCöle"
  plain    | "Dunn"
  blank    | " "
}

test "every typed line is in one reference, in order and unchanged" (lines: List<Line>) {
  kept = split(lines.map(line => line.text).join("\n")).flat_map(reference => reference.lines)
  expect kept == lines.filter(line => line is not :blank).map(line => "{line.text}")
}
