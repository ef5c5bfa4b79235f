// Splits a manuscript's reference list into references, and changes none of what was typed.
import unicode

pub data Reference {
  number: Text,
  lines: List<Text>,  // exactly as they were typed, number and all
  body: Text,         // the same on one line, without the number
}

// How a number is set off from its reference: "[7]", "7." or "7)" or "(7)", or by a space alone.
type Style = bracketed | punctuated | bare

data Label { digits: Text, value: Int, style: Style, rest: Text }

// The lines of one reference, before it's known whether the list is numbered.
data Block { line_number: Int, label: Label?, lines: List<Text> }

const digits = ascii_set("0123456789")

const headings: List<Text> = [
  "references", "reference list", "bibliography", "works cited", "literature cited",
]

pub fn split(text: Str) -> List<Reference> {
  var lines = text.trim_prefix("\u{feff}").lines().map(line => "{line}")
  if lines.find_where(line => not line.is_blank()) is some(first) and is_heading(lines[first]) {
    lines[first] = ""
  }

  blocks = group(lines)
  is_numbered = blocks.any(block => block.label is not none)
  var references = List<Reference>()
  for at, block in blocks {
    unlabeled = if is_numbered { "line {block.line_number}" } else { "{at + 1}" }
    number = block.label?.digits else unlabeled
    references.push(Reference { number, lines: block.lines, body: block.body() })
  }

  references
}

fn is_heading(line: Str) -> Bool { headings.has(line.trim().trim_suffix(":").lower_ascii()) }

fn group(lines: [Text]) -> List<Block> {
  // No typed line is lost, repeated, moved or changed.
  claim result.flat_map(block => block.lines) == lines.filter(line => not line.is_blank())

  var blocks = List<Block>()
  for at, line in lines {
    invariant blocks.flat_map(block => block.lines)
      == lines[..at].filter(done => not done.is_blank())

    if line.is_blank() { continue }
    label = opening_label(line, blocks)
    follows_text = at > 0 and not lines[at - 1].is_blank()
    if label is none and follows_text and blocks.last() is some(last) and last.wraps_onto(line) {
      blocks[blocks.size - 1].lines.push(line)
    } else {
      blocks.push(Block { line_number: at + 1, label, lines: [line] })
    }
  }

  blocks
}

fn Block.wraps_onto(self, line: Str) -> Bool {
  @label is not none or indent(line) > indent(@lines[0])
}

fn indent(line: Str) -> Int { line.size - line.trim_start().size }

fn Block.body(self) -> Text {
  var body: Text = unicode.trim(@label?.rest else @lines[0])
  for line in @lines[1..] { body.add(" {unicode.trim(line)}") }
  body
}

// Returns the number that opens a new reference. A wrapped line may begin with a year or a page, so
// a number that's out of sequence has to look like the start of a reference in other ways.
fn opening_label(line: Str, earlier: [Block]) -> Label? {
  label = try read_label(line)
  previous = earlier.last()?.label
  may_be_bare = if previous is some(before) { before.style is :bare } else { label.value == 1 }
  if label.style is :bare and not may_be_bare { return none }

  step = label.value - (previous?.value else 0)
  may_be_year = 1500 <= label.value <= 2099 and step > 100
  is_in_sequence = step == 1 or (label.style is :punctuated and 0 <= step <= 20)
  looks_like_start = label.style is :bracketed or opens_reference(label.rest)
  if is_in_sequence or (looks_like_start and not may_be_year) { label } else { none }
}

fn opens_reference(rest: Str) -> Bool {
  lower = rest.lower_ascii()
  rest.first_chars(2).char_list().any(c => unicode.is_letter(c))
    and not ["doi:", "doi ", "http", "pmid"].any(link => lower.starts_with(link))
}

fn read_label(line: Str) -> Label? {
  text = unicode.trim(line)
  inner = text.strip_prefix("[") else text.trim_prefix("(")
  number = inner[..inner.skip(0, digits)]
  value = try number.to_int()
  after = inner[number.size..]
  mark = try after.first_chars(1).char_list().first()
  rest = after[mark.utf8_size()..]
  style: Style = match mark {
    ']' => :bracketed
    '.' | ')' if rest.skip(0, digits) == 0 => :punctuated  // "10.1038/…" is a DOI.
    _ if unicode.trim("{mark}").is_empty() => :bare
    else => return none
  }

  Label { digits: number, value, style, rest: unicode.trim(rest) }
}
