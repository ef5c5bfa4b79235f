// The report for the editor, as a list of lines.
import printf
import time { Date }
import ./checkup { Finding }
import ./citation
import ./duplicates
import ./marks { Mark }
import ./reference_list { Reference }

pub data Entry { reference: Reference, wording: Text, marks: List<Mark>, details: List<Text> }

pub fn entries(references: [Reference], findings: [Finding], today: Date) -> List<Entry> {
  require findings.size == references.size

  // Every reference has its entry, in order, and only a match changes its wording.
  claim result.size == references.size
  claim every at, item in result { item.reference == references[at] }
  claim every at, item in result {
    if findings[at].outcome is not :matched(_) {
      item.wording == references[at].body and not item.marks.is_empty()
    }
  }

  claim every at, item in result {
    item.marks.has(:not_checked) == (findings[at].outcome is :not_checked(_))
  }

  twins = duplicates.find(references, findings)
  var report = List<Entry>()
  for at, reference in references {
    twin: Text? = twins[at].map(other => "{references[other].number}")
    report.push(entry(reference, findings[at], twin, today))
  }

  report
}

// `twin` is the number of another reference to the same paper.
fn entry(reference: Reference, finding: Finding, twin: Text?, today: Date) -> Entry {
  var details = marks.details(finding, today)
  if twin is some(number) { details.push("same paper as [{number}]") }
  Entry {
    reference,
    wording: if finding.outcome is :matched(chosen) {
      citation.tidy(chosen.work)
    } else {
      reference.body
    },
    marks: marks.marks_for(finding, twin is not none, today),
    details,
  }
}

pub fn lines(report: [Entry]) -> List<Text> {
  claim every item in report {
    every typed in item.reference.lines { result.has("    typed: {typed}") }
  }

  report.flat_map(item => item.lines()) + summary(report)
}

// A server's text has its control characters replaced, so that it can't forge a line.
fn Entry.lines(self) -> List<Text> {
  claim result.size > @reference.lines.size
  claim result[0].starts_with("[{@reference.number}] ")
  claim every at, typed in @reference.lines { result[at + 1] == "    typed: {typed}" }

  var shown: List<Text> = ["[{@reference.number}] {one_line(@wording)}"]
  for line in @reference.lines { shown.push("    typed: {line}") }
  if not @marks.is_empty() {
    shown.push("    ** {@marks.map(mark => mark.title).join(", ")} **")
  }

  for detail in @details { shown.push("    {one_line(detail)}") }
  shown.push("")
  shown
}

fn one_line(text: Str) -> Text {
  printf.replace_control_chars(text.replace("\t", " ").replace("\n", " "))
}

fn summary(report: [Entry]) -> List<Text> {
  marked = report.count(item => not item.marks.is_empty())
  var shown: List<Text> = [
    "{report.size.with_noun("reference", "references")}, {marked} marked for attention",
  ]
  for mark in Mark.all {
    numbers = report.filter(item => item.marks.has(mark)).map(item => item.reference.number)
    if not numbers.is_empty() { shown.push("    {mark.title}: {numbers.join(", ")}") }
  }

  shown
}

pub fn exit_code(report: [Entry]) -> u8 {
  claim (result == 0) == every item in report { item.marks.is_empty() }
  claim (result == 3) == any item in report { item.marks.has(:not_checked) }

  if report.any(item => item.marks.has(:not_checked)) { return 3 }
  if report.any(item => not item.marks.is_empty()) { 1 } else { 0 }
}
