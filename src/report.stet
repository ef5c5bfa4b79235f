// The report for the editor, as a list of lines.
import printf
import ./checkup { Finding }
import ./citation
import ./reference_list { Reference }

pub fn lines(references: [Reference], findings: [Finding]) -> List<Text> {
  require findings.size == references.size

  var report = List<Text>()
  for at, reference in references { report.append(entry(reference, findings[at])) }
  report
}

fn entry(reference: Reference, finding: Finding) -> List<Text> {
  var shown: List<Text> = [
    "[{reference.number}] {printf.replace_control_chars(wording(reference, finding))}",
  ]
  for line in reference.lines { shown.push("    typed: {line}") }
  shown.push("")
  shown
}

fn wording(reference: Reference, finding: Finding) -> Text {
  if finding.outcome is :matched(chosen) { citation.tidy(chosen.work) } else { reference.body }
}
