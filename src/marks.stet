// Decides what the editor should be told about a reference.
import time { Date }
import ./checkup { Finding }
import ./citation
import ./evidence { Evidence }
import ./history { History, Kind, Link }
import ./verdict { Candidate }

// The most serious come first.
pub table Mark    | title: Str {
  withdrawn       | "WITHDRAWN"
  maybe_withdrawn | "MAYBE WITHDRAWN"
  not_checked     | "NOT CHECKED"
  not_found       | "NOT FOUND"
  doubtful        | "DOUBTFUL"
  concern         | "CONCERN"
  notice          | "NOTICE"
  duplicate       | "DUPLICATE"
  superseded      | "SUPERSEDED"
  reinstated      | "REINSTATED"
  corrected       | "CORRECTED"
  extra_text      | "EXTRA TEXT"
}

pub fn marks_for(finding: Finding, is_duplicate: Bool, today: Date) -> List<Mark> {
  claim if finding.outcome is :matched(chosen)
      and chosen.history.is_withdrawn(chosen.history.subject, today) {
    result.has(:withdrawn)
  }

  Mark.all.filter(mark => applies(mark, finding, is_duplicate, today))
}

fn applies(mark: Mark, finding: Finding, is_duplicate: Bool, today: Date) -> Bool {
  outcome = finding.outcome
  match mark {
    :withdrawn => outcome is :matched(chosen) and is_withdrawn(chosen, today)
    :maybe_withdrawn => outcome is :doubtful(candidates)
      and candidates.any(candidate => is_withdrawn(candidate, today) or is_withdrawal(candidate))
    :not_checked => outcome is :not_checked(_)
    :not_found => outcome is :not_found
    :doubtful => outcome is :doubtful(_)
    :concern => outcome is :matched(chosen) and has_event(chosen, :concern)
    :notice => outcome is :matched(chosen) and chosen.is_notice()
    :duplicate => is_duplicate
    :superseded => outcome is :matched(chosen) and chosen.history.versions().size > 1
    :reinstated => outcome is :matched(chosen)
      and has_event(chosen, :reinstatement)
      and not is_withdrawn(chosen, today)
    :corrected => outcome is :matched(chosen) and has_event(chosen, :correction)
    :extra_text => finding.typed.extra is not none
  }
}

fn has_event(candidate: Candidate, kind: Kind) -> Bool {
  candidate.history.events().any(link => link.kind == kind)
}

// Citing a draft is no way around the retraction of its published version.
fn is_withdrawn(candidate: Candidate, today: Date) -> Bool {
  candidate.history.versions().any(version => candidate.history.is_withdrawn(version, today))
    or is_only_stamped(candidate)
}

fn is_withdrawal(candidate: Candidate) -> Bool {
  candidate.history.as_notice()?.kind is some(:retraction | :withdrawal)
    or candidate.work.labeled_title().label == :retraction
}

// The index may have "RETRACTED" in a title before the notice server hears of it.
fn is_only_stamped(candidate: Candidate) -> Bool {
  candidate.work.labeled_title().label == :stamp
    and not candidate.history.links.any(
      link => link.about == candidate.work.doi and link.kind is :retraction | :withdrawal
    )
}

// Returns the reasons for a finding's marks, a line each.
pub fn details(finding: Finding, today: Date) -> List<Text> {
  var lines: List<Text> = match finding.outcome {
    :matched(chosen) => match_details(chosen)
    :doubtful(candidates) => doubt_details(candidates, finding.typed.cites_notice(), today)
    :not_found => []
    :not_checked(reason) => ["why: {reason}"]
  }

  if finding.typed.extra is some(extra) { lines.push("extra text, not checked: {extra}") }
  lines
}

fn match_details(chosen: Candidate) -> List<Text> {
  var lines = List<Text>()
  if differences(chosen.evidence) is some(names) { lines.push("changed: {names}") }
  if chosen.history.as_notice() is some(link) { lines.push(describe(link)) }
  for link in chosen.history.events() { lines.push(describe(link)) }
  if is_only_stamped(chosen) {
    lines.push("why: its title in the index says so, though there's no notice")
  }

  lines
}

fn differences(found: Evidence) -> Text? {
  var names = List<Text>()
  if found.title is :near | :different { names.push("title") }
  if found.authors is :close | :differs { names.push("authors") }
  if found.year is :close | :differs { names.push("year") }
  if found.journal is :differs { names.push("journal") }
  if found.volume is :differs { names.push("volume") }
  if found.page is :differs { names.push("pages") }
  if found.doi is :differs { names.push("DOI") }
  if names.is_empty() { none } else { names.join(", ") }
}

table verb(kind: Kind) -> Str {
  :published     => "published as"
  :correction    => "corrected by"
  :concern       => "questioned by"
  :retraction    => "retracted by"
  :withdrawal    => "withdrawn by"
  :reinstatement => "reinstated by"
}

fn describe(link: Link) -> Text {
  date: Text = if link.date is some(day) { "{day}" } else { "undated" }
  "{date}: {link.about} {verb(link.kind)} {link.doi}"
}

const candidates_shown = 3

fn doubt_details(candidates: [Candidate], cites_notice: Bool, today: Date) -> List<Text> {
  var lines: List<Text> = ["why: {verdict.doubt(candidates, cites_notice).reason}"], left_out = 0
  for rank, candidate in candidates {
    is_gone = is_withdrawn(candidate, today)
    if rank >= candidates_shown and not is_gone {
      left_out += 1
      continue
    }

    var facts: List<Text> = ["{verdict.points(candidate.evidence)} points"]
    if candidate.is_notice() { facts.push("a notice") }
    if is_gone { facts.push(Mark.withdrawn.title) }
    if differences(candidate.evidence) is some(names) { facts.push("differs in {names}") }
    lines.push("candidate ({facts.join("; ")}): {citation.tidy(candidate.work)}")
    if candidate.history.as_notice() is some(link) { lines.push("  {describe(link)}") }
  }

  if left_out > 0 { lines.push("and {left_out} more") }
  lines
}
