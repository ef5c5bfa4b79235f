// Finds the references that cite the same paper.
import ./checkup { Finding }
import ./doi { Doi }
import ./reference_list { Reference }
import ./words

// Two references are duplicates if they share one of these.
type Identity = version(Doi) | wording(Text)

// Returns, for each reference, the position of the first other one that cites the same paper.
pub fn find(references: [Reference], findings: [Finding]) -> List<Size?> {
  require findings.size == references.size

  identities = List.filled_by(references.size, at => identities_of(references[at], findings[at]))
  var holders = Map<Identity, List<Size>>()
  for at, own in identities {
    for identity in own { holders.get_or_insert(identity, []).push(at) }
  }

  List.filled_by(references.size, at => {
    identities[at].filter_map(identity => first_other(holders[identity], at)).min()
  })
}

fn first_other(positions: [Size], own: Int) -> Size? { positions.first_where(at => at != own) }

fn identities_of(reference: Reference, finding: Finding) -> List<Identity> {
  var identities = List<Identity>()
  wording = words.plain(reference.body).join(" ")
  if not wording.is_empty() { identities.push(:wording(wording)) }

  if finding.outcome is :matched(chosen) {
    for version in chosen.history.versions() { identities.push(:version(version)) }
  } else if finding.typed.doi is some(typed) {
    identities.push(:version(typed))
  }

  identities
}
