// Identifies references, by searching until one candidate is clear or the searches run out.
import tasks
import ./doi { Doi }
import ./evidence
import ./fields { Fields }
import ./queries
import ./reference_list { Reference }
import ./servers { Servers }
import ./verdict { Candidate }

pub type Outcome =
  | matched(Candidate)
  | doubtful(List<Candidate>)  // best first
  | not_found
  | not_checked(reason: Text)

pub data Finding { typed: Fields, outcome: Outcome }

const references_at_once = 4

// Returns a finding for each reference, in the same order.
pub fn check_all(references: [Reference], sources: Servers) -> List<Finding> {
  claim result.size == references.size

  tasks.map(references, max_tasks: references_at_once, reference => {
    typed = fields.parse(reference.body)
    outcome = identify(typed, sources) catch e { Outcome.not_checked(e.reason) }
    Finding { typed, outcome }
  })
}

// Fails if any call does, since the answer that was lost may have held a rival or a retraction.
fn identify(typed: Fields, sources: Servers) -> Outcome {
  claim if succeeds {
    Servers.search never failed and Servers.history_of never failed
  }

  var seen = Set<Doi>(), candidates = List<Candidate>()
  for query in queries.plan(typed) {
    works = sources.search(query)
    for work in works {
      if not seen.add(work.doi) { continue }
      found = evidence.compare(typed, work)
      if verdict.is_candidate(found) {
        candidates.push(Candidate { work, evidence: found, history: sources.history_of(work.doi) })
      }
    }

    // A search that would have shown any rival has to find the winner too.
    is_conclusive = not query.may_hide_rivals() and works.size < servers.rows_per_search
    if is_conclusive
        and verdict.winner(candidates, typed.cites_notice()) is some(at)
        and works.any(work => work.doi == candidates[at].work.doi) {
      break
    }
  }

  conclude(candidates, typed.cites_notice())
}

fn conclude(candidates: [Candidate], cites_notice: Bool) -> Outcome {
  claim match verdict.winner(candidates, cites_notice) {
    some(at) => result is :matched(chosen) and chosen == candidates[at]
    none => result is not :matched(_)
  }

  if verdict.winner(candidates, cites_notice) is some(at) { return :matched(candidates[at]) }
  if candidates.is_empty() { return :not_found }
  :doubtful(
    candidates.sorted_by(
      candidate => (-verdict.points(candidate.evidence), candidate.work.doi.name[..])
    )
  )
}
