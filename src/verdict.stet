// Scores the candidates for a reference, and decides whether one of them is clearly what it cites.
import ./evidence { Agreement, Evidence }
import ./history { History }
import ./titles { Likeness }
import ./work { Work }

const points_to_win = 75
const lead_to_win = 15
const points_to_consider = 40

table title_points(likeness: Likeness) -> Int {
  :same      => 60
  :shortened => 52
  :near      => 30
  :absent    => 0
  :different => -35
}

fn weigh(agreement: Agreement, agrees: Int, differs: Int, close: Int = 0) -> Int {
  match agreement {
    :agrees => agrees
    :close => close
    :absent => 0
    :differs => differs
  }
}

pub fn points(found: Evidence) -> Int {
  claim -110 <= result <= 157

  // Journal, volume and page together pin a paper down, and so does a DOI that has no title to
  // contradict it.
  is_pinned = found.journal is :agrees and found.volume is :agrees and found.page is :agrees
  title_points(found.title)
    + weigh(found.authors, agrees: 20, differs: -25, close: 10)
    + weigh(found.year, agrees: 8, differs: -4, close: 2)
    + weigh(found.journal, agrees: 8, differs: -15)
    + weigh(found.volume, agrees: 8, differs: -10)
    + weigh(found.page, agrees: 8, differs: -8)
    + weigh(found.doi, agrees: if found.title is :absent { 75 } else { 20 }, differs: -10)
    + if is_pinned { 25 } else { 0 }
}

// Whether a work is close enough to look up its notices, and to show to the editor.
pub fn is_candidate(found: Evidence) -> Bool {
  // No work is set aside that could have come within 15 points of a winner.
  claim result or points(found) + 15 <= 75

  points(found) >= points_to_consider or found.doi is :agrees or found.title is :same | :shortened
}

pub data Candidate { work: Work, evidence: Evidence, history: History }

pub fn Candidate.is_notice(self) -> Bool {
  @work.is_indexed_as_notice() or @history.as_notice() is not none
}

// Returns the position of the candidate that clearly beats the rest. Notices only compete if the
// author says that it's a notice that they cite, and then papers don't.
pub fn winner(candidates: [Candidate], cites_notice: Bool) -> Size? {
  claim if result is some(at) { at < candidates.size and wins(candidates, at, cites_notice) }
  claim every at in 0..candidates.size {
    if wins(candidates, at, cites_notice) { result == at }
  }

  // A notice never takes a paper's place, whichever server knows it for one.
  claim if result is some(at) and not cites_notice {
    not candidates[at].work.is_indexed_as_notice() and candidates[at].history.as_notice() is none
  }

  // Nothing, not even a DOI, turns a reference into a work with a different title.
  claim if result is some(at) { candidates[at].evidence.title is not :different }

  // Authors get years wrong, so the year alone never chooses between two works.
  claim if result is some(at) {
    every other, rival in candidates {
      if other != at and rival.is_notice() == cites_notice {
        Evidence { ..rival.evidence, year: candidates[at].evidence.year } != candidates[at].evidence
      }
    }
  }

  for at, candidate in candidates {
    score = points(candidate.evidence)
    if candidate.is_notice() == cites_notice
        and score >= points_to_win
        and not has_rival(candidates, at, cites_notice) {
      return at
    }
  }

  none
}

fn has_rival(candidates: [Candidate], leader: Size, cites_notice: Bool) -> Bool {
  score = points(candidates[leader].evidence)
  for at, rival in candidates {
    if at != leader
        and score - points(rival.evidence) < lead_to_win
        and rival.is_notice() == cites_notice {
      return true
    }
  }

  false
}

spec fn wins(candidates: [Candidate], at: Int, cites_notice: Bool) -> Bool {
  candidates[at].is_notice() == cites_notice
    and points(candidates[at].evidence) >= 75
    and every other, rival in candidates {
      if other != at and rival.is_notice() == cites_notice {
        points(rival.evidence) + 15 <= points(candidates[at].evidence)
      }
    }
}

pub table Doubt | reason: Str {
  only_notices  | "only notices were found, and not the paper itself"
  only_papers   | "it seems to cite a notice, and none was found"
  too_weak      | "no candidate fits well enough"
  too_close     | "no candidate clearly beats the rest"
}

// Says why there's no winner.
pub fn doubt(candidates: [Candidate], cites_notice: Bool) -> Doubt {
  scores = candidates
    .filter(candidate => candidate.is_notice() == cites_notice)
    .map(candidate => points(candidate.evidence))
  best = scores.max() else return if cites_notice { :only_papers } else { :only_notices }
  if best < points_to_win { :too_weak } else { :too_close }
}
