// What has happened to a work since it appeared, according to the notice server's links.
import graph
import json { Json }
import time { Date }
import ./doi { Doi }

pub type Kind = published | correction | concern | retraction | withdrawal | reinstatement

// The document `doi` is this kind of notice about the document `about`, or is its published
// version.
pub data Link { kind: Kind, doi: Doi, about: Doi, date: Date? = none }

pub Link is Json { kind as "type" }

// `links` has each link that names the subject, or a version or a notice that it leads to.
pub data History { subject: Doi, links: List<Link> = [] }

// Returns the link that makes the subject a notice about something else. A publisher that retracts
// a paper in place links it to itself, and it's still the paper.
pub fn History.as_notice(self) -> Link? {
  claim (result is not none) == any link in @links {
    link.doi == @subject and link.about != @subject and link.kind is not :published
  }

  @links.first_where(
    link => link.doi == @subject and link.about != @subject and link.kind is not :published
  )
}

// Returns the subject and all of its later versions.
pub fn History.versions(self) -> Set<Doi> {
  graph.reachable([@subject], draft => {
    @links.filter(link => link.kind is :published and link.about == draft).map(link => link.doi)
  })
}

// Returns the links about the subject and what it leads to, oldest first and undated ones last.
pub fn History.events(self) -> List<Link> {
  reached = graph.reachable([@subject], document => {
    @links.filter(link => link.about == document).map(link => link.doi)
  })

  @links
    .filter(link => reached.has(link.about))
    .sorted_by(link => link.date?.day_number() else Int.max_value())
}

// When it isn't known which came last, the paper stays withdrawn, so that an editor looks at it.
fn lifts(link: Link, withdrawal: Link, today: Date) -> Bool {
  date = link.date else return false
  if link.kind is not :reinstatement or date > today { return false }
  if link.about == withdrawal.about { return withdrawal.date is some(since) and since < date }
  link.about == withdrawal.doi and (withdrawal.date else date) <= date
}

pub fn History.is_withdrawn(self, version: Doi, today: Date) -> Bool {
  claim result == any link in @links {
    withdraws(link, version) and every other in @links { not reverses(other, link, today) }
  }

  // No correction or new version can hide a retraction.
  claim if every link in @links { link.kind is not :reinstatement } {
    result == any link in @links { withdraws(link, version) }
  }

  // A paper isn't blamed for the retraction of something else, such as its draft or a correction.
  claim if every link in @links { link.about != version } { not result }

  @links.any(link => {
    link.about == version
      and link.kind is :retraction | :withdrawal
      and not @links.any(other => lifts(other, link, today))
  })
}

spec fn withdraws(link: Link, version: Doi) -> Bool {
  (link.kind is :retraction or link.kind is :withdrawal) and link.about == version
}

// A reinstatement that has taken effect names either the paper, on a later day, or the very notice.
spec fn reverses(link: Link, withdrawal: Link, today: Date) -> Bool {
  link.kind is :reinstatement
    and link.date is some(date)
    and date <= today
    and if link.about == withdrawal.about {
      withdrawal.date is some(since) and date > since
    } else {
      link.about == withdrawal.doi and not (withdrawal.date is some(since) and since > date)
    }
}
