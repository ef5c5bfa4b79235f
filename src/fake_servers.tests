// A publication index and a notice server, as README.md describes them. The index only knows whole
// words, so it finds nothing for an abbreviated title.
import json
import server/scenarios { FakeResponse, PeerRequest, Peers }
import ./history { Link }
import ./work { Work }

pub shared type Library { pub works: List<Work> = [], pub links: List<Link> = [] }

pub Library is Peers {
  fn respond(edit self, request: PeerRequest) -> FakeResponse {
    match (request.peer, request.route) {
      ("index", ["GET", "works"]) => {
        found = @works.filter(
          each_work => request.query.all((name, value) => has(each_work, name, value))
        )
        FakeResponse { body: json.object().put("works", found.first_items(50)).finish() }
      }
      ("notices", ["GET", "links"]) => {
        name = request.query.get("doi") else return FakeResponse { status: 400 }
        found = @links.filter(link => link.doi.name == name or link.about.name == name)
        FakeResponse { body: json.object().put("links", found).finish() }
      }
      else => FakeResponse { status: 404 }
    }
  }
}

fn has(record: Work, parameter: Str, value: Str) -> Bool {
  title = whole_words(record.title else "")
  match parameter {
    "rows" => value == "50"
    "doi" => record.doi.name == value
    "title" => whole_words(value).all(word => title.has(word))
    "author" => record.authors.any(author => author.family == value)
    "year" => "{record.year else 0}" == value
    "volume" => record.volume == value
    "page" => (record.pages else "").cut('-').0 == value
    "text" => whole_words(value).any(word => title.has(word))
    else => panic("the index has no such parameter")
  }
}

fn whole_words(text: Str) -> List<Text> {
  text.replace(":", "").replace(".", "").words().map(word => word.lower_ascii())
}
