// The publication index and the notice server. README.md describes what they have to answer.
import json { Json }
import web
import ./doi { Doi }
import ./history { History, Link }
import ./outages { Outages, Server }
import ./queries { Query }
import ./work { Work }

pub const rows_per_search = 50

// A broken server could otherwise keep the program following new links forever.
const max_documents_per_history = 500

pub type Servers { index: web.Client, notices: web.Client }

// A server gave no usable answer. `reason` is for the editor.
pub data Unavailable { reason: Text }

pub fn Servers.new(index_url: Url, notices_url: Url) -> Servers {
  Servers { index: client_for(index_url), notices: client_for(notices_url) }
}

// Every call only reads, so any of them can be made again.
fn client_for(url: Url) -> web.Client {
  retry = web.Retry { max_attempts: 3, statuses: [429, 500, 502, 503, 504], time_limit: 1m }
  web.Client { site: web.site(url), timeout: 10s, retry }
}

fn Servers.get<T: Json + Owned>(self, server: Server, path: Url) -> T {
  if Outages.is_down(server) {
    fail Unavailable { reason: "{server.title} kept failing, so it wasn't asked" }
  }

  api = match server {
    :index => @index
    :notices => @notices
  }

  reply = api.get_json<T>(path) catch e {
    Outages.record(server, has_failed: true)
    fail Unavailable { reason: "{server.title} failed: {e.operator_message()}" }
  }

  Outages.record(server, has_failed: false)
  reply
}

data Works is Json { works: List<Work> }
data Links is Json { links: List<Link> }

pub fn Servers.search(self, query: Query) -> List<Work> {
  works: Url = "/works?rows={rows_per_search}"
  year: Text? = query.year.map(number => "{number}")
  path = works
    .add_query_param("doi", query.doi)
    .add_query_param("title", query.title)
    .add_query_param("author", query.author)
    .add_query_param("year", year)
    .add_query_param("volume", query.volume)
    .add_query_param("page", query.page)
    .add_query_param("text", query.text)
  @get<Works>(:index, path).works
}

// Follows links forward from a work, through its later versions and the notices about them.
pub fn Servers.history_of(self, subject: Doi) -> History {
  var documents: List<Doi> = [subject], links = Set<Link>(), done: Size = 0
  while done < documents.size {
    document = documents[done]
    for link in @links_naming(document) {
      if link.about == document { documents.push_unique(link.doi) }
      if link.about == document or document == subject { links.add(link) }
      if documents.size > max_documents_per_history {
        fail Unavailable {
          reason: "{subject} leads to more than {max_documents_per_history} notices and versions",
        }
      }
    }

    done += 1
  }

  History { subject, links: links.keys() }
}

// A 404 is a failure too. If it meant "no notices", a mistyped address would pass every paper.
fn Servers.links_naming(self, document: Doi) -> List<Link> {
  reply = @get<Links>(:notices, "/links?doi={document.name}")
  if reply.links.any(link => link.doi != document and link.about != document) {
    fail Unavailable { reason: "the notice server sent a link that doesn't name {document}" }
  }

  reply.links
}
