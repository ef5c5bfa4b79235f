import ./samples { doi_of, link, salt }

fn servers() -> Servers { Servers("https://index.example", "https://notices.example") }

fn links_reply(links: [Link]) -> web.SendResult { web.reply(200, json.encode(Links { links })) }

test "a search is tried again, and reads the index's records" {
  var http = web.FakeHttp {
    replies: [web.reply(500), web.reply(200, json.encode(Works { works: [salt()] }))],
  }

  with Http = edit http { expect servers().search(Query { title: "salt" }) == [salt()] }
}

test "links are followed forward, and each document is asked about once" {
  published = link(:published, "paper", "draft")
  retracted = link(:retraction, "notice", "paper")
  circular = link(:published, "draft", "paper")
  var http = web.FakeHttp {
    replies: [
      links_reply([published]),
      links_reply([published, retracted, circular, link(:published, "paper", "other-draft")]),
      links_reply([retracted, link(:retraction, "notice", "other-paper")]),
    ],
  }

  with Http = edit http {
    expect servers().history_of(doi_of("draft")).links == [published, retracted, circular]
  }

  expect http.sent.size == 3
}

test "an answer that can't be trusted is never taken for a clean record" {
  reply = each(
    web.reply(404),
    web.reply(200, "<html>"),
    web.reply(200, `{}`),
    web.reply(200, `{"links":[{"type":"removal","doi":"10.1/n","about":"10.5555/paper"}]}`),
    links_reply([link(:retraction, "notice", "other")]),
  )
  var http = web.FakeHttp { replies: [reply] }
  with Http = edit http {
    expect servers().history_of(doi_of("paper")) fails Unavailable { .. }
  }
}

test "a chain of links that never ends is given up" {
  var http = web.FakeHttp {
    replies: List.filled_by(600, n => links_reply([link(:published, "{n + 1}", "{n}")])),
  }

  with Http = edit http {
    expect servers().history_of(doi_of("0")) fails Unavailable { .. }
  }

  expect http.sent.size == 500
}
